#!/usr/bin/env python3
"""Measures the maps and the app's bar in Chromium, with the browser's font size at 16 to 32 pixels."""
import itertools

import faults
from chromium import tab_with
from running_server import joined_as, serving
from town import Town


def overlap(first, second):
    return all(min(first[i] + first[i + 2], second[i] + second[i + 2]) - max(first[i], second[i]) > 0.05 for i in [0, 1])


def is_inside(inner, outer):
    return all(outer[i] - 0.05 <= inner[i] and inner[i] + inner[i + 2] <= outer[i] + outer[i + 2] + 0.05 for i in [0, 1])


def expect_whole_frame(tab, where):
    parts = [it for it in tab.boxes(".shell > header > :not(nav), .shell > header a") if it[1] < 500]  # A phone's links are at the bottom.
    for bar in tab.boxes(".shell > header"):
        if not all(is_inside(it, bar) for it in parts) or tab.run("() => [...document.querySelectorAll('.brand')].some(it => it.scrollWidth > it.clientWidth)"):
            faults.note(f"{where}: the app's name, or something beside it, spills from its bar")
    if tab.run("() => document.documentElement.scrollWidth > innerWidth"):
        faults.note(f"{where}: the page scrolls sideways")


def expect_clear_map(tab, where, selector):
    """The squares touch, each row and column has its name beside it, and each mark has its own part of one square."""
    grid = tab.boxes(f"{selector} .square")
    side, (left, top, _, _), (right, bottom, _, _) = grid[0][2], grid[0], grid[-1]
    columns = sum(it[1] == top for it in grid)
    if abs(right - left - (columns - 1) * side) > 0.5 or abs(bottom - top - (len(grid) // columns - 1) * side) > 0.5:
        faults.note(f"{where}: the map comes apart")
    names = zip(tab.boxes(f"{selector} .column-names span") + tab.boxes(f"{selector} .row-names span"), [(0, it) for it in grid[:columns]] + [(1, it) for it in grid[::columns]])
    if not all(square[i] <= name[i] and name[i] + name[i + 2] <= square[i] + side for name, (i, square) in names):
        faults.note(f"{where}: a row or a column isn't beside its name")

    # A label that's left to the key has no size, or is off the map and cut away.
    labels = [it for it in tab.boxes(f"{selector} .label span") if overlap(it, *tab.boxes(f"{selector} .squares"))]
    counts, icons = tab.boxes(f"{selector} .count"), tab.boxes(f"{selector} .landmark svg")
    marks = counts + icons + labels + tab.boxes(f"{selector} .pin")
    if any(overlap(*pair) for pair in itertools.combinations(marks, 2)) or not all(any(is_inside(mark, it) for it in grid) for mark in marks):
        faults.note(f"{where}: a mark covers another, or runs out of its square")
    if counts and (min(it[3] for it in counts) < 8.7 or min(min(it[2:]) for it in icons) < 9):
        faults.note(f"{where}: a count or an icon is too small to read")


def expect_unbroken_line(tab, where, first, last):
    """Every pixel along the four sides of that rectangle has the line's color."""
    tab.scroll_to("figure .squares")
    (left, top, _, _), (x, y, side, _) = tab.boxes(f"[data-square={first}], [data-square={last}]")
    width, height = x + side - left, y + side - top
    sides = [[left, top - 0.5, width, 1], [left, top + height - 0.5, width, 1], [left - 0.5, top, 1, height], [left + width - 0.5, top, 1, height]]
    line = tab.run("() => getComputedStyle(document.querySelector('.outline')).borderColor.match(/\\d+/g).map(Number)")
    if any(color != line for counts in tab.color_counts(sides) for color, _ in counts):
        faults.note(f"{where}: the core's line is broken")


def a_hundred_and_twenty(tab, town):
    id = town.closed_with(town.example(size=(12, 12)), {"Old Town": ["B6:C7"] * 100 + ["H6:I7"] * 20})
    tab.visit(f"/surveys/{id}?name=Old%20Town", showing="figure .squares")
    assert tab.run("""() => Object.fromEntries([...document.querySelectorAll(".square:has(.count)")]
      .map(square => [square.dataset.square, [...square.querySelectorAll(".count, .pin")].map(it => it.textContent)]))""") == {
        "B6": ["100", "1"], "C6": ["100"], "B7": ["100"], "C7": ["100"], "H6": ["20", "2"], "I6": ["20"], "H7": ["20"], "I7": ["20"],
    }
    tab.set_device(360, "light")
    for size in [16, 20, 24, 32]:
        tab.set_font_size(size)
        where = f"a hundred and twenty, size {size}"
        if any(overlap(count, pin) for count, pin in itertools.product(tab.boxes(".count"), tab.boxes(".pin"))):
            faults.note(f"{where}: a heart's number covers a count")
        if not all(map(is_inside, tab.boxes(".count"), tab.boxes(".square:has(.count)"))):
            faults.note(f"{where}: a count runs out of its square")
        expect_unbroken_line(tab, where, "B6", "C7")
        expect_whole_frame(tab, where)


def at_every_size(tab, what, selector=None):
    """A phone gets every size, and wider windows get enough to meet each of the page's layouts."""
    for width, size in [(360, it) for it in range(16, 33)] + list(itertools.product([414, 600, 770, 960, 1280, 1540, 1920], [16, 20, 24, 32])):
        tab.set_device(width, "light")
        tab.set_font_size(size)
        where = f"{what}, size {size} at {width}"
        expect_whole_frame(tab, where)
        if selector:
            expect_clear_map(tab, where, selector)


def every_map(tab, town, columns, rows):
    """Ten hearts are side by side, and each has a landmark."""
    starts = [f"{chr(65 + i % columns)}{i // columns + 1}" for i in range(10)]
    labels = itertools.cycle(["Inn", "Waterworks", "St. Mary of the Quay", "W" * 20])
    id = town.draft("Millbrook", size=(columns, rows), landmarks=dict(zip(starts, labels)), names=["Old Town"])
    open_id = town.opened(town.copy_of(id))
    town.closed_with(id, {"Old Town": starts * 2})

    tab.visit(f"/surveys/{id}?name=Old%20Town", showing="figure .pin")
    tab.run("() => document.querySelectorAll('.count').forEach(it => it.textContent = '2000')")  # This stands in for a large town.
    at_every_size(tab, f"the diagram of {columns} by {rows}", "figure")
    tab.visit(f"/surveys/{id}", showing=".cards .squares")
    at_every_size(tab, f"the card of {columns} by {rows}", ".thumbnail")
    tab.visit(f"/surveys/{open_id}", showing="figure .squares")
    at_every_size(tab, f"the answering map of {columns} by {rows}", "figure")


def every_other_screen(tab, town):
    draft_id = town.example()
    tab.visit(f"/surveys/{draft_id}", showing="figure .squares")
    at_every_size(tab, "a draft", "figure")
    for path, showing in [("/", ".cards"), ("/people", ".list"), ("/account", "form")]:
        tab.visit(path, showing)
        at_every_size(tab, path)
    tab.send("Network.clearBrowserCookies")
    tab.visit("/", showing=".welcome .squares")
    at_every_size(tab, "the welcome", "figure")


def main():
    with faults.reported(), serving():
        town = Town(residents=120)
        reader = joined_as("Alexandra Featherstonehaugh-Cholmondeley", "alexandra@example.com")
        [reader_id] = [it["id"] for it in town.admin.call("people/list") if it["email"] == "alexandra@example.com"]
        town.admin.call("people/set_role", id=reader_id, role="admin")
        with tab_with(reader.cookie) as tab:
            a_hundred_and_twenty(tab, town)
            for columns, rows in [(12, 12), (7, 12), (4, 3)]:
                every_map(tab, town, columns, rows)
            every_other_screen(tab, town)


main()
