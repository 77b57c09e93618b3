#!/usr/bin/env python3
"""Measures the maps and the app's bar in Chromium, with the browser's font size at 16 to 32 pixels."""
import itertools

from chromium import tab_with
from running_server import serving
from town import Town

faults = []


def overlap(first, second):
    return all(min(first[i] + first[i + 2], second[i] + second[i + 2]) - max(first[i], second[i]) > 0.05 for i in [0, 1])


def is_inside(inner, outer):
    return all(outer[i] - 0.05 <= inner[i] and inner[i] + inner[i + 2] <= outer[i] + outer[i + 2] + 0.05 for i in [0, 1])


def expect_whole_frame(where):
    if not is_inside(*tab.boxes(".brand"), *tab.boxes(".shell > header")):
        faults.append(f"{where}: the app's name spills from its bar")
    if tab.run("() => document.documentElement.scrollWidth > innerWidth"):
        faults.append(f"{where}: the page scrolls sideways")


def expect_unbroken_line(where, first, last):
    """Every pixel along the four sides of that rectangle has the line's color."""
    tab.scroll_to("figure .squares")
    (left, top, _, _), (x, y, side, _) = tab.boxes(f"[data-square={first}], [data-square={last}]")
    width, height = x + side - left, y + side - top
    sides = [[left, top - 0.5, width, 1], [left, top + height - 0.5, width, 1], [left - 0.5, top, 1, height], [left + width - 0.5, top, 1, height]]
    line = tab.run("() => getComputedStyle(document.querySelector('.outline')).borderColor.match(/\\d+/g).map(Number)")
    if any(color != line for counts in tab.color_counts(sides) for color, _ in counts):
        faults.append(f"{where}: the core's line is broken")


def a_hundred_and_twenty():
    id = town.admin.call("surveys/create", start="example", title="Millbrook")
    town.admin.call("setup/resize", id=id, change={"was": {"columns": 10, "rows": 7}, "now": {"columns": 12, "rows": 12}})
    town.closed_with(id, {"Old Town": ["B6:C7"] * 100 + ["H6:I7"] * 20})
    tab.visit(f"/surveys/{id}?name=Old%20Town", showing="figure .squares")
    assert tab.run("""() => Object.fromEntries([...document.querySelectorAll(".square:has(.count)")]
      .map(square => [square.dataset.square, [...square.querySelectorAll(".count, .pin")].map(it => it.textContent)]))""") == {
        "B6": ["100", "1"], "C6": ["100"], "B7": ["100"], "C7": ["100"], "H6": ["20", "2"], "I6": ["20"], "H7": ["20"], "I7": ["20"],
    }
    tab.set_device(360, "light")
    for size in [16, 20, 24, 32]:
        tab.set_font_size(size)
        where = f"a hundred and twenty, size {size}"
        if any(overlap(count, pin) for count, pin in itertools.product(tab.boxes(".count"), tab.boxes(".pin"))):
            faults.append(f"{where}: a heart's number covers a count")
        if not all(map(is_inside, tab.boxes(".count"), tab.boxes(".square:has(.count)"))):
            faults.append(f"{where}: a count runs out of its square")
        expect_unbroken_line(where, "B6", "C7")
        expect_whole_frame(where)


with serving():
    town = Town(residents=120)
    with tab_with(town.admin.cookie) as tab:
        a_hundred_and_twenty()

assert not faults, f"{len(faults)} faults, beginning with:\n" + "\n".join(faults[:20])
