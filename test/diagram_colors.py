#!/usr/bin/env python3
"""Reads the diagrams and the cards back from Chromium's pixels, light and dark, on a phone and on a desk."""
import itertools
import math
from urllib.parse import quote

import faults
from chromium import tab_with
from colors import contrast, looks_like, oklab
from maps import read_map
from running_server import serving
from town import Town


def views(tab, id, card, name, forced_colors=False):
    """Shows a name's card, its diagram and each rival meaning alone, light and dark."""
    def maps(what, selector, widths=(360, 1280)):
        for device in tab.on_each_device(widths, [forced_colors]):
            yield f"{name}'s {what}, {device}", read_map(tab, selector)

    tab.visit(f"/surveys/{id}", showing=".cards .squares")
    yield from maps("card", f".cards > :nth-child({card}) .squares")
    tab.visit(f"/surveys/{id}?name={quote(name)}", showing="figure .squares")
    yield from maps("diagram", "figure .squares")
    for number in range(1, len(tab.boxes(".meanings button")) + 1):
        button = f".meanings button:nth-child({number})"
        tab.run("button => document.querySelector(button).click()", button)
        tab.wait_for(f"{button}[aria-pressed=true]")
        yield from maps(f"meaning {number}", "figure .squares", widths=[360])


def expect_grounds(where, drawn, **wanted):
    for ground, names in wanted.items():
        for name in names.split():
            if (seen := looks_like(drawn[name]["color"])) != ground:
                faults.note(f"{where}: {name} is {ground}, but looks like {seen}")


def expect_readable(tab, where, drawn):
    """What has to hold of any map."""
    for name, it in drawn.items():
        expect_grounds(where, drawn, **{it["ground"]: name})
        if it["ink"] and contrast(it["ink"], it["color"]) < 4.5:
            faults.note(f"{where}: the count on {name} is too faint to read")

    shades = {(it["ground"], it["zone"], tuple(it["color"])) for it in drawn.values()}
    for (ground, zone, color), (other_ground, other_zone, other_color) in itertools.combinations(shades, 2):
        least = 0.08 if "core" in (zone, other_zone) else 0.06
        if ground == other_ground and zone != other_zone and math.dist(oklab(color), oklab(other_color)) < least:
            faults.note(f"{where}: {ground} looks much the same in {zone} {color} and {other_zone} {other_color}")

    if tab.boxes(".legend"):
        expect_true_legend(tab, where, drawn)

    # No street crosses the river, though the core's line or a heart's rim may.
    river = [it for it in drawn.values() if it["ground"] == "water" and not it["heart"]]
    seams = {
        (first["square"], second["square"]): between(first["box"], second["box"])
        for first, second in itertools.combinations(river, 2)
        if math.dist(first["box"], second["box"]) < 1.1 * first["box"][2] and (first["zone"] == "core") == (second["zone"] == "core")
    }
    for pair, color in zip(seams, tab.colors(list(seams.values()))):
        if looks_like(color) != "water":
            faults.note(f"{where}: the river breaks between {' and '.join(pair)}")


def expect_true_legend(tab, where, drawn):
    """The core's sample has its line, and no color that it lacks. There's a sample of a rim just if the map has one."""
    def style(selector, pseudo, name):
        return tab.run(f"""selector => [...document.querySelectorAll(selector)]
          .map(it => getComputedStyle(it, "{pseudo}").{name}.match(/\\d+/g).slice(0, 3).map(Number))""", selector)

    tab.scroll_to(".legend")
    entries = tab.run("() => [...document.querySelectorAll('.legend dt')].map(it => it.textContent.split(' ')[0])")
    samples = dict(zip(entries, tab.boxes(".legend .swatch")))
    edges = dict(zip(entries, tab.colors([[left + 1, top, 1, side] for left, top, side, _ in samples.values()])))
    left, top, side, _ = samples["Core"]
    fill, page = tab.colors([[left + side / 2, top + side / 2, 1, 1], [left - 4, top, 1, 1]])
    tab.scroll_to("figure .squares")

    core = [it["color"] for it in drawn.values() if it["zone"] == "core"]
    if fill != page and not any(math.dist(oklab(fill), oklab(color)) < 0.06 for color in core):
        faults.note(f"{where}: the legend's core is {fill}, and no square of the core is")
    if any(line != edges["Core"] for line in style(".outline", "", "borderColor")):
        faults.note(f"{where}: the legend's core hasn't the core's line")
    rims = style(".heart", "::after", "boxShadow")
    if edges.get("Heart") not in (rims or [None]):
        faults.note(f"{where}: the legend's heart doesn't match the hearts that are marked")


def between(first, second):
    """A line of pixels where a square meets the one to its right, or the one below it."""
    left, top, side, _ = second
    return [left, top, 1, side] if left > first[0] else [left, top, side, 1]


def example_town(tab, town):
    id = town.closed_with(town.example(), {
        "Old Town": ["C2:E4"] * 19 + "B2:D4 C2:D5 B3:E4 C1:E3 C3:D4".split() * 20 + ["A1:J7"],
        "The Flats": "A6:B7 A5:C6 B6:C7 H5:I6 H6:J7".split() * 24,
        "Riverside": "E2:H5 F1:H4 D3:G7 E3:G6 F2:J4 E3:G5".split() * 20,
    })
    for where, drawn in views(tab, id, 1, "Old Town"):
        assert [drawn[name]["zone"] for name in ["A2", "G2", "A3"]] == ["fringe"] * 3
        expect_grounds(where, drawn, park="A2", water="G2", block="A3")
        expect_readable(tab, where, drawn)
    for where, drawn in views(tab, id, 3, "Riverside"):
        assert [name for name in drawn if drawn[name]["zone"] == "core"] == "E3 F3 G3 E4 F4 G4 E5 F5 G5".split()
        expect_grounds(where, drawn, water="F3 G3 F4 F5 E5", park="J4", block="E3 E4 G4 G5 J3")
        expect_readable(tab, where, drawn)
    for where, drawn in views(tab, id, 2, "The Flats"):
        expect_readable(tab, where, drawn)


def high_contrast(tab, town):
    id = town.closed_with(town.example(), {
        "Old Town": ["C2:D4"] * 6 + ["B1:G4"] * 2 + ["H6:I7"] * 4,
    })
    for where, drawn in views(tab, id, 1, "Old Town", forced_colors=True):
        expect_grounds(where, drawn, park="B1 A1", water="G1 E5")
        if "meaning" not in where:
            assert [name for name in drawn if drawn[name]["zone"] == "core"] == "C2 D2 C3 D3 C4 D4".split()
            assert [name for name in drawn if drawn[name]["heart"]] == "C2 D2 C3 D3 C4 D4 H6 I6 H7 I7".split()
            assert sum(it["zone"] == "fringe" for it in drawn.values()) == 22
        if "diagram" in where:
            tab.scroll_to(".legend")
            [sample] = tab.colors(tab.boxes(".legend [data-zone=fringe]"))
            tab.scroll_to("figure .squares")
            if math.dist(oklab(sample), oklab(drawn["E1"]["color"])) > 0.04:
                faults.note(f"{where}: the legend's fringe isn't shaded as the fringe is")
        if tab.run("() => [...document.querySelectorAll('.heart')].some(it => getComputedStyle(it, '::after').boxShadow == 'none')"):
            faults.note(f"{where}: a heart has no rim")
        else:
            expect_readable(tab, where, drawn)


def every_shade_on_every_ground(tab, town):
    """Each three columns have a block, a park and water, and are chosen by fewer people than the last three."""
    answers = {
        "Halves": ["A1"] * 59 + ["A1:C2"] + ["A1:F2"] * 59 + ["A1:I2"],
        "All at sea": ["C1:D3"] * 3 + ["I1:J3"] * 2,
        "Ten rows": [f"A{row}:{last}{row}" for row in range(1, 11) for last in "C" * 6 + "F" * 5 + "I"],
    }
    ground = {"park": "B1:B12 E1:E12 H1:H12 K1:K12", "water": "C1:D12 I1:J12"}
    id = town.draft("Stripes", size=(12, 12), ground=ground, landmarks={"A1:I1": "Well"}, names=answers)
    town.closed_with(id, answers)
    for card, name in enumerate(answers, 1):
        for where, drawn in views(tab, id, card, name):
            expect_readable(tab, where, drawn)


def main():
    with faults.reported(), serving():
        town = Town(residents=120)
        with tab_with(town.admin.cookie) as tab:
            example_town(tab, town)
            high_contrast(tab, town)
            every_shade_on_every_ground(tab, town)


main()
