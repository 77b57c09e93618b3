#!/usr/bin/env python3
"""Reads the answering map back from Chromium's pixels, light and dark, with and without forced colors."""
import itertools
import math

from chromium import tab_with
from colors import contrast, looks_like, oklab
from running_server import serving
from town import Town

faults = []


def on_each_device(what, sizes=(16,)):
    for width, look, forced_colors, size in itertools.product([360, 1280], ["light", "dark"], [False, True], sizes):
        tab.set_device(width, look, forced_colors=forced_colors)
        tab.set_font_size(size)
        tab.scroll_to("figure .squares")
        yield f"{what}, {look}{' and forced' * forced_colors}, size {size} at {width}", width


def read_map():
    """The commonest colors in the middle of each square, each with the share that it covers."""
    names = tab.run("() => [...document.querySelectorAll('.square')].map(it => it.dataset.square)")
    middles = [[left + 0.15 * side, top + 0.15 * side, 0.7 * side, 0.7 * side] for left, top, side, _ in tab.boxes(".square")]
    return {
        name: [(color, pixels / round(box[2]) ** 2) for color, pixels in counts]
        for name, box, counts in zip(names, middles, tab.color_counts(middles))
    }


def share_unlike(colors, plain):
    """How much of a square plainly isn't that color."""
    return sum(share for color, share in colors if math.dist(oklab(color), oklab(plain)) > 0.1)


def along_the_river():
    id = town.opened(town.example())
    tab.visit(f"/surveys/{id}", showing="figure .squares")
    tab.tick("F3 G3 H3 I3 F4 I4 C6")
    for where, width in on_each_device("along the river"):
        drawn = read_map()
        for ground, ticked, unticked in [("water", "F3 G3 F4", "G2"), ("park", "I4", "J4"), ("block", "H3 I3", "H2")]:
            for name in [*ticked.split(), unticked]:
                if (seen := looks_like(drawn[name][0][0])) != ground:
                    faults.append(f"{where}: {name} is {ground}, but looks like {seen}")
                if (share_unlike(drawn[name], drawn[unticked][0][0]) > 0.7) != (name != unticked):
                    faults.append(f"{where}: {name} doesn't show whether it's ticked")
        if not 0.25 < share_unlike(drawn["C6"], drawn["H2"][0][0]) < 0.6:
            faults.append(f"{where}: C6 isn't striped")

        # Letters leave most of their box bare, where a blot would fill it.
        if width == 1280:
            [[(paper, _), *others]] = tab.color_counts(tab.boxes("[data-square=C3] .label span"))
            if paper != drawn["H2"][0][0] or not any(contrast(paper, ink) >= 4.5 for ink, _ in others):
                faults.append(f"{where}: Market can't be read")


def every_tick_on_every_ground():
    """Each ground has two columns, and the first has landmarks. Row 1 is ticked, row 3 is cut off, and row 5 is left alone."""
    landmarks = {"A1 C1 E1 A3 C3 E3 A5 C5 E5": "Well"}
    id = town.draft("Stripes", size=(12, 6), ground={"park": "C1:D6", "water": "E1:F6"}, landmarks=landmarks, names=["Old Town"])
    tab.visit(f"/surveys/{town.opened(id)}", showing="figure .squares")
    tab.tick("A1 B1 C1 D1 E1 F1 G1 A3 B3 C3 D3 E3 F3")
    for where, _ in on_each_device("every tick", sizes=[16, 32]):
        drawn = read_map()
        for column, ground in zip("ABCDEF", ["block", "block", "park", "park", "water", "water"]):
            ticked, cut_off, plain = (drawn[f"{column}{row}"] for row in [1, 3, 5])
            for what, colors, least_ground, least_mark in [("ticked", ticked, 0.5, 0.5), ("cut-off", cut_off, 0.2, 0.15)]:
                if sum(share for color, share in colors if looks_like(color) == ground) < least_ground:
                    faults.append(f"{where}: a {what} {ground} in column {column} doesn't look like one")
                if share_unlike(colors, plain[0][0]) < least_mark:
                    faults.append(f"{where}: a {what} {ground} in column {column} looks unticked")
        for name in ["A1", "C1", "E1"]:
            ink = tab.run("name => getComputedStyle(document.querySelector(`[data-square=${name}] svg`)).color.match(/\\d+/g).map(Number)", name)
            if contrast(ink, drawn[name][0][0]) < 4.5:
                faults.append(f"{where}: the landmark on {name} is too faint to read")


with serving():
    town = Town(residents=1)
    with tab_with(town.residents[0].cookie) as tab:
        along_the_river()
        every_tick_on_every_ground()

assert not faults, f"{len(faults)} faults, beginning with:\n" + "\n".join(faults[:20])
