#!/usr/bin/env python3
"""Reads the answering map back from Chromium's pixels, light and dark, with and without forced colors."""
import math

import faults
from chromium import tab_with
from colors import contrast, looks_like, oklab
from maps import read_map
from running_server import serving
from town import Town


def share_unlike(square, plain):
    """How much of a square plainly isn't the color of the plain one."""
    return sum(share for color, share in square["colors"] if math.dist(oklab(color), oklab(plain["color"])) > 0.1)


def along_the_river(tab, town):
    id = town.opened(town.example())
    tab.visit(f"/surveys/{id}", showing="figure .squares")
    tab.tick("F3 G3 H3 I3 F4 I4 C6")
    for device in tab.on_each_device(forced_colors=[False, True]):
        where, drawn = f"along the river, {device}", read_map(tab)
        for ground, ticked, unticked in [("water", "F3 G3 F4", "G2"), ("park", "I4", "J4"), ("block", "H3 I3", "H2")]:
            for name in [*ticked.split(), unticked]:
                if (seen := looks_like(drawn[name]["color"])) != ground:
                    faults.note(f"{where}: {name} is {ground}, but looks like {seen}")
                if (share_unlike(drawn[name], drawn[unticked]) > 0.7) != (name != unticked):
                    faults.note(f"{where}: {name} doesn't show whether it's ticked")
        if not 0.25 < share_unlike(drawn["C6"], drawn["H2"]) < 0.6:
            faults.note(f"{where}: C6 isn't striped")

        # Letters leave most of their box bare, where a blot would fill it.
        if device.width == 1280:
            [[(paper, _), *others]] = tab.color_counts(tab.boxes("[data-square=C3] .label span"))
            if paper != drawn["H2"]["color"] or not any(contrast(paper, ink) >= 4.5 for ink, _ in others):
                faults.note(f"{where}: Market can't be read")


def every_tick_on_every_ground(tab, town):
    """Each ground has two columns, and the first has landmarks. Row 1 is ticked, row 3 is cut off, and row 5 is left alone."""
    landmarks = {"A1 C1 E1 A3 C3 E3 A5 C5 E5": "Well"}
    id = town.draft("Stripes", size=(12, 6), ground={"park": "C1:D6", "water": "E1:F6"}, landmarks=landmarks, names=["Old Town"])
    tab.visit(f"/surveys/{town.opened(id)}", showing="figure .squares")
    tab.tick("A1 B1 C1 D1 E1 F1 G1 A3 B3 C3 D3 E3 F3")
    for device in tab.on_each_device(forced_colors=[False, True], font_sizes=[16, 32]):
        where, drawn = f"every tick, {device}", read_map(tab)
        for column, ground in zip("ABCDEF", ["block", "block", "park", "park", "water", "water"]):
            ticked, cut_off, plain = (drawn[f"{column}{row}"] for row in [1, 3, 5])
            for what, square, least_ground, least_mark in [("ticked", ticked, 0.5, 0.5), ("cut-off", cut_off, 0.2, 0.15)]:
                if sum(share for color, share in square["colors"] if looks_like(color) == ground) < least_ground:
                    faults.note(f"{where}: a {what} {ground} in column {column} doesn't look like one")
                if share_unlike(square, plain) < least_mark:
                    faults.note(f"{where}: a {what} {ground} in column {column} looks unticked")
        for name in ["A1", "C1", "E1"]:
            ink = tab.run("name => getComputedStyle(document.querySelector(`[data-square=${name}] svg`)).color.match(/\\d+/g).map(Number)", name)
            if contrast(ink, drawn[name]["color"]) < 4.5:
                faults.note(f"{where}: the landmark on {name} is too faint to read")


def main():
    with faults.reported(), serving():
        town = Town(residents=1)
        with tab_with(town.residents[0].cookie) as tab:
            along_the_river(tab, town)
            every_tick_on_every_ground(tab, town)


main()
