#!/usr/bin/env python3
"""Reads a diagram's three outlines, and the switches' samples of them, back from Chromium's pixels."""
import itertools
import math

import faults
from chromium import tab_with
from colors import oklab
from maps import read_map
from running_server import serving
from town import Town


def three_lines(tab, town):
    """The core is C3:E5, the reader drew C2:E4, and the earlier core is C2:D4."""
    original = town.closed_with(town.example("W" * 80), {"Old Town": ["C2:D4", "C2:E4", "B2:D4"]})
    id = town.closed_with(town.copy_of(original), {"Old Town": ["C3:E5", "C3:F5", "C2:E4"]})
    tab.visit(f"/surveys/{id}?name=Old%20Town", showing=".comparison")
    tab.turn_on_switches()
    tab.wait_for(".outline[data-line=earlier_core]")
    kinds = {"core": ".outline[data-line=core]", "own": ".outline[data-line=own_answer]", "earlier": ".outline[data-line=earlier_core]"}
    lines_along = {
        ("C4", "left"): {"core", "own", "earlier"},
        ("C2", "top"): {"own", "earlier"},
        ("E4", "left"): {"earlier"},
        ("C5", "left"): {"core"},
        ("E2", "top"): {"own"},
        ("D4", "top"): set(),
    }
    for device in tab.on_each_device(forced_colors=[False, True]):
        where, drawn = f"three lines, {device}", read_map(tab)
        lines = {kind: tab.run("""selector => {
          const { borderColor, borderStyle } = getComputedStyle(document.querySelector(selector))
          return { color: borderColor.match(/\\d+/g).map(Number), pattern: borderStyle }
        }""", selector) for kind, selector in kinds.items()}
        for first, second in itertools.combinations(lines.values(), 2):
            if first["pattern"] == second["pattern"] or math.dist(oklab(first["color"]), oklab(second["color"])) < 0.15:
                faults.note(f"{where}: {first} looks like {second}")

        # A line shows if its color has half as many pixels as the strip is long.
        strips = [strip(drawn[name]["box"], side) for name, side in lines_along]
        for (place, wanted), box, counts in zip(lines_along.items(), strips, tab.color_counts(strips)):
            shown = {
                kind for kind, line in lines.items()
                if sum(pixels for color, pixels in counts if color == line["color"]) >= max(box[2:]) / 2
            }
            if shown != wanted:
                faults.note(f"{where}: {place} shows {shown}, and not {wanted}")
        expect_samples(tab, where, {"Outline my answer": lines["own"], "Outline the earlier core": lines["earlier"]})


def expect_samples(tab, where, lines):
    """Every switch has a sample, which is drawn in the color and pattern of its line."""
    tab.scroll_to("[role=switch]")
    samples = tab.run("""() => [...document.querySelectorAll("label:has([role=switch])")].map(label => {
      const sample = label.querySelector(".line-sample"), box = sample?.getBoundingClientRect()
      return [label.textContent, sample && getComputedStyle(sample).borderTopStyle, box && [box.x, box.y, box.width, box.height]]
    })""")
    assert [words for words, _, _ in samples] == list(lines)
    for words, pattern, box in samples:
        if pattern != lines[words]["pattern"] or sum(pixels for color, pixels in tab.color_counts([box])[0] if color == lines[words]["color"]) < box[2] / 2:
            faults.note(f"{where}: {words} has no sample of its line")


def strip(box, side):
    """The pixels near a square's left or top side, apart from its corners."""
    left, top, size, _ = box
    return [left - 6, top + 6, 12, size - 12] if side == "left" else [left + 6, top - 6, size - 12, 12]


def main():
    with faults.reported(), serving():
        town = Town(residents=3)
        with tab_with(town.residents[2].cookie) as tab:
            three_lines(tab, town)


main()
