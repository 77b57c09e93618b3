#!/usr/bin/env python3
"""With forced colors, every square of every map, and every sample of one, has the pixels that it ordinarily has."""
import faults
from chromium import tab_with
from running_server import serving
from town import Town

# A border that the mode adds elsewhere may move a map by part of a pixel.
ALIGN = """() => document.querySelectorAll(".squares, .swatch, .line-sample, .meaning-number").forEach(it => {
  Object.assign(it.style, { position: "relative", left: 0, top: 0 })
  const { x, y } = it.getBoundingClientRect()
  Object.assign(it.style, { left: `${-x % 1}px`, top: `${-y % 1}px` })
})"""


def pictures(tab):
    """The page's color, and then the colors in each square, and across the middle of each sample."""
    tab.run(ALIGN)
    across = [[left + 1, top + height / 2, width - 2, 1] for left, top, width, height in tab.boxes(".swatch, .line-sample, .meaning-number")]
    found = tab.color_counts([[0, 3000, 1, 1], *tab.boxes(".square"), *across], most=8)
    return [{tuple(color): pixels for color, pixels in counts} for counts in found]


def has_changed(ordinary, forced, page):
    """The page may show through a sample. Chromium smooths a few pixels of an edge differently each time."""
    wanted = {color: pixels for color, pixels in ordinary.items() if color not in page}
    assert wanted
    return sum(abs(pixels - forced.get(color, 0)) for color, pixels in wanted.items()) > max(2, 0.03 * sum(wanted.values()))


def expect_same_pictures(tab, what):
    names = tab.run("() => [...document.querySelectorAll('.square'), ...document.querySelectorAll('.swatch, .line-sample, .meaning-number')].map(it => it.dataset.square ?? it.className)")
    for device in tab.on_each_device(height=3001):
        page, *ordinary = pictures(tab)
        tab.set_device(device.width, device.look, height=3001, forced_colors=True)
        for name, *pair in zip(names, ordinary, pictures(tab)[1:], strict=True):
            if has_changed(*pair, page):
                faults.note(f"{what}, {device}: {name} isn't as it ordinarily is")


def main():
    with faults.reported(), serving():
        town = Town(residents=12)
        original = town.closed_with(town.example("Before"), {"Old Town": ["C2:F4"]})
        id = town.closed_with(town.copy_of(original), {
            "Old Town": ["C2:D4"] * 6 + ["B1:G4"] * 2 + ["H6:I7"] * 4,
            "Riverside": ["E3:J4", "E3:J4", "A1:G5"],
        })
        draft_id, open_id = town.example("Draft"), town.opened(town.example("Open"))
        with tab_with(town.residents[0].cookie) as tab:
            for what, path in [("the list", "/"), ("the cards", f"/surveys/{id}"), ("one meaning", f"/surveys/{id}?name=Riverside")]:
                tab.visit(path, showing=".squares")
                expect_same_pictures(tab, what)

            tab.visit(f"/surveys/{id}?name=Old%20Town", showing=".comparison")
            tab.turn_on_switches()
            expect_same_pictures(tab, "rivals and three lines")
            tab.run("() => document.querySelector('.meanings button:last-child').click()")
            tab.wait_for(".meanings [aria-pressed=true]")
            expect_same_pictures(tab, "a rival alone")

            tab.visit(f"/surveys/{open_id}", showing=".squares")
            tab.tick("F3 G3 H3 I3 F4 I4 I2 C6 A1 E6")
            expect_same_pictures(tab, "the answering map")
        with tab_with(town.admin.cookie) as tab:
            tab.visit(f"/surveys/{draft_id}", showing=".squares")
            expect_same_pictures(tab, "a draft")
            tab.send("Network.clearBrowserCookies")
            tab.visit("/", showing=".welcome .squares")
            expect_same_pictures(tab, "the welcome")


main()
