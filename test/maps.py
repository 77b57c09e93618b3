"""Reads a map back from the page and from its pixels."""

DESCRIBE = """selector => [...document.querySelectorAll(selector)].map(it => ({
  ...it.dataset,
  zone: it.querySelector(".shade")?.dataset.zone ?? "outside",
  heart: !!it.querySelector(".heart"),
  ink: it.querySelector(".count") && getComputedStyle(it.querySelector(".count")).color.match(/\\d+/g).map(Number),
}))"""


def read_map(tab, selector="figure .squares"):
    """Scrolls to the map, and returns these for each square, by its name:

    - its `ground`, `zone` and `box`, whether it's in a `heart`, and the `ink` of its count
    - `color`, the commonest in its middle, so that a count or an icon makes no difference
    - `colors`, the commonest few there, each with the share that it covers
    """
    tab.scroll_to(selector)
    found, boxes = tab.run(DESCRIBE, f"{selector} .square"), tab.boxes(f"{selector} .square")
    middles = [middle(box) for box in boxes]
    return {
        it["square"]: {**it, "box": box, "color": counts[0][0], "colors": [(color, pixels / round(side) ** 2) for color, pixels in counts]}
        for it, box, (_, _, side, _), counts in zip(found, boxes, middles, tab.color_counts(middles))
    }


def middle(box):
    """The part of a square that's inside any rim or line."""
    left, top, side, _ = box
    return [left + 0.15 * side, top + 0.15 * side, 0.7 * side, 0.7 * side]
