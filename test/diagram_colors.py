#!/usr/bin/env python3
"""Reads the diagrams and the cards back from Chromium's pixels, light and dark, on a phone and on a desk."""
import itertools
import math
from urllib.parse import quote

from chromium import tab_with
from running_server import joined, serving, signed_in_admin

DEVICES = list(itertools.product([360, 1280], ["light", "dark"]))
faults = []


def squares(names):
    """Reads names and rectangles, such as "A1 B1:C3"."""
    found = []
    for word in names.split():
        first, last = word.split(":")[0], word.split(":")[-1]
        for row in range(int(first[1:]) - 1, int(last[1:])):
            found += [{"column": column, "row": row} for column in range(ord(first[0]) - 65, ord(last[0]) - 64)]
    return found


def closed_with(id, answers):
    """Opens the draft, takes each name's answers from different residents, and closes it."""
    admin.call("surveys/open", id=id, seen=admin.call("surveys/get", id=id)["plan"])
    for name, patches in answers.items():
        for resident, patch in zip(residents, patches):
            resident.call("answers/save", id=id, name=name, seen=None, reply={"drawn": squares(patch)})
            resident.connection.close()
    admin.call("closing/close", id=id, seen={"open": None})
    admin.connection.close()
    return id


def linear(color):
    return [c / 255 / 12.92 if c <= 10 else ((c / 255 + 0.055) / 1.055) ** 2.4 for c in color]


def oklab(color):
    """In these terms, equal distances look equally different, and 0.02 can just be seen."""
    cones = [(0.4122, 0.5363, 0.0514), (0.2119, 0.6807, 0.1074), (0.0883, 0.2817, 0.6300)]
    axes = [(0.2105, 0.7936, -0.0041), (1.9780, -2.4286, 0.4506), (0.0259, 0.7828, -0.8087)]
    seen = [dot(cone, linear(color)) ** (1 / 3) for cone in cones]
    return [dot(axis, seen) for axis in axes]


def dot(first, second):
    return sum(a * b for a, b in zip(first, second))


def looks_like(color):
    """Water is plainly blue and a park plainly green. A block hasn't even a hint of either."""
    _, a, b = oklab(color)
    hue, chroma = math.degrees(math.atan2(b, a)) % 360, math.hypot(a, b)
    if chroma < 0.01 or not 105 < hue < 275:
        return "block"
    if chroma > 0.04 and 120 < hue < 165:
        return "park"
    return "water" if chroma > 0.04 and 215 < hue < 260 else "something between"


def read_map(selector):
    """Each square's name, ground and zone, its box, and the color that it's drawn in."""
    tab.scroll_to(selector)
    found = tab.run("""selector => [...document.querySelectorAll(selector)].map(it => (
      { ...it.dataset, zone: it.querySelector(".shade")?.dataset.zone ?? "outside" }))""", f"{selector} .square")
    boxes = tab.boxes(f"{selector} .square")
    return {it["square"]: {**it, "box": box, "color": color} for it, box, color in zip(found, boxes, tab.colors(boxes))}


def views(id, card, name):
    """Shows a name's card and then its diagram, on each device."""
    for path, selector in [("", f".cards > :nth-child({card}) .squares"), (f"?name={quote(name)}", "figure .squares")]:
        tab.visit(f"/surveys/{id}{path}", showing=selector)
        for width, look in DEVICES:
            tab.set_device(width, look)
            yield f"{name}'s {'diagram' if path else 'card'}, {look} at {width}", read_map(selector)


def expect_grounds(where, drawn, **wanted):
    for ground, names in wanted.items():
        for name in names.split():
            if (seen := looks_like(drawn[name]["color"])) != ground:
                faults.append(f"{where}: {name} is {ground}, but looks like {seen}")


def example_town():
    id = closed_with(admin.call("surveys/create", start="example", title="Millbrook"), {
        "Old Town": ["C2:E4"] * 19 + "B2:D4 C2:D5 B3:E4 C1:E3 C3:D4".split() * 20 + ["A1:J7"],
        "The Flats": "A6:B7 A5:C6 B6:C7 H5:I6 H6:J7".split() * 24,
        "Riverside": "E2:H5 F1:H4 D3:G7 E3:G6 F2:J4 E3:G5".split() * 20,
    })
    for where, drawn in views(id, 1, "Old Town"):
        assert [drawn[name]["zone"] for name in ["A2", "G2", "A3"]] == ["fringe"] * 3
        expect_grounds(where, drawn, park="A2", water="G2", block="A3")
    for where, drawn in views(id, 3, "Riverside"):
        assert [name for name in drawn if drawn[name]["zone"] == "core"] == "E3 F3 G3 E4 F4 G4 E5 F5 G5".split()
        expect_grounds(where, drawn, water="F3 G3 F4 F5 E5", park="J4", block="E3 E4 G4 G5 J3")


with serving():
    admin = signed_in_admin()
    residents = [joined(number) for number in range(120)]
    for person in [admin, *residents]:
        person.connection.close()  # It would be idle for too long, and opens again by itself.
    with tab_with(admin.cookie) as tab:
        example_town()

assert not faults, f"{len(faults)} faults, beginning with:\n" + "\n".join(faults[:20])
