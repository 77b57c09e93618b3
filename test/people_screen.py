#!/usr/bin/env python3
"""Reads the People screen back from where Chromium draws each character, on a phone and on a desk."""
import random

import faults
from chromium import tab_with
from running_server import PASSWORD, Browser, joined_as, serving, signed_in_admin

MARK = "has unusual characters"

# Finds the row whose buttons act on that address, and measures each character of a text in it.
MEASURE = """(address, text) => {
  const row = [...document.querySelectorAll(".list li")].find(it => it.querySelector(`[aria-label="Disable ${address}"]`))
  const walker = document.createTreeWalker(row, NodeFilter.SHOW_TEXT), nodes = []
  while (walker.nextNode()) if (walker.currentNode.data.includes(text)) nodes.push(walker.currentNode)
  const node = nodes.at(text === address ? -1 : 0), { fontFamily, fontWeight } = getComputedStyle(node.parentElement)
  let at = text === address ? node.data.lastIndexOf(text) : node.data.indexOf(text)
  const letters = [...text].map(letter => {
    const range = new Range()
    range.setStart(node, at)
    range.setEnd(node, at += letter.length)
    const { left, right, top, bottom } = [...range.getClientRects()].sort((a, b) => b.width - a.width)[0] ?? new DOMRect()
    return { letter, left, right, top, bottom }
  })
  return { letters: letters.filter(it => it.right > it.left), font: [fontFamily, fontWeight], row: row.innerText }
}"""

HIDE_NAMES = """names => {
  const walker = document.createTreeWalker(document.querySelector(".list"), NodeFilter.SHOW_TEXT), found = []
  while (walker.nextNode()) found.push(walker.currentNode)
  for (const node of found) if (names.some(name => node.data.startsWith(name))) {
    const range = new Range(), cover = document.createElement("span")
    range.setStart(node, 0)
    range.setEnd(node, Math.max(...names.filter(name => node.data.startsWith(name)).map(name => name.length)))
    cover.style.visibility = "hidden"
    range.surroundContents(cover)
  }
}"""


def as_drawn(text):
    """Reads each line from left to right."""
    return "".join(it["letter"] for it in sorted(text["letters"], key=lambda it: (round(it["top"]), it["left"])))


def expect_true_row(tab, width, name, address, is_marked):
    where = f"{ascii(name)} at {width}"
    shown, named = tab.run(MEASURE, address, address), tab.run(MEASURE, address, name)
    if as_drawn(shown) != address:
        faults.note(f"{where}: {address} reads {as_drawn(shown)}")
    if not all(0 <= it["left"] and it["right"] <= width for it in shown["letters"]):
        faults.note(f"{where}: the address runs off the screen")
    if any(it["bottom"] > shown["letters"][0]["top"] for it in named["letters"]) or named["font"] == shown["font"]:
        faults.note(f"{where}: the address isn't set apart from the name")
    if (MARK in shown["row"]) != is_marked:
        faults.note(f"{where}: {ascii(address)} is {'not ' * is_marked}marked")


def four_eds_and_sarah(tab):
    people = [
        ("Ed Smith", "ed.smith@example.com", False),
        ("Ed Smith \u202e", "moc.elpmaxe@htims.de", False),
        ("Ed Smith (ed.smith@example.com)", "mallory@example.org", False),
        ("Ed Smith", "ed.smith@ex\u0430mple.com", True),
        ("שרה כהן", "sarah@example.com", False),
    ]
    for name, address, _ in people:
        joined_as(name, address)
        Browser().call("account/sign_in", email=address, password=PASSWORD)
    tab.visit("/people", showing=".list")
    for width in [360, 1280]:
        tab.set_device(width, "light")
        for person in people:
            expect_true_row(tab, width, *person)
        if as_drawn(tab.run(MEASURE, "sarah@example.com", "שרה כהן")) != "שרה כהן"[::-1]:
            faults.note(f"at {width}: Sarah's name doesn't read from right to left")


def box_round(text):
    left, top = (min(it[side] for it in text["letters"]) for side in ["left", "top"])
    right, bottom = (max(it[side] for it in text["letters"]) for side in ["right", "bottom"])
    return [left, top, right - left, bottom - top]


def any_name_and_address(tab, admin):
    """Names are made of what can turn text round, break it, stretch it or draw outside its line."""
    pieces = [*"\u202a\u202b\u202c\u202d\u202e\u2066\u2067\u2068\u2069\u200e\u200f\u061c\n\r\x85\u2028\u2029 ()1", "שרה", "سارة", "ed@example.com"]
    stretched = ["W" * 97, "﷽" * 97, "Z" + "\u0316\u0317" * 48, "Z" + "\u0301\u0308" * 48, "ก" + "\u0e49" * 96]
    draw = random.Random(1)
    names = [f"Ed {it}" for it in pieces + stretched] + ["Ed " + "".join(draw.choices(pieces, k=6)) for _ in range(20)]
    shapes = [
        ("{}.ed@example.com", False), ("{}-2@3.example", False), ("{}" + "w" * 62 + "@" + ("w" * 60 + ".") * 3 + "org", False),
        ("{}.שרה@דוגמה.example", True), ("{}.سارة@example.com", True), ("{}.zoë@example.com", True), ("{}@\uff45xample.com", True),
    ]
    people = [(name, shape.format(number), is_marked) for number, (name, (shape, is_marked)) in enumerate(zip(names, shapes * len(names)))]
    for name, address, _ in people:
        admin.call("people/invite", name=name, email=address, role="resident")
    for width in [360, 1280]:
        tab.set_device(width, "light", height=14_000)
        tab.visit("/people", showing=".list")
        for person in people:
            expect_true_row(tab, width, *person)
        boxes = [box_round(tab.run(MEASURE, address, address)) for _, address, _ in people]
        assert max(top + height for _, top, _, height in boxes) < 14_000
        with_names = tab.color_counts(boxes)
        tab.run(HIDE_NAMES, names)
        for (_, address, _), before, after in zip(people, with_names, tab.color_counts(boxes)):
            if before != after:
                faults.note(f"at {width}: a name is drawn on {address}")


def main():
    with faults.reported(), serving():
        admin = signed_in_admin()
        with tab_with(admin.cookie) as tab:
            four_eds_and_sarah(tab)
            any_name_and_address(tab, admin)


main()
