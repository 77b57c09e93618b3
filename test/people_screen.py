#!/usr/bin/env python3
"""Reads the People screen back from where Chromium draws each character, on a phone and on a desk."""
from chromium import tab_with
from running_server import PASSWORD, Browser, joined_as, serving, signed_in_admin

MARK = "has unusual characters"
faults = []

# Finds the row whose buttons act on that address, and measures each character of a text in it.
MEASURE = """(address, text) => {
  const row = [...document.querySelectorAll(".list li")].find(it => it.querySelector(`[aria-label="Disable ${address}"]`))
  const walker = document.createTreeWalker(row, NodeFilter.SHOW_TEXT), nodes = []
  while (walker.nextNode()) if (walker.currentNode.data.includes(text)) nodes.push(walker.currentNode)
  const node = nodes.at(text === address ? -1 : 0), { fontFamily, fontWeight } = getComputedStyle(node.parentElement)
  let at = text === address ? node.data.lastIndexOf(text) : node.data.indexOf(text)
  const letters = [...text].map(letter => {
    const range = new Range()
    range.setStart(node, at)
    range.setEnd(node, at += letter.length)
    const { left, right, top, bottom } = [...range.getClientRects()].sort((a, b) => b.width - a.width)[0] ?? new DOMRect()
    return { letter, left, right, top, bottom }
  })
  return { letters: letters.filter(it => it.right > it.left), font: [fontFamily, fontWeight], row: row.innerText }
}"""


def as_drawn(text):
    """Reads each line from left to right."""
    return "".join(it["letter"] for it in sorted(text["letters"], key=lambda it: (round(it["top"]), it["left"])))


def expect_true_row(width, name, address, is_marked):
    where = f"{ascii(name)} at {width}"
    shown, named = tab.run(MEASURE, address, address), tab.run(MEASURE, address, name)
    if as_drawn(shown) != address:
        faults.append(f"{where}: {address} reads {as_drawn(shown)}")
    if not all(0 <= it["left"] and it["right"] <= width for it in shown["letters"]):
        faults.append(f"{where}: the address runs off the screen")
    if any(it["bottom"] > shown["letters"][0]["top"] for it in named["letters"]) or named["font"] == shown["font"]:
        faults.append(f"{where}: the address isn't set apart from the name")
    if (MARK in shown["row"]) != is_marked:
        faults.append(f"{where}: {ascii(address)} is {'not ' * is_marked}marked")


def four_eds_and_sarah():
    people = [
        ("Ed Smith", "ed.smith@example.com", False),
        ("Ed Smith \u202e", "moc.elpmaxe@htims.de", False),
        ("Ed Smith (ed.smith@example.com)", "mallory@example.org", False),
        ("Ed Smith", "ed.smith@ex\u0430mple.com", True),
        ("שרה כהן", "sarah@example.com", False),
    ]
    for name, address, _ in people:
        joined_as(name, address)
        Browser().call("account/sign_in", email=address, password=PASSWORD)
    tab.visit("/people", showing=".list")
    for width in [360, 1280]:
        tab.set_device(width, "light")
        for person in people:
            expect_true_row(width, *person)
        if as_drawn(tab.run(MEASURE, "sarah@example.com", "שרה כהן")) != "שרה כהן"[::-1]:
            faults.append(f"at {width}: Sarah's name doesn't read from right to left")


with serving():
    admin = signed_in_admin()
    admin.connection.close()  # It would be idle for too long, and opens again by itself.
    with tab_with(admin.cookie) as tab:
        four_eds_and_sarah()

assert not faults, f"{len(faults)} faults, beginning with:\n" + "\n".join(faults[:20])
