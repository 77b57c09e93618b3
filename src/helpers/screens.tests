// Works the page, and reads it back.
import test_tabs { BoundingBox, BrowserTab, css }
import server/scenarios { TestClient }
import ../../share/example
import ../account { joined, signed_in }
import ./editors { open_example }

// ## Any survey

pub fn turn_to(tab: BrowserTab, name: Str) { tab.click(css("[role=tab]", text: name)) }

pub fn copied_from(tab: BrowserTab) -> List<Text> { tab.texts(css(".copied-from")) }

pub fn is_inside(inner: BoundingBox, outer: BoundingBox) -> Bool {
  outer.x <= inner.x
    and inner.x + inner.width <= outer.x + outer.width
    and outer.y <= inner.y
    and inner.y + inner.height <= outer.y + outer.height
}

// ## Answering

// Returns Ann, the id of an open survey of the example town, and her tab.
pub fn ann_at_a_survey() -> (TestClient, Text, BrowserTab) {
  (id, ann) = (open_example(signed_in("admin")), joined("ann"))
  tab = ann.open_tab("/surveys/{id}")
  (ann, id, tab)
}

pub fn tick(tab: BrowserTab, names: Str) {
  for name in names.words() { tab.click(css("#square-{name}")) }
}

pub fn back_to_old_town(tab: BrowserTab) { tab.click(css("[role=tab]:first-child")) }

// ## Results

// The names of the example town's squares that hold such an element, in reading order.
pub fn squares_with(tab: BrowserTab, selector: Str) -> Text {
  names = example.town().grid.squares().map(it => it.name())
  names.filter(name => tab.count(css("[data-square={name}] {selector}")) > 0).join(" ")
}

pub fn core(tab: BrowserTab) -> Text { squares_with(tab, ".shade[data-zone=core]") }

pub fn heart(tab: BrowserTab, number: Int) -> Text {
  squares_with(tab, ".heart[data-meaning='{number}']")
}

// The sides of a square that have a line of this kind.
pub fn lined_sides(tab: BrowserTab, name: Str, kind: Str) -> Text {
  sides = ["north", "east", "south", "west"]
  sides.filter(side => tab.count(css("[data-square={name}] {kind}.{side}")) == 1).join(" ")
}

// The lines of the file that the overview's button downloads.
pub fn download(overview: BrowserTab, what: Str) -> List<Text> {
  overview.click("Download the {what} (CSV)")
  file = copy overview.downloads().last() else panic("nothing was downloaded")
  expect file.body.starts_with("\u{feff}")  // Reading it as lines drops this.
  file.text().lines().map(it => Text(it))
}
