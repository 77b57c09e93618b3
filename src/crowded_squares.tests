// Nothing on the map covers anything else: a count, a landmark's icon or label, or a heart's
// number.
import test_tabs { BoundingBox, BrowserTab, css }
import server/scenarios
import ../share/example
import ../share/grid { Grid, Side }
import ../share/plan { Label, Landmark, Plan }
import ./helpers/editors { open_plan }
import ./helpers/residents { closed_with, flats_answers, old_town_answers }
import ./helpers/screens { core, heart, is_inside }
import ./main { play }

with scenarios, test_tabs

fn boxes(tab: BrowserTab, selector: Str) -> List<BoundingBox> {
  if tab.is_visible(css(selector)) { tab.bounding_boxes(css(selector)) } else { [] }
}

// A label that's left to the key has no size, or is off the map and cut away.
fn shown_labels(tab: BrowserTab) -> List<BoundingBox> {
  map = tab.bounding_box(css(".squares"))
  boxes(tab, ".landmark span").filter(it => it.height > 0.0 and it.overlaps(map))
}

// Each mark is inside one square and clear of the others. Only a label may be left out, and the key
// then has to show.
fn expect_clear_marks(tab: BrowserTab, town: Plan) {
  expect not tab.overflows_horizontally(css("html"))
  squares = boxes(tab, ".square")
  (counts, icons) = (boxes(tab, ".count"), boxes(tab, ".landmark svg"))
  labels = shown_labels(tab)
  marks = counts + icons + labels + boxes(tab, ".pin")
  for i, mark in marks {
    expect marks[..i].filter(it => it.overlaps(mark)) == []
    expect squares.any(it => is_inside(mark, it))
  }

  expect icons.size == town.landmarks.size
  if tab.count(css(".thumbnail")) > 0 { return }  // A card has no counts and no key.

  // A count's type is never under 8.8 pixels, or 17% of its square up to 12.8.
  expect counts.size == tab.count(css(".shade"))
  expect counts.all(it => it.height + 0.1 >= (0.17 * squares[0].width).clamp(8.8, 12.8))
  expect icons.all(it => min(it.width, it.height) >= 9.0)
  if labels.size < icons.size {
    expect boxes(tab, ".key li").all(it => is_inside(it, tab.bounding_box(css(".key"))))
  }
}

fn marks_on(tab: BrowserTab, name: Str) -> List<Text> {
  tab.texts(css("[data-square={name}] :is(.count, .pin)"))
}

test "on a phone, counts of 120, 100 and 80 are clear of their landmarks" {
  set_time_limit(5m)
  play(() => {
    closed = closed_with(old_town_answers)
    phone = closed.old_town(closed.editor)
    phone.resize(360, 800)
    expect core(phone) == "C2 D2 C3 D3 C4 D4" and phone.count(css(".shade[data-zone=fringe]")) == 64
    expect ["C3", "D4", "D2"].flat_map(it => marks_on(phone, it)) == ["120", "100", "80"]
    expect_clear_marks(phone, example.town())
  })
}

test "a count, a landmark and a heart's number share a square, on a phone and on a desk" {
  set_time_limit(5m)
  play(() => {
    closed = closed_with(flats_answers)
    tab = closed.old_town(closed.editor)
    expect core(tab) == "B6" and heart(tab, 1) == "A6 B6 C6 B7" and heart(tab, 2) == "H6 I6"
    expect marks_on(tab, "B6") == ["72", "1"] and marks_on(tab, "H6") == ["48", "2"]
    for (width, labels) in [(1280, 7), (360, 0)] {
      tab.resize(width, 800)
      expect shown_labels(tab).size == labels
      expect_clear_marks(tab, example.town())
    }
  })
}

test "four digits, an icon and a heart's number fit a square of any size" {
  set_time_limit(10m)
  play(() => {
    town = Plan { ..example.town(), grid: grid.largest }
    closed = closed_with("C3:D4 ".repeat(1_200) + "H6:I6 ".repeat(800), on: town)
    phone = closed.old_town(closed.editor)
    phone.resize(360, 800)
    expect marks_on(phone, "C3") == ["1200", "1"]
    expect_clear_marks(phone, town)

    // A tall window lets the squares grow to their largest.
    for width in 360..1400 by 20 {
      phone.resize(width, 2000)
      expect_clear_marks(phone, town)
    }
  })
}

const hard_labels: List<Label> = [
  "Inn",
  "WWWWWWWWWWWWWWWWWWWW",
  "Waterworks",
  "Old Mill",
  "St. Mary of the Quay",
  "W W W W W W W W W W",
  "町町町町町町町町町町町町町町町町町町町町",
  "🏰🏰🏰🏰",
  "﷽﷽﷽",
  "سوق المدينة",
  "Gypsy Jetty",
]

// As many landmarks as a map can have are side by side.
fn crowded(size: Grid) -> Plan {
  var town = Plan { grid: size, names: ["Old Town"] }
  for i, at in size.squares() {
    if i == plan.max_landmarks { break }
    town.landmarks[at] = Landmark { label: hard_labels[(size.columns + i) % hard_labels.size] }
  }

  town
}

test "nothing is covered on a grid of any width, in a window of any kind" {
  set_time_limit(5m)
  columns: Side = each(3, 4, 5, 6, 7, 8, 9, 10, 11, 12)
  play(() => {
    size = Grid { columns, rows: 15 - columns }
    town = crowded(size)
    starts = size.squares()[..10].map(it => it.name())
    closed = closed_with("{starts.join(" ")} ".repeat(2), on: town)
    tab = closed.old_town(closed.editor)
    expect tab.count(css(".pin")) == 10

    // The results come first, and then their card, and a map that's being answered.
    for address in [
      tab.address(),
      "/surveys/{closed.id}",
      "/surveys/{open_plan(closed.editor, town)}",
    ] {
      tab.visit(address)
      for width in [360, 414, 600, 768, 960, 1280] {
        tab.resize(width, 800)
        expect_clear_marks(tab, town)
      }
    }
  })
}
