// Nothing on the map covers anything else: a count, a landmark's icon or label, or a heart's
// number.
import test_tabs { BoundingBox, BrowserTab, css }
import server/scenarios
import ../share/example
import ../share/plan { Plan }
import ./long_names { is_inside }
import ./main { play }
import ./rival_meanings { core, heart }
import ./towns { closed_in }
import ../share/grid

with scenarios, test_tabs

fn boxes(tab: BrowserTab, selector: Str) -> List<BoundingBox> {
  if tab.is_visible(css(selector)) { tab.bounding_boxes(css(selector)) } else { [] }
}

// Each mark is inside one square and clear of the others. Only a label may be left out, and the key
// then has to show.
fn expect_clear_marks(tab: BrowserTab, town: Plan) {
  expect not tab.overflows_horizontally(css("html"))
  (map, squares) = (tab.bounding_box(css(".squares")), boxes(tab, ".square"))
  (counts, icons) = (boxes(tab, ".count"), boxes(tab, ".landmark svg"))
  labels = boxes(tab, ".landmark span").filter(it => it.height > 0.0 and it.overlaps(map))
  marks = counts + icons + labels + boxes(tab, ".pin")
  for i, mark in marks {
    expect marks[..i].filter(it => it.overlaps(mark)) == []
    expect squares.any(it => is_inside(mark, it))
  }

  expect counts.size == tab.count(css(".shade"))
  expect icons.size == town.landmarks.size and icons.all(it => min(it.width, it.height) >= 9.0)
  if labels.size < icons.size {
    expect boxes(tab, ".key li").all(it => is_inside(it, tab.bounding_box(css(".key"))))
  }
}

fn marks_on(tab: BrowserTab, name: Str) -> List<Text> {
  tab.texts(css("[data-square={name}] :is(.count, .pin)"))
}

pub const old_town_answers =
  "C2:E4 ".repeat(19) + "B2:D4 C2:D5 B3:E4 C1:E3 C3:D4 ".repeat(20) + "A1:J7"

pub const flats_answers = "A6:B7 A5:C6 B6:C7 H5:I6 H6:J7 ".repeat(24)

test "on a phone, counts of 120, 100 and 80 are clear of their landmarks" {
  set_time_limit(5m)
  play(() => {
    closed = closed_in(example.town(), old_town_answers)
    phone = closed.old_town(closed.editor)
    phone.resize(360, 800)
    expect core(phone) == "C2 D2 C3 D3 C4 D4" and phone.count(css(".shade[data-zone=fringe]")) == 64
    expect ["C3", "D4", "D2"].flat_map(it => marks_on(phone, it)) == ["120", "100", "80"]
    expect_clear_marks(phone, example.town())
  })
}

test "a count, a landmark and a heart's number share a square, on a phone and on a desk" {
  set_time_limit(5m)
  play(() => {
    closed = closed_in(example.town(), flats_answers)
    tab = closed.old_town(closed.editor)
    expect core(tab) == "B6" and heart(tab, 1) == "A6 B6 C6 B7" and heart(tab, 2) == "H6 I6"
    expect marks_on(tab, "B6") == ["72", "1"] and marks_on(tab, "H6") == ["48", "2"]
    for width in [1280, 360] {
      tab.resize(width, 800)
      expect_clear_marks(tab, example.town())
    }
  })
}

test "four digits, an icon and a heart's number fit the smallest square" {
  set_time_limit(10m)
  play(() => {
    town = Plan { ..example.town(), grid: grid.largest }
    closed = closed_in(town, "C3:D4 ".repeat(1_200) + "H6:I6 ".repeat(800))
    phone = closed.old_town(closed.editor)
    phone.resize(360, 800)
    expect marks_on(phone, "C3") == ["1200", "1"]
    expect_clear_marks(phone, town)
  })
}
