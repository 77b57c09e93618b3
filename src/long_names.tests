// The longest names fit a phone.
import test_tabs { BrowserTab, css }
import server/scenarios { wait }
import ../share/example
import ../share/grid { square }
import ../share/plan { Label, Landmark, PlaceName, Plan }
import ./account { signed_in }
import ./helpers/editors { close_now, draft_with, open_draft }
import ./helpers/residents { closed_with }
import ./helpers/screens { is_inside, tick }
import ./main { play }

with scenarios, test_tabs

// Each tab is on the screen, and holds its name and any mark, which isn't squeezed.
fn expect_whole_tabs(phone: BrowserTab, names: [Str], has_marks: Bool) {
  expect not phone.overflows_horizontally(css("html"))
  expect not phone.overflows_horizontally(css("[role=tablist], [role=tab]"))
  for i, name in names {
    tab: Text = "[role=tab]:nth-child({i + 1})"
    expect phone.has_text(css(tab), name)
    area = phone.bounding_box(css(tab))
    expect is_inside(area, phone.bounding_box(css("[role=tablist]")))
    expect is_inside(phone.bounding_box(css("{tab} span:not(.sr-only)")), area)
    if has_marks {
      mark = phone.bounding_box(css("{tab} svg"))
      expect is_inside(mark, area) and mark.width >= 14.0
    }
  }
}

test "on a phone, each tab shows its whole name and its mark" {
  play(() => {
    editor = signed_in("admin")
    names: [PlaceName] = [
      "WEST MEADOWBROOK AND WAREHOUSE DOWNTOWNS",
      "WWWWWWWWWWWWWWWWWWWWWWWWWWWWWWWWWWWWWWWW",
    ]
    id = draft_with(editor, names)
    open_draft(editor, id)
    phone = editor.open_tab("/surveys/{id}")
    phone.resize(360, 800)
    expect_whole_tabs(phone, [names[0], names[1]], has_marks: true)
    tick(phone, "C1")
    phone.click("Save answer")
    tick(phone, "C1")
    expect_whole_tabs(phone, [names[0], names[1]], has_marks: true)

    close_now(editor, id)
    wait(2s)
    expect_whole_tabs(phone, ["Overview", names[0], names[1]], has_marks: false)
  })
}

// Nothing that holds a name may be wider than its place.
fn expect_nothing_cut_off(phone: BrowserTab) {
  for holder in ["html", "main", "hgroup", "li", ".alert", ".toast"] {
    if phone.count(css(holder)) > 0 { expect not phone.overflows_horizontally(css(holder)) }
  }
}

test "the most and the widest names fit every screen that shows them, in any script" {
  set_time_limit(5m)
  play(() => {
    editor = signed_in("admin")
    (letter, width) = (each("W", "W ", "-", "町", "🏘", "ش", "﷽"), each(320, 360, 1000))
    names = List.filled_by(plan.max_names, i => {
      PlaceName.of("{letter.repeat(38 / letter.char_count())}{i.zero_pad(2)}")
        else panic("that's 40 long")
    })

    id = draft_with(editor, names)
    phone = editor.open_tab("/surveys/{id}")
    phone.resize(width, 800)
    expect_nothing_cut_off(phone)

    open_draft(editor, id)
    wait(2s)
    tick(phone, "C1")
    phone.click("Save answer")
    tick(phone, "C1")
    expect_whole_tabs(phone, names.map(it => it[..]), has_marks: true)
    expect_nothing_cut_off(phone)

    close_now(editor, id)
    wait(2s)
    expect_whole_tabs(phone, ["Overview"] + names.map(it => it[..]), has_marks: false)
    expect_nothing_cut_off(phone)
    phone.click(css("[role=tab]:nth-child(2)"))
    expect_nothing_cut_off(phone)
  })
}

test "ten meanings fit a phone on the largest grid, even around the widest label" {
  set_time_limit(5m)
  play(() => {
    label = Label.of(each("W", "﷽").repeat(20)) else panic("that's 20 long")
    var town = Plan { ..example.town(), grid: grid.largest, names: ["Old Town"] }
    town.landmarks[square("E9")] = Landmark { label }
    columns = "A B C D E F G H I J".words().list().map(it => Text("{it}1:{it}12"))
    closed = closed_with("{columns.join(" ")} ".repeat(2), on: town)
    phone = closed.old_town(closed.editor)
    phone.resize(360, 800)
    expect phone.texts(css(".meanings .words"))[4] == "2 people, around {label}"
    expect phone.count(css(".pin")) == 10
    expect_nothing_cut_off(phone)
    expect is_inside(
      phone.bounding_box(css(".meanings button:nth-child(5) .words")),
      phone.bounding_box(css(".meanings button:nth-child(5)")),
    )
    phone.click("Overview")
    expect_nothing_cut_off(phone)
  })
}
