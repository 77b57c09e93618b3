import tasks
import unicode
import server/scenarios { TestClient }
import ../share/grid { square, squares }
import ./account { signed_in }
import ./main { play }
import ./surveys

with scenarios

fn new_draft() -> (TestClient, Text) {
  editor = signed_in("admin")
  id = editor.send(Server.surveys.create(:blank, "Millbrook"))
  (editor, id)
}

fn plan_of(editor: TestClient, id: Str) -> Plan { copy editor.send(Server.surveys.get(id)).plan }

fn add_landmark(editor: TestClient, id: Str, at: Square, label: plan.Label) {
  _ = editor.send(Server.setup.set_landmark(id, at, Edit.of(none, some(Landmark { label }))))
}

test "a name can't be listed twice, however it's spelled" {
  play(() => {
    (editor, id) = new_draft()
    editor.send(Server.setup.add_name(id, "Île Verte"))
    expect editor.send(Server.setup.add_name(id, " îleverte")) fails e
      and e.message == "That name is already on the list."
    editor.send(Server.setup.remove_name(id, "Île Verte"))
    expect plan_of(editor, id).names.is_empty()
  })
}

test "a name that's pasted with a no-break space is still the same name" {
  play(() => {
    (editor, id) = new_draft()
    editor.send(Server.setup.add_name(id, "Old Town"))
    expect editor.send(Server.setup.add_name(id, "Old\u{a0}Town")) fails e
      and e.message == "That name is already on the list."
  })
}

test "a name that is retyped is refused just as one in capitals is" {
  play(() => {
    (editor, id) = new_draft()
    listed: List<PlaceName> = ["Kadıköy", "Hilltop"]
    for name in listed { editor.send(Server.setup.add_name(id, name)) }
    again: PlaceName = each("HILLTOP", "KADIKÖY", "Kadiköy", "Hilltop\u{2800}")
    expect editor.send(Server.setup.add_name(id, again)) fails e
      and e.message == "That name is already on the list."
    expect plan_of(editor, id).names == listed
  })
}

test "a name or a label that's blank, or has a line break, is refused with the reason" {
  play(() => {
    (editor, id) = new_draft()
    (typed, for_name, for_label) = each(
      ("\u{2800}", "Enter a name.", "Enter a label."),
      ("Two\nlines", "A name can't have a line break.", "A label can't have a line break."),
    )
    expect editor.send(Server.setup.add_name(id, typed)) fails e and e.message == for_name
    expect add_landmark(editor, id, square("A1"), typed) fails e and e.message == for_label
    expect plan_of(editor, id) == Plan {}
  })
}

// No property of Unicode's says that these are invisible. The first five are all the others below
// U+1F000 that Chromium drew with no ink, and the last is a blank in musical fonts.
const blanks = "\u{2800}\u{fff9}\u{fffa}\u{fffb}\u{fffc}\u{1d159}"

test "nothing that's invisible makes a new name, or is enough for a name or a label" {
  play(() => {
    (editor, id) = new_draft()
    editor.send(Server.setup.add_name(id, "Old Town"))
    for code in 0..0x20000 {
      unseen = Char.of(code) else continue
      is_blank = unseen.is_space() or blanks.contains("{unseen}")
      if not (code < 32 or is_blank or unicode.is_default_ignorable(unseen)) { continue }
      typed: List<Text> = ["Old{unseen}Town", "Old Town{unseen}", "{unseen}"]
      for name in typed.filter_map(it => PlaceName.of(it)) {
        expect editor.send(Server.setup.add_name(id, name)) fails e and e.kind is :invalid
      }

      if plan.Label.of("{unseen}") is some(label) {
        expect add_landmark(editor, id, square("A1"), label) fails e and e.kind is :invalid
      }
    }

    distinct: List<PlaceName> = ["Öld Town", "Old-Town", "旧市街", "کوچه\u{200c}باغ", "🏘"]
    for name in distinct { editor.send(Server.setup.add_name(id, name)) }
    expect plan_of(editor, id).names[1..] == distinct
  })
}

test "no kind of line break is accepted anywhere in a name or a label, but a space is" {
  play(() => {
    (editor, id) = new_draft()
    for break_line in ["\n", "\u{b}", "\u{c}", "\r", "\r\n", "\u{85}", "\u{2028}", "\u{2029}"] {
      for at in 0..=3 {
        typed: Text = "{"Inn"[..at]}{break_line}{"Inn"[at..]}"
        (some(name), some(label)) =
          (PlaceName.of(typed), plan.Label.of(typed)) else panic("it fits")
        expect editor.send(Server.setup.add_name(id, name)) fails e
          and e.message.contains("line break")
        expect add_landmark(editor, id, square("A1"), label) fails e
          and e.message.contains("line break")
      }
    }

    expect plan_of(editor, id) == Plan {}
    editor.send(Server.setup.add_name(id, "Two lines"))
    add_landmark(editor, id, square("A1"), "Two\u{a0}lines")
  })
}

test "of fourteen names that are added at once, twelve are kept" {
  play(() => {
    (editor, id) = new_draft()
    replies = tasks.map_index(14, i => editor.post_call(Server.setup.add_name(id, "Ward {i}")))
    expect replies.count(reply => reply.contains("up to 12 names")) == 2
    expect plan_of(editor, id).names.size == 12
  })
}

test "a full map takes no more landmarks, but one of them can be renamed" {
  play(() => {
    (editor, id) = new_draft()
    for at in squares("A1:E4") { add_landmark(editor, id, at, "Well") }
    expect add_landmark(editor, id, square("F1"), "Inn") fails e
      and e.message == "A map can have up to 20 landmarks."
    renaming = Edit.of(some(Landmark { label: "Well" }), some(Landmark { label: "Inn" }))
    _ = editor.send(Server.setup.set_landmark(id, square("A1"), renaming))
    expect plan_of(editor, id).landmarks.get(square("A1"))?.label == "Inn"
  })
}

test "an editor can't replace a landmark that they haven't seen" {
  play(() => {
    (editor, id) = new_draft()
    add_landmark(editor, id, square("A1"), "Well")
    expect add_landmark(editor, id, square("A1"), "Inn") fails e and e.code == "changed_elsewhere"
  })
}

test "a grid shrinks past water, but not past a landmark" {
  play(() => {
    (editor, id) = new_draft()
    add_landmark(editor, id, square("D2"), "Well")
    editor.send(Server.setup.paint(id, squares("D1:E1"), :water))
    was = Grid { columns: 8, rows: 6 }
    expect editor.send(Server.setup.resize(id, Edit.of(was, Grid { columns: 3, rows: 3 }))) fails e
      and e.message == "Well, at D2, would be off the map. Remove it first."
    _ = editor.send(Server.setup.resize(id, Edit.of(was, Grid { columns: 4, rows: 3 })))
    expect plan_of(editor, id).ground.keys() == [square("D1")]

    expect add_landmark(editor, id, square("E1"), "Inn") fails e
      and e.message.starts_with("E1 isn't on the map.")
    expect editor.send(Server.setup.paint(id, squares("A3:A4"), :park)) fails e
      and e.message.starts_with("A4 isn't on the map.")
  })
}
