import calls { Seen }
import tasks
import server/private_rows { Private }
import server/scenarios { anonymous, kill, start }
import ../share/grid { square }
import ../share/helpers { drawn }
import ../share/plan { PlaceName }
import ../share/sheet { Reply }
import ../share/survey { Heading, Stage }
import ./account { joined, signed_in }
import ./answers
import ./closing
import ./helpers/editors { close_now, open_example }
import ./helpers/residents { answer, saved_reply }
import ./main { play }
import ./originals
import ./people { invited }
import ./routes

with scenarios

test "the results count each resident's last answer, for that name and that survey alone" {
  play(() => {
    (editor, ann, bo) = (signed_in("admin"), joined("ann"), joined("bo"))
    (id, other_id) = (open_example(editor), open_example(editor))
    answer(ann, id, drawn("A1:C1"))
    answer(ann, id, drawn("A1:B1"))
    answer(bo, id, drawn("B1:B2"))
    answer(editor, id, :unknown)
    answer(bo, id, drawn("A1"), "Riverside")
    answer(bo, other_id, drawn("A1"))
    close_now(editor, id)
    kill()
    start([])

    found = ann.send(Server.results.findings(id))
    expect found.map(it => (Int(it.overall.answered), it.unknown)) == [(2, 1), (0, 0), (1, 0)]
    expect found[0].overall.core() == [square("B1")]
    expect found[0].overall.fringe() == [square("A1"), square("B2")]
    expect anonymous().send(Server.results.findings(id)) fails e and e.kind is :signed_out
  })
}

test "not even an admin gets the results before closing" {
  play(() => {
    admin = signed_in("admin")
    expect admin.send(Server.results.findings(open_example(admin))) fails e
      and e.message == "The answers stay hidden until the survey closes."
  })
}

test "an answer that races the close is counted just if it was accepted" {
  play(() => {
    editor = signed_in("admin")
    (id, residents) = (open_example(editor), ["ann", "bo", "cy"].map(name => joined(name)))
    saving = Server.answers.save(id, "Old Town", Seen.of(none), drawn("A1"))
    simulate(only: [], () => {
      replies = tasks.map_index(4, i => match residents.get(i) {
        some(resident) => resident.post_call(saving)
        none => editor.post_call(Server.closing.close(id, Seen.of(Stage.open(none))))
      })

      accepted = replies[..3].count(reply => reply.status() == 200)
      expect replies.count(reply => reply.contains("This survey has closed")) == 3 - accepted
      expect editor.send(Server.results.findings(id))[0].overall.answered == accepted
    })
  })
}

test "a disabled resident's answers still count" {
  play(() => {
    (admin, (ann, ann_id)) = (signed_in("admin"), invited("ann"))
    id = open_example(admin)
    answer(ann, id, drawn("A1"))
    admin.send(Server.people.set_disabled(ann_id, true))
    close_now(admin, id)
    expect admin.send(Server.results.findings(id))[0].overall.core() == [square("A1")]
  })
}

// ## A whole town
// Thousands of residents would take minutes to join, so these tests call the query directly.

// A closed survey with the largest map and the most names, whose id is "town".
fn town_survey(residents: Int, reply_of: fn(Int) -> Reply) -> State {
  wards = List.filled_by(plan.max_names, i => PlaceName.of("Ward {i}") else panic("that's short"))
  var db = State {}
  db.surveys.insert("town", state.Survey {
    heading: Heading { title: "Millbrook" },
    plan: plan.Plan { grid: grid.largest, names: wards },
    stage: :closed(Moment.epoch()),
  })

  for resident in 0..residents {
    filled = sheet.Sheet { replies: Map.of(wards, name => (name, reply_of(resident))) }
    db.sheets.insert(("town", "{resident}"), Private("{resident}", filled))
  }

  db
}

fn findings_within(bytes: Int, db: State) -> List<Finding> {
  tasks.isolated(
    limits: tasks.Limits { memory: bytes },
    () => findings(backend.fake_user("ann"), db, "town"),
  )
}

test "the results of 2,000 of the largest sheets fit in a request's memory" {
  set_time_limit(5m)
  everything = drawn("A1:L12")
  found = findings_within(routes.config().memory, town_survey(2_000, _ => copy everything))
  expect found.map(it => Int(it.overall.count(square("L12")))) == List.filled(12, 2_000)
}

test "a copy's earlier cores fit there too, from 2,000 of the largest sheets" {
  set_time_limit(5m)
  everything = drawn("A1:L12")
  var db = town_survey(2_000, _ => copy everything)
  original = db.surveys.get("town") else panic("it was just made")
  db.surveys.insert("copy", state.Survey { ..original, original_id: "town" })
  cores = tasks.isolated(
    limits: tasks.Limits { memory: routes.config().memory },
    () => originals.cores(backend.fake_user("ann"), db, "copy"),
  )
  expect cores.map(it => Int(it.squares.size)) == List.filled(12, 144)
}

// Every open page asks for the results as the survey closes. A megabyte is room for the totals, and
// not for a hundred bytes of each reply.
test "the results keep only a few bytes for each reply, whatever was drawn" {
  set_time_limit(5m)
  choices: List<Reply> = each(
    [Reply.unknown],
    [drawn("A1:L12")],
    [drawn("A1:E5"), drawn("H8:L12"), drawn("E5:H8")],
    grid.largest.squares().map(it => drawn(it.name())),
  )
  db = town_survey(1_000, resident => copy choices[resident % choices.size])
  found = findings_within(1 << 20, db)
  expect found.map(it => it.overall.answered + it.unknown) == List.filled(12, 1_000)
}

test "2,000 residents in ten columns give each of twelve names ten meanings" {
  set_time_limit(5m)
  columns = List.filled_by(10, i => grid.column_name(grid.largest.nearest(i, 0).column))
  db = town_survey(2_000, resident => drawn("{columns[resident % 10]}1:{columns[resident % 10]}12"))
  found = findings_within(routes.config().memory, db)
  expect found.size == 12
  for each_name in found {
    expect each_name.meanings.map(it => (it.start.name(), it.heart.size, Int(it.counted.answered)))
      == columns.map(column => (Text("{column}1"), 12, 200))
  }
}

// ## A plain model
// The proofs are about one call at a time, and stop short of sign-in, the wire and the disk.

type OneOfTwo = Int where 0 <= it <= 1
data Slot { survey: OneOfTwo, resident: OneOfTwo, name: OneOfTwo }

table Choice | squares: Str {
  west       | "A1 B1"
  middle     | "B1 C1"
  east       | "C1 D1"
  unknown    | ""
}

fn Choice.reply(self) -> Reply {
  if self is :unknown { :unknown } else { drawn(@squares) }
}

type Step = give(Slot, Choice) | take_back(Slot) | close_first | crash
type Steps = List<Step> where it.size <= 16

const names: List<PlaceName> = ["Old Town", "The Flats"]

fn expect_finding(found: Finding, choices: [Choice]) {
  expect found.unknown == choices.count(it => it is :unknown)
  expect found.overall.answered == choices.size - found.unknown
  expect (found.groups.size > 1) == (choices.has(:west) and choices.has(:east))
  expect found.meanings.size == min(1, found.overall.answered)  // Two people can't be rivals.
  for name in ["A1", "B1", "C1", "D1"] {
    expect found.overall.count(square(name)) == choices.count(it => it.squares.contains(name))
  }
}

test "two surveys agree with a plain map of who said what" (steps: Steps) {
  set_time_limit(5m)
  play(() => {
    (editor, residents) = (signed_in("admin"), [joined("ann"), joined("bo")])
    ids = [open_example(editor), open_example(editor)]
    var said = Map<Slot, Choice>(), is_closed = [false, false]
    for step in steps {
      match step {
        :give(slot, _) | :take_back(slot) => {
          choice = if step is :give(_, given) { some(given) } else { none }
          (resident, id, name) = (residents[slot.resident], ids[slot.survey], names[slot.name])
          if is_closed[slot.survey] {
            expect answer(resident, id, choice?.reply(), name) fails e
              and e.message.starts_with("This survey has closed")
          } else {
            answer(resident, id, choice?.reply(), name)
            if choice is some(given) { said[slot] = given } else { said.swap_remove(slot) }
          }

          expect saved_reply(resident, id, name) == said.get(slot)?.reply()
        }
        :close_first => if not is_closed[0] {
          close_now(editor, ids[0])
          is_closed[0] = true
        }
        :crash => {
          kill()
          start([])
        }
      }
    }

    // The second is still open when the first's results are read.
    for survey, id in ids {
      if not is_closed[survey] { close_now(editor, id) }
      for name, found in editor.send(Server.results.findings(id)) {
        expect_finding(
          found,
          said.filter((slot, _) => slot.survey == survey and slot.name == name).values(),
        )
      }
    }
  })
}
