// Sets up a closed survey on any map, for the tests that read its results.
import calls { Edit, Seen }
import server/scenarios { TestClient, wait }
import ../share/helpers { drawn }
import ../share/plan { Plan }
import ./account { joined, signed_in }
import ./answers { answer }
import ./closing { close_now }
import ./rival_meanings { Closed }
import ./setup
import ./surveys

pub fn open_town(editor: TestClient, town: Plan) -> Text {
  id = editor.send(Server.surveys.create(:blank, "Millbrook"))
  _ = editor.send(Server.setup.resize(id, Edit.of(Plan {}.grid, town.grid)))
  for square, ground in town.ground {
    editor.send(Server.setup.paint(id, Set.of([square]), ground))
  }

  for square, landmark in town.landmarks {
    _ = editor.send(Server.setup.set_landmark(id, square, Edit.of(none, some(landmark))))
  }

  for name in town.names { editor.send(Server.setup.add_name(id, name)) }
  editor.send(Server.surveys.open(id, Seen.of(editor.send(Server.surveys.get(id)).plan), none))
  id
}

// Each word is another resident's answer for Old Town.
pub fn closed_in(town: Plan, answers: Str) -> Closed {
  editor = signed_in("admin")
  id = open_town(editor, town)
  var residents = List<TestClient>()
  for word in answers.words() {
    if residents.size % 500 == 499 { wait(1h) }  // Only 600 an hour may join from one address.
    resident = joined("resident{residents.size}")
    answer(resident, id, drawn(word))
    residents.push(resident)
  }

  close_now(editor, id)
  Closed { id, editor, residents }
}

// Two turnouts of 120 in the example town. The first has one meaning, and the second has two.
pub const old_town_answers =
  "C2:E4 ".repeat(19) + "B2:D4 C2:D5 B3:E4 C1:E3 C3:D4 ".repeat(20) + "A1:J7"

pub const flats_answers = "A6:B7 A5:C6 B6:C7 H5:I6 H6:J7 ".repeat(24)
