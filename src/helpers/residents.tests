// How residents answer, by calls to the server. For one reply, use `answer`. For one closed survey
// about Old Town, use `closed_with`. For several names or surveys, make a `Town`.
import calls { Seen }
import test_tabs { BrowserTab }
import server/scenarios { TestClient, wait }
import ../../share/example
import ../../share/helpers { reply_of }
import ../../share/plan { PlaceName, Plan }
import ../../share/sheet { Reply }
import ../account { joined, signed_in }
import ../answers
import ./editors { close_now, open_plan }

pub fn saved_reply(resident: TestClient, id: Str, name: PlaceName = "Old Town") -> Reply? {
  copy resident.send(Server.answers.mine(id)).get(name)
}

pub fn answer(resident: TestClient, id: Str, reply: Reply?, name: PlaceName = "Old Town") {
  resident.send(Server.answers.save(id, name, Seen.of(saved_reply(resident, id, name)), reply))
}

// The editor draws nothing.
pub data Town { editor: TestClient, residents: List<TestClient> }

pub fn Town.new(size: Int = 7) -> Town {
  var town = Town { editor: signed_in("admin"), residents: [] }
  for number in 0..size {
    if number % 500 == 499 { wait(1h) }  // Only 600 an hour may join from one address.
    town.residents.push(joined("resident{number}"))
  }

  town
}

// Each word is the next resident's answer to that name, and "?" says that they don't know it.
pub type Answers = [(PlaceName, Str)]

pub fn Town.answer_and_close(self, id: Str, given: Answers) {
  for (name, words) in given {
    for i, word in words.words().list() { answer(@residents[i], id, reply_of(word), name) }
  }

  close_now(@editor, id)
}

// `residents` are in the order of their answers.
pub data Closed { id: Text, editor: TestClient, residents: List<TestClient> }

// The words are the answers for Old Town, as in `Answers`.
pub fn closed_with(words: Str, on: Plan = example.town()) -> Closed {
  town = Town(size: words.words().list().size)
  id = open_plan(town.editor, on)
  town.answer_and_close(id, [("Old Town", words)])
  Closed { id, editor: town.editor, residents: town.residents }
}

pub fn Closed.overview(self) -> BrowserTab { @editor.open_tab("/surveys/{@id}") }

pub fn Closed.old_town(self, reader: TestClient) -> BrowserTab {
  reader.open_tab("/surveys/{@id}?name=Old%20Town")
}

// Two turnouts of 120 in the example town. The first has one meaning, and the second has two.
pub const old_town_answers =
  "C2:E4 ".repeat(19) + "B2:D4 C2:D5 B3:E4 C1:E3 C3:D4 ".repeat(20) + "A1:J7"

pub const flats_answers = "A6:B7 A5:C6 B6:C7 H5:I6 H6:J7 ".repeat(24)
