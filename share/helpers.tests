// Makes answers, totals and findings for the tests that need no server. Scenes use src/helpers/.
import ./finding { Counter, Finding }
import ./grid { squares }
import ./groups { Totals }
import ./patch { Patch }
import ./plan { PlaceName }
import ./sheet { Reply, Sheet }

// Reads squares and rectangles, such as "A1 B1:C3".
pub fn patch_of(names: Str) -> Patch { Patch.of(squares(names)) else panic("that isn't one patch") }

pub fn patches(answers: [Str]) -> List<Patch> { answers.map(names => patch_of(names)) }

pub fn drawn(names: Str) -> Reply { :drawn(patch_of(names)) }

pub fn totals_of(answers: [Patch]) -> Totals {
  var totals = Totals()
  for answer in answers { totals.add(answer) }
  totals
}

// Each is one resident's answer. "?" says that they don't know the name, and "" that they skipped
// it.
pub fn finding_for(name: PlaceName, answers: [Str]) -> Finding {
  var counter = Counter(name)
  for answer in answers {
    var filled = Sheet {}
    if not answer.is_empty() { filled.replies[name] = reply_of(answer) }
    counter.add(filled)
  }

  counter.finding()
}

pub fn reply_of(answer: Str) -> Reply {
  if answer == "?" { :unknown } else { drawn(answer) }
}
