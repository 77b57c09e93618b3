// What a closed survey found out about one name. It holds only totals.
import ./groups
import ./plan { PlaceName }
import ./sheet { Sheet }
import ./tally { Tally }

// `unknown` is how many people said that they don't know the name.
pub data Finding { key name: PlaceName, overall: Tally, groups: List<Tally>, unknown: Int }

pub fn Finding.of(name: PlaceName, sheets: [Sheet]) -> Finding {
  patches = sheets.filter_map(it => (try it.replies.get(name)).patch())
  Finding {
    name,
    overall: Tally.of(patches),
    groups: groups.tallies(patches),
    unknown: sheets.count(it => it.replies.get(name) is some(:unknown)),
  }
}

pub table Verdict | title: Str {
  unanswered      | "No answers"
  rivals          | "Rival meanings"
  no_core         | "No agreed core"
  agreed          | "Agreed core"
}

pub fn Finding.verdict(self) -> Verdict {
  if @groups.size > 1 { return :rivals }
  if @overall.answered == 0 { return :unanswered }
  if @overall.core().is_empty() { :no_core } else { :agreed }
}
