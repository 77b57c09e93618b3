// What a closed survey found out about one name. It holds only totals.
import ./grid { Square }
import ./groups
import ./patch { Patch }
import ./plan { PlaceName }
import ./sheet { Sheet }
import ./tally { Tally }

// `unknown` is how many people said that they don't know the name.
pub data Finding { key name: PlaceName, overall: Tally, groups: List<Tally>, unknown: Int }

pub fn Finding.of(name: PlaceName, sheets: [Sheet]) -> Finding {
  claim result.sums_up(name, sheets)

  patches = patches_for(name, sheets)
  Finding {
    name,
    overall: Tally.of(patches),
    groups: groups.tallies(patches),
    unknown: sheets.count(it => it.replies.get(name) is some(:unknown)),
  }
}

// Whether each sheet counts once, and only for what it says about this name.
pub spec fn Finding.sums_up(self, name: PlaceName, sheets: [Sheet]) -> Bool {
  @name == name
    and @unknown == sheets.count(it => it.replies.get(name) is some(:unknown))
    and @overall.answered == sheets.count(it => it.replies.get(name) is some(:drawn(_)))
    and every square: Square { @overall.count(square) == choosers(name, sheets, square) }
}

spec fn choosers(name: PlaceName, sheets: [Sheet], square: Square) -> Int {
  sheets.count(it => it.replies.get(name) is some(:drawn(own)) and own.has(square))
}

fn patches_for(name: PlaceName, sheets: [Sheet]) -> List<Patch> {
  var patches = List<Patch>()
  for at, filled in sheets {
    invariant patches.size == sheets[..at].count(it => it.replies.get(name) is some(:drawn(_)))
    invariant every square: Square {
      patches.count(it => it.has(square)) == choosers(name, sheets[..at], square)
    }

    if filled.replies.get(name) is some(:drawn(own)) { patches.push(own) }
  }

  patches
}

pub table Verdict | title: Str {
  unanswered      | "No answers"
  rivals          | "Rival meanings"
  no_core         | "No agreed core"
  agreed          | "Agreed core"
}

pub fn Finding.verdict(self) -> Verdict {
  if @groups.size > 1 { return :rivals }
  if @overall.answered == 0 { return :unanswered }
  if @overall.core().is_empty() { :no_core } else { :agreed }
}
