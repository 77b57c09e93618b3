// What a closed survey found out about one name. It holds only totals.
import ./grid { Square }
import ./groups
import ./patch { Patch }
import ./plan { PlaceName }
import ./sheet { Sheet }
import ./tally { Tally }

// `unknown` is how many people said that they don't know the name.
pub data Finding { key name: PlaceName, overall: Tally, groups: List<Tally>, unknown: Int }

pub fn Finding.of(name: PlaceName, sheets: [Sheet]) -> Finding {
  claim result.sums_up(name, sheets)

  patches = patches_for(name, sheets)
  Finding {
    name,
    overall: Tally.of(patches),
    groups: groups.tallies(patches),
    unknown: sheets.count(it => it.replies.get(name) is some(:unknown)),
  }
}

fn patches_for(name: PlaceName, sheets: [Sheet]) -> List<Patch> {
  claim identical(result, answers_for(name, sheets))

  var patches = List<Patch>()
  for at, filled in sheets {
    invariant identical(patches, answers_for(name, sheets[..at]))
    invariant patches.size == sheets[..at].count(it => it.replies.get(name) is some(:drawn(_)))
    invariant every square: Square {
      patches.count(it => it.has(square)) == choosers(name, sheets[..at], square)
    }

    if filled.replies.get(name) is some(:drawn(own)) { patches.push(own) }
  }

  patches
}

pub table Verdict | title: Str {
  unanswered      | "No answers"
  rivals          | "Rival meanings"
  no_core         | "No agreed core"
  agreed          | "Agreed core"
}

pub fn Finding.verdict(self) -> Verdict {
  if @groups.size > 1 { return :rivals }
  if @overall.answered == 0 { return :unanswered }
  if @overall.core().is_empty() { :no_core } else { :agreed }
}

// ## What's proved

// Whether each sheet counts once, and only for what it says about this name.
pub spec fn Finding.sums_up(self, name: PlaceName, sheets: [Sheet]) -> Bool {
  answers = answers_for(name, sheets)
  @name == name
    and @unknown == sheets.count(it => it.replies.get(name) is some(:unknown))
    and @overall.answered == sheets.count(it => it.replies.get(name) is some(:drawn(_)))
    and (every square: Square { @overall.count(square) == choosers(name, sheets, square) })
    and @overall.adds_up(answers)
    and groups.are_groups_of(@groups, answers)
    and (@groups.size > 1) == groups.is_divided(answers)
}

spec fn answers_for(name: PlaceName, sheets: [Sheet]) -> List<Patch> {
  sheets.filter_map(it => if it.replies.get(name) is some(:drawn(own)) { some(own) } else { none })
}

spec fn choosers(name: PlaceName, sheets: [Sheet], square: Square) -> Int {
  sheets.count(it => it.replies.get(name) is some(:drawn(own)) and own.has(square))
}

// There's a warning just when the answers fall into groups that don't overlap, even if there's a
// core.
pub proof fn verdict_fits_the_answers(found: Finding, name: PlaceName, sheets: [Sheet]) {
  require found.sums_up(name, sheets)

  spec answers = answers_for(name, sheets)
  spec has_core = any square: Square { 2 * choosers(name, sheets, square) > answers.size }
  claim (found.verdict() is :rivals) == groups.is_divided(answers)
  claim (found.verdict() is :unanswered) == (answers.size == 0)
  claim (found.verdict() is :agreed) == (has_core and not groups.is_divided(answers))

  prove every square: Square {
    found.overall.core().has(square) == (2 * choosers(name, sheets, square) > answers.size)
  } by {
    tally.core_is_what_more_than_half_chose(found.overall, answers, square)
  }
}
