// What a closed survey found out about one name. It holds only totals.
part proofs/finding

import ./grid { Square }
import ./groups { Totals }
import ./meanings { Meaning, Numbered }
import ./packed { Packed }
import ./patch { Patch }
import ./plan { PlaceName }
import ./sheet { Sheet }
import ./tally { Tally }

pub data Finding {
  key name: PlaceName,
  overall: Tally,
  meanings: List<Meaning>,  // in the order found
  groups: List<Tally>,      // largest first. The page shows only their sizes.
  unknown: Int,             // how many people said that they don't know the name
}

// Works out one name's finding a sheet at a time, since a town's sheets don't fit in memory at
// once. Meanings need several looks at each answer, so it keeps those packed.
pub type Counter {
  pub readonly name: PlaceName,
  drawn: Totals = Totals(),
  answers: List<Packed> = [],
  unknown: Int = 0,
  pub readonly sheets: ProofOnly<List<Sheet>> = proof_only([]),
}
  claim identical(@drawn.patches, answers_for(@name, @sheets))
  claim identical(meanings.patches_of(@answers), @drawn.patches)
  claim @unknown == @sheets.count(it => it.replies.get(@name) is some(:unknown))

pub fn Counter.new(name: PlaceName) -> Counter { Counter { name } }

pub fn Counter.add(edit self, filled: Sheet) {
  claim @name == old @name and identical(@sheets, old @sheets + [filled])

  match filled.replies.get(@name) {
    some(:drawn(own)) => {
      @drawn.add(own)
      @answers.push(Packed.of(own))
    }
    some(:unknown) => @unknown += 1
    none => {}
  }

  @sheets = proof_only(@sheets + [filled])
}

pub fn count_in_each(edit counters: List<Counter>, filled: Sheet) {
  claim counters.size == (old counters).size
  claim every i, was in old counters { counters[i].follows(was, filled) }

  for at in 0..counters.size {
    invariant counters.size == (old counters).size
    invariant every i in at..counters.size { identical(counters[i], (old counters)[i]) }
    invariant every i, was in (old counters)[..at] { counters[i].follows(was, filled) }

    counters[at].add(filled)
  }
}

pub fn Counter.finding(self) -> Finding {
  claim result.sums_up(@name, @sheets)

  proof each_sheet_gives_one_answer(@name, @sheets)
  Finding {
    name: @name,
    overall: @drawn.overall(),
    meanings: meanings.find(@answers),
    groups: @drawn.groups(),
    unknown: @unknown,
  }
}

pub table Verdict | title: Str {
  unanswered      | "No answers"
  rivals          | "Rival meanings"
  no_core         | "No agreed core"
  agreed          | "Agreed core"
}

pub fn Finding.verdict(self) -> Verdict {
  if @meanings.size > 1 { return :rivals }
  if @overall.answered == 0 { return :unanswered }
  if @overall.core().is_empty() { :no_core } else { :agreed }
}

// The meanings with their numbers, or none of them unless they're rivals.
pub fn Finding.rivals(self) -> List<Numbered> {
  if @verdict() is :rivals { meanings.numbered(@meanings) } else { [] }
}

// How many answers belong to no meaning.
pub fn Finding.left_over(self) -> Int {
  @overall.answered - @meanings.sum(it => Int(it.counted.answered))
}

// ## What's proved

// Whether each sheet counts once, and only for what it says about this name.
pub spec fn Finding.sums_up(self, name: PlaceName, sheets: [Sheet]) -> Bool {
  answers = answers_for(name, sheets)
  @name == name
    and @unknown == sheets.count(it => it.replies.get(name) is some(:unknown))
    and @overall.answered == sheets.count(it => it.replies.get(name) is some(:drawn(_)))
    and (every square: Square { @overall.count(square) == choosers(name, sheets, square) })
    and @overall.adds_up(answers)
    and meanings.are_meanings_of(@meanings, answers)
    and groups.are_groups_of(@groups, answers)
    and (@groups.size > 1) == groups.is_divided(answers)
}

spec fn answers_for(name: PlaceName, sheets: [Sheet]) -> List<Patch> {
  sheets.filter_map(it => if it.replies.get(name) is some(:drawn(own)) { some(own) } else { none })
}

pub spec fn choosers(name: PlaceName, sheets: [Sheet], square: Square) -> Int {
  sheets.count(it => it.replies.get(name) is some(:drawn(own)) and own.has(square))
}

// The badge says "Rival meanings" just when the rule finds two or more, even if there's a core.
// The groups make no difference to it.
pub proof fn verdict_fits_the_answers(found: Finding, name: PlaceName, sheets: [Sheet]) {
  require found.sums_up(name, sheets)

  spec answers = answers_for(name, sheets)
  spec has_core = any square: Square { 2 * choosers(name, sheets, square) > answers.size }
  claim (found.verdict() is :rivals) == (found.meanings.size >= 2)
  claim (found.verdict() is :unanswered) == (answers.size == 0)
  claim (found.verdict() is :agreed) == (has_core and found.meanings.size < 2)

  prove every square: Square {
    found.overall.core().has(square) == (2 * choosers(name, sheets, square) > answers.size)
  } by {
    tally.core_is_what_more_than_half_chose(found.overall, answers, square)
  }
}

pub proof fn left_over_are_in_no_meaning(found: Finding, name: PlaceName, sheets: [Sheet]) {
  require found.sums_up(name, sheets)
  claim found.left_over() == meanings.left_by(found.meanings, answers_for(name, sheets)).size

  meanings.nobody_counts_twice(found.meanings, answers_for(name, sheets))
}
