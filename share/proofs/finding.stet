// The lemmas about a Counter. src/privacy.stet needs to know that the same sheets always give the
// same findings, down to the order of their lists.
part of finding

pub spec fn are_counted_from(found: [Finding], names: [PlaceName], sheets: [Sheet]) -> Bool {
  found.size == names.size and every i, name in names {
    counter_after(name, sheets) is some(counter) and identical(found[i], counter.finding())
  }
}

pub proof fn same_sheets_give_the_same_findings(
  one: [Finding],
  other: [Finding],
  names: [PlaceName],
  sheets: [Sheet],
) {
  about are_counted_from(one, names, sheets), are_counted_from(other, names, sheets)
  claim if are_counted_from(one, names, sheets) and are_counted_from(other, names, sheets) {
    identical(one, other)
  }
}

pub spec fn Counter.has_counted(self, name: PlaceName, sheets: [Sheet]) -> Bool {
  identical(@name, name)
    and identical(@sheets, sheets)
    and identical(counter_after(name, sheets), some(self))
}

pub spec fn Counter.follows(self, was: Counter, filled: Sheet) -> Bool {
  if was.has_counted(was.name, was.sheets) { @has_counted(was.name, was.sheets + [filled]) }
}

spec fn counter_after(name: PlaceName, sheets: [Sheet]) -> Counter? {
  last = sheets.last() else return Counter(name)
  with_sheet(try counter_after(name, sheets[..sheets.size - 1]), last)
}

// To a proof, this is none if `add` doesn't return.
fn with_sheet(take counter: Counter, filled: Sheet) -> Counter? {
  counter.add(filled)
  counter
}

proof fn each_sheet_gives_one_answer(name: PlaceName, sheets: [Sheet]) {
  spec answers = answers_for(name, sheets)
  claim answers.size == sheets.count(it => it.replies.get(name) is some(:drawn(_)))
  claim every square: Square {
    answers.count(it => it.has(square)) == choosers(name, sheets, square)
  }

  if sheets.size > 0 { each_sheet_gives_one_answer(name, sheets[..sheets.size - 1]) }
}
