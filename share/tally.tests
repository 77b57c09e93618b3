import ./grid { square }
import ./helpers { patches, totals_of }

fn tally_of(answers: [Str]) -> Tally { totals_of(patches(answers)).overall() }

fn names(listed: [Square]) -> Text { listed.map(it => it.name()).join(" ") }

test "two of three is core, and one of three is fringe" {
  tally = tally_of(["A1:B1", "B1:C1", "B1:D1"])
  expect names(tally.core()) == "B1 C1" and names(tally.fringe()) == "A1 D1"
  expect tally.count(square("B1")) == 3 and tally.zone(square("E1")) is :outside
}

test "exactly half isn't enough" {
  tally = tally_of(["A1:B1", "A1:B1", "B1", "C1"])
  expect names(tally.core()) == "B1" and names(tally.fringe()) == "A1 C1"
}

test "a lone answer is all core, and no answers make none" {
  expect names(tally_of(["K12:L12"]).core()) == "K12 L12"
  expect tally_of([]).counts.is_empty()
}

test "the order of the counts doesn't give away the first answer" {
  expect names(tally_of(["C1:D1", "A1:C1"]).counts.keys()) == "A1 B1 C1 D1"
}
