import ./finding { Counter }
import ./grid { squares }
import ./sheet { Sheet }
import ./tally { patches }

fn finding_for(name: PlaceName, answers: [Str]) -> Finding {
  var counter = Counter(name)
  for drawn in patches(answers) {
    var filled = Sheet {}
    filled.replies[name] = :drawn(drawn)
    counter.add(filled)
  }

  counter.finding()
}

test "names match if they differ only in case, spacing or invisible characters" {
  original = [finding_for("Riverside", ["J7"]), finding_for("Old Café", ["C3"])]
  name: PlaceName = each(
    "Old Café",
    "OLD CAFÉ",
    "oldcafé",
    " Old \u{a0} Café\t",
    "Old\u{200b}Ca\u{ad}fé\u{feff}",
    "Old Cafe\u{301}",
  )
  expect earlier_cores([name], original) == [EarlierCore { name, squares: squares("C3") }]
  expect earlier_cores(["Old Cafe", "Old-Café", "Old", "Old Cafés"], original) == []
}

test "a name that an old survey lists twice is compared with its own spelling, or else the first" {
  original = [finding_for("Old Town", ["A1"]), finding_for("Old\u{200b}Town", ["B2"])]
  expect earlier_cores(["Old\u{200b}Town", "Old Town", "old town"], original).map(it => it.squares)
    == [squares("B2"), squares("A1"), squares("A1")]
}

test "a name that nobody drew has no earlier core, and one that wasn't agreed has an empty one" {
  original = [finding_for("Uptown", []), finding_for("Downtown", ["A1", "B1"])]
  expect earlier_cores(["Uptown", "Downtown"], original)
    == [EarlierCore { name: "Downtown", squares: Set() }]
}
