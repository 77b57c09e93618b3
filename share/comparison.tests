import ./grid { squares }
import ./helpers { finding_for }

test "names match if they differ only in case, spacing or invisible characters" {
  original = [finding_for("Riverside", ["J7"]), finding_for("Old Café", ["C3"])]
  name: PlaceName = each(
    "Old Café",
    "OLD CAFÉ",
    "oldcafé",
    " Old \u{a0} Café\t",
    "Old\u{200b}Ca\u{ad}fé\u{feff}",
    "Old Cafe\u{301}",
  )
  expect earlier_cores([name], original) == [EarlierCore { name, squares: squares("C3") }]
  expect earlier_cores(["Old Cafe", "Old-Café", "Old", "Old Cafés"], original) == []
}

test "a name that an old survey lists twice is compared with its own spelling, or else the first" {
  original = [finding_for("Old Town", ["A1"]), finding_for("Old\u{200b}Town", ["B2"])]
  expect earlier_cores(["Old\u{200b}Town", "Old Town", "old town"], original).map(it => it.squares)
    == [squares("B2"), squares("A1"), squares("A1")]
}

test "a name that nobody drew has no earlier core, and one that wasn't agreed has an empty one" {
  original = [finding_for("Uptown", []), finding_for("Downtown", ["A1", "B1"])]
  expect earlier_cores(["Uptown", "Downtown"], original)
    == [EarlierCore { name: "Downtown", squares: Set() }]
}

type Column = Int where 0 <= it < 4
data Stretch { from: Column, to: Column }

fn Stretch.has(self, column: Int) -> Bool { min(@from, @to) <= column <= max(@from, @to) }

fn finding_along(stretches: [Stretch]) -> Finding {
  answers = stretches.map(it => Text("{grid.column_name(it.from)}12:{grid.column_name(it.to)}12"))
  finding_for("Uptown", answers.map(it => it[..]))
}

test "a comparison agrees with a plain count" (then: List<Stretch>, now: List<Stretch>) {
  var kept = 0, gained = 0, lost = 0, earlier = Set<Square>()
  for column in 0..4 {
    was_core = then.count(it => it.has(column)) > then.count(it => not it.has(column))
    is_core = now.count(it => it.has(column)) > now.count(it => not it.has(column))
    if was_core { earlier.add(Square { column, row: 11 }) }
    if was_core and is_core {
      kept += 1
    } else if is_core {
      gained += 1
    } else if was_core {
      lost += 1
    }
  }

  compared = Comparison.of(finding_along(now), earlier_cores(["Uptown"], [finding_along(then)]))
  if then.is_empty() or now.is_empty() {
    expect compared is none
  } else {
    expect compared == Comparison { earlier, kept, gained, lost }
  }
}
