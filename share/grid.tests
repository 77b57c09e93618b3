expect Square { column: 11, row: 9 }.name() == "L10"
expect squares("A1 B2:C3").map(it => it.name()) == ["A1", "B2", "C2", "B3", "C3"]

test "a square's name reads back" (named: Square) { expect square(named.name()) == named }

test "a grid lists each of its squares once, and no others" (grid: Grid, wanted: Square) {
  expect grid.squares().count(it => it == wanted) == if grid.has(wanted) { 1 } else { 0 }
}
