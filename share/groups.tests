import random
import ./grid { squares }
import ./helpers { patches, totals_of }

fn sizes(answers: [Str]) -> List<Int> {
  totals_of(patches(answers)).groups().map(it => Int(it.answered))
}

expect sizes([]).is_empty()
expect sizes(["A1:B2"]) == [1]

test "answers that lie side by side don't overlap" { expect sizes(["A1", "B1", "B1"]) == [2, 1] }

test "a chain of overlaps is one group, even if its link comes last" {
  expect sizes(["A1:B1", "E1:F1", "C3", "B1:E1"]) == [3, 1]
}

test "each group has a core of its own, and ties go in reading order" {
  found = totals_of(patches(["F5:G5", "F5", "A1:B1", "B1:C1"])).groups()
  expect found.map(it => Set.of(it.core())) == [squares("B1"), squares("F5")]
}

type Small = Int where 0 <= it <= 4
data Domino { column: Small, row: Small, is_upright: Bool }
type Few = List<Domino> where it.size <= 7

fn Domino.patch(self) -> Patch {
  first = Square { column: @column, row: @row }
  second = if @is_upright {
    Square { ..first, row: @row + 1 }
  } else {
    Square { ..first, column: @column + 1 }
  }

  Patch.of(Set.of([first, second])) else panic("a domino is one patch")
}

// Tries every way to put the answers in two camps, and counts those in which the camps share no
// square. Each group can go in either camp, so there are 2^n of them for n groups.
fn count_divisions(answers: [Patch]) -> Int {
  var count = 0
  for camps in 0..1 << answers.size {
    var left = Set<Square>(), right = Set<Square>()
    for i, answer in answers {
      if (camps >> i) & 1 == 1 { left.add_all(answer) } else { right.add_all(answer) }
    }

    if not left.has_any(right) { count += 1 }
  }

  count
}

test "the groups match a search of every division, and have each answer once" (dominoes: Few) {
  answers = dominoes.map(it => it.patch())
  found = totals_of(answers).groups()
  expect 1 << found.size == count_divisions(answers)
  expect found.sum(it => Int(it.answered)) == answers.size
  for square, count in totals_of(answers).overall().counts {
    expect found.map(it => it.count(square)).filter(it => it > 0) == [count]
  }
}

// `==` ignores a Map's order, which anyone who is sent a tally can see.
fn as_sent(answers: [Patch]) -> List<(Size, List<(Square, Size)>)> {
  found = [totals_of(answers).overall()] + totals_of(answers).groups()
  found.map(it => (it.answered, it.counts.map((square, count) => (square, count))))
}

test "the order of the answers, and of their squares, leaves no trace" (dominoes: Few, seed: u32) {
  answers = dominoes.map(it => it.patch())
  var shuffled = answers.filter_map(it => Patch.of(Set.of(it.keys().reversed())))
  var rng = random.new(seed)
  rng.shuffle(edit shuffled)
  expect as_sent(shuffled) == as_sent(answers)
}
