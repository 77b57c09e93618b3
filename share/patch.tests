import random
import tasks
import ./grid { squares }

test "a square, a block, a ring and a hook are each one patch, in any order" {
  expect is_connected(squares(each("C3", "A1:L12", "A1:C1 A3:C3 A2 C2", "A1 C1 A2:A5 C2:C5 B5")))
}

test "nothing, a gap, a corner and the two ends of a row aren't" {
  expect not is_connected(squares(each("", "A1 C1", "A1 B2", "L1 A2", "A1:B2 D1:E2")))
}

test "an island inside a ring is apart from it" {
  expect strays(squares("C3 A1:E1 A5:E5 A1:A5 E1:E5")) == squares("C3")
}

test "of two pieces of the same size, the later one is the stray" {
  expect strays(squares("D1:D2 A1:A2")) == squares("A1:A2")
}

test "there are strays just when the squares aren't one patch" {
  (block, bits) = (squares("A1:C3"), each(1..512))
  chosen = block.filter(it => (bits >> (it.row * 3 + it.column)) & 1 == 1)
  expect strays(chosen).is_empty() == is_connected(chosen)
  expect is_connected(chosen.difference(strays(chosen)))
}

// The server tests every saved answer as it starts, and serves nobody until that's done.
test "a thousand of the largest patches are tested in a second" {
  whole = squares("A1:L12")
  tasks.isolated(limits: tasks.Limits { cpu: :total(1s) }, () => {
    for _ in 0..1_000 { expect is_connected(whole) }
  })
}

// A test counts CPU time in steps, so this doesn't depend on the machine.
test "no shape or order of squares makes that slow" (seed: u32, size: u8) {
  var listed = grid.largest.squares(), rng = random.new(seed)
  rng.shuffle(edit listed)
  listed.truncate(size)
  chosen = Set.of(listed)
  tasks.isolated(limits: tasks.Limits { cpu: :total(50ms) }, () => {
    for _ in 0..50 { _ = is_connected(chosen) }
  })
}
