import ./helpers { patch_of }

test "a packed answer has just its own squares, out to the corners of the largest grid" {
  answer = patch_of(each("A1", "L1", "A12", "L12", "A1:L12", "C2:E4 E5:L5"))
  packed = Packed.of(answer)
  expect Set.of(grid.largest.squares().filter(it => packed.has(it))) == answer
}
