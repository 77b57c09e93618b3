// The lemmas about meanings.
part of meanings

proof fn counts_unpacked(answers: [Packed], square: Square) {
  claim answers.count(it => it.has(square)) == choosers(patches_of(answers), square)
}

proof fn filters_unpacked(answers: [Packed], start: Square, heart: Set<Square>) {
  claim identical(
    patches_of(answers.filter(it => it.has(start))),
    patches_of(answers).filter(it => it.has(start)),
  )
  claim identical(
    patches_of(answers.filter(it => reaches(it, heart))),
    patches_of(answers).filter(it => heart.has_any(it)),
  )
  claim identical(
    patches_of(answers.filter(it => not reaches(it, heart))),
    patches_of(answers).filter(it => not heart.has_any(it)),
  )

  if answers.size > 0 { filters_unpacked(answers[..answers.size - 1], start, heart) }
}

proof fn left_by_one_more(earlier: [Meaning], meaning: Meaning, patches: [Patch]) {
  claim identical(
    left_by(earlier + [meaning], patches),
    left_by(earlier, patches).filter(it => not meaning.heart.has_any(it)),
  )

  if patches.size > 0 {
    left_by_one_more(earlier, meaning, patches[..patches.size - 1])
  }
}

proof fn sets_aside(left: [Packed], meaning: Meaning, earlier: [Meaning], patches: [Patch]) {
  require identical(patches_of(left), left_by(earlier, patches))
  claim identical(
    patches_of(left.filter(it => not reaches(it, meaning.heart))),
    left_by(earlier + [meaning], patches),
  )

  filters_unpacked(left, meaning.start, meaning.heart)
  left_by_one_more(earlier, meaning, patches)
}

proof fn belongs_if_left_and_in_heart(found: [Meaning], turn: Int, patches: [Patch]) {
  require 0 <= turn < found.size
  claim identical(
    patches.filter(it => belongs(it, found, turn)),
    left_by(found[..turn], patches).filter(it => found[turn].heart.has_any(it)),
  )

  if patches.size > 0 {
    belongs_if_left_and_in_heart(found, turn, patches[..patches.size - 1])
  }
}

proof fn sizes_add_up(found: [Meaning], done: Int, patches: [Patch]) {
  require follow_the_rule(found, patches) and 0 <= done <= found.size
  claim found[..done].sum(it => Int(it.counted.answered)) + left_by(found[..done], patches).size
    == patches.size

  if done > 0 {
    sizes_add_up(found, done - 1, patches)
    left_by_one_more(found[..done - 1], found[done - 1], patches)
  }
}

proof fn heart_was_chosen(meaning: Meaning, earlier: [Meaning], patches: [Patch]) {
  require is_next(meaning, earlier, patches)

  spec left = left_by(earlier, patches)
  claim meaning.heart.has(meaning.start)
  claim meaning.counted.answered >= choosers(left, meaning.start)
  claim every square in meaning.heart {
    any patch in left { patch.has(square) }
  }

  prove meaning.heart.has(meaning.start)
}

proof fn same_are_left(one: [Meaning], patches: [Patch], other: [Meaning], shuffled: [Patch]) {
  require is_permutation(patches, shuffled)
  require one.size == other.size and every i in 0..one.size { are_alike(one[i], other[i]) }
  claim is_permutation(left_by(one, patches), left_by(other, shuffled))
  claim every square: Square {
    choosers(left_by(one, patches), square) == choosers(left_by(other, shuffled), square)
  }

  filter_same(shuffled, it => is_left(it, one), it => is_left(it, other))
}

proof fn next_are_alike(one: Meaning, left: [Patch], other: Meaning, shuffled: [Patch]) {
  require is_permutation(left, shuffled)
  require is_start(one.start, left) and is_drawn_from(one, left)
  require is_start(other.start, shuffled) and is_drawn_from(other, shuffled)
  claim are_alike(one, other)

  prove every square: Square { choosers(left, square) == choosers(shuffled, square) }
  prove one.start == other.start

  permutation_filter(left, shuffled, it => it.has(one.start))
  prove every square: Square { one.heart.has(square) == other.heart.has(square) }
  filter_same(shuffled, it => one.heart.has_any(it), it => other.heart.has_any(it))
  permutation_filter(left, shuffled, it => one.heart.has_any(it))
}

proof fn alike_so_far(
  one: [Meaning],
  patches: [Patch],
  other: [Meaning],
  shuffled: [Patch],
  done: Int,
) {
  require follow_the_rule(one, patches) and follow_the_rule(other, shuffled)
  require is_permutation(patches, shuffled) and 0 <= done <= min(one.size, other.size)
  claim every i in 0..done { are_alike(one[i], other[i]) }

  if done > 0 {
    last = done - 1
    alike_so_far(one, patches, other, shuffled, last)
    same_are_left(one[..last], patches, other[..last], shuffled)
    next_are_alike(
      one[last],
      left_by(one[..last], patches),
      other[last],
      left_by(other[..last], shuffled),
    )
  }
}
