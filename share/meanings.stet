// Finds a name's meanings among its answers, by the rule in README.md.
part proofs/meanings

import ./grid { Square }
import ./packed { Packed }
import ./patch { Patch }
import ./plan { Plan }
import ./tally { Tally }

// `counted` has just the answers that belong to this meaning.
pub data Meaning { start: Square, heart: Set<Square>, counted: Tally }

// The meanings in the order found, which decides where an answer that's in two hearts belongs.
pub fn find(answers: [Packed]) -> List<Meaning> {
  spec patches = patches_of(answers)
  claim are_meanings_of(result, patches)

  var found = List<Meaning>(), left = answers.list()
  while most_chosen(left) is some(start) {
    // The rule has been followed so far, and `left` has just the answers that it leaves.
    invariant follow_the_rule(found, patches)
    invariant identical(patches_of(left), left_by(found, patches))

    at_start = left.count(it => it.has(start))
    proof counts_unpacked(left, start)
    if not found.is_empty() and (at_start < 2 or 10 * at_start < answers.size) { break }

    meaning = grown_from(start, left)
    proof sets_aside(left, meaning, found, patches)
    left.retain(it => not reaches(it, meaning.heart))
    found.push(meaning)
  }

  found
}

fn most_chosen(left: [Packed]) -> Square? {
  claim if result is some(start) { is_start(start, patches_of(left)) } else { left.is_empty() }

  counted = tally_of(left)
  prove if left.size > 0 {
    any square in left[0].patch { counted.count(square) > 0 }
  }

  copy grid.largest.squares().filter(it => counted.count(it) > 0).min_by(it => rank(counted, it))
}

fn grown_from(start: Square, left: [Packed]) -> Meaning {
  claim result.start == start and is_drawn_from(result, patches_of(left))

  heart = Set.of(tally_of(left.filter(it => it.has(start))).core())
  proof filters_unpacked(left, start, heart)
  Meaning { start, heart, counted: tally_of(left.filter(it => reaches(it, heart))) }
}

fn tally_of(answers: [Packed]) -> Tally {
  claim result.adds_up(patches_of(answers))

  Tally.of(answers.size, square => answers.count(it => it.has(square)))
}

// The square that most people chose comes first, and ties go in reading order.
fn rank(counted: Tally, square: Square) -> (Int, Int, Int) {
  (-Int(counted.count(square)), square.row, square.column)
}

fn reaches(answer: Packed, heart: Set<Square>) -> Bool {
  claim result == heart.has_any(answer.patch)

  heart.any(square => answer.has(square))
}

// Meaning 1 comes first. That's the largest, and ties stay in the order found.
pub fn by_number(found: [Meaning]) -> List<Meaning> {
  claim is_permutation(result, found)
  claim every i in 1..result.size { result[i - 1].counted.answered >= result[i].counted.answered }

  found.sorted_by(it => -Int(it.counted.answered))
}

pub data Numbered { key number: Int, meaning: Meaning }

// The meanings in that order, each with the number that a reader sees.
pub fn numbered(found: [Meaning]) -> List<Numbered> {
  var listed = List<Numbered>()
  for meaning in take by_number(found) {
    listed.push(Numbered { number: listed.size + 1, meaning })
  }

  listed
}

// The number of the meaning that an answer belongs to, if any.
pub fn number_for(found: [Meaning], answer: Set<Square>) -> Int? {
  claim (result is none) == is_left(answer, found)
  claim if result is some(number) {
    any i in 0..found.size {
      belongs(answer, found, i) and by_number(found)[number - 1].start == found[i].start
    }
  }

  own = try found.first_where(it => it.heart.has_any(answer))
  (try by_number(found).find_where(it => it.start == own.start)) + 1
}

// The landmark in its heart that most of its people chose, or else its start.
pub fn Meaning.center(self, town: Plan) -> Square {
  spec landmarks = @heart.keys().filter(it => town.landmarks.has(it))
  claim if landmarks.is_empty() { result == @start } else { landmarks.has(result) }
  claim every other in landmarks {
    @counted.count(other) < @counted.count(result)
      or (@counted.count(other) == @counted.count(result) and not is_read_before(other, result))
  }

  @heart.keys().filter(it => town.landmarks.has(it)).min_by(it => rank(@counted, it)) else @start
}

// What it's said to be around, such as "Old Mill" or "E3".
pub fn Meaning.around(self, town: Plan) -> Text {
  center = @center(town)
  town.landmarks.get(center)?.label else center.name()
}

// ## What's proved

// Whether these are just the meanings that the rule finds, in the order that it finds them.
pub spec fn are_meanings_of(found: [Meaning], patches: [Patch]) -> Bool {
  follow_the_rule(found, patches)
    and (found.size == 0) == (patches.size == 0)
    and every square: Square {
      not is_enough(choosers(left_by(found, patches), square), patches)
    }
}

spec fn follow_the_rule(found: [Meaning], patches: [Patch]) -> Bool {
  every i in 0..found.size { is_next(found[i], found[..i], patches) }
}

// Whether the rule finds this meaning after those.
spec fn is_next(meaning: Meaning, earlier: [Meaning], patches: [Patch]) -> Bool {
  left = left_by(earlier, patches)
  is_start(meaning.start, left)
    and (earlier.size == 0 or is_enough(choosers(left, meaning.start), patches))
    and is_drawn_from(meaning, left)
}

// Step 1.
spec fn is_start(start: Square, left: [Patch]) -> Bool {
  choosers(left, start) > 0 and every other: Square {
    choosers(left, other) < choosers(left, start)
      or (choosers(left, other) == choosers(left, start) and not is_read_before(other, start))
  }
}

// Step 2.
pub spec fn is_enough(people: Int, patches: [Patch]) -> Bool {
  people >= 2 and 10 * people >= patches.size
}

// Steps 3 and 4.
spec fn is_drawn_from(meaning: Meaning, left: [Patch]) -> Bool {
  at_start = left.filter(it => it.has(meaning.start))
  (every square: Square {
    meaning.heart.has(square) == (2 * choosers(at_start, square) > at_start.size)
  }) and meaning.counted.adds_up(left.filter(it => meaning.heart.has_any(it)))
}

// The answers that belong to none of these meanings.
pub spec fn left_by(earlier: [Meaning], patches: [Patch]) -> List<Patch> {
  patches.filter(it => is_left(it, earlier))
}

// Whether the answer is set aside for the meaning that was found at that turn.
spec fn belongs(answer: Set<Square>, found: [Meaning], turn: Int) -> Bool {
  0 <= turn < found.size and is_left(answer, found[..turn]) and found[turn].heart.has_any(answer)
}

spec fn is_left(answer: Set<Square>, earlier: [Meaning]) -> Bool {
  every meaning in earlier { not meaning.heart.has_any(answer) }
}

spec fn choosers(patches: [Patch], square: Square) -> Int { patches.count(it => it.has(square)) }

spec fn is_read_before(one: Square, other: Square) -> Bool {
  one.row < other.row or (one.row == other.row and one.column < other.column)
}

pub spec fn patches_of(answers: [Packed]) -> List<Patch> { answers.map(it => it.patch) }

// Nobody is counted for two meanings, and everyone else is left over.
pub proof fn nobody_counts_twice(found: [Meaning], patches: [Patch]) {
  require are_meanings_of(found, patches)
  claim every i, meaning in found {
    meaning.counted.adds_up(patches.filter(it => belongs(it, found, i)))
  }

  claim every patch in patches {
    every later in 0..found.size {
      every earlier in 0..later {
        not (belongs(patch, found, earlier) and belongs(patch, found, later))
      }
    }
  }

  claim found.sum(it => Int(it.counted.answered)) + left_by(found, patches).size == patches.size

  prove every i, meaning in found {
    meaning.counted.adds_up(patches.filter(it => belongs(it, found, i)))
  } by {
    belongs_if_left_and_in_heart(found, i, patches)
  }

  sizes_add_up(found, found.size, patches)
}

pub proof fn no_square_is_in_two_hearts(
  found: [Meaning],
  patches: [Patch],
  earlier: Int,
  later: Int,
) {
  require are_meanings_of(found, patches) and 0 <= earlier < later < found.size
  claim not found[earlier].heart.has_any(found[later].heart)
  claim found[earlier].start != found[later].start

  heart_was_chosen(found[earlier], found[..earlier], patches)
  heart_was_chosen(found[later], found[..later], patches)
}

// A stray answer never makes a rival. That goes for the first meaning too, which step 2 lets off.
pub proof fn rivals_have_two_people_and_a_tenth(found: [Meaning], patches: [Patch], turn: Int) {
  require are_meanings_of(found, patches) and found.size > 1 and 0 <= turn < found.size
  claim found[turn].counted.answered >= 2 and 10 * found[turn].counted.answered >= patches.size

  heart_was_chosen(found[turn], found[..turn], patches)
  prove is_next(found[0], found[..0], patches) and is_next(found[1], found[..1], patches)
  prove choosers(left_by(found[..1], patches), found[1].start) <= choosers(patches, found[1].start)
}

// The same answers in any other order, and so from any other people, give the same meanings.
pub proof fn order_makes_no_difference(
  one: [Meaning],
  patches: [Patch],
  other: [Meaning],
  shuffled: [Patch],
) {
  require are_meanings_of(one, patches) and are_meanings_of(other, shuffled)
  require is_permutation(patches, shuffled)
  claim one.size == other.size and every i in 0..one.size { are_alike(one[i], other[i]) }

  spec shared = min(one.size, other.size)
  alike_so_far(one, patches, other, shuffled, shared)
  same_are_left(one[..shared], patches, other[..shared], shuffled)
  prove if shared < one.size { is_next(one[shared], one[..shared], patches) }
  prove if shared < other.size { is_next(other[shared], other[..shared], shuffled) }
  prove patches.size == shuffled.size
  prove if shared == one.size { identical(one[..shared], one) }
  prove if shared == other.size { identical(other[..shared], other) }
}

spec fn are_alike(one: Meaning, other: Meaning) -> Bool {
  one.start == other.start
    and one.counted.answered == other.counted.answered
    and every square: Square {
      one.heart.has(square) == other.heart.has(square)
        and one.counted.count(square) == other.counted.count(square)
    }
}
