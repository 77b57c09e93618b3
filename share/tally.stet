// How many people chose each square, for a name or one of its meanings or groups, and which are its
// core and its fringe.
import ./grid { Square }
import ./patch { Patch }

pub type Zone = core | fringe | outside

// `counts` has just the squares that someone chose.
pub data Tally { answered: Size, counts: Map<Square, Size> }

// A Map remembers the order in which it was filled. This goes in reading order, since going patch
// by patch would show everyone which squares the first person chose.
pub fn Tally.of(answered: Size, count_at: fn(Square) -> Size) -> Tally {
  claim result.answered == answered
  claim every square: Square { result.count(square) == count_at(square) }

  var counts = Map<Square, Size>()
  squares = grid.largest.squares()
  for at, square in squares {
    invariant every other: Square {
      (counts.get(other) else 0) == if squares[..at].has(other) { count_at(other) } else { 0 }
    }

    count = count_at(square)
    if count > 0 { counts[square] = count }
  }

  Tally { answered, counts }
}

// Whether it counts each of these answers once, and no others.
pub spec fn Tally.adds_up(self, patches: [Patch]) -> Bool {
  @answered == patches.size
    and every square: Square { @count(square) == patches.count(it => it.has(square)) }
}

pub fn Tally.count(self, square: Square) -> Size { @counts.get(square) else 0 }

// The fewest people who can put a square in the core.
pub fn Tally.majority(self) -> Int { @answered / 2 + 1 }

pub fn Tally.zone(self, square: Square) -> Zone {
  count = @count(square)
  if count >= @majority() { :core } else if count > 0 { :fringe } else { :outside }
}

pub fn Tally.core(self) -> List<Square> { @counts.keys().filter(it => @zone(it) is :core) }
pub fn Tally.fringe(self) -> List<Square> { @counts.keys().filter(it => @zone(it) is :fringe) }

// This goes for a name's overall tally, and for each meaning's.
pub proof fn core_is_what_more_than_half_chose(tally: Tally, patches: [Patch], square: Square) {
  require tally.adds_up(patches)

  spec choosers = patches.count(it => it.has(square))
  claim tally.core().has(square) == (2 * choosers > patches.size)
  claim tally.fringe().has(square) == (choosers > 0 and 2 * choosers <= patches.size)

  // The page outlines the core by that list, and shades each square by its zone.
  claim (tally.zone(square) is :core) == tally.core().has(square)
  claim (tally.zone(square) is :fringe) == tally.fringe().has(square)
}

// A square is never called agreed when as many people left it out as chose it.
pub proof fn core_outnumbers_the_rest(tally: Tally, patches: [Patch], square: Square) {
  require tally.adds_up(patches)
  claim if tally.zone(square) is :core {
    patches.count(it => it.has(square)) > patches.count(it => not it.has(square))
  }
}

// No square that a resident chose is left off the diagram.
pub proof fn no_choice_is_lost(tally: Tally, patches: [Patch], square: Square) {
  require tally.adds_up(patches)
  claim every patch in patches {
    if patch.has(square) { tally.zone(square) is not :outside }
  }
}
