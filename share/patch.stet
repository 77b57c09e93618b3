// An answer is one connected patch of squares.
import ./grid { Square }

// Since it's a set, a resident can't choose a square twice.
pub type Patch = Set<Square>
  where is_connected(it), "An answer has to be one patch, with its squares joined side to side."

pub fn is_connected(squares: Set<Square>) -> Bool {
  start = squares.keys().first() else return false
  piece_at(squares, start).has_all(squares)
}

// All the squares that can be reached from `start` without leaving `squares`.
fn piece_at(squares: Set<Square>, start: Square) -> Set<Square> {
  proved require squares.has(start)
  claim result.has(start) and is_sealed(squares, result) and stays_with(squares, result, start)

  // `waiting` has the squares of the piece whose neighbors haven't been tried yet.
  var piece = Set.of([start]), waiting: List<Square> = [start], left = copy squares
  left.swap_remove(start)
  while waiting.last() is some(reached) {
    decreases 2 * left.size + waiting.size
    invariant stays_with(squares, piece, start)
    invariant every square: Square {
      left.has(square) == (squares.has(square) and not piece.has(square))
    }

    invariant piece.has(start) and squares.has_all(piece)
    invariant every square in waiting { piece.has(square) }
    invariant every inside in piece {
      waiting.has(inside) or every other in left { not inside.touches(other) }
    }

    if reached.neighbor_in(left) is some(next) {
      piece.add(next)
      left.swap_remove(next)
      waiting.push(next)
    } else {
      _ = waiting.pop()
    }
  }

  piece
}

// The squares that are cut off from the largest piece, which the page points out.
pub fn strays(squares: Set<Square>) -> Set<Square> {
  var left = copy squares, largest = Set<Square>()
  while left.keys().first() is some(start) {
    piece = piece_at(left, start)
    left.remove_all(piece)
    if piece.size > largest.size { largest = piece }
  }

  squares.difference(largest)
}

// ## What's proved

// Squares are connected just when there are some, and no line splits them.
pub proof fn connected_means_unsplit(squares: Set<Square>) {
  claim is_connected(squares)
    == (not squares.is_empty() and every part: Set<Square> { not splits(squares, part) })
}

// Whether a line can be drawn round `part` without passing between two of `squares` that touch.
spec fn is_sealed(squares: Set<Square>, part: Set<Square>) -> Bool {
  every inside in squares {
    every other in squares {
      if part.has(inside) and inside.touches(other) { part.has(other) }
    }
  }
}

// Whether such a line has some of the squares on each side of it.
spec fn splits(squares: Set<Square>, part: Set<Square>) -> Bool {
  is_sealed(squares, part)
    and (any inside in squares { part.has(inside) })
    and (any outside in squares { not part.has(outside) })
}

// Whether every such line has all of `piece` on the same side as `start`.
spec fn stays_with(squares: Set<Square>, piece: Set<Square>, start: Square) -> Bool {
  every part: Set<Square> {
    if is_sealed(squares, part) {
      every reached in piece { part.has(reached) == part.has(start) }
    }
  }
}
