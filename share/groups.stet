// Sorts the answers for one name into groups that don't overlap, which are its rival meanings.
import ./grid { Square }
import ./patch { Patch }
import ./tally { Tally }

// A tally for each group, largest first. Groups of the same size go in reading order, so that
// nobody can tell which was answered first.
pub fn tallies(patches: [Patch]) -> List<Tally> {
  claim result.size == territories(patches).size

  var found = territories(patches).map(area => Tally.of(patches.filter(it => it.has_any(area))))
  found.sort_by(tally => (-Int(tally.answered), tally.counts.keys().map(it => (it.row, it.column))))
  found
}

// The squares that each group covers.
fn territories(patches: [Patch]) -> List<Set<Square>> {
  claim are_apart(result)
  claim every patch in patches {
    any area in result { area.has_all(patch) }
  }

  claim every area in result { is_chosen(patches, area) and is_whole(patches, area) }

  var areas = List<Set<Square>>()
  for at, patch in patches {
    invariant are_apart(areas)
    invariant every done in patches[..at] {
      any area in areas { area.has_all(done) }
    }

    invariant every area in areas { is_chosen(patches, area) }
    invariant every area in areas { is_whole(patches, area) }

    merged = merge(patch, areas)
    areas.retain(area => not area.has_any(patch))
    areas.push(merged)
  }

  areas
}

// The patch, together with each area that it overlaps.
fn merge(patch: Set<Square>, areas: [Set<Square>]) -> Set<Square> {
  claim every square: Square {
    result.has(square)
      == (patch.has(square) or any area in areas { area.has_any(patch) and area.has(square) })
  }

  var merged = copy patch
  for area in areas {
    if area.has_any(patch) { merged.add_all(area) }
  }

  merged
}

// ## What's proved

// There are several groups just when a line can be drawn between the answers.
pub proof fn groups_mean_division(patches: [Patch]) {
  claim (tallies(patches).size > 1) == (any part: Set<Square> { divides(part, patches) })

  areas = territories(patches)
  if areas.size > 1 { prove divides(areas[0], patches) }
}

// Whether a line round `part` has answers on both sides of it, and cuts none.
spec fn divides(part: Set<Square>, patches: [Patch]) -> Bool {
  (every patch in patches { not cuts(part, patch) })
    and (any patch in patches { part.has_any(patch) })
    and (any patch in patches { not part.has_all(patch) })
}

// Whether the area has squares, and someone chose each of them.
spec fn is_chosen(patches: [Patch], area: Set<Square>) -> Bool {
  not area.is_empty() and every square in area {
    any patch in patches { patch.has(square) }
  }
}

spec fn are_apart(areas: [Set<Square>]) -> Bool {
  every later in 0..areas.size {
    every earlier in 0..later { not areas[earlier].has_any(areas[later]) }
  }
}

// Whether a line round `part` has some of the squares on each side of it.
spec fn cuts(part: Set<Square>, squares: Set<Square>) -> Bool {
  (any inside in squares { part.has(inside) })
    and (any outside in squares { not part.has(outside) })
}

// Whether no line can cut the area without cutting someone's answer.
spec fn is_whole(patches: [Patch], area: Set<Square>) -> Bool {
  every part: Set<Square> {
    if cuts(part, area) {
      any patch in patches { cuts(part, patch) }
    }
  }
}
