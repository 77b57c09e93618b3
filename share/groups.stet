// Sorts the answers for one name into groups that don't overlap, which are its rival meanings.
part proofs/groups

import ./grid { Square }
import ./patch { Patch }
import ./tally { Tally }

// A tally for each group, largest first. Groups of the same size go in reading order, so that
// nobody can tell which was answered first.
pub fn tallies(patches: [Patch]) -> List<Tally> {
  claim are_groups_of(result, patches)
  claim (result.size > 1) == is_divided(patches)

  areas = territories(patches)
  prove if areas.size > 1 { divides(areas[0], patches) }
  prove (areas.size > 1) == is_divided(patches)
  prove every area in areas {
    every patch in patches { not cuts(area, patch) }
  }

  var found = areas.map(area => tally_within(area, patches))
  proof tallies_are_groups(found, areas, patches)
  found.sort_by(tally => (-Int(tally.answered), tally.counts.keys().map(it => (it.row, it.column))))
  found
}

fn tally_within(area: Set<Square>, patches: [Patch]) -> Tally {
  proved require is_chosen(patches, area) and is_whole(patches, area)
  proved require every patch in patches { not cuts(area, patch) }
  claim covers_just(result, area)
  claim is_group(result, patches)

  group = Tally.of(patches.filter(it => it.has_any(area)))
  proof tally_is_group(group, area, patches)
  group
}

// The squares that each group covers.
fn territories(patches: [Patch]) -> List<Set<Square>> {
  claim are_apart(result)
  claim every patch in patches {
    any area in result { area.has_all(patch) }
  }

  claim every area in result { is_chosen(patches, area) and is_whole(patches, area) }

  var areas = List<Set<Square>>()
  for at, patch in patches {
    invariant are_apart(areas)
    invariant every done in patches[..at] {
      any area in areas { area.has_all(done) }
    }

    invariant every area in areas { is_chosen(patches, area) }
    invariant every area in areas { is_whole(patches, area) }

    merged = merge(patch, areas)
    prove merged.has_all(patch)
    prove every area in areas {
      if area.has_any(patch) { merged.has_all(area) }
    }

    prove is_whole(patches, merged)
    areas.retain(area => not area.has_any(patch))
    areas.push(merged)
  }

  areas
}

// The patch, together with each area that it overlaps.
fn merge(patch: Set<Square>, areas: [Set<Square>]) -> Set<Square> {
  claim every square: Square {
    result.has(square)
      == (patch.has(square) or any area in areas { area.has_any(patch) and area.has(square) })
  }

  var merged = copy patch
  for area in areas {
    if area.has_any(patch) { merged.add_all(area) }
  }

  merged
}

// ## What's proved

// Whether every answer is in one of these groups, and no square is in two.
pub spec fn are_groups_of(found: [Tally], patches: [Patch]) -> Bool {
  (every group in found { is_group(group, patches) })
    and (every patch in patches {
      any group in found { is_member(patch, group) }
    })
    and every later in 0..found.size {
      every earlier in 0..later { share_no_square(found[earlier], found[later]) }
    }
}

// Whether it counts just the answers that overlap it, and no line can be drawn between those.
spec fn is_group(group: Tally, patches: [Patch]) -> Bool {
  own = members(group, patches)
  own.size > 0 and group.adds_up(own) and not is_divided(own)
}

spec fn members(group: Tally, patches: [Patch]) -> List<Patch> {
  patches.filter(it => is_member(it, group))
}

spec fn is_member(patch: Patch, group: Tally) -> Bool {
  any square in patch { group.count(square) > 0 }
}

spec fn share_no_square(one: Tally, other: Tally) -> Bool {
  every square: Square { one.count(square) == 0 or other.count(square) == 0 }
}

// Whether a line can be drawn between the answers.
pub spec fn is_divided(patches: [Patch]) -> Bool {
  any part: Set<Square> { divides(part, patches) }
}

// Whether a line round `part` has answers on both sides of it, and cuts none.
spec fn divides(part: Set<Square>, patches: [Patch]) -> Bool {
  (every patch in patches { not cuts(part, patch) })
    and (any patch in patches { part.has_any(patch) })
    and (any patch in patches { not part.has_all(patch) })
}

// Whether a line round `part` has some of the squares on each side of it.
spec fn cuts(part: Set<Square>, squares: Set<Square>) -> Bool {
  (any inside in squares { part.has(inside) })
    and (any outside in squares { not part.has(outside) })
}
