// Adds up the answers for one name, and sorts them into groups that don't overlap.
part proofs/groups

import ./grid { Square }
import ./patch { Patch }
import ./tally { Tally }

// The totals of the answers so far. It doesn't keep them, so it's as small for a town as for a
// street. Its fields are private, since their order shows which answer came first.
pub type Totals {
  answered: Size = 0,
  counts: Map<Square, Size> = Map(),

  // The squares that each group covers.
  areas: List<Set<Square>> = [],

  // Each answer is counted here at just one of its squares, so an area's sum is its group's size.
  pins: Map<Square, Size> = Map(),
  pub readonly patches: ProofOnly<List<Patch>> = proof_only([]),
}
  claim @answered == @patches.size
  claim every square: Square {
    (@counts.get(square) else 0) == @patches.count(it => it.has(square))
  }
  claim every square: Square {
    (@pins.get(square) else 0) == @patches.count(it => pin(it) == square)
  }
  claim are_areas_of(@areas, @patches)

pub fn Totals.new() -> Totals { Totals {} }

pub fn Totals.add(edit self, patch: Patch) {
  claim identical(@patches, old @patches + [patch])

  @answered += 1
  count_each(edit @counts, patch)
  @pins.get_or_insert(pin(patch), 0) += 1
  join(edit @areas, patch, @patches)
  @patches = proof_only(@patches + [patch])
}

pub fn Totals.overall(self) -> Tally {
  claim result.adds_up(@patches)

  Tally.of(@answered, square => @counts.get(square) else 0)
}

// A tally for each group, largest first. Groups of the same size go in reading order, so that
// nobody can tell which was answered first.
pub fn Totals.groups(self) -> List<Tally> {
  claim are_groups_of(result, @patches)
  claim (result.size > 1) == is_divided(@patches)

  prove if @areas.size > 1 { divides(@areas[0], @patches) }
  prove (@areas.size > 1) == is_divided(@patches)
  prove every area in @areas {
    every patch in @patches { not cuts(area, patch) }
  }

  var found = @areas.map(area => @within(area))
  proof tallies_are_groups(found, @areas, @patches)
  found.sort_by(tally => (-Int(tally.answered), tally.counts.keys().map(it => (it.row, it.column))))
  found
}

fn Totals.within(self, area: Set<Square>) -> Tally {
  proved require is_chosen(@patches, area) and is_whole(@patches, area)
  proved require every patch in @patches { not cuts(area, patch) }
  claim covers_just(result, area)
  claim is_group(result, @patches)

  group = Tally.of(
    area.keys().sum(square => @pins.get(square) else 0),
    square => if area.has(square) { @counts.get(square) else 0 } else { 0 },
  )
  proof pins_add_up(@pins, area.keys(), @patches)
  proof area_has_its_own_counts(area, @patches)
  proof tally_is_group(group, area, @patches)
  group
}

fn count_each(edit counts: Map<Square, Size>, squares: Set<Square>) {
  claim every square: Square {
    (counts.get(square) else 0) == ((old counts).get(square) else 0) + Int(squares.has(square))
  }

  for square in squares {
    invariant every other: Square {
      (counts.get(other) else 0)
        == ((old counts).get(other) else 0) + Int(squares.has(other) and not _rest.has(other))
    }

    counts.get_or_insert(square, 0) += 1
  }
}

fn pin(patch: Patch) -> Square {
  claim patch.has(result)

  patch.keys().first() else panic("a patch has a square")
}

// Makes one area of the patch and all that it overlaps.
fn join(edit areas: List<Set<Square>>, patch: Patch, earlier: ProofOnly<List<Patch>>) {
  proved require are_areas_of(areas, earlier)
  spec patches = earlier + [patch]
  claim are_areas_of(areas, patches)

  prove every area in areas { is_chosen(patches, area) and is_whole(patches, area) }
  if areas.any(area => area.has_all(patch)) { return }  // Most answers add nothing to their area.

  merged = merge(patch, areas)
  prove merged.has_all(patch)
  prove every area in areas {
    if area.has_any(patch) { merged.has_all(area) }
  }

  prove is_whole(patches, merged)
  areas.retain(area => not area.has_any(patch))
  areas.push(merged)
}

// The patch, together with each area that it overlaps.
fn merge(patch: Set<Square>, areas: [Set<Square>]) -> Set<Square> {
  claim every square: Square {
    result.has(square)
      == (patch.has(square) or any area in areas { area.has_any(patch) and area.has(square) })
  }

  var merged = copy patch
  for area in areas {
    if area.has_any(patch) { merged.add_all(area) }
  }

  merged
}

// ## What's proved

// Whether every answer is in one of these groups, and no square is in two.
pub spec fn are_groups_of(found: [Tally], patches: [Patch]) -> Bool {
  (every group in found { is_group(group, patches) })
    and (every patch in patches {
      any group in found { is_member(patch, group) }
    })
    and every later in 0..found.size {
      every earlier in 0..later { share_no_square(found[earlier], found[later]) }
    }
}

// Whether it counts just the answers that overlap it, and no line can be drawn between those.
spec fn is_group(group: Tally, patches: [Patch]) -> Bool {
  own = members(group, patches)
  own.size > 0 and group.adds_up(own) and not is_divided(own)
}

spec fn members(group: Tally, patches: [Patch]) -> List<Patch> {
  patches.filter(it => is_member(it, group))
}

spec fn is_member(patch: Patch, group: Tally) -> Bool {
  any square in patch { group.count(square) > 0 }
}

spec fn share_no_square(one: Tally, other: Tally) -> Bool {
  every square: Square { one.count(square) == 0 or other.count(square) == 0 }
}

// Whether a line can be drawn between the answers.
pub spec fn is_divided(patches: [Patch]) -> Bool {
  any part: Set<Square> { divides(part, patches) }
}

// Whether a line round `part` has answers on both sides of it, and cuts none.
spec fn divides(part: Set<Square>, patches: [Patch]) -> Bool {
  (every patch in patches { not cuts(part, patch) })
    and (any patch in patches { part.has_any(patch) })
    and (any patch in patches { not part.has_all(patch) })
}

// Whether a line round `part` has some of the squares on each side of it.
spec fn cuts(part: Set<Square>, squares: Set<Square>) -> Bool {
  (any inside in squares { part.has(inside) })
    and (any outside in squares { not part.has(outside) })
}
