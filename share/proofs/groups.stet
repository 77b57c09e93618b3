// The lemmas about groups, and what they need to know of each group's area.
part of groups

// Nobody is counted for two groups, and a group leaves out nobody who chose its squares.
pub proof fn groups_count_everyone_once(found: [Tally], patches: [Patch], square: Square) {
  require are_groups_of(found, patches)
  claim every patch in patches {
    every later in 0..found.size {
      every earlier in 0..later {
        not (is_member(patch, found[earlier]) and is_member(patch, found[later]))
      }
    }
  }

  claim every group in found {
    if group.count(square) > 0 { group.count(square) == patches.count(it => it.has(square)) }
  }

  prove every group in found {
    every patch in patches {
      if is_member(patch, group) {
        every own in patch { group.count(own) > 0 }
      }
    }
  }

  prove every group in found {
    if group.count(square) > 0 { group.count(square) == patches.count(it => it.has(square)) }
  } by {
    choosers_are_members(group, patches, square)
  }
}

proof fn choosers_are_members(group: Tally, patches: [Patch], square: Square) {
  require group.count(square) > 0
  claim members(group, patches).count(it => it.has(square)) == patches.count(it => it.has(square))
}

proof fn tallies_are_groups(found: [Tally], areas: [Set<Square>], patches: [Patch]) {
  require are_apart(areas) and found.size == areas.size
  require every patch in patches {
    any area in areas { area.has_all(patch) }
  }

  require every i, group in found { covers_just(group, areas[i]) }
  require every group in found { is_group(group, patches) }
  claim are_groups_of(found, patches)
}

proof fn tally_is_group(group: Tally, area: Set<Square>, patches: [Patch]) {
  require is_chosen(patches, area) and is_whole(patches, area)
  require every patch in patches { not cuts(area, patch) }
  require group.adds_up(patches.filter(it => it.has_any(area)))
  claim covers_just(group, area) and is_group(group, patches)

  inside = patches.filter(it => it.has_any(area))
  prove every square: Square {
    (group.count(square) > 0) == any patch in inside { patch.has(square) }
  }

  prove covers_just(group, area)
  prove every patch in patches { patch.has_any(area) == is_member(patch, group) }
  proof filter_same(patches, it => it.has_any(area), it => is_member(it, group))
  prove identical(inside, members(group, patches))
  prove every part: Set<Square> { not divides(part, inside) } by {
    prove every patch in inside { area.has_all(patch) }
    prove if divides(part, inside) { cuts(part, area) }
  }

  prove any square in area { group.count(square) > 0 }
  prove inside.size > 0
}

proof fn pins_add_up(pins: Map<Square, Size>, squares: [Square], patches: [Patch]) {
  require every square: Square {
    (pins.get(square) else 0) == patches.count(it => pin(it) == square)
  }

  require every later in 0..squares.size { not squares[..later].has(squares[later]) }
  claim squares.sum(square => pins.get(square) else 0) == patches.count(it => squares.has(pin(it)))

  if squares.size > 0 { pins_add_up(pins, squares[..squares.size - 1], patches) }
}

// No answer is partly in the area, so its pins and its counts are just those of its own answers.
proof fn area_has_its_own_counts(area: Set<Square>, patches: [Patch]) {
  require every patch in patches { not cuts(area, patch) }

  spec inside = patches.filter(it => it.has_any(area))
  claim inside.size == patches.count(it => area.keys().has(pin(it)))
  claim every square: Square {
    inside.count(it => it.has(square))
      == if area.has(square) { patches.count(it => it.has(square)) } else { 0 }
  }

  if patches.last() is some(last) {
    area_has_its_own_counts(area, patches[..patches.size - 1])
    prove last.has_any(area) == area.keys().has(pin(last))
    prove every square: Square {
      if last.has(square) { last.has_any(area) == area.has(square) }
    }
  }
}

spec fn are_areas_of(areas: [Set<Square>], patches: [Patch]) -> Bool {
  are_apart(areas)
    and (every patch in patches {
      any area in areas { area.has_all(patch) }
    })
    and every area in areas { is_chosen(patches, area) and is_whole(patches, area) }
}

// Whether the area has squares, and someone chose each of them.
spec fn is_chosen(patches: [Patch], area: Set<Square>) -> Bool {
  not area.is_empty() and every square in area {
    any patch in patches { patch.has(square) }
  }
}

spec fn are_apart(areas: [Set<Square>]) -> Bool {
  every later in 0..areas.size {
    every earlier in 0..later { not areas[earlier].has_any(areas[later]) }
  }
}

// Whether no line can cut the area without cutting an answer that's in it.
spec fn is_whole(patches: [Patch], area: Set<Square>) -> Bool {
  every part: Set<Square> {
    if cuts(part, area) {
      any patch in patches { area.has_all(patch) and cuts(part, patch) }
    }
  }
}

spec fn covers_just(group: Tally, area: Set<Square>) -> Bool {
  every square: Square { (group.count(square) > 0) == area.has(square) }
}
