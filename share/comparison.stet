// Compares a name's core in a copy with its core in the survey that was copied.
import ./finding { Finding }
import ./grid { Square }
import ./naming { current_key }
import ./plan { PlaceName }
import ./sheet { Sheet }

// `name` is spelled as in the copy. There are no squares if the original's answers had no core.
pub data EarlierCore { name: PlaceName, squares: Set<Square> }

// There's one for each of the copy's names that someone drew in the original.
pub fn earlier_cores(names: [PlaceName], original: [Finding]) -> List<EarlierCore> {
  names.filter_map(name => earlier_core(name, original))
}

fn earlier_core(name: PlaceName, original: [Finding]) -> EarlierCore? {
  earlier = original[try namesake(name, original.map(it => it.name))].overall
  if earlier.answered == 0 { return none }
  EarlierCore { name, squares: Set.of(earlier.core()) }
}

// Where the same name is in the original's list. An old list may have it twice, in spellings that
// once counted as different, so the exact spelling comes first.
pub fn namesake(name: PlaceName, listed: [PlaceName]) -> Int? {
  claim if result is some(at) {
    0 <= at < listed.size
      and current_key(listed[at]) == current_key(name)
      and (if listed.has(name) { listed[at] == name })
  } else {
    every other in listed { current_key(other) != current_key(name) }
  }

  if listed.find(name) is some(at) { return at }
  listed.find_where(it => current_key(it) == current_key(name))
}

// How many squares are in both cores, only in the copy's, and only in the original's.
pub data Comparison { earlier: Set<Square>, kept: Int, gained: Int, lost: Int }

// It's none unless someone drew the name in each survey.
pub fn Comparison.of(found: Finding, cores: [EarlierCore]) -> Comparison? {
  claim (result is none)
    == (found.overall.answered == 0 or every core in cores { core.name != found.name })
  claim if result is some(moved) {
    any core in cores {
      core.name == found.name and identical(core.squares, moved.earlier)
    }
  }

  if found.overall.answered == 0 { return none }
  earlier = (try cores.first_where(it => it.name == found.name)).squares
  core = Set.of(found.overall.core())
  squares = grid.largest.squares()
  Comparison {
    earlier,
    kept: squares.count(it => core.has(it) and earlier.has(it)),
    gained: squares.count(it => core.has(it) and not earlier.has(it)),
    lost: squares.count(it => earlier.has(it) and not core.has(it)),
  }
}

// ## What's proved

spec fn drawers(name: PlaceName, sheets: [Sheet]) -> Int {
  sheets.count(it => it.replies.get(name) is some(:drawn(_)))
}

spec fn is_agreed(name: PlaceName, sheets: [Sheet], square: Square) -> Bool {
  2 * finding.choosers(name, sheets, square) > drawers(name, sheets)
}

// Whether there's a core for just those of the copy's `names` that someone drew in the original,
// and each is what more than half of those people chose. `listed` and `sheets` are the original's.
pub spec fn are_cores_of(
  cores: [EarlierCore],
  names: [PlaceName],
  listed: [PlaceName],
  sheets: [Sheet],
) -> Bool {
  (every core in cores { names.has(core.name) and is_core_of(core, listed, sheets) })
    and every name in names {
      if namesake(name, listed) is some(at) and drawers(listed[at], sheets) > 0 {
        any core in cores { core.name == name }
      }
    }
}

spec fn is_core_of(core: EarlierCore, listed: [PlaceName], sheets: [Sheet]) -> Bool {
  namesake(core.name, listed) is some(at)
    and drawers(listed[at], sheets) > 0
    and every square: Square {
      core.squares.has(square) == is_agreed(listed[at], sheets, square)
    }
}

pub proof fn cores_fit_the_answers(
  names: [PlaceName],
  original: [Finding],
  listed: [PlaceName],
  sheets: [Sheet],
) {
  require original.size == listed.size
    and every i, name in listed { original[i].sums_up(name, sheets) }
  claim are_cores_of(earlier_cores(names, original), names, listed, sheets)

  prove identical(original.map(it => it.name), listed)
  prove every name in names {
    if earlier_core(name, original) is some(core) {
      core.name == name and is_core_of(core, listed, sheets)
    } else {
      if namesake(name, listed) is some(at) { drawers(listed[at], sheets) == 0 }
    }
  } by {
    if namesake(name, listed) is some(at) { core_is_agreed(original[at], listed[at], sheets) }
  }
}

proof fn core_is_agreed(found: Finding, name: PlaceName, sheets: [Sheet]) {
  require found.sums_up(name, sheets)
  claim every square: Square {
    found.overall.core().has(square) == is_agreed(name, sheets, square)
  }
}

// The three numbers go by the name's own core in the copy, whatever its meanings.
pub proof fn moves_are_counted(found: Finding, sheets: [Sheet], cores: [EarlierCore]) {
  require found.sums_up(found.name, sheets)

  spec all = grid.largest.squares()
  claim if Comparison.of(found, cores) is some(moved) {
    moved.kept == all.count(it => is_agreed(found.name, sheets, it) and moved.earlier.has(it))
      and moved.gained
        == all.count(it => is_agreed(found.name, sheets, it) and not moved.earlier.has(it))
      and moved.lost
        == all.count(it => moved.earlier.has(it) and not is_agreed(found.name, sheets, it))
  }

  core_is_agreed(found, found.name, sheets)
  if Comparison.of(found, cores) is some(moved) {
    (core, earlier) = (Set.of(found.overall.core()), moved.earlier)
    prove every square: Square { core.has(square) == is_agreed(found.name, sheets, square) }
    count_same(
      all,
      it => core.has(it) and earlier.has(it),
      it => is_agreed(found.name, sheets, it) and earlier.has(it),
    )
    count_same(
      all,
      it => core.has(it) and not earlier.has(it),
      it => is_agreed(found.name, sheets, it) and not earlier.has(it),
    )
    count_same(
      all,
      it => earlier.has(it) and not core.has(it),
      it => earlier.has(it) and not is_agreed(found.name, sheets, it),
    )
  }
}
