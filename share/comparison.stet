// Compares a name's core in a copy with its core in the survey that was copied.
import ./finding { Finding }
import ./grid { Square }
import ./plan { PlaceName, visible_key }

// `name` is spelled as in the copy. There are no squares if the original's answers had no core.
pub data EarlierCore { name: PlaceName, squares: Set<Square> }

// There's one for each of the copy's names that someone drew in the original.
pub fn earlier_cores(names: [PlaceName], original: [Finding]) -> List<EarlierCore> {
  names.filter_map(name => {
    earlier = original[try namesake(name, original.map(it => it.name))].overall
    if earlier.answered == 0 { return none }
    EarlierCore { name, squares: Set.of(earlier.core()) }
  })
}

// Where the same name is in the original's list. An old list may have it twice, with and without an
// invisible character, so the exact spelling comes first.
pub fn namesake(name: PlaceName, listed: [PlaceName]) -> Int? {
  if listed.find(name) is some(at) { return at }
  listed.find_where(it => visible_key(it) == visible_key(name))
}

// How many squares are in both cores, only in the copy's, and only in the original's.
pub data Comparison { earlier: Set<Square>, kept: Int, gained: Int, lost: Int }

// It's none unless someone drew the name in each survey.
pub fn Comparison.of(found: Finding, cores: [EarlierCore]) -> Comparison? {
  if found.overall.answered == 0 { return none }
  earlier = (try cores.first_where(it => it.name == found.name)).squares
  core = Set.of(found.overall.core())
  squares = grid.largest.squares()
  Comparison {
    earlier,
    kept: squares.count(it => core.has(it) and earlier.has(it)),
    gained: squares.count(it => core.has(it) and not earlier.has(it)),
    lost: squares.count(it => earlier.has(it) and not core.has(it)),
  }
}
