// Compares a name's core in a copy with its core in the survey that was copied.
import ./finding { Finding }
import ./grid { Square }
import ./plan { PlaceName, visible_key }

// `name` is spelled as in the copy. There are no squares if the original's answers had no core.
pub data EarlierCore { name: PlaceName, squares: Set<Square> }

// There's one for each of the copy's names that someone drew in the original.
pub fn earlier_cores(names: [PlaceName], original: [Finding]) -> List<EarlierCore> {
  names.filter_map(name => {
    earlier = original[try namesake(name, original.map(it => it.name))].overall
    if earlier.answered == 0 { return none }
    EarlierCore { name, squares: Set.of(earlier.core()) }
  })
}

// Where the same name is in the original's list. An old list may have it twice, with and without an
// invisible character, so the exact spelling comes first.
pub fn namesake(name: PlaceName, listed: [PlaceName]) -> Int? {
  if listed.find(name) is some(at) { return at }
  listed.find_where(it => visible_key(it) == visible_key(name))
}
