// A survey's plan is its map and the names in question. It's fixed once the survey opens.
import unicode
import ./grid { Grid, Square }
import ./naming

pub const max_names = 12
pub const max_landmarks = 20

// These types are saved, so they go on accepting what they always have. naming.stet has the
// stricter rules for a new name or label.
pub type PlaceName = Text
  where not unicode.trim(it).is_empty() and it.char_count() <= 40,
    "Enter a name of up to 40 characters."

pub type Label = Text
  where not unicode.trim(it).is_empty() and it.char_count() <= 20,
    "Enter a label of up to 20 characters."

pub type Ground = block | park | water

pub table Symbol | title: Str {
  pin            | "Pin"
  station        | "Station"
  school         | "School"
  shop           | "Shops"
  cafe           | "Café or pub"
  worship        | "Place of worship"
  civic          | "Public building"
  hospital       | "Hospital"
  works          | "Factory"
  trees          | "Trees"
  harbor         | "Harbor"
}

pub data Landmark { label: Label, symbol: Symbol = :pin }

pub data Plan {
  grid: Grid = Grid { columns: 8, rows: 6 },
  ground: Map<Square, Ground> = Map(),
  landmarks: Map<Square, Landmark> = Map(),
  names: List<PlaceName> = [],
} where is_sound(grid, landmarks, names)

fn is_sound(grid: Grid, landmarks: Map<Square, Landmark>, names: [PlaceName]) -> Bool {
  landmarks.size <= max_landmarks
    and landmarks.all((square, _) => grid.has(square))
    and names.size <= max_names
    and Set.of(names.map(name => naming.frozen_key(name))).size == names.size
}

pub fn Plan.ground_at(self, square: Square) -> Ground { @ground.get(square) else :block }

pub fn Plan.landmarks_in_reading_order(self) -> List<(Square, Landmark)> {
  @grid.squares().filter_map(square => (square, copy try @landmarks.get(square)))
}

// What an editor still has to do before the survey can open, if anything.
pub fn Plan.missing(self) -> Text? {
  if @names.is_empty() { return "Add at least one name to ask about." }
  if @landmarks.is_empty() {
    return "Add at least one landmark, so that people can find their way."
  }

  none
}
