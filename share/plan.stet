// A survey's plan is its map and the names in question. It's fixed once the survey opens.
import unicode
import ./grid { Grid, Square }

pub const max_names = 12
pub const max_landmarks = 20

pub type PlaceName = Text
  where not unicode.trim(it).is_empty() and it.char_count() <= 40,
    "Enter a name of up to 40 characters."

pub type Label = Text
  where not unicode.trim(it).is_empty() and it.char_count() <= 20,
    "Enter a label of up to 20 characters."

pub type Ground = block | park | water

pub table Symbol | title: Str {
  pin            | "Pin"
  station        | "Station"
  school         | "School"
  shop           | "Shops"
  cafe           | "Café or pub"
  worship        | "Place of worship"
  civic          | "Public building"
  hospital       | "Hospital"
  works          | "Factory"
  trees          | "Trees"
  harbor         | "Harbor"
}

pub data Landmark { label: Label, symbol: Symbol = :pin }

pub data Plan {
  grid: Grid = Grid { columns: 8, rows: 6 },
  ground: Map<Square, Ground> = Map(),
  landmarks: Map<Square, Landmark> = Map(),
  names: List<PlaceName> = [],
} where is_sound(grid, landmarks, names)

fn is_sound(grid: Grid, landmarks: Map<Square, Landmark>, names: [PlaceName]) -> Bool {
  landmarks.size <= max_landmarks
    and landmarks.all((square, _) => grid.has(square))
    and names.size <= max_names
    and Set.of(names.map(name => spelling_key(name))).size == names.size
}

// "Old Town" and "oldtown" have the same key.
pub fn spelling_key(name: Str) -> Text { unicode.name_key(name).replace(" ", "") }

// That key without anything that a reader can't see, which pasted text often has, and with one kind
// of i. New names and labels go by this. The types above don't, or plans that are already saved
// might not load.
pub fn visible_key(name: Str) -> Text {
  with_one_i(unicode.split_where(spelling_key(name), it => is_invisible(it)).join(""))
}

fn is_invisible(character: Char) -> Bool {
  character.is_space()
    or unicode.category(character) is :control
    or unicode.is_default_ignorable(character)
    // These are drawn blank too: an empty braille cell, marks for notes and objects, and a
    // notehead.
    or character is '\u{2800}' | '\u{fff9}'..='\u{fffc}' | '\u{1d159}'
}

pub fn has_line_break(text: Str) -> Bool {
  text.chars.any(it => it is '\n'..='\r' | '\u{85}' | '\u{2028}' | '\u{2029}')
}

const dot_above = '\u{307}'

// Turkish pairs I with ı and İ with i, and we can't know a name's language, so all four count as i.
// In lower case, İ is an i with a dot above, which may come after another accent.
fn with_one_i(lower_case: Str) -> Text {
  var key = "", is_on_i = false
  for character in unicode.nfd(lower_case).replace("ı", "i").chars {
    if unicode.mark_category(character) is none { is_on_i = character == 'i' }
    if not (is_on_i and character == dot_above) { key.push_char(character) }
  }

  key
}

pub fn Plan.ground_at(self, square: Square) -> Ground { @ground.get(square) else :block }

pub fn Plan.landmarks_in_reading_order(self) -> List<(Square, Landmark)> {
  @grid.squares().filter_map(square => (square, copy try @landmarks.get(square)))
}

// What an editor still has to do before the survey can open, if anything.
pub fn Plan.missing(self) -> Text? {
  if @names.is_empty() { return "Add at least one name to ask about." }
  if @landmarks.is_empty() {
    return "Add at least one landmark, so that people can find their way."
  }

  none
}
