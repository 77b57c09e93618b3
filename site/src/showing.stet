// Which of a name's answers are showing: all of them, or one rival meaning's alone. A meaning
// always goes by the number that the reader sees, from 1.
import ../../share/finding { Finding }
import ../../share/grid { Square }
import ../../share/meanings { Numbered }
import ../../share/tally { Tally }

// Only `of` makes one, so its parts can't disagree.
pub type Showing {
  pub readonly name: Text,
  pub readonly alone: Int?,
  pub readonly counted: Tally,

  // The rivals whose hearts are marked, which is none for a name with one meaning.
  pub readonly marked: List<Numbered>,
}

pub fn Showing.of(found: Finding, alone: Int? = none) -> Showing {
  var marked = found.rivals()
  number = alone else return Showing { name: found.name, alone, counted: found.overall, marked }
  marked.retain(it => it.number == number)
  [rival] = marked else panic("only a rival can be shown alone")
  Showing { name: found.name, alone, counted: rival.meaning.counted, marked }
}

// The rival whose heart is marked at this square, if any.
pub fn Showing.heart_at(self, square: Square) -> read Numbered? {
  @marked.first_where(it => it.meaning.heart.has(square))
}

// The meaning whose color the other squares take. With all the rivals showing there's none, so
// they're gray.
pub fn Showing.meaning_outside_hearts(self) -> Int? {
  if @marked.is_empty() { 1 } else { @alone }
}
