// The shaded diagram for one name. A square is darker the more people chose it, the core has a line
// round it, and each rival meaning's heart has a color of its own.
import ../../share/finding { Finding }
import ../../share/grid { Square }
import ../../share/meanings { Meaning }
import ../../share/plan { Plan }
import ../../share/tally { Tally }
import ./square_look { HeartPin, Outline, Shade }
import ./town_map { describe, Thumbnail, TownMap }

// `counted` is the finding's overall tally, or else that of the rival meaning at the index `alone`.
// `own` is the reader's answer, and `earlier` is the core in the survey that this was copied from.
pub view Diagram(
  town: Plan,
  found: Finding,
  counted: Tally,
  alone: Int? = none,
  own: Set<Square> = Set(),
  earlier: Set<Square> = Set(),
) {
  live core = Set.of(counted.core())
  live rivals = found.rivals()
  live base = base_color(found, alone)

  <TownMap town={town} label="Where people drew {found.name}">
    view layer(square) {
      count = counted.count(square)
      if count > 0 {
        heart = heart_at(@rivals, alone, square)
        whose: Text = if heart is some(number) { ", heart of meaning {number}" } else { "" }
        words: Text = "{describe(town, square)}: {count} of {counted.answered}, {counted.zone(square).name}{whose}"
        <Shade
          counted={counted}
          square={square}
          meaning={heart else @base}
          is_heart={heart is not none}
          shows_count={true}
          role="img"
          aria-label={words}
          data-tip={words}
        />
        if heart is some(number) and @rivals[number - 1].start == square {
          <HeartPin number={number}/>
        }
      }
      <Outline square={square} area={earlier} line={:earlier_core}/>
      <Outline square={square} area={@core} line={:core}/>
      <Outline square={square} area={own} line={:own_answer}/>
    }
  </TownMap>
}

pub view SmallDiagram(town: Plan, found: Finding) {
  live core = Set.of(found.overall.core())
  live rivals = found.rivals()
  live base = base_color(found, none)

  <Thumbnail town={town}>
    view layer(square) {
      if found.overall.count(square) > 0 {
        heart = heart_at(@rivals, none, square)
        <Shade
          counted={found.overall}
          square={square}
          meaning={heart else @base}
          is_heart={heart is not none}
        />
      }
      <Outline square={square} area={@core} line={:core}/>
    }
  </Thumbnail>
}

// The number of the rival meaning whose heart is marked at this square, if any.
fn heart_at(rivals: [Meaning], alone: Int?, square: Square) -> Int? {
  index = try rivals.find_where(it => it.heart.has(square))
  if alone is none or alone == index { index + 1 } else { none }
}

// The number of the meaning whose color is used outside the hearts. It's none for gray.
pub fn base_color(found: Finding, alone: Int?) -> Int? {
  if alone is some(index) { return index + 1 }
  if found.verdict() is :rivals { none } else { 1 }
}
