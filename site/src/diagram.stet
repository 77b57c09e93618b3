// The shaded diagram for one name. A square is darker the more people chose it, the core has a line
// round it, and each rival meaning's heart has a color of its own.
import ../../share/finding { Finding }
import ../../share/grid { Square }
import ../../share/plan { Plan }
import ./showing { Showing }
import ./square_look { HeartPin, Outline, Shade }
import ./town_map { describe, Thumbnail, TownMap }

// `own` is the reader's answer, and `earlier` is the core in the survey that this was copied from.
pub view Diagram(
  town: Plan,
  shown: Showing,
  own: Set<Square> = Set(),
  earlier: Set<Square> = Set(),
) {
  live core = Set.of(shown.counted.core())

  <TownMap town={town} label="Where people drew {shown.name}">
    view layer(square) {
      counted = shown.counted
      if counted.count(square) > 0 {
        heart = shown.heart_at(square)
        whose: Text = if heart is some(rival) { ", heart of meaning {rival.number}" } else { "" }
        words: Text = "{describe(town, square)}: {counted.count(square)} of {counted.answered}, {counted.zone(square).name}{whose}"
        <Shade
          shown={shown}
          square={square}
          has_count={true}
          role="img"
          aria-label={words}
          data-tip={words}
        />
        if heart is some(rival) and rival.meaning.start == square {
          <HeartPin number={rival.number}/>
        }
      }
      <Outline square={square} area={earlier} line={:earlier_core}/>
      <Outline square={square} area={@core} line={:core}/>
      <Outline square={square} area={own} line={:own_answer}/>
    }
  </TownMap>
}

pub view SmallDiagram(town: Plan, found: Finding) {
  live shown = Showing.of(found)
  live core = Set.of(@shown.counted.core())

  <Thumbnail town={town}>
    view layer(square) {
      if @shown.counted.count(square) > 0 { <Shade shown={@shown} square={square}/> }
      <Outline square={square} area={@core} line={:core}/>
    }
  </Thumbnail>
}
