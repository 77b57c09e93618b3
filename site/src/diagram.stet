// The shaded diagram for one name. A square is darker the more people chose it, the core has a line
// round it, and each rival meaning has a color of its own.
import ../../share/finding { Finding }
import ../../share/grid { Square }
import ../../share/plan { Plan }
import ../../share/tally { Tally, Zone }
import ./town_map { describe, Outline, Thumbnail, TownMap }

// `counted` is the finding's overall tally, or else one group's. `own` is the reader's answer.
pub view Diagram(town: Plan, found: Finding, counted: Tally, own: Set<Square> = Set()) {
  live core = Set.of(counted.core())

  <TownMap town={town} label="Where people drew {found.name}">
    view layer(square) {
      count = counted.count(square)
      if count > 0 {
        words: Text =
          "{describe(town, square)}: {count} of {counted.answered}, {counted.zone(square).name}"
        <Shade
          found={found}
          counted={counted}
          square={square}
          role="img"
          aria-label={words}
          data-tip={words}
        >
          "{count}"
        </Shade>
      }
      <Outline square={square} area={@core}/>
      <Outline square={square} area={own} is_dashed={true}/>
    }
  </TownMap>
}

pub view SmallDiagram(town: Plan, found: Finding) {
  live core = Set.of(found.overall.core())

  <Thumbnail town={town}>
    view layer(square) {
      if found.overall.count(square) > 0 {
        <Shade found={found} counted={found.overall} square={square}/>
      }
      <Outline square={square} area={@core}/>
    }
  </Thumbnail>
}

view Shade(found: Finding, counted: Tally, square: Square, children: view(), ...span) {
  live meaning = found.groups.find_where(it => it.count(square) > 0) else 0

  <span
    class="shade"
    data-zone={counted.zone(square).name}
    data-meaning="{@meaning + 1}"
    style.--share="{100 * counted.count(square) / max(1, counted.answered)}%"
    ...
  >
    children()
  </span>
}

// A sample of a zone's shading. Meanings are numbered from 1.
pub view Swatch(zone: Zone, meaning: Int = 1) {
  <span class="swatch" data-zone={zone.name} data-meaning="{meaning}"></span>
}

pub view MeaningNumber(number: Int) {
  <span class="meaning-number" data-meaning="{number}">"{number}"</span>
}
