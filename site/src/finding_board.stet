// The result for one name: its diagram, and what that shows in words.
import icons { Icon }
import ../../share/finding { Finding }
import ../../share/grid { Square }
import ../../share/plan { Plan }
import ../../share/tally { Tally }
import ./diagram { Diagram, Swatch }
import ./town_map { SymbolIcon }

pub view FindingBoard(town: Plan, found: Finding, own: Set<Square>) {
  var alone: Int? = none  // The index of the one group that's being shown.
  var shows_own = false
  live counted = if @alone is some(index) { found.groups[index] } else { found.overall }

  <div class="board">
    <div class="stack">
      <hgroup><h2><em>{found.name}</em></h2><p class="turnout">{turnout(found)}</p></hgroup>
      if found.verdict() is :rivals {
        <Rivals town={town} groups={found.groups} alone={edit @alone}/>
      }
    </div>
    <Diagram
      town={town}
      found={found}
      counted={@counted}
      own={if @shows_own { own } else { Set() }}
    />
    if found.overall.answered > 0 {
      <aside class="stack">
        <Legend counted={@counted} group={@alone}/>
        if not own.is_empty() {
          <label>
            <input type="checkbox" role="switch" checked={edit @shows_own}/>"Outline my answer"
          </label>
        }
        <LandmarkCounts town={town} counted={@counted}/>
      </aside>
    }
  </div>
}

fn turnout(found: Finding) -> Text {
  drew = found.overall.answered.with_noun("person", "people")
  if found.unknown == 0 { return "{drew} drew it." }
  "{drew} drew it, and {found.unknown} didn't know the name."
}

view Rivals(town: Plan, groups: List<Tally>, edit alone: Int?) {
  <p class="alert warning rivals">
    <Icon name={icons.triangle_alert}/>
    <span>
      <strong>"Rival meanings. "</strong>
      "The answers fall into {groups.size} groups that don't overlap. Choose one to see it alone."
    </span>
  </p>
  <div class="meanings" role="group" aria-label="Meanings">
    for index, group in groups key index {
      middle = center(town, group)
      place: Text = town.landmarks.get(middle)?.label else middle.name()
      <button
        aria-pressed={@alone == index}
        on.click={@alone = if @alone == index { none } else { index }}
      >
        <Swatch zone={:core} meaning={index + 1}/>
        "{group.answered.with_noun("person", "people")}, around {place}"
      </button>
    }
  </div>
}

// A landmark in the group's own core, or else the square that most of it chose.
fn center(town: Plan, group: Tally) -> Square {
  // A group is never placed where half of it or fewer drew, if more of it drew somewhere else.
  claim 2 * group.count(result) > group.answered
    or every square: Square { group.count(square) <= group.count(result) }

  group.counts.keys()
      .max_by(it => (group.zone(it) is :core and town.landmarks.has(it), group.count(it)))
    else panic("a group has an answer, and so a square")
}

view Legend(counted: Tally, group: Int?) {
  live meaning = (group else 0) + 1
  live whose = if group is none { "" } else { " for this group alone" }
  live core = counted.core().size
  live fringe = counted.fringe().size

  <dl class="legend">
    <dt><Swatch zone={:core} meaning={@meaning}/>"Core{@whose}"</dt>
    <dd>
      if @core == 0 {
        "No square was chosen by more than half."
      } else {
        "{@core.with_noun("square", "squares")}, chosen by more than half: at least {counted.majority()} of {counted.answered}."
      }
    </dd>
    <dt><Swatch zone={:fringe} meaning={@meaning}/>"Fringe{@whose}"</dt>
    <dd>
      if @fringe == 0 {
        "No square is disputed."
      } else {
        "{@fringe.with_noun("square", "squares")}, chosen by half or fewer."
      }
    </dd>
  </dl>
}

// The landmarks that anyone chose, beginning with the one that most did.
view LandmarkCounts(town: Plan, counted: Tally) {
  live chosen = town.landmarks_in_reading_order()
    .filter(((square, _)) => counted.count(square) > 0)
    .sorted_by(((square, _)) => -Int(counted.count(square)))

  <ul class="list" aria-label="Landmarks that were included">
    for (square, landmark) in @chosen key square.name() {
      <li>
        <SymbolIcon symbol={landmark.symbol}/>
        <p>{landmark.label}</p>
        <span class="badge" class.primary={counted.zone(square) is :core}>
          "{counted.count(square)} of {counted.answered}"
        </span>
      </li>
    }
  </ul>
}
