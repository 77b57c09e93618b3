// The result for one name: its diagram, and what that shows in words.
import icons { Icon }
import ../../share/comparison { Comparison }
import ../../share/finding { Finding }
import ../../share/grid { Square }
import ../../share/meanings { Numbered }
import ../../share/plan { Plan }
import ../../share/tally { Tally }
import ./diagram { Diagram }
import ./showing { Showing }
import ./square_look {
  HeartSwatch, LineSample, MeaningNumber, SymbolIcon, UnshadedCoreSwatch, ZoneSwatch,
}

// `compared` is how its core differs from the original's, and `since` is that survey's title.
pub view FindingBoard(
  town: Plan,
  found: Finding,
  own: Set<Square>,
  since: Str,
  compared: Comparison?,
) {
  var alone: Int? = none  // The number of the one rival meaning that's being shown.
  var shows_own = false
  var shows_earlier = false
  live shown = Showing.of(found, alone: @alone)
  live comparison = if @alone is none { compared } else { none }
  live earlier: Set<Square> = @comparison?.earlier else Set()

  <div class="board">
    <div class="stack">
      <hgroup><h2><em>{found.name}</em></h2><p class="turnout">{turnout(found)}</p></hgroup>
      if found.verdict() is :rivals {
        <Rivals town={town} found={found} own={own} alone={edit @alone}/>
      }
      if found.groups.size > 1 { <GroupsWarning groups={found.groups}/> }
      // This is below the meanings' buttons, so that they don't move when it's hidden.
      if @comparison is some(moved) {
        <p class="comparison">
          "Core squares since " <bdi>{since}</bdi>
          ": {moved.kept} kept, {moved.gained} gained, {moved.lost} lost."
        </p>
      }
    </div>
    <Diagram
      town={town}
      shown={@shown}
      own={if @shows_own { own } else { Set() }}
      earlier={if @shows_earlier { @earlier } else { Set() }}
    />
    if found.overall.answered > 0 {
      <aside class="stack">
        <Legend town={town} shown={@shown}/>
        if not own.is_empty() {
          <label>
            <input type="checkbox" role="switch" checked={edit @shows_own}/>
            <span class="line-name"><LineSample line={:own_answer}/>"Outline my answer"</span>
          </label>
        }
        if not @earlier.is_empty() {
          <label>
            <input type="checkbox" role="switch" checked={edit @shows_earlier}/>
            <span class="line-name">
              <LineSample line={:earlier_core}/>"Outline the earlier core"
            </span>
          </label>
        }
        <LandmarkCounts town={town} counted={@shown.counted}/>
      </aside>
    }
  </div>
}

fn people(count: Int) -> Text { count.with_noun("person", "people") }

fn turnout(found: Finding) -> Text {
  drew = people(found.overall.answered)
  if found.unknown == 0 { return "{drew} drew it." }
  "{drew} drew it, and {found.unknown} didn't know the name."
}

view Rivals(town: Plan, found: Finding, own: Set<Square>, edit alone: Int?) {
  live rivals = found.rivals()
  live left_over = found.left_over()

  <p class="alert warning rivals">
    <Icon name={icons.split}/>
    <span>
      <strong>"Rival meanings. "</strong>
      "People use this name for {@rivals.size} different places. Each has a heart, marked in its color: its most popular square, and any others that most people who chose that one chose too. Choose a meaning to see it alone."
    </span>
  </p>
  <div class="meanings" role="group" aria-label="Meanings">
    for rival in @rivals {
      Numbered { number, meaning } = rival
      words: Text = "{people(meaning.counted.answered)}, around {meaning.around(town)}"
      <button
        aria-label="Meaning {number}: {words}"
        aria-pressed={@alone == number}
        on.click={@alone = if @alone == number { none } else { number }}
      >
        <MeaningNumber number={number}/>
        <span class="words">{words}</span>
      </button>
    }
  </div>
  if @left_over > 0 {
    <p class="belonging">
      "{@left_over.with_noun("answer belongs", "answers belong")} to no meaning."
    </p>
  }
  if not own.is_empty() {
    <p class="belonging">
      match meanings.number_for(found.meanings, own) {
        some(number) => "Your answer belongs to meaning {number}."
        none => "Your answer is in none of these meanings."
      }
    </p>
  }
}

// There are at least two groups, and the largest comes first.
view GroupsWarning(groups: List<Tally>) {
  live sizes: List<Text> =
    [people(groups[0].answered)] + groups[1..].map(it => Text("{it.answered}"))
  live last = @sizes.size - 1

  <p class="alert warning groups">
    <Icon name={icons.triangle_alert}/>
    <span>
      "The answers fall into {groups.size} groups that don't overlap, of {@sizes[..@last].join(", ")} and {@sizes[@last]}."
    </span>
  </p>
}

view Legend(town: Plan, shown: Showing) {
  live meaning = shown.meaning_outside_hearts()
  live whose = if shown.alone is not none { " for this meaning alone" } else { "" }
  live core = shown.counted.core().size
  live fringe = shown.counted.fringe().size

  // Rivals can give the core several colors, and parks and water have their own.
  live core_has_color =
    @meaning is not none and shown.counted.core().any(it => town.ground_at(it) is :block)

  <dl class="legend">
    <dt>
      if @core_has_color {
        <ZoneSwatch zone={:core} meaning={@meaning}/>
      } else {
        <UnshadedCoreSwatch/>
      }
      "Core{@whose}"
    </dt>
    <dd>
      if @core == 0 {
        "No square was chosen by more than half."
      } else {
        "{@core.with_noun("square", "squares")}, chosen by more than half: at least {shown.counted.majority()} of {shown.counted.answered}."
      }
    </dd>
    <dt><ZoneSwatch zone={:fringe} meaning={@meaning}/>"Fringe{@whose}"</dt>
    <dd>
      if @fringe == 0 {
        "No square is disputed."
      } else {
        "{@fringe.with_noun("square", "squares")}, chosen by half or fewer."
      }
    </dd>
    if shown.marked.first() is some(rival) {
      <dt><HeartSwatch meaning={rival.number}/>"Heart"</dt>
      <dd>"The squares that a meaning centers on have a rim in its color."</dd>
    }
  </dl>
}

// The landmarks that anyone chose, beginning with the one that most did.
view LandmarkCounts(town: Plan, counted: Tally) {
  live chosen = town.landmarks_in_reading_order()
    .filter(((square, _)) => counted.count(square) > 0)
    .sorted_by(((square, _)) => -Int(counted.count(square)))

  <ul class="list" aria-label="Landmarks that were included">
    for (square, landmark) in @chosen key square.name() {
      <li>
        <SymbolIcon symbol={landmark.symbol}/>
        <p>{landmark.label}</p>
        <span class="badge" class.primary={counted.zone(square) is :core}>
          "{counted.count(square)} of {counted.answered}"
        </span>
      </li>
    }
  </ul>
}
