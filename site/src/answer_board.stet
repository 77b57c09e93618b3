// Where a resident ticks the squares for one name.
import calls { Seen }
import icons { Icon }
import ../../share/grid { Square }
import ../../share/patch { Patch }
import ../../share/plan { PlaceName }
import ../../share/sheet { Reply }
import ../../src/surveys { Survey }
import ./picker { Picker }
import ./sketch { Sketch }
import ./square_look { Outline, Tick }

// A reply, or none to take one back, and the one that it's meant to replace.
pub data Decision { seen: Seen<Reply?>, reply: Reply? }

pub view AnswerBoard(
  survey: Survey,
  name: PlaceName,
  saved: Reply?,
  drawing: Sketch,
  on.draw: Sketch,
  on.save: Decision,
) {
  var dragged = Set<Square>()
  live decision = calls.deciding_on(drawing.seen)
  live shown = sketch.after_picking(drawing.squares, @dragged)
  live strays = patch.strays(@shown)

  fn change(make_change: fn(edit Sketch)) -> Sketch {
    var changed = copy drawing
    make_change(edit changed)
    changed
  }

  fn save(reply: Reply?) { on.save(Decision { seen: @decision.seen, reply }) }

  <div class="board">
    <hgroup>
      <h2 id="question" tabindex="-1">"Where is " <em>{name}</em> ", to you?"</h2>
      <p>"Tick each square that it covers, or drag across several. Tick one again to remove it."</p>
    </hgroup>
    <Picker
      town={survey.plan}
      label="Your squares for {name}"
      ticked={@shown}
      dragged={edit @dragged}
      on.pick={on.draw(change(it => it.pick(value)))}
    >
      view layer(square) {
        if @shown.has(square) { <Tick is_stray={@strays.has(square)}/> }
        if not @strays.has(square) { <Outline square={square} area={@shown} line={:ticks}/> }
      }
    </Picker>
    <aside class="stack">
      <div role="status" class="stack">
        <Advice ticked={@shown} strays={@strays} saved={saved}/>
        if drawing.shows_warning {
          <p class="alert warning">
            "You've changed this answer elsewhere, in another window or on another device, so nothing was saved. Press again to replace it."
          </p>
        }
      </div>
      <div class="row">
        <button
          class="primary"
          disabled={@shown.is_empty() or not @strays.is_empty() or not drawing.differs_from(saved)}
          on.click={if Patch.of(drawing.squares) is some(whole) { save(Reply.drawn(whole)) }}
        >
          "Save answer"
        </button>
        <button
          class="ghost"
          disabled={not drawing.can_undo()}
          on.click={on.draw(change(it => it.undo()))}
        >
          "Undo"
        </button>
        <button
          class="ghost"
          disabled={@shown.is_empty()}
          on.click={on.draw(change(it => it.clear()))}
        >
          "Clear"
        </button>
      </div>
      <div class="row">
        if saved is none {
          <button on.click={save(Reply.unknown)}>"I don't know this name"</button>
        } else {
          <button on.click={save(none)}>"Take back my reply"</button>
        }
      </div>
      <p class="aside-note">
        <Icon name={icons.lock}/>
        "Nobody else sees your squares before the survey closes, not even an editor. After that, everyone sees the totals, with no names. If very few people draw a name, or your patch stands apart, others may work out which squares are yours."
      </p>
    </aside>
  </div>
}

view Advice(ticked: Set<Square>, strays: Set<Square>, saved: Reply?) {
  live count = ticked.size.with_noun("square", "squares")

  if strays.keys().first() is some(stray) {
    <p class="alert warning">
      "An answer has to be one patch, and the striped part at {stray.name()} is cut off. Join it up side to side, or untick it."
    </p>
  } else if ticked.is_empty() and saved is some(:unknown) {
    <p class="alert">"You've said that you don't know this name."</p>
  } else if ticked.is_empty() {
    <p class="alert">"No squares are ticked."</p>
  } else if ticked == sketch.squares_of(saved) {
    <p class="alert success">"Your answer is saved: {@count}."</p>
  } else {
    <p class="alert">"{@count} in one patch, ready to save."</p>
  }
}
