// The forms for a draft's grid, names and landmarks.
import calls
import editing { Draft }
import icons { Icon }
import widgets/dialog { Dialog }
import ../../share/grid { Grid, max_side, min_side, Square }
import ../../share/plan { Landmark, PlaceName, Symbol }
import ../../src/setup
import ./layout { DialogButtons, Field }
import ./square_look { SymbolIcon }

pub view GridForm(id: Text, grid: Grid) {
  var draft = Draft.of(grid)

  <form
    class="grid-form"
    edits={edit @draft}
    key={id}
    on.submit={await Server.setup.resize(id, form)}
  >
    <Field
      label="Columns"
      type="number"
      min={min_side}
      max={max_side}
      value={edit @draft.columns}
      required
    />
    <Field
      label="Rows"
      type="number"
      min={min_side}
      max={max_side}
      value={edit @draft.rows}
      required
    />
    <button>"Resize"</button>
  </form>
}

pub view NameList(id: Text, names: List<PlaceName>) {
  <h2 class="names-heading">"Names in question"</h2>
  if names.is_empty() {
    <p class="muted">"Add the informal names that residents should draw, such as Old Town."</p>
  }
  <ul class="list" aria-label="Names" tabindex="-1">
    for name in names {
      <li>
        <p>{name}</p>
        <button
          class="ghost icon small"
          aria-label="Remove {name}"
          on.click={await Server.setup.remove_name(id, name)}
        >
          <Icon name={icons.x}/>
        </button>
      </li>
    }
  </ul>
  <form
    class="row"
    on.submit={
      await Server.setup.add_name(id, form)
      form.reset()
    }
  >
    <div>
      <input name="name" aria-label="New name" placeholder="New name" autocomplete="off" required/>
    </div>
    <button>"Add"</button>
  </form>
}

pub view LandmarkDialog(id: Text, square: Square, saved: Landmark?, on.close) {
  live decision = calls.deciding_on(saved)
  var draft = Draft.of(saved)

  <Dialog aria-label="Landmark" on.close={on.close()}>
    <form
      edits={edit @draft}
      key={square.name()}
      on.submit={
        await Server.setup.set_landmark(id, square, form)
        on.close()
      }
    >
      <h2>"Landmark at {square.name()}"</h2>
      <Field label="Label" value={edit @draft.label} autocomplete="off" required autofocus/>
      <fieldset class="symbols">
        <legend>"Symbol"</legend>
        for symbol in Symbol.all {
          <label>
            <input type="radio" value={symbol.name} checked={edit @draft.symbol}/>
            <SymbolIcon symbol={symbol}/>
            {symbol.title}
          </label>
        }
      </fieldset>
      <DialogButtons accept="Save landmark" on.cancel={on.close()}>
        if saved is not none {
          <button
            type="button"
            class="ghost danger end"
            on.click={
              await Server.setup.remove_landmark(id, square, @decision.seen)
              on.close()
            }
          >
            "Remove"
          </button>
        }
      </DialogButtons>
    </form>
  </Dialog>
}
