// Where an editor sets up a draft. Each change is saved as it's made.
import ../../share/grid { Square }
import ../../share/plan { Ground, Plan }
import ../../src/setup
import ../../src/surveys { Survey }
import ./picker { Picker }
import ./setup_forms { GridForm, LandmarkDialog, NameList }

table Tool | title: Str | ground: Ground? | hint: Str {
  landmark | "Landmark" | none            | "Choose a square to label it, or to change its label."
  park     | "Park"     | :park           | "Choose a square, or drag across several, to make a park."
  water    | "Water"    | :water          | "Choose a square, or drag across several, to add water."
  block    | "Block"    | :block          | "Choose a park or some water to make it a town block again."
}

pub view SetupBoard(survey: Survey) {
  var tool = Tool.landmark
  var dragged = Set<Square>()
  var labeling: Square? = none
  live preview = painted(survey.plan, @dragged, @tool.ground)

  action paint(squares: Set<Square>, ground: Ground) {
    queue if running

    await Server.setup.paint(survey.id, squares, ground)
  }

  <div class="board">
    <div class="stack">
      <h2>"Draw the town"</h2>
      <div class="segmented" role="group" aria-label="Tool">
        for choice in Tool.all {
          <button aria-pressed={choice == @tool} on.click={@tool = choice}>{choice.title}</button>
        }
      </div>
      <p class="muted">{@tool.hint}</p>
    </div>
    <Picker
      town={@preview}
      label="The map"
      dragged={edit @dragged}
      on.pick={match @tool.ground {
        some(ground) => paint(value, ground)
        none => @labeling = value.keys().first()
      }}
    />
    <aside class="stack">
      <GridForm id={survey.id} grid={survey.plan.grid}/>
      <NameList id={survey.id} names={survey.plan.names}/>
    </aside>
  </div>
  if @labeling is some(square) {
    <LandmarkDialog
      id={survey.id}
      square={square}
      saved={copy survey.plan.landmarks.get(square)}
      on.close={@labeling = none}
    />
  }
}

fn painted(take town: Plan, squares: Set<Square>, ground: Ground?) -> Plan {
  if ground is some(chosen) {
    for square in squares { town.ground[square] = chosen }
  }

  town
}
