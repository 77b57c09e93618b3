// An open survey, with a tab for each name.
import icons { Icon }
import router
import widgets/tabs
import widgets/toasts
import ../../share/plan { PlaceName }
import ../../share/sheet { Replies }
import ../../src/answers
import ../../src/surveys { Survey }
import ./answer_board { AnswerBoard, Decision }
import ./sketch { Sketch, Sketches, unsaved_names }

// `sketches` has what's been ticked for each name, so that a look at another loses nothing.
pub view Answering(survey: Survey, replies: Replies, edit sketches: Sketches, on.warn: PlaceName) {
  live names = survey.plan.names
  live waiting = @names.filter(it => not replies.has(it))
  var current: PlaceName =
    survey.plan.names.first_where(it => not replies.has(it)) else survey.plan.names[0]
  live unsaved = unsaved_names(@sketches, replies)

  task warn_of_unsaved {
    run while not @unsaved.is_empty()

    await router.ask_before_leaving("You have squares that aren't saved. Leave anyway?")
  }

  // This is here, and not on the board, so that it outlasts a look at another name.
  action save(name: PlaceName, decision: Decision) {
    skip if running for name

    @sketches[name] = Sketch.of(name, @sketches, replies)
    if @sketches[name].was_changed_back() { return on.warn(name) }
    @sketches[name].mark_sent(decision.reply)
    await Server.answers.save(survey.id, name, decision.seen, decision.reply) catch error {
      if error.kind is not :uncertain { @sketches[name].mark_not_saved() }
      if error.code != "changed_elsewhere" { fail error }
      if @current != name {
        toasts.show("Your reply for {name} wasn't saved.", kind: :error)
      }

      return await on.warn(name)
    }

    @sketches[name].mark_saved(decision.reply)
    if decision.reply is not none { move_on(name) }
  }

  // The person may have chosen another tab, or ticked more, while `name` was being saved.
  fn move_on(name: PlaceName) {
    toasts.show("Saved your reply for {name}.", kind: :success)
    if @current != name or @sketches[name].has_changes() { return }
    if @waiting.first_where(it => it != name) is some(next) {
      @current = next
      Window.focus("question")
    }
  }

  if @waiting.is_empty() {
    <p class="alert success">
      "Thank you, that's every name. You can change your answers until the survey closes, and the results will be here then."
    </p>
  }
  <tabs.Tabs
    id="names"
    aria-label="Names"
    items={@names}
    selected={@current}
    on.select={@current = value}
  >
    // A tab keeps its width, so that the map doesn't move at the first tick.
    view label(name) {
      <span>{name}</span>
      if @unsaved.has(name) {
        <Icon name={icons.pencil} class="warning"/>
        <span class="sr-only">" (not saved)"</span>
      } else if replies.has(name) {
        <Icon name={icons.circle_check} class="success"/>
        <span class="sr-only">" (saved)"</span>
      } else {
        <Icon name={icons.circle_dashed}/>
      }
    }
  </tabs.Tabs>
  <tabs.Panel id="names">
    for name in @names if name == @current {
      <AnswerBoard
        survey={survey}
        name={name}
        saved={copy replies.get(name)}
        drawing={Sketch.of(name, @sketches, replies)}
        on.draw={@sketches[name] = value}
        on.save={save(name, value)}
      />
    }
  </tabs.Panel>
}
