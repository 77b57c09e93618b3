// The forms that open a survey, reword it and move its closing time.
import calls { Seen }
import editing { Draft }
import locale
import widgets/dialog { Dialog }
import ../../share/plan { Plan }
import ../../src/closing
import ../../src/surveys { Survey }
import ./layout { DialogButtons, Field }

pub view OpenDialog(survey: Survey, seen: Seen<Plan>, on.close) {
  <Dialog aria-label="Open this survey" on.close={on.close()}>
    <form
      on.submit={
        await Server.surveys.open(survey.id, seen, form)
        on.close()
      }
    >
      <h2>"Open this survey?"</h2>
      if survey.plan.missing() is some(advice) {
        <p class="alert warning">{advice}</p>
        <footer><button type="button" on.click={on.close()}>"Back to the draft"</button></footer>
      } else {
        <p>
          "Residents will be asked to draw {locale.list(survey.plan.names.map(it => Text(it)))}. After this, the map and the names can't be changed."
        </p>
        <ClosingTimeField name="closes_at"/>
        <DialogButtons accept="Open survey" on.cancel={on.close()}/>
      }
    </form>
  </Dialog>
}

pub view ClosingTimeDialog(survey: Survey, on.close) {
  var draft = Draft.of(survey.stage.closes_at())

  <Dialog aria-label="Change closing time" on.close={on.close()}>
    <form
      edits={edit @draft}
      key={survey.id}
      on.submit={
        await Server.closing.reschedule(survey.id, form)
        on.close()
      }
    >
      <h2>"Change closing time"</h2>
      <ClosingTimeField value={edit @draft}/>
      <DialogButtons accept="Save" on.cancel={on.close()}/>
    </form>
  </Dialog>
}

view ClosingTimeField(...input) {
  <div>
    <label>"Closing time" <input type="datetime-local" .../></label>
    <small class="muted">"Leave it blank to close the survey by hand."</small>
  </div>
}

pub view HeadingDialog(survey: Survey, on.close) {
  var draft = Draft.of(survey.heading)

  <Dialog aria-label="Title and introduction" on.close={on.close()}>
    <form
      edits={edit @draft}
      key={survey.id}
      on.submit={
        await Server.surveys.reword(survey.id, form)
        on.close()
      }
    >
      <h2>"Title and introduction"</h2>
      <Field label="Title" value={edit @draft.title} required/>
      <div>
        <label>"Introduction" <textarea value={edit @draft.introduction}></textarea></label>
      </div>
      <DialogButtons accept="Save" on.cancel={on.close()}/>
    </form>
  </Dialog>
}
