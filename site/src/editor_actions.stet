// An editor's buttons at the top of a survey.
import calls
import icons { Icon }
import router
import widgets/dialog
import widgets/menus { Menu, MenuItem }
import ../../src/closing
import ../../src/surveys { Survey }
import ./editor_dialogs { ClosingTimeDialog, HeadingDialog, OpenDialog }
import ./new_survey { NewSurveyDialog }

type Question = opening | heading | closing_time | copying

pub view EditorActions(survey: Survey) {
  var asking: Question? = none
  live on_plan = calls.deciding_on(survey.plan)
  live on_stage = calls.deciding_on(survey.stage)
  live on_survey = calls.deciding_on(survey)

  action close() {
    skip if running

    people = survey.participants.with_noun("person has", "people have")
    detail: Text =
      "{people} taken part. Everyone will see the results, and it can't be opened again."
    if await dialog.confirm(
      "Close this survey?",
      detail: detail,
      accept: "Close and show results",
    ) {
      await Server.closing.close(survey.id, @on_stage.seen)
    }
  }

  action delete() {
    skip if running

    if await dialog.confirm(
      "Delete {survey.heading.title}?",
      accept: "Delete",
      is_destructive: true,
    ) {
      await Server.surveys.delete(@on_survey.seen)
      router.push("/")
    }
  }

  <div class="row no-print">
    match survey.stage {
      :draft => <button class="primary" on.click={@asking = :opening}>"Open for answers"</button>
      :open(_) => <button on.click={close()}>"Close survey"</button>
      :closed(_) => {}
    }
    <Menu aria-label="More" class="icon">
      view label() { <Icon name={icons.ellipsis}/> }
      <MenuItem on.click={@asking = :heading}>"Edit title and introduction"</MenuItem>
      if survey.stage is :open(_) {
        <MenuItem on.click={@asking = :closing_time}>"Change closing time"</MenuItem>
      }
      <MenuItem on.click={@asking = :copying}>"Copy as a new draft"</MenuItem>
      if survey.participants == 0 { <MenuItem on.click={delete()}>"Delete survey"</MenuItem> }
    </Menu>
  </div>
  match @asking {
    some(:opening) => <OpenDialog survey={survey} seen={@on_plan.seen} on.close={@asking = none}/>
    some(:heading) => <HeadingDialog survey={survey} on.close={@asking = none}/>
    some(:closing_time) => <ClosingTimeDialog survey={survey} on.close={@asking = none}/>
    some(:copying) => <NewSurveyDialog original_id={survey.id} on.close={@asking = none}/>
    none => {}
  }
}
