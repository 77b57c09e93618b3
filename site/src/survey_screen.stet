// One survey.
import ../../src/account
import ../../src/answers
import ../../src/surveys
import ./answering { Answering }
import ./editor_actions { EditorActions }
import ./layout { Shell }
import ./setup_board { SetupBoard }
import ./survey_status { SurveyStatus }
import ./town_map { TownMap }

view SurveyScreen(id: Text) at "/surveys/{id}" in Shell {
  live survey = await Server.surveys.get(id)
  live replies = await Server.answers.mine(id)
  live is_editor = await Server.account.is_staff()

  task live { await Server.follow_changes() }

  <title>{@survey.heading.title}</title>
  <header>
    <hgroup>
      <h1>{@survey.heading.title}</h1>
      <SurveyStatus survey={@survey}/>
      if not @survey.heading.introduction.is_blank() {
        <p class="introduction">{@survey.heading.introduction}</p>
      }
    </hgroup>
    if @is_editor { <EditorActions survey={@survey}/> }
  </header>
  match @survey.stage {
    :draft => <SetupBoard survey={@survey}/>
    :open(_) => <Answering key={id} survey={@survey} replies={@replies}/>
    else => <TownMap town={@survey.plan} label="The map"/>
  }
}
