// One survey. What it shows depends on the survey's stage.
import locale
import ../../src/account
import ../../src/answers
import ../../src/originals
import ../../src/surveys
import ./answering { Answering }
import ./editor_actions { EditorActions }
import ./layout { Shell }
import ./setup_board { SetupBoard }
import ./sketch { Sketch, Sketches, unsaved_names }
import ./survey_results { SurveyResults }
import ./survey_status { SurveyStatus }

// `name` is the result that's being read. It's in the address, so that people can share a link to
// it.
view SurveyScreen(id: Text, edit name: Text = "") at "/surveys/{id}" in Shell {
  live survey = await Server.surveys.get(id)
  live original = await Server.originals.get(id)
  live replies = await Server.answers.mine(id)
  live is_editor = await Server.account.is_staff()
  var sketches: Sketches = Map()
  live unsaved = unsaved_names(@sketches, @replies)

  // Results never change, so the server isn't asked to count them again after each save.
  task live {
    run while @survey.stage is not :closed(_)

    await Server.follow_changes()
  }

  // Every sketch hears of each change, whichever name is showing.
  task follow_replies {
    restart on @replies

    for asked in @sketches.keys() { @sketches[asked] = Sketch.of(asked, @sketches, @replies) }
  }

  <title>{@survey.heading.title}</title>
  <header>
    <hgroup>
      <h1>{@survey.heading.title}</h1>
      if @original is some(original) {
        <p class="copied-from">
          "Copied from " <a href="/surveys/{original.id}"><bdi>{original.title}</bdi></a>
        </p>
      }
      <SurveyStatus survey={@survey}/>
      if not @survey.heading.introduction.is_blank() {
        <p class="introduction">{@survey.heading.introduction}</p>
      }
    </hgroup>
    if @is_editor { <EditorActions survey={@survey}/> }
  </header>
  if @survey.stage is :closed(_) and not @unsaved.is_empty() {
    <p class="alert warning" role="alert">
      "The survey closed before you saved your changes to {locale.list(@unsaved)}, so those weren't counted."
    </p>
  }
  match @survey.stage {
    :draft => <SetupBoard survey={@survey}/>
    :open(_) => <Answering
      key={id}
      survey={@survey}
      replies={@replies}
      sketches={edit @sketches}
      // A refusal brings the newest replies, which Answering isn't given until it's drawn again.
      on.warn={@sketches[value].warn_of(copy @replies.get(value))}
    />
    :closed(_) => <SurveyResults
      survey={@survey}
      original={@original}
      replies={@replies}
      name={edit @name}
    />
  }
}
