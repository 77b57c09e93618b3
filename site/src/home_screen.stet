// The first screen lists the surveys, beginning with those that can be answered now.
import icons { Icon }
import ../../src/account
import ../../src/surveys { Listing }
import ./layout { Shell }
import ./new_survey { NewSurveyDialog }
import ./survey_status { SurveyStatus }
import ./town_map { Thumbnail }

view HomeScreen() at "/" in Shell {
  live listed = await Server.surveys.list()
  live is_editor = await Server.account.is_staff()
  var is_adding = false

  task live { await Server.follow_changes() }

  <header>
    <hgroup>
      <h1>"Surveys"</h1>
      <p>"Plenty of places have a name but no border. Where would you draw it?"</p>
    </hgroup>
    if @is_editor {
      <button class="primary" on.click={@is_adding = true}>
        <Icon name={icons.plus}/>"New survey"
      </button>
    }
  </header>
  if @listed.is_empty() {
    <div class="empty">
      <Icon name={icons.map}/>
      <h2>"No surveys yet"</h2>
      <p>
        if @is_editor {
          "Start one from a blank grid, or try the example town."
        } else {
          "When an editor opens one, it will show up here."
        }
      </p>
    </div>
  }
  <Shelf title="Open for answers" listed={@listed.filter(it => it.survey.stage is :open(_))}/>
  <Shelf title="Drafts" listed={@listed.filter(it => it.survey.stage is :draft)}/>
  <Shelf title="Results" listed={@listed.filter(it => it.survey.stage is :closed(_))}/>
  if @is_adding { <NewSurveyDialog on.close={@is_adding = false}/> }
}

view Shelf(title: Str, listed: List<Listing>) {
  if listed.is_empty() { return }
  <section>
    <h2>{title}</h2>
    <ul class="cards">
      for listing in listed key listing.survey.id {
        <li class="card">
          <Thumbnail town={listing.survey.plan}/>
          <h3><a href="/surveys/{listing.survey.id}">{listing.survey.heading.title}</a></h3>
          <SurveyStatus survey={listing.survey}/>
          <p class="muted">{listing.survey.plan.names.join(" · ")}</p>
          <p class="next-step">{next_step(listing)}<Icon name={icons.arrow_right}/></p>
        </li>
      }
    </ul>
  </section>
}

fn next_step(listing: Listing) -> Text {
  left = listing.survey.plan.names.size - listing.replied
  match listing.survey.stage {
    :draft => "Finish setting it up"
    :open(_) if left == 0 => "All done. Review your answers"
    :open(_) => "{left.with_noun("name", "names")} for you to draw"
    :closed(_) => "See the results"
  }
}
