// One line that says how far a survey has got.
import locale
import ../../src/surveys { Survey }

pub view SurveyStatus(survey: Survey) {
  live people = survey.participants.with_noun("participant", "participants")

  <p class="survey-status">
    match survey.stage {
      :draft => {
        <span class="badge">"Draft"</span>
        <small>"Only editors can see it"</small>
      }
      :open(closes_at) => {
        <span class="badge success">"Open"</span>
        <small>
          {@people}
          if closes_at is some(time) { " · closes {locale.date_time(time)}" }
        </small>
      }
      :closed(time) => {
        <span class="badge primary">"Closed"</span>
        <small>"{@people} · {locale.date_time(time)}"</small>
      }
    }
  </p>
}
