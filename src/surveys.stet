// Listing surveys, and taking one from a draft to its opening.
import calls { Edit, Seen }
import server/backend { Staff, Tx, User }
import ../share/example
import ../share/plan { Plan }
import ../share/survey { Heading, Stage, Title }
import ./access
import ./closing
import ./state { State }

// A survey as the page gets it.
pub data Survey { key id: Text, heading: Heading, plan: Plan, stage: Stage }

fn shown(id: Str, saved: state.Survey) -> Survey {
  Survey { id, heading: saved.heading, plan: saved.plan, stage: saved.stage }
}

export query list(user: User, db: State) -> List<Survey> {
  access.surveys(db, user).map(((id, saved)) => shown(id, saved))
}

export query get(user: User, db: State, id: Text) -> Survey {
  shown(id, access.survey(db, user, id))
}

pub type Start = blank | example | copy_of(Text)

// Returns the new draft's id.
export mutation create(
  editor: Staff,
  edit db: State,
  edit tx: Tx,
  start: Start,
  title: Title,
) -> Text {
  first_plan = match start {
    :blank => Plan {}
    :example => example.town()
    :copy_of(other_id) => access.survey_to_edit(db, editor, other_id).plan
  }

  id = tx.new_id()
  db.surveys.insert(id, state.Survey { heading: Heading { title }, plan: first_plan })
  id
}

export mutation reword(editor: Staff, edit db: State, id: Text, change: Edit<Heading>) -> Heading {
  var saved = access.survey_to_edit(db, editor, id)
  saved.heading = change.over(saved.heading)
  db.surveys.put(id, saved)
  saved.heading
}

// Opening fixes the plan for good, so it has to be the one that the editor was looking at.
export mutation open(
  editor: Staff,
  edit db: State,
  edit tx: Tx,
  id: Text,
  seen: Seen<Plan>,
  closes_at: Moment?,
) {
  var draft = access.draft(db, editor, id)
  seen.check_unchanged(draft.plan)
  if draft.plan.missing() is some(advice) { fail calls.invalid(advice) }
  closing.check_is_ahead(closes_at, tx.now)
  draft.stage = :open(closes_at)
  db.surveys.put(id, draft)
}

export mutation delete(editor: Staff, edit db: State, seen: Seen<Survey>) {
  id = seen.value.id
  seen.check_unchanged(shown(id, access.survey_to_edit(db, editor, id)))
  db.surveys.remove(id)
}
