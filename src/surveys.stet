// Listing surveys, and starting, rewording, opening or deleting one.
import calls { Edit, Seen }
import server/backend { Staff, Tx, User }
import ../share/example
import ../share/plan { Plan }
import ../share/survey { Heading, Stage, Title }
import ./access
import ./closing
import ./roles { Role }
import ./state { State }

// A survey as the page gets it.
pub data Survey { key id: Text, heading: Heading, plan: Plan, stage: Stage, participants: Int }

// `replied` is how many of its names the user has replied to.
pub data Listing { survey: Survey, replied: Int }

fn shown(db: State, id: Str, saved: state.Survey) -> Survey {
  state.Survey { heading, plan, stage, .. } = saved
  Survey { id, heading, plan, stage, participants: access.participants(db, id) }
}

export query list(user: User, db: State) -> List<Listing> {
  // A resident gets every survey that has opened, and nothing else.
  claim if user.role <= Role.resident.rank() {
    succeeds and every id: Text {
      (any listing in result { listing.survey.id == id })
        == (db.surveys.row(id) is some(saved) and saved.stage is not :draft)
    }
  }

  access.surveys(db, user).map(((id, saved)) => Listing {
    survey: shown(db, id, saved),
    replied: access.own_sheet(db, user, id).replies.size,
  })
}

export query get(user: User, db: State, id: Text) -> Survey {
  shown(db, id, access.survey(db, user, id))
}

pub type Start = blank | example | copy_of(Text)

// Returns the new draft's id.
export mutation create(
  editor: Staff,
  edit db: State,
  edit tx: Tx,
  start: Start,
  title: Title,
) -> Text {
  // A copy remembers just the survey that it was made from, and takes none of its answers.
  claim if succeeds {
    db.surveys.row(result) is some(draft)
      and if start is :copy_of(from_id) {
        draft.original_id == from_id
      } else {
        draft.original_id is none
      }
  }

  claim identical(db.sheets, (old db).sheets)

  first_plan = match start {
    :blank => Plan {}
    :example => example.town()
    :copy_of(other_id) => access.survey_to_edit(db, editor, other_id).plan
  }

  original_id: Text? = if start is :copy_of(other_id) { other_id } else { none }
  id = tx.new_id()
  db.surveys.insert(id, state.Survey { heading: Heading { title }, plan: first_plan, original_id })
  id
}

export mutation reword(editor: Staff, edit db: State, id: Text, change: Edit<Heading>) -> Heading {
  var saved = access.survey_to_edit(db, editor, id)
  saved.heading = change.over(saved.heading)
  db.surveys.put(id, saved)
  saved.heading
}

// Opening fixes the plan for good, so it has to be the one that the editor was looking at.
export mutation open(
  editor: Staff,
  edit db: State,
  edit tx: Tx,
  id: Text,
  seen: Seen<Plan>,
  closes_at: Moment?,
) {
  var draft = access.draft(db, editor, id)
  seen.check_unchanged(draft.plan)
  if draft.plan.missing() is some(advice) { fail calls.invalid(advice) }
  closing.check_is_ahead(closes_at, tx.now)
  draft.stage = :open(closes_at)
  db.surveys.put(id, draft)
}

export mutation delete(editor: Staff, edit db: State, seen: Seen<Survey>) {
  id = seen.value.id
  current = shown(db, id, access.survey_to_edit(db, editor, id))
  if current.participants > 0 {
    fail calls.invalid("Someone has taken part in this survey, so it can't be deleted.")
  }

  seen.check_unchanged(current)
  db.surveys.remove(id)
}
