// Listing surveys, and taking one from a draft to its close.
import server/backend { Staff, Tx, User }
import ../share/plan { Plan }
import ../share/survey { Heading, Stage, Title }
import ./access
import ./state { State }

// A survey as the page gets it.
pub data Survey { key id: Text, heading: Heading, plan: Plan, stage: Stage }

fn shown(id: Str, saved: state.Survey) -> Survey {
  Survey { id, heading: saved.heading, plan: saved.plan, stage: saved.stage }
}

export query list(user: User, db: State) -> List<Survey> {
  access.surveys(db, user).map(((id, saved)) => shown(id, saved))
}

export query get(user: User, db: State, id: Text) -> Survey {
  shown(id, access.survey(db, user, id))
}

// Returns the new draft's id.
export mutation create(_: Staff, edit db: State, edit tx: Tx, title: Title) -> Text {
  id = tx.new_id()
  db.surveys.insert(id, state.Survey { heading: Heading { title } })
  id
}
