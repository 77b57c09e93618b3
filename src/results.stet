// The results of a closed survey.
import server/backend { User }
import ../share/finding { Finding }
import ./access
import ./state { State }

export query findings(user: User, db: State, id: Text) -> List<Finding> {
  // Anyone who is signed in gets them once the survey has closed, and nobody does before.
  claim succeeds == (db.surveys.row(id)?.stage is some(:closed(_)))

  // There's one for each name, from all of this survey's sheets and no others.
  claim if succeeds and db.surveys.row(id) is some(asked) {
    result.size == asked.plan.names.size
      and every i, name in asked.plan.names { result[i].sums_up(name, access.sheets_in(db, id)) }
  }

  _ = access.survey(db, user, id)
  access.findings_after_closing(db, id)
}
