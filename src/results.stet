// The results of a closed survey.
import server/backend { User }
import ../share/finding { Finding }
import ./access
import ./state { State }

export query findings(user: User, db: State, id: Text) -> List<Finding> {
  survey = access.survey(db, user, id)
  sheets = access.sheets_after_closing(db, id)
  survey.plan.names.map(name => Finding.of(name, sheets))
}
