// Who may see and do what. Queries and mutations get their rows from these functions, and don't
// test the user themselves. An export that's only for editors takes `Staff` in place of `User`.
import server/backend { User }
import ./roles { Role }
import ./state { State, Survey }

fn may_see(user: User, survey: Survey) -> Bool {
  survey.stage is not :draft or user.role >= Role.editor.rank()
}

// The surveys that the user may see, with their ids, newest first.
pub fn surveys(db: State, user: User) -> List<(Text, Survey)> {
  db.surveys.all().reversed().to_list().filter(((_, survey)) => may_see(user, survey))
}
