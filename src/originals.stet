// What a copy's readers are told about its original, the survey that it was directly copied from.
import server/backend { User }
import ../share/survey { Title }
import ./access
import ./state { State }

pub data Original { id: Text, title: Title }

// `id` is the copy's.
export query get(user: User, db: State, id: Text) -> Original? {
  (original_id, original) = try access.original(db, user, access.survey(db, user, id))
  Original { id: original_id, title: original.heading.title }
}
