// What a copy's readers are told about its original, the survey that it was directly copied from.
import server/backend { User }
import ../share/comparison { EarlierCore }
import ../share/survey { Title }
import ./access
import ./state { State }

pub data Original { id: Text, title: Title }

// `id` is the copy's.
export query get(user: User, db: State, id: Text) -> Original? {
  (original_id, original) = try access.original(db, user, access.survey(db, user, id))
  Original { id: original_id, title: original.heading.title }
}

// The core that each of the copy's names had in the original, if anyone drew it there. There are
// none until the original has closed, or if its grid is another size.
export query cores(user: User, db: State, id: Text) -> List<EarlierCore> {
  copied = access.survey(db, user, id)
  (original_id, original) = access.original(db, user, copied) else return []
  if original.stage is not :closed(_) or original.plan.grid != copied.plan.grid { return [] }
  comparison.earlier_cores(copied.plan.names, access.findings_after_closing(db, original_id))
}
