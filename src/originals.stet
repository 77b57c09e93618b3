// What a copy's readers are told about its original, the survey that it was directly copied from.
import server/backend { User }
import ../share/comparison { EarlierCore }
import ../share/survey { Title }
import ./access
import ./roles { Role }
import ./state { State }

pub data Original { id: Text, title: Title }

// `id` is the copy's.
export query get(user: User, db: State, id: Text) -> Original? {
  // Only an editor is told of a draft.
  claim if db.surveys.row(id) is some(copied) and (is_editor(user) or copied.stage is not :draft) {
    succeeds
      and if copied.original_id is some(from_id)
          and db.surveys.row(from_id) is some(saved)
          and (is_editor(user) or saved.stage is not :draft) {
            result == Original { id: from_id, title: saved.heading.title }
          } else {
            result is none
          }
  }

  (original_id, original) = try access.original(db, user, access.survey(db, user, id))
  Original { id: original_id, title: original.heading.title }
}

// The core that each of the copy's names had in the original, if anyone drew it there. There are
// none until the original has closed, or if its grid is another size.
export query cores(user: User, db: State, id: Text) -> List<EarlierCore> {
  claim if db.surveys.row(id)?.stage is some(:closed(_)) { succeeds }

  // They come from all of the original's sheets, and no others.
  claim if succeeds and db.surveys.row(id) is some(asked) {
    if asked.original_id is some(from_id)
        and db.surveys.row(from_id) is some(saved)
        and saved.stage is :closed(_)
        and saved.plan.grid.columns == asked.plan.grid.columns
        and saved.plan.grid.rows == asked.plan.grid.rows {
      comparison.are_cores_of(
        result,
        asked.plan.names,
        saved.plan.names,
        access.sheets_in(db, from_id),
      )
    } else {
      result.is_empty()
    }
  }

  copied = access.survey(db, user, id)
  (original_id, original) = access.original(db, user, copied) else return []
  if original.stage is not :closed(_) or original.plan.grid != copied.plan.grid { return [] }
  found = access.findings_after_closing(db, original_id)
  proof comparison.cores_fit_the_answers(
    copied.plan.names,
    found,
    original.plan.names,
    access.sheets_in(db, original_id),
  )
  comparison.earlier_cores(copied.plan.names, found)
}

spec fn is_editor(user: User) -> Bool { user.role >= Role.editor.rank() }
