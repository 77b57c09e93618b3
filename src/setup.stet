// An editor's changes to a draft's map and names. Each is small and is saved at once, so that two
// editors can work on one draft without undoing each other's work.
import calls { Edit, Seen }
import server/backend { Staff }
import ../share/grid { Grid, Square }
import ../share/naming { current_key }
import ../share/plan { Ground, Landmark, max_landmarks, max_names, Plan, PlaceName }
import ./access
import ./state { State }

export mutation add_name(editor: Staff, edit db: State, id: Text, name: PlaceName) {
  var draft = access.draft(db, editor, id)
  names = draft.plan.names
  check_new_wording(name, "name", field: "name")
  if names.any(other => current_key(other) == current_key(name)) {
    fail calls.invalid("That name is already on the list.", field: "name")
  }

  if names.size >= max_names {
    fail calls.invalid("A survey can ask about up to {max_names} names.", field: "name")
  }

  draft.plan.names.push(name)
  db.surveys.put(id, draft)
}

export mutation remove_name(editor: Staff, edit db: State, id: Text, name: PlaceName) {
  var draft = access.draft(db, editor, id)
  draft.plan.names.retain(other => other != name)
  db.surveys.put(id, draft)
}

export mutation resize(editor: Staff, edit db: State, id: Text, change: Edit<Grid>) -> Grid {
  var draft = access.draft(db, editor, id)
  resized = change.over(draft.plan.grid)
  for square, landmark in draft.plan.landmarks {
    if not resized.has(square) {
      fail calls.invalid(
        "{landmark.label}, at {square.name()}, would be off the map. Remove it first."
      )
    }
  }

  draft.plan.ground.retain((square, _) => resized.has(square))
  draft.plan.grid = resized
  db.surveys.put(id, draft)
  resized
}

export mutation paint(
  editor: Staff,
  edit db: State,
  id: Text,
  squares: Set<Square>,
  ground: Ground,
) {
  var draft = access.draft(db, editor, id)
  for square in squares {
    check_on_map(draft.plan, square)
    draft.plan.ground[square] = ground
  }

  db.surveys.put(id, draft)
}

// The change begins from none if the square had no landmark.
export mutation set_landmark(
  editor: Staff,
  edit db: State,
  id: Text,
  square: Square,
  change: Edit<Landmark?>,
) -> Landmark? {
  var draft = access.draft(db, editor, id)
  check_on_map(draft.plan, square)
  saved = draft.plan.landmarks.swap_remove(square)
  landmark = change.over(saved)
  if landmark is some(placed) {
    if saved?.label != placed.label { check_new_wording(placed.label, "label") }
    if draft.plan.landmarks.size >= max_landmarks {
      fail calls.invalid("A map can have up to {max_landmarks} landmarks.")
    }

    draft.plan.landmarks[square] = placed
  }

  db.surveys.put(id, draft)
  landmark
}

export mutation remove_landmark(
  editor: Staff,
  edit db: State,
  id: Text,
  square: Square,
  seen: Seen<Landmark?>,
) {
  var draft = access.draft(db, editor, id)
  seen.check_unchanged(draft.plan.landmarks.swap_remove(square))
  db.surveys.put(id, draft)
}

fn check_new_wording(text: Str, noun: Str, field: Str? = none) {
  if naming.refusal(text, noun) is some(reason) { fail calls.invalid(reason, field: field) }
}

fn check_on_map(current: Plan, square: Square) {
  if not current.grid.has(square) {
    fail calls.invalid("{square.name()} isn't on the map. Someone may have made the grid smaller.")
  }
}
