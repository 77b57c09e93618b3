// A resident's own answers.
import calls { Seen }
import server/backend { Tx, User }
import server/private_rows { Private }
import ../share/plan { PlaceName }
import ../share/sheet { Replies, Reply }
import ./access
import ./state { State }

export query mine(user: User, db: State, id: Text) -> Replies {
  _ = access.survey(db, user, id)
  access.own_sheet(db, user, id).replies
}

// Gives or replaces a reply, or takes it back if `reply` is none. `seen` is the one that the
// resident was shown, so that a late request can't undo what they've since saved on another device.
export mutation save(
  user: User,
  edit db: State,
  edit tx: Tx,
  id: Text,
  name: PlaceName,
  seen: Seen<Reply?>,
  reply: Reply?,
) {
  survey = access.survey(db, user, id)
  access.check_is_open(survey, tx.now)
  var own = access.own_sheet(db, user, id)
  seen.check_unchanged(
    own.replies.swap_remove(name),
    message: "You've changed this answer in another window. Try again to replace that one.",
  )

  if reply is some(given) { own.replies[name] = given }
  if not own.fits(survey.plan) {
    fail calls.invalid("That answer doesn't fit this survey's map and names.")
  }

  if own.replies.is_empty() {
    db.sheets.remove((id, user.id))
  } else {
    db.sheets.put((id, user.id), Private(user.id, own))
  }
}
