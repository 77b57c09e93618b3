// A resident's own answers.
import calls { Seen }
import server/backend { Tx, User }
import server/private_rows { Private }
import ../share/plan { PlaceName }
import ../share/sheet { Replies, Reply }
import ./access
import ./state { State }

export query mine(user: User, db: State, id: Text) -> Replies {
  claim if succeeds { identical(result, access.replies_of(db, id, user.id)) }

  _ = access.survey(db, user, id)
  access.own_sheet(db, user, id).replies
}

// Gives or replaces a reply, or takes it back if `reply` is none. `seen` is the one that the
// resident was shown, so that a late request can't undo what they've since saved on another device.
export mutation save(
  user: User,
  edit db: State,
  edit tx: Tx,
  id: Text,
  name: PlaceName,
  seen: Seen<Reply?>,
  reply: Reply?,
) {
  spec was = access.replies_of(old db, id, user.id)

  // A good reply is accepted, from anyone.
  claim if (old db).is_valid()
      and (old db).surveys.row(id) is some(asked)
      and asked.stage.takes_answers(old tx.now)
      and seen.value == was.get(name)
      and (if reply is some(given) { sheet.is_fit(name, given, asked.plan) }) {
    succeeds
  }

  // It's saved as it was sent, in place of the one that they saw. Their other replies stay.
  claim if succeeds { seen.value == was.get(name) }
  claim if succeeds {
    every other: PlaceName {
      access.replies_of(db, id, user.id).get(other)
        == if other == name { reply } else { was.get(other) }
    }
  }

  // Someone who takes everything back no longer counts as taking part.
  claim if succeeds {
    (db.sheets.row((id, user.id)) is none) == access.replies_of(db, id, user.id).is_empty()
  }

  // Nothing else changes.
  claim db.sheets.differs_only_at((old db).sheets, (id, user.id))
  claim identical(db.surveys, (old db).surveys) and identical(db.names, (old db).names)
  claim if fails { identical(db, old db) }

  survey = access.survey(db, user, id)
  access.check_is_open(survey, tx.now)
  var own = access.own_sheet(db, user, id)
  seen.check_unchanged(
    own.replies.swap_remove(name),
    message: "You've changed this answer in another window. Try again to replace that one.",
  )

  if reply is some(given) { own.replies[name] = given }
  if not own.fits(survey.plan) {
    fail calls.invalid("That answer doesn't fit this survey's map and names.")
  }

  if own.replies.is_empty() {
    db.sheets.remove((id, user.id))
  } else {
    db.sheets.put((id, user.id), Private(user.id, own))
  }
}
