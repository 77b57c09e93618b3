// Proves that what's hidden from a user makes no difference to what a query tells them, even by a
// refusal. Nothing calls this code. Add each new query about a survey to `Told`.
import calls { CallError }
import error
import server/backend { User }
import server/private_rows { Private }
import ../share/comparison { EarlierCore }
import ../share/finding { Finding }
import ../share/sheet { Replies, Sheet }
import ./access
import ./answers
import ./originals { Original }
import ./results
import ./roles { Role }
import ./state { State }
import ./surveys { Survey }

// Until a survey closes, nobody can tell what's on another resident's sheet, whatever their role.
// They can tell that there's one more sheet, since the number who have taken part is shown.
pub fn sheet_changes_no_reply(
  edit db: State,
  user: User,
  asked_id: Text,
  survey_id: Text,
  resident_id: Text,
  other_sheet: Private<Sheet>,
) -> ProofOnly<Bool> fails nothing {
  claim result

  is_closed = db.surveys.get(survey_id)?.stage is some(:closed(_))
  if is_closed or resident_id == user.id or not db.sheets.has((survey_id, resident_id)) {
    return proof_only(true)
  }

  (told, listed) = (Told.of(db, user, asked_id), outcome(() => surveys.list(user, db)))
  spec was = db
  db.sheets.put((survey_id, resident_id), other_sheet)

  prove every id: Text {
    if id != survey_id {
      identical(access.sheets_in(db, id), access.sheets_in(was, id))
    }
  }

  (told_again, listed_again) = (Told.of(db, user, asked_id), outcome(() => surveys.list(user, db)))
  prove identical(listed, listed_again)
  prove identical(told.survey, told_again.survey)
  prove identical(told.replies, told_again.replies)
  proof_only(identical(told, told_again) and identical(listed, listed_again))
}

// Nor can they tell whose it is, and so who has taken part.
pub fn owner_changes_no_reply(
  edit db: State,
  user: User,
  asked_id: Text,
  survey_id: Text,
  resident_id: Text,
  absent_id: Text,
  other_sheet: Private<Sheet>,
) -> ProofOnly<Bool> fails nothing {
  claim result

  is_closed = db.surveys.get(survey_id)?.stage is some(:closed(_))
  if is_closed or resident_id == user.id or absent_id == user.id { return proof_only(true) }
  if not db.sheets.has((survey_id, resident_id)) or db.sheets.has((survey_id, absent_id)) {
    return proof_only(true)
  }

  (told, listed) = (Told.of(db, user, asked_id), outcome(() => surveys.list(user, db)))
  spec was = db
  db.sheets.remove((survey_id, resident_id))
  spec between = db
  prove every id: Text {
    if id != survey_id { identical(access.rows_in(db, id), access.rows_in(was, id)) }
  }

  db.sheets.put((survey_id, absent_id), other_sheet)
  prove every id: Text {
    if id != survey_id {
      identical(access.rows_in(db, id), access.rows_in(between, id))
    }
  }

  prove every id: Text { access.participants(db, id) == access.participants(was, id) }
  prove every id: Text {
    if id != survey_id {
      identical(access.sheets_in(db, id), access.sheets_in(was, id))
    }
  }

  (told_again, listed_again) = (Told.of(db, user, asked_id), outcome(() => surveys.list(user, db)))
  prove identical(listed, listed_again)
  prove identical(told.survey, told_again.survey)
  prove identical(told.replies, told_again.replies)
  prove identical(told.findings, told_again.findings) by { cases asked_id == survey_id }
  prove identical(told.cores, told_again.cores) by {
    cases db.surveys.row(asked_id)?.original_id == survey_id
  }

  proof_only(identical(told, told_again) and identical(listed, listed_again))
}

// A resident can't tell a draft from no survey at all. `surveys.list` has its own claim for this.
pub fn draft_changes_no_reply(
  edit db: State,
  user: User,
  asked_id: Text,
  draft_id: Text,
) -> ProofOnly<Bool> fails nothing {
  claim result

  is_draft = db.surveys.get(draft_id)?.stage is some(:draft)
  if not is_draft or user.role > Role.resident.rank() { return proof_only(true) }

  told = Told.of(db, user, asked_id)
  spec was = db
  db.surveys.remove(draft_id)
  prove identical(access.sheets_in(db, asked_id), access.sheets_in(was, asked_id))
  prove asked_id == draft_id or identical(db.surveys.row(asked_id), was.surveys.row(asked_id))
  told_again = Told.of(db, user, asked_id)
  prove identical(told.survey, told_again.survey)
  prove identical(told.replies, told_again.replies)
  proof_only(identical(told, told_again))
}

type Outcome<T> = replied(T) | refused(CallError) | failed(error.Error)

// All that a user can ask about one survey.
data Told {
  survey: Outcome<Survey>,
  replies: Outcome<Replies>,
  findings: Outcome<List<Finding>>,
  original: Outcome<Original?>,
  cores: Outcome<List<EarlierCore>>,
}

fn Told.of(db: State, user: User, id: Text) -> Told {
  Told {
    survey: outcome(() => surveys.get(user, db, id)),
    replies: outcome(() => answers.mine(user, db, id)),
    findings: outcome(() => results.findings(user, db, id)),
    original: outcome(() => originals.get(user, db, id)),
    cores: outcome(() => originals.cores(user, db, id)),
  }
}

fn outcome<T>(ask: fn() -> T fails CallError | error.Error) -> Outcome<T> {
  reply = ask() catch failure {
    return match failure {
      CallError(refusal) => :refused(refusal)
      error.Error(fault) => :failed(fault)
    }
  }

  :replied(reply)
}
