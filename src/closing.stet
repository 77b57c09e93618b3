// Closing a survey, by hand or at a time that an editor has set.
import calls { Edit, Seen }
import server/backend { Staff, Tx }
import server/jobs
import ../share/survey { Stage }
import ./access
import ./state { database, State }

export mutation close(editor: Staff, edit db: State, edit tx: Tx, id: Text, seen: Seen<Stage>) {
  var saved = access.survey_to_edit(db, editor, id)
  access.check_is_open(saved, tx.now)
  seen.check_unchanged(saved.stage)
  saved.stage = :closed(tx.now)
  db.surveys.put(id, saved)
}

export mutation reschedule(
  editor: Staff,
  edit db: State,
  edit tx: Tx,
  id: Text,
  change: Edit<Moment?>,
) -> Moment? {
  var saved = access.survey_to_edit(db, editor, id)
  access.check_is_open(saved, tx.now)
  closes_at = change.over(saved.stage.closes_at())
  check_is_ahead(closes_at, tx.now)
  saved.stage = :open(closes_at)
  db.surveys.put(id, saved)
  closes_at
}

pub fn check_is_ahead(closes_at: Moment?, now: Moment) {
  if closes_at is some(time) and time <= now {
    fail calls.invalid("That time has already passed. Choose a later one, or leave it blank.")
  }
}

// Runs until the server stops. It may be late, so answers are refused by the clock. Results wait
// for this, since a clock can be set back and a saved close can't.
pub fn close_when_due() {
  jobs.when_due(database, db => db.surveys.times(it => it.closes), close_on_time)
}

fn close_on_time(edit db: State, edit tx: Tx, id: Str) {
  var saved = db.surveys.get(id) else return
  if saved.stage.closes_at() is some(time) and time <= tx.now {
    saved.stage = :closed(time)
    db.surveys.put(id, saved)
  }
}
