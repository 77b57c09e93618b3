// Who may see and do what. Queries and mutations get their rows from these functions, and don't
// test the user themselves. An export that's only for editors takes `Staff` in place of `User`.
import calls
import server/backend { Staff, User }
import server/private_rows { Private }
import ../share/finding { Counter, Finding }
import ../share/sheet { Sheet }
import ./roles { Role }
import ./state { State, Survey }

const no_such_survey = "There's no such survey. It may have been deleted."

fn may_see(user: User, survey: Survey) -> Bool {
  survey.stage is not :draft or user.role >= Role.editor.rank()
}

// The surveys that the user may see, with their ids, newest first.
pub fn surveys(db: State, user: User) -> List<(Text, Survey)> {
  claim every id: Text {
    (any row in result { row.0 == id })
      == (db.surveys.row(id) is some(saved) and may_see(user, saved))
  }

  db.surveys.all().reversed().to_list().filter(((_, survey)) => may_see(user, survey))
}

pub fn survey(db: State, user: User, id: Str) -> Survey {
  claim succeeds == (db.surveys.row(id) is some(saved) and may_see(user, saved))
  claim if succeeds { identical(db.surveys.row(id), some(result)) }

  if db.surveys.get(id) is some(saved) and may_see(user, saved) { return saved }
  fail calls.not_found(no_such_survey)
}

// The survey that this one was copied from, with its id. It's none if that has been deleted, or is
// a draft that the user may not see.
pub fn original(db: State, user: User, copied: Survey) -> (Text, Survey)? {
  id = try copied.original_id
  saved = try db.surveys.get(id)
  if may_see(user, saved) { (id, saved) } else { none }
}

pub fn survey_to_edit(db: State, _editor: Staff, id: Str) -> Survey {
  db.surveys.get(id) else fail calls.not_found(no_such_survey)
}

pub fn draft(db: State, editor: Staff, id: Str) -> Survey {
  saved = survey_to_edit(db, editor, id)
  if saved.stage is not :draft {
    fail calls.invalid("This survey has already been opened, so its map and its names are fixed.")
  }

  saved
}

pub fn check_is_open(saved: Survey, now: Moment) {
  if saved.stage is :draft { fail calls.invalid("This survey hasn't opened yet.") }
  if not saved.stage.takes_answers(now) {
    fail calls.invalid("This survey has closed, so nothing was changed.")
  }
}

pub fn participants(db: State, survey_id: Str) -> Int { db.sheets.count_under(survey_id) }

// ## Answers
// main.stet claims that only the functions below, and State.invariants, can look inside a sheet.

// It's blank if the user hasn't taken part.
pub fn own_sheet(db: State, user: User, survey_id: Str) -> Sheet {
  claim before private_rows.read_as(owner) { owner == user.id }

  stored = db.sheets.get((survey_id, user.id)) else return Sheet {}
  stored.read(private_rows.read_as(user.id)) else panic("a sheet is kept under its owner's id")
}

// The totals of everyone's sheets for each name. It holds one sheet at a time, and gives out none.
pub fn findings_after_closing(db: State, survey_id: Str) -> List<Finding> {
  spec sheets = sheets_in(db, survey_id)
  claim succeeds == (db.surveys.row(survey_id) is some(asked) and asked.stage is :closed(_))
  claim if succeeds and db.surveys.row(survey_id) is some(asked) {
    finding.are_counted_from(result, asked.plan.names, sheets)
      and every i, name in asked.plan.names { result[i].sums_up(name, sheets) }
  }

  // A refusal is always the same, so it gives nothing away.
  claim if fails refusal { identical(refusal, still_hidden()) }

  some(Survey { plan, stage: :closed(_), .. }) = db.surveys.get(survey_id) else fail still_hidden()

  var counters = plan.names.map(name => Counter(name))
  for done, key in sheet_keys(db, survey_id) {
    invariant every i, counter in counters { counter.has_counted(plan.names[i], sheets[..done]) }

    stored = db.sheets.get(key) else never
    filled = stored.read(private_rows.read_as(stored.owner)) else never
    prove identical(sheets[..done + 1], sheets[..done] + [filled])
    finding.count_in_each(edit counters, filled)
  }

  // Each counter is freed as soon as it has given its finding.
  var found = List<Finding>()
  for counter in take counters { found.push(counter.finding()) }
  found
}

fn still_hidden() -> calls.CallError {
  calls.forbidden("The answers stay hidden until the survey closes.")
}

fn sheet_keys(db: State, survey_id: Str) -> List<(Text, Text)> {
  spec wanted = rows_in(db, survey_id).map(row => row.0)
  claim identical(result, wanted)

  keys = db.sheets.all().under(survey_id).keys()

  // The walk has the survey's rows and no others, and both are in the order of their keys.
  prove every key in keys { key.0 == survey_id and db.sheets.row(key) is not none }

  prove every key in wanted {
    any other in keys { identical(key, other) }
  }

  prove wanted.strictly_sorted((a, b) => a < b)
  proof same_members_sorted(keys, wanted, (a, b) => a < b)
  keys
}

// ## What's saved, for claims to speak of
// No code can call these.

// The sheet of each resident who took part in that survey, once.
pub spec fn sheets_in(db: State, survey_id: Str) -> List<Sheet> {
  rows_in(db, survey_id).map(((_, stored)) => unsealed(stored))
}

pub spec fn replies_of(db: State, survey_id: Str, resident_id: Str) -> sheet.Replies {
  stored = db.sheets.row((survey_id, resident_id)) else return Map()
  unsealed(stored).replies
}

pub spec fn rows_in(db: State, survey_id: Str) -> List<((Text, Text), Private<Sheet>)> {
  db.sheets.entries().filter((((id, _), _)) => id == survey_id)
}

spec fn unsealed(stored: Private<Sheet>) -> Sheet {
  stored.read(private_rows.read_as(stored.owner)) else never
}
