import ../share/helpers { drawn }

// These tests break each of State's rules and invariants on purpose. The mutations never do, so
// nothing else would notice if a rule were weakened or removed.

const noon = Moment.epoch() + 12h
const editor = Role.editor.rank()

// Its three surveys have their stages as ids. The open one closes at noon, and Ann has taken part
// in it.
fn sample_state() -> State {
  var sample = State {}
  heading = Heading { title: "Millbrook" }
  stages: List<(Text, Stage)> = [
    ("draft", :draft),
    ("open", :open(noon)),
    ("closed", :closed(noon - 9h)),
  ]
  for (id, stage) in stages {
    sample.surveys.insert(id, Survey { heading, plan: Plan { names: ["Uptown"] }, stage })
  }

  reply(edit sample, "open", "ann")
  sample
}

fn reply(
  edit db: State,
  survey_id: Str,
  resident_id: Str,
  name: plan.PlaceName = "Uptown",
  given: sheet.Reply = :unknown,
) {
  var filled = Sheet {}
  filled.replies[name] = given
  db.sheets.put((survey_id, resident_id), Private(resident_id, filled))
}

// The first rule that stops `user_id` from making this edit to the sample, if any does.
fn refusal(
  user_id: Str,
  role: Int = 0,
  at: Moment = noon - 1ms,
  make_edit: fn(edit State),
) -> Text? {
  before = sample_state()
  var after = copy before, tx = saved_state.fake_tx(user_id, at, role)
  make_edit(edit after)
  saved_state.run_rules(before, after, edit tx)
  tx.broken_rule.map(rule => Text(rule.text()))
}

fn set_stage(edit db: State, id: Str, stage: Stage) {
  _ = db.surveys.update(id, saved => { saved.stage = stage })
}

fn add_name(edit db: State, id: Str) {
  _ = db.surveys.update(id, saved => saved.plan.names.push("Downtown"))
}

test "only an editor can set someone else's name" {
  rule = "only an editor can set someone else's name"
  expect refusal("ann", db => db.names.put("ann", "Ann")) is none
  expect refusal("bo", db => db.names.put("ann", "Ann")) == rule
  expect refusal("ed", editor, db => db.names.put("ann", "Ann")) is none
}

test "only an editor changes a survey, unless it's closing on time" {
  rule = "only an editor changes a survey"
  expect refusal("ed", editor, db => db.surveys.remove("draft")) is none
  expect refusal("bo", db => db.surveys.remove("draft")) == rule
  expect refusal("", at: noon, db => set_stage(edit db, "open", :closed(noon))) is none
  expect refusal("", db => set_stage(edit db, "open", :closed(noon))) == rule
  expect refusal("", at: noon, db => set_stage(edit db, "open", :open(none))) == rule
}

test "an opened survey's map and names never change" {
  rule = "an opened survey's map and names never change"
  expect refusal("ed", editor, db => add_name(edit db, "draft")) is none
  expect refusal("ed", editor, db => add_name(edit db, each("open", "closed"))) == rule
  expect refusal("ed", editor, db => set_stage(edit db, "open", :draft)) == rule
}

test "a closed survey never opens again" {
  rule = "a closed survey never opens again"
  expect refusal("ed", editor, db => set_stage(edit db, "closed", :open(none))) == rule
}

test "a survey's original never changes" {
  rule = "a survey's original never changes"
  expect refusal("ed", editor, db => {
    _ = db.surveys.update("draft", saved => { saved.original_id = "closed" })
  }) == rule
}

test "a survey that has answers isn't deleted" {
  rule = "a survey that has answers isn't deleted"
  expect refusal("ed", editor, db => db.surveys.remove("open")) == rule
}

test "nobody answers for someone else" {
  rule = "nobody answers for someone else"
  expect refusal("ann", db => db.sheets.remove(("open", "ann"))) is none
  expect refusal("ed", editor, db => db.sheets.remove(("open", "ann"))) == rule
  expect refusal("bo", db => reply(edit db, "open", "cy")) == rule
  expect refusal("bo", db => db.sheets.put(("open", "bo"), Private("cy", Sheet {}))) == rule
}

test "answers change only while the survey is open" {
  rule = "answers change only while the survey is open"
  expect refusal("bo", db => reply(edit db, "open", "bo")) is none
  expect refusal("bo", db => reply(edit db, each("draft", "closed", "missing"), "bo")) == rule
  expect refusal("bo", at: noon, db => reply(edit db, "open", "bo")) == rule
  expect refusal("ann", at: noon, db => db.sheets.remove(("open", "ann"))) == rule
}

test "an answer fits its survey's map and names" {
  rule = "an answer fits its survey's map and names"
  expect refusal("bo", db => reply(edit db, "open", "bo", "Downtown")) == rule
  expect refusal("bo", db => reply(edit db, "open", "bo", given: drawn("H6"))) is none
  expect refusal("bo", db => reply(edit db, "open", "bo", given: drawn(each("I6", "H7")))) == rule
}
