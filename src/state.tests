// These tests break each rule in `State.rules` on purpose. The mutations never do, so nothing else
// would notice if a rule were weakened or removed.

const noon = Moment.epoch() + 12h
const editor = Role.editor.rank()

// Its three surveys have their stages as ids. The open one closes at noon, and Ann has taken part
// in it.
fn sample_state() -> State {
  var sample = State {}
  heading = Heading { title: "Millbrook" }
  stages: List<(Text, Stage)> = [
    ("draft", :draft),
    ("open", :open(noon)),
    ("closed", :closed(noon - 9h)),
  ]
  for (id, stage) in stages {
    sample.surveys.insert(id, Survey { heading, plan: Plan { names: ["Uptown"] }, stage })
  }

  reply(edit sample, "open", "ann")
  sample
}

fn reply(edit db: State, survey_id: Str, resident_id: Str, name: plan.PlaceName = "Uptown") {
  var filled = Sheet {}
  filled.replies[name] = :unknown
  db.sheets.put((survey_id, resident_id), Private(resident_id, filled))
}

// Returns whether the rules let `user_id` make this edit to the sample.
fn is_allowed(
  user_id: Str,
  role: Int = 0,
  at: Moment = noon - 1ms,
  make_edit: fn(edit State),
) -> Bool {
  before = sample_state()
  var after = copy before, tx = saved_state.fake_tx(user_id, at, role)
  make_edit(edit after)
  saved_state.run_rules(before, after, edit tx)
  tx.broken_rule is none
}

fn set_stage(edit db: State, id: Str, stage: Stage) {
  _ = db.surveys.update(id, saved => { saved.stage = stage })
}

fn add_name(edit db: State, id: Str) {
  _ = db.surveys.update(id, saved => saved.plan.names.push("Downtown"))
}

test "only an editor can set someone else's name" {
  expect is_allowed("ann", db => db.names.put("ann", "Ann"))
  expect not is_allowed("bo", db => db.names.put("ann", "Ann"))
  expect is_allowed("ed", editor, db => db.names.put("ann", "Ann"))
}

test "only an editor changes a survey, unless it's closing on time" {
  expect is_allowed("ed", editor, db => db.surveys.remove("draft"))
  expect not is_allowed("bo", db => db.surveys.remove("draft"))
  expect is_allowed("", at: noon, db => set_stage(edit db, "open", :closed(noon)))
  expect not is_allowed("", db => set_stage(edit db, "open", :closed(noon)))
  expect not is_allowed("", at: noon, db => set_stage(edit db, "open", :open(none)))
}

test "an opened survey's map and names never change" {
  expect is_allowed("ed", editor, db => add_name(edit db, "draft"))
  expect not is_allowed("ed", editor, db => add_name(edit db, each("open", "closed")))
  expect not is_allowed("ed", editor, db => set_stage(edit db, "open", :draft))
}

test "a closed survey never opens again" {
  expect not is_allowed("ed", editor, db => set_stage(edit db, "closed", :open(none)))
}

test "a survey that has answers isn't deleted" {
  expect not is_allowed("ed", editor, db => db.surveys.remove("open"))
}

test "nobody answers for someone else" {
  expect is_allowed("ann", db => db.sheets.remove(("open", "ann")))
  expect not is_allowed("ed", editor, db => db.sheets.remove(("open", "ann")))
  expect not is_allowed("bo", db => reply(edit db, "open", "cy"))
  expect not is_allowed("bo", db => db.sheets.put(("open", "bo"), Private("cy", Sheet {})))
}

test "answers change only while the survey is open" {
  expect is_allowed("bo", db => reply(edit db, "open", "bo"))
  expect not is_allowed("bo", db => reply(edit db, each("draft", "closed", "missing"), "bo"))
  expect not is_allowed("bo", at: noon, db => reply(edit db, "open", "bo"))
  expect not is_allowed("ann", at: noon, db => db.sheets.remove(("open", "ann")))
}

test "an answer fits its survey's map and names" {
  expect not is_allowed("bo", db => reply(edit db, "open", "bo", "Downtown"))
}
