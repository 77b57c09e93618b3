// What the server saves, and the rules that it follows. Rows are held in memory, and each change is
// synced to a log on disk before the reply is sent.
import server/members
import server/private_rows { Private }
import server/saved_state
import server/store
import ../share/plan { Plan }
import ../share/sheet { Sheet }
import ../share/survey { Heading, Stage }
import ./roles { Role }

// A form shows the message that follows each `where`.
pub type UserName = Text
  where not it.is_blank() and it.char_count() <= 100, "Enter a name of up to 100 characters."

// The store fills in a default where a panic would end the server. As a constant, this one has its
// `where` tested by the build instead.
const blank_plan = Plan {}

pub data Survey {
  heading: Heading,
  plan: Plan = blank_plan,
  stage: Stage = :draft,
  original_id: Text? = none,  // the survey that it was copied from, which may have been deleted
}

pub data SurveyIndexes { closes: store.Due }

pub SurveyIndexes is store.Indexes<Text, Survey> {
  fn add_keys(edit self, _id: Text, saved: Survey) { @closes.add(saved.stage.closes_at()) }
}

pub type State {
  // By user id. Show these to others, and not email addresses.
  pub names: store.Table<Text, UserName> = store.Table(),
  pub surveys: store.Table<Text, Survey, store.InMemory, SurveyIndexes> = store.Table(),  // by id

  // The key is the survey's id and the resident's, so nobody can have two sheets in one survey.
  pub sheets: store.Table<(Text, Text), Private<Sheet>> = store.Table(),
}

pub State is store.Tables

pub const database = saved_state.Database<State>.new()

// Users sign in with an email address that they've shown is theirs. Their session is in a cookie.
pub const store_options: saved_state.Options = saved_state.Options {
  members: members.Options {
    token_transport: :cookie,
    names: :confirmed_emails,
    // So that an admin who leaves can be removed by another. Any admin can then demote or disable
    // the rest.
    top_role: Role.admin.rank(),
  },
}

pub State is saved_state.Stored {
  keeps_members = true
  keeps_jobs = true
  staff_role = Role.editor.rank()  // The lowest rank for an export that takes `Staff`.

  // This runs after every change, whichever mutation, job or sign-up made it. If a rule is broken,
  // nothing is saved. state.tests breaks each of them on purpose.
  fn rules(before: State, after: State, edit tx: saved_state.Tx) {
    // A new table won't compile until it's listed here. Give it a rule, or write `name: _`.
    State { names, surveys, sheets } = after
    is_editor = tx.role >= Role.editor.rank()

    only_own_name = names.all_changes(before.names, (member_id, _, _) => member_id == tx.user_id)
    tx.guard_rule("only an editor can set someone else's name", only_own_name or is_editor)

    only_editors = surveys.all_changes(before.surveys, (_, was, now) => {
      is_editor or is_closed_on_time(was, now, tx.now)
    })

    kept_only_editors = tx.keeps_rule("only an editor changes a survey", only_editors)
    proved require kept_only_editors

    plan_is_fixed = surveys.all_changes(before.surveys, (_, was, now) => {
      (some(earlier), some(later)) = (was, now) else return true
      earlier.stage is :draft or (later.stage is not :draft and later.plan == earlier.plan)
    })

    kept_plan = tx.keeps_rule("an opened survey's map and names never change", plan_is_fixed)
    proved require kept_plan

    stays_closed = surveys.all_changes(before.surveys, (_, was, now) => {
      (some(earlier), some(later)) = (was, now) else return true
      earlier.stage is not :closed(_) or later.stage == earlier.stage
    })

    kept_closed = tx.keeps_rule("a closed survey never opens again", stays_closed)
    proved require kept_closed

    same_original = surveys.all_changes(before.surveys, (_, was, now) => {
      (some(earlier), some(later)) = (was, now) else return true
      later.original_id == earlier.original_id
    })

    kept_original = tx.keeps_rule("a survey's original never changes", same_original)
    proved require kept_original

    keeps_answers = surveys.all_changes(before.surveys, (id, _, _) => {
      surveys.has(id) or sheets.count_under(id) == 0
    })

    kept_answers = tx.keeps_rule("a survey that has answers isn't deleted", keeps_answers)
    proved require kept_answers

    only_own = sheets.all_changes(before.sheets, ((_, resident_id), _, now) => {
      resident_id == tx.user_id and (now is none or now?.owner == resident_id)
    })

    kept_only_own = tx.keeps_rule("nobody answers for someone else", only_own)
    proved require kept_only_own

    is_in_time = sheets.all_changes(before.sheets, ((survey_id, _), _, _) => {
      before.surveys.get(survey_id) is some(asked) and asked.stage.takes_answers(tx.now)
    })

    kept_in_time = tx.keeps_rule("answers change only while the survey is open", is_in_time)
    proved require kept_in_time
  }

  // This runs after every change too, and also on the rows that another release saved.
  fn invariants(before: State, after: State, edit checks: saved_state.Checks) {
    fits = after.sheets.all_changes(before.sheets, ((survey_id, resident_id), _, now) => {
      stored = now else return true
      after.surveys.get(survey_id) is some(asked)
        and asked.stage is not :draft
        and stored.read(private_rows.read_as(resident_id)) is some(filled)
        and filled.fits(asked.plan)
    })

    kept_fits = checks.keeps_rule("an answer fits its survey's map and names", fits)
    proved require kept_fits
    proved require if before.is_valid() and checks.have_passed() { after.is_valid() }
  }
}

// Whether each sheet is kept under its owner's id, and fits a survey that has opened.
pub spec fn State.is_valid(self) -> Bool {
  every key: (Text, Text) {
    if @sheets.row(key) is some(stored) {
      @surveys.row(key.0) is some(asked)
        and asked.stage is not :draft
        and stored.read(private_rows.read_as(key.1)) is some(filled)
        and every name, reply in filled.replies { sheet.is_fit(name, reply, asked.plan) }
    }
  }
}

pub proof fn new_state_is_valid() { claim State {}.is_valid() }

// Whether all that has happened to a survey is that its closing time has come.
fn is_closed_on_time(was: Survey?, now: Survey?, time: Moment) -> Bool {
  earlier = was else return false
  due = earlier.stage.closes_at() else return false
  due <= time and now == Survey { ..earlier, stage: :closed(due) }
}
