// Reads a copy's comparison with its original back from the page, for answers that were worked out
// by hand.
import calls { Edit }
import test_tabs { BrowserTab, css }
import server/http
import server/saved_state
import server/scenarios { kill, start, wait }
import ../share/example
import ../share/grid { Grid }
import ../share/plan { PlaceName }
import ../share/survey { Title }
import ./account { signed_in }
import ./helpers/editors { copy_of, delete_now, draft_with, open_draft, open_example, retitle }
import ./helpers/residents { Answers, Town }
import ./helpers/screens { copied_from, core, lined_sides, squares_with, turn_to }
import ./main { play, play_after }
import ./results
import ./roles
import ./setup
import ./state { database }

with scenarios, test_tabs

fn Town.original(self, answers: Answers, title: Title = "Millbrook 2026") -> Text {
  id = open_example(@editor, title: title)
  @answer_and_close(id, answers)
  id
}

fn Town.run_draft(self, id: Str, answers: Answers) {
  open_draft(@editor, id)
  @answer_and_close(id, answers)
}

// Returns the id of a closed copy.
fn Town.ask_again(self, id: Str, answers: Answers, title: Title = "Millbrook 2027") -> Text {
  copy_id = copy_of(@editor, id, title)
  @run_draft(copy_id, answers)
  copy_id
}

// The reader is the third resident.
fn Town.results(self, id: Str, name: Str = "Old Town") -> BrowserTab {
  tab = @residents[2].open_tab("/surveys/{id}")
  turn_to(tab, name)
  tab
}

fn sentence(tab: BrowserTab) -> List<Text> { tab.texts(css(".comparison")) }

fn since_2026(counts: Str) -> List<Text> { ["Core squares since Millbrook 2026: {counts}."] }

const switch = "Outline the earlier core"

// The squares that are inside the earlier core's line.
fn outlined(tab: BrowserTab) -> Text { squares_with(tab, "[data-line=earlier_core]") }

fn has_no_comparison(tab: BrowserTab) -> Bool {
  sentence(tab) == [] and not tab.is_visible(switch) and outlined(tab) == ""
}

const in_2026 = "C2:D4 C2:E4 B2:D4"
const in_2027 = "C3:E5 C3:F5 C2:E4"

test "a copy says how a name's core has moved, and its original doesn't" {
  play(() => {
    town = Town()
    original_id = town.original([("Old Town", in_2026)])
    tab = town.results(town.ask_again(original_id, [("Old Town", in_2027)]))
    expect copied_from(tab) == ["Copied from Millbrook 2026"]
    expect tab.texts(css(".turnout")) == ["3 people drew it."]
    expect core(tab) == "C3 D3 E3 C4 D4 E4 C5 D5 E5"
    expect sentence(tab) == since_2026("4 kept, 5 gained, 2 lost")

    expect not tab.is_checked(switch) and outlined(tab) == ""
    tab.click(switch)
    expect outlined(tab) == "C2 D2 C3 D3 C4 D4" and core(tab) == "C3 D3 E3 C4 D4 E4 C5 D5 E5"
    expect ["C2", "D2", "C3", "D3", "C4", "D4"].map(
      it => lined_sides(tab, it, "[data-line=earlier_core]")
    ) == ["north west", "north east", "west", "east", "south west", "east south"]
    turn_to(tab, "Overview")
    expect has_no_comparison(tab)

    tab.click("Millbrook 2026")
    expect tab.address() == "/surveys/{original_id}"
    turn_to(tab, "Old Town")
    expect tab.texts(css(".turnout")) == ["3 people drew it."] and core(tab) == "C2 D2 C3 D3 C4 D4"
    expect copied_from(tab) == [] and has_no_comparison(tab)
  })
}

test "an earlier core needs more than half of those who drew, and can be wholly lost" {
  play(() => {
    town = Town()
    original_id = town.original([("Old Town", "C3:D3 C3:D3 C3 C3 ? ? ?"), ("Riverside", "C3:D3")])
    tab = town.results(town.ask_again(original_id, [("Old Town", "C3:D3"), ("Riverside", "A1 J7")]))
    expect sentence(tab) == since_2026("1 kept, 1 gained, 0 lost")
    tab.click(switch)
    expect outlined(tab) == "C3"

    turn_to(tab, "Riverside")
    expect sentence(tab) == since_2026("0 kept, 0 gained, 2 lost")
    expect outlined(tab) == ""
    tab.click(switch)
    expect outlined(tab) == "C3 D3"
  })
}

test "with rivals it's the name's own cores that are compared, unless a meaning is shown alone" {
  play(() => {
    town = Town()
    original_id = town.original([("The Flats", "A6:B7 A6:B7 H6:I6 H6:I6")])
    id = town.ask_again(original_id, [("The Flats", "A6:B7 A6:B7 A6:B7 H6:I6 H6:I6")])
    tab = town.results(id, "The Flats")
    expect sentence(tab) == since_2026("0 kept, 4 gained, 0 lost") and not tab.is_visible(switch)

    tab.click("Meaning 2: 2 people, around Old Mill")
    expect has_no_comparison(tab)
    tab.click("Meaning 2: 2 people, around Old Mill")
    expect sentence(tab) == since_2026("0 kept, 4 gained, 0 lost")
  })
}

test "the switch and its line are hidden while a meaning is shown alone, and come back as they were" {
  play(() => {
    town = Town()
    original_id = town.original([("Old Town", "H6:I6 H6:I6 H6:I6 A6:B7 A6:B7")])
    tab = town.results(town.ask_again(original_id, [("Old Town", "A6:B7 A6:B7 H6:I6 H6:I6")]))
    tab.click(switch)
    for button in ["1: 2 people, around High School", "2: 2 people, around Old Mill"] {
      tab.click("Meaning {button}")
      expect has_no_comparison(tab)
      tab.click("Meaning {button}")
      expect sentence(tab) == since_2026("0 kept, 0 gained, 2 lost") and outlined(tab) == "H6 I6"
    }
  })
}

test "a name is matched however it's spelled or listed, if someone drew it in each survey" {
  play(() => {
    town = Town()
    id = copy_of(town.editor, town.original([("Old Town", in_2026)]))
    town.editor.send(Server.setup.remove_name(id, "Old Town"))
    town.editor.send(Server.setup.add_name(id, "old town"))
    town.editor.send(Server.setup.add_name(id, "The Docks"))
    town.run_draft(id, [("old town", in_2027), ("The Docks", "J7"), ("Riverside", "E3")])
    tab = town.results(id, "old town")
    expect sentence(tab) == since_2026("4 kept, 5 gained, 2 lost")
    for name in ["The Docks", "Riverside", "The Flats"] {
      turn_to(tab, name)
      expect tab.texts(css("h2")) == [name] and has_no_comparison(tab)
    }
  })
}

test "a name that's retyped is still compared, unless it loses an accent" {
  play(() => {
    town = Town()
    then: List<PlaceName> = ["Kadıköy", "İçerenköy", "Hilltop", "Côte"]
    now: List<PlaceName> = ["KADIKÖY", "içerenköy", "Hilltop\u{2800}", "Cote"]
    original_id = draft_with(town.editor, then, title: "Millbrook 2026")
    town.run_draft(original_id, then.map(it => (it, "C3:D3")))
    id = draft_with(town.editor, now, start: :copy_of(original_id))
    town.run_draft(id, now.map(it => (it, "C3:D3")))
    for name in now[..now.size - 1] {
      expect sentence(town.results(id, name)) == since_2026("2 kept, 0 gained, 0 lost")
    }

    expect has_no_comparison(town.results(id, "Cote"))
  })
}

const old_names: List<PlaceName> = ["Kadıköy", "KADIKÖY", "\u{2800}", "Two\nlines"]
const old_landmark = plan.Landmark { label: "Two\nlines" }

// Saves an open survey as a release that accepted all those names would have.
fn save_old_survey() {
  heading = survey.Heading { title: "Millbrook 2026" }
  var town = plan.Plan { ..example.town(), names: old_names }
  town.landmarks[grid.square("J7")] = old_landmark
  with saved_state.Store = database.open(state.store_options) {
    if database.state().surveys.has("old") { return }  // This runs at each restart too.
    http.as_staff(roles.Role.editor.rank(), editor => {
      database.change(editor, (db, _) => {
        db.surveys.insert("old", state.Survey { heading, plan: town, stage: :open(none) })
      })
    })
  }
}

test "an old survey keeps names that would now be refused, and so does its copy" {
  play_after(
    () => save_old_survey(),
    () => {
      town = Town()
      town.answer_and_close("old", [("Kadıköy", "C3"), ("KADIKÖY", "H6")])
      kill()
      start([])
      expect core(town.results("old", "Kadıköy")) == "C3"
      expect core(town.results("old", "KADIKÖY")) == "H6"

      id = town.ask_again("old", [("Kadıköy", "C3"), ("KADIKÖY", "C3")])
      expect sentence(town.results(id, "Kadıköy")) == since_2026("1 kept, 0 gained, 0 lost")
      expect sentence(town.results(id, "KADIKÖY")) == since_2026("0 kept, 1 gained, 1 lost")
      for survey_id in ["old", id] {
        expect town.editor.send(Server.results.findings(survey_id)).map(it => copy it.name)
          == old_names
      }
    },
  )
}

test "a copy's landmark can be given another symbol, though its old label would now be refused" {
  play_after(
    () => save_old_survey(),
    () => {
      editor = signed_in("admin")
      changed = some(plan.Landmark { ..old_landmark, symbol: :cafe })
      change = Edit.of(some(old_landmark), changed)
      expect editor.send(
        Server.setup.set_landmark(copy_of(editor, "old"), grid.square("J7"), change)
      ) == changed
    },
  )
}

test "saying that you don't know a name isn't drawing it, in either survey" {
  play(() => {
    town = Town()
    (then, now) = each(("C3", "?"), ("?", "C3"))
    id = town.ask_again(town.original([("Old Town", then)]), [("Old Town", now)])
    expect has_no_comparison(town.results(id))
  })
}

test "a copy with a wider grid names its original, and has no comparison" {
  play(() => {
    town = Town()
    id = copy_of(town.editor, town.original([("Old Town", in_2026)]))
    wider = Edit.of(example.town().grid, Grid { columns: 11, rows: 7 })
    _ = town.editor.send(Server.setup.resize(id, wider))
    town.run_draft(id, [("Old Town", in_2027)])
    tab = town.results(id)
    expect copied_from(tab) == ["Copied from Millbrook 2026"]
    for name in example.town().names {
      turn_to(tab, name)
      expect has_no_comparison(tab)
    }
  })
}

test "a copy of a copy is compared with that one, by its present title, after a restart" {
  play(() => {
    town = Town()
    second = town.ask_again(town.original([("Old Town", in_2026)]), [("Old Town", in_2027)])
    third = town.ask_again(second, [("Old Town", "C3:E5")], "Millbrook 2028")
    retitle(town.editor, second, "Last year")
    kill()
    start([])
    tab = town.results(third)
    expect copied_from(tab) == ["Copied from Last year"]
    expect sentence(tab) == ["Core squares since Last year: 9 kept, 0 gained, 0 lost."]
  })
}

test "an original that nobody answered gives no comparison, and deleting it changes no result" {
  play(() => {
    town = Town()
    original_id = town.original([])
    tab = town.results(town.ask_again(original_id, [("Old Town", "C3")]))
    expect copied_from(tab) == ["Copied from Millbrook 2026"] and has_no_comparison(tab)
    board = tab.texts(css(".board"))

    delete_now(town.editor, original_id)
    tab.reload()
    expect copied_from(tab) == [] and tab.count(css(".alert")) == 0
    expect tab.texts(css(".board")) == board and core(tab) == "C3"
  })
}

test "if the earlier cores can't be fetched, the copy says so and still shows its own results" {
  play(() => {
    town = Town()
    id = town.ask_again(town.original([("Old Town", in_2026)]), [("Old Town", "C3")])
    tab = town.residents[0].open_tab("/")
    tab.set_network(:lost_request(1000), only: "/_calls/originals/cores")
    tab.visit("/surveys/{id}?name=Old%20Town")
    wait(1m)
    expect core(tab) == "C3" and has_no_comparison(tab)
    expect tab.has_text(css(".alert.danger"), "This survey couldn't be compared with its original.")
  })
}

test "the longest title fits a phone, with both switches on" {
  play(() => {
    town = Town()
    title = Title.of(each("W", "町", "﷽").repeat(80)) else panic("that's 80 long")
    id = town.ask_again(town.original([("Old Town", in_2026)], title), [("Old Town", in_2027)])
    phone = town.results(id)
    phone.resize(360, 800)
    phone.click("Outline my answer")
    phone.click(switch)
    expect copied_from(phone) == ["Copied from {title}"]
    expect sentence(phone) == ["Core squares since {title}: 4 kept, 5 gained, 2 lost."]
    expect squares_with(phone, "[data-line=own_answer]") == "C2 D2 E2 C3 D3 E3 C4 D4 E4"
    expect outlined(phone) == "C2 D2 C3 D3 C4 D4"
    expect not phone.overflows_horizontally(css("html, main, hgroup, .copied-from, .comparison"))
  })
}
