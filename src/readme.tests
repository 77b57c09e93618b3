// Follows the example in README.md, press by press. Change the two together.
import test_tabs { BrowserTab, css, open_tab }
import server/scenarios
import ./account { join_by_form, sign_in_by_form }
import ./helpers/screens { download, tick, turn_to }
import ./main { play }

with scenarios, test_tabs

fn answer_and_sign_out(tab: BrowserTab, squares: Str) {
  tick(tab, squares)
  tab.click("Save answer")
  tab.click("Sign out")
}

test "the README's example gives the results that it shows" {
  play(() => {
    tab = open_tab("/")
    sign_in_by_form(tab, "admin", "a-password")
    tab.click("New survey")
    tab.type("Title", "Millbrook")
    for button in [
      "Start from the example town",
      "Create draft",
      "Open for answers",
      "Open survey",
    ] {
      tab.click(button)
    }

    answer_and_sign_out(tab, "C3 D3 C4 D4")
    for (name, squares) in [("ann", "C3 D3 E3 C4 D4 E4"), ("bo", "D4")] {
      join_by_form(tab, name)
      tab.click("Millbrook")
      answer_and_sign_out(tab, squares)
    }

    sign_in_by_form(tab, "admin", "a-password")
    for button in ["Millbrook", "Close survey", "Close and show results"] { tab.click(button) }
    expect tab.texts(css(".cards .badge")) == ["Agreed core", "No answers", "No answers"]
    expect download(tab, "counts") == [
      "Name,Square,Landmark,Chose it,Drew the name,Zone",
      "Old Town,C3,Market,2,3,core",
      "Old Town,D3,,2,3,core",
      "Old Town,E3,,1,3,fringe",
      "Old Town,C4,,2,3,core",
      "Old Town,D4,Town Hall,3,3,core",
      "Old Town,E4,,1,3,fringe",
    ]
    turn_to(tab, "Old Town")
    expect tab.is_visible("4 squares, chosen by more than half: at least 2 of 3.")
  })
}
