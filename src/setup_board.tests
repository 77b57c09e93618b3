// An editor sets up a draft through the page.
import test_tabs { BrowserTab, css }
import server/scenarios { becomes_true }
import ./account { signed_in }
import ./main { play }
import ./people { invited }
import ./surveys

with scenarios, test_tabs

fn editor_at_a_draft(start: surveys.Start) -> BrowserTab {
  editor = signed_in("admin")
  editor.open_tab("/surveys/{editor.send(Server.surveys.create(start, "Millbrook"))}")
}

test "an editor sizes the grid, paints it and lists the names, while another watches" {
  play(() => {
    tab = editor_at_a_draft(:blank)
    other = invited("ed", :editor).0.open_tab(tab.address())
    tab.type("Columns", "5")
    tab.type("Rows", "4")
    tab.click("Resize")
    tab.click("Water")
    tab.click("E1")
    for name in ["Uptown", "The Dip", "Docks"] {
      tab.type("New name", name)
      tab.click("Add")
    }

    tab.click("Remove The Dip")
    expect becomes_true(5s, () => other.texts(css("[aria-label=Names] p")) == ["Uptown", "Docks"])
    expect other.count(css(".square")) == 20 and other.is_visible("E1, water")
  })
}

test "an editor adds, renames and removes a landmark" {
  play(() => {
    tab = editor_at_a_draft(:blank)
    tab.click("B3")
    tab.type("Label", "Depot")
    tab.click("Station")
    tab.click("Save landmark")
    tab.click("B3, Depot")
    expect tab.value("Label") == "Depot" and tab.is_checked("Station")
    tab.type("Label", "Central")
    tab.click("Save landmark")
    tab.click("B3, Central")
    tab.click("Remove")
    expect tab.count(css(".landmark")) == 0
  })
}

test "an editor's mistakes are explained" {
  play(() => {
    tab = editor_at_a_draft(:example)
    tab.type("New name", "old town")
    tab.click("Add")
    expect tab.is_visible("That name is already on the list.")
    tab.type("New name", "Two\u{2028}lines")
    tab.click("Add")
    expect tab.is_visible("A name can't have a line break.")
    tab.type("Columns", "8")
    tab.click("Resize")
    expect tab.is_visible("Station, at I2, would be off the map. Remove it first.")
    tab.click("B3")
    tab.type("Label", "\u{2800}")
    tab.click("Save landmark")
    expect tab.is_visible("Enter a label.")
  })
}
