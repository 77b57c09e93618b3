// An editor opens, closes, copies and deletes surveys through the page.
import test_tabs { css }
import server/scenarios { becomes_true, wait }
import ../share/helpers { drawn }
import ./account { joined, signed_in }
import ./helpers/editors { open_example }
import ./helpers/residents { answer }
import ./main { play }
import ./setup
import ./surveys

with scenarios, test_tabs

test "an editor opens a draft, moves its closing time, and closes it early" {
  play(() => {
    (editor, ann) = (signed_in("admin"), joined("ann"))
    id = editor.send(Server.surveys.create(:example, "Millbrook"))
    tab = editor.open_tab("/surveys/{id}")
    tab.click("Open for answers")
    tab.type("Closing time", "2027-02-01T18:00")
    tab.click("Open survey")
    expect tab.has_text(css("dialog"), "That time has already passed.")
    tab.type("Closing time", "2027-03-08T18:00")
    tab.click("Open survey")
    expect tab.has_text(css(".survey-status"), "0 participants · closes Mar 8, 2027")

    tab.click("More")
    tab.click("Change closing time")
    tab.type("Closing time", "2027-03-15T18:00")
    tab.click("Save")
    expect tab.has_text(css(".survey-status"), "closes Mar 15, 2027")
    expect not ann.open_tab("/surveys/{id}").is_visible("Close survey")

    answer(ann, id, drawn("A1"))
    wait(3s)
    tab.click("Close survey")
    expect tab.has_text(css("dialog"), "1 person has taken part.")
    tab.click("Close and show results")
    expect tab.is_visible("Closed")
  })
}

test "opening is stopped once if another editor has just changed the names" {
  play(() => {
    editor = signed_in("admin")
    id = editor.send(Server.surveys.create(:example, "Millbrook"))
    tab = editor.open_tab("/surveys/{id}")
    tab.click("Open for answers")
    editor.send(Server.setup.add_name(id, "Uptown"))
    expect becomes_true(5s, () => tab.has_text(css("dialog"), "Riverside, and Uptown."))
    wait(1s)
    tab.click("Open survey")
    expect tab.has_text(css("body"), "has changed since")
    tab.click("Open survey")
    expect editor.send(Server.surveys.get(id)).stage is :open(none)
  })
}

test "an editor copies a survey, rewords the copy and deletes it" {
  play(() => {
    editor = signed_in("admin")
    tab = editor.open_tab("/surveys/{open_example(editor)}")
    tab.click("More")
    tab.click("Copy as a new draft")
    tab.type("Title", "Again")
    tab.click("Create draft")
    expect tab.is_visible("Draft") and tab.is_visible("C3, Market")

    tab.click("More")
    tab.click("Edit title and introduction")
    tab.type("Introduction", "Has anything moved?")
    tab.click("Save")
    expect tab.texts(css("h1, .introduction")) == ["Again", "Has anything moved?"]

    tab.click("More")
    tab.click("Delete survey")
    tab.click("Delete")
    expect tab.address() == "/" and tab.texts(css("h3")) == ["Millbrook"]
  })
}
