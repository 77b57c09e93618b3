import test_tabs { css, open_tab }
import server/scenarios { anonymous, kill, start }
import ./account { join_by_form, joined, signed_in }
import ./helpers/editors { close_now, open_example }
import ./helpers/residents { answer }
import ./main { play }
import ./setup

with scenarios

test "only an editor can start a survey, or see it while it's a draft" {
  play(() => {
    (editor, ann) = (signed_in("admin"), joined("ann"))
    _ = editor.send(Server.surveys.create(:blank, "Millbrook"))
    expect editor.send(Server.surveys.list()).map(it => it.survey.heading.title) == ["Millbrook"]
    expect ann.send(Server.surveys.list()).is_empty()
    expect ann.send(Server.surveys.create(:blank, "Mine")) fails e and e.kind is :forbidden
    expect anonymous().send(Server.surveys.list()) fails e and e.kind is :signed_out
  })
}

test "a survey is started once, even if that's sent again after the server is killed" {
  play(() => {
    editor = signed_in("admin")
    same_call = editor.with_header("idempotency-key", "k1")
    _ = same_call.send(Server.surveys.create(:blank, "Millbrook"))
    kill()
    start([])
    _ = same_call.send(Server.surveys.create(:blank, "Millbrook"))
    expect editor.send(Server.surveys.list()).size == 1
  })
}

test "a draft doesn't open if it's empty, has changed unseen, or would close in the past" {
  play(() => {
    editor = signed_in("admin")
    blank = editor.send(Server.surveys.create(:blank, "Nowhere"))
    expect editor.send(Server.surveys.open(blank, Seen.of(Plan {}), none)) fails e
      and e.message.starts_with("Add at least one name")
    editor.send(Server.setup.add_name(blank, "Uptown"))
    expect editor.send(
      Server.surveys.open(blank, Seen.of(Plan { names: ["Uptown"] }), none)
    ) fails e and e.message.starts_with("Add at least one landmark")

    (id, seen) =
      (editor.send(Server.surveys.create(:example, "Millbrook")), Seen.of(example.town()))
    expect editor.send(Server.surveys.open(id, seen, Clock.now() - 1m)) fails e
      and e.message.starts_with("That time has already passed.")
    editor.send(Server.setup.add_name(id, "Uptown"))
    expect editor.send(Server.surveys.open(id, seen, none)) fails e
      and e.code == "changed_elsewhere"
    expect joined("ann").send(Server.surveys.get(id)) fails e and e.kind is :not_found
  })
}

test "an open survey's plan is fixed, but its title isn't, and nor is a copy's plan" {
  play(() => {
    editor = signed_in("admin")
    id = open_example(editor)
    expect editor.send(Server.setup.remove_name(id, "Old Town")) fails e
      and e.message.ends_with("its map and its names are fixed.")
    change = Edit.of(Heading { title: "Millbrook" }, Heading { title: "Millbrook 2027" })
    _ = editor.send(Server.surveys.reword(id, change))

    copy_id = editor.send(Server.surveys.create(:copy_of(id), "Again"))
    editor.send(Server.setup.remove_name(copy_id, "Old Town"))
    expect editor.send(Server.surveys.list())
        .map(it => "{it.survey.heading.title}: {it.survey.plan.names.size}")
      == ["Again: 2", "Millbrook 2027: 3"]
  })
}

test "a newcomer is told that there are no surveys, and a sign-out clears every tab"
    with test_tabs {
  play(() => {
    tab = open_tab("/")
    join_by_form(tab, "ann")
    expect tab.has_text(css(".empty"), "No surveys yet")
    open_tab("/").click("Sign out")
    expect tab.is_visible("Sign in")
  })
}

test "a visitor who follows a link is shown an example, and then that survey" with test_tabs {
  play(() => {
    tab = open_tab("/surveys/{open_example(signed_in("admin"))}")
    expect tab.is_visible("A made-up Old Town, drawn by 9 people")
    join_by_form(tab, "ann")
    expect tab.texts(css("h1")) == ["Millbrook"]
  })
}

test "the first screen sorts surveys by stage, and says what's left to do" with test_tabs {
  play(() => {
    (editor, ann) = (signed_in("admin"), joined("ann"))
    id = open_example(editor)
    close_now(editor, open_example(editor, title: "Last year"))
    _ = editor.send(Server.surveys.create(:blank, "Next year"))
    answer(ann, id, :unknown)

    tab = ann.open_tab("/")
    expect tab.texts(css("h2, h3")) == ["Open for answers", "Millbrook", "Results", "Last year"]
    expect tab.texts(css(".next-step")) == ["2 names for you to draw", "See the results"]
    expect tab.is_visible("1 participant") and not tab.is_visible("New survey")
    expect editor.open_tab("/").texts(css("h3")) == ["Millbrook", "Next year", "Last year"]
  })
}

test "an editor starts a draft from the example town, and sees its map" with test_tabs {
  play(() => {
    tab = signed_in("admin").open_tab("/")
    tab.click("New survey")
    tab.type("Title", "Millbrook")
    tab.click("Start from the example town")
    tab.click("Create draft")
    expect tab.texts(css("h1")) == ["Millbrook"] and tab.count(css(".square")) == 70
    expect tab.texts(css("[data-square=I2]")) == ["Station"]
    expect tab.texts(css(".column-names span")).join("") == "ABCDEFGHIJ"
    expect tab.texts(css(".row-names span")).join("") == "1234567"
    expect tab.texts(css(".key small")).join(" ") == "A1 D2 I2 C3 D4 B6 H6"
    expect tab.attribute(css("[data-square=G1]"), "data-ground") == "water"
  })
}
