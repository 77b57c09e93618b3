import test_tabs { css, open_tab }
import server/scenarios { anonymous, kill, start }
import ./account { join_by_form, joined, signed_in }
import ./main { play }

with scenarios

test "only an editor can start a survey, or see it while it's a draft" {
  play(() => {
    (editor, ann) = (signed_in("admin"), joined("ann"))
    _ = editor.send(Server.surveys.create("Millbrook"))
    expect editor.send(Server.surveys.list()).map(it => it.heading.title) == ["Millbrook"]
    expect ann.send(Server.surveys.list()).is_empty()
    expect ann.send(Server.surveys.create("Mine")) fails e and e.kind is :forbidden
    expect anonymous().send(Server.surveys.list()) fails e and e.kind is :signed_out
  })
}

test "a survey is started once, even if that's sent again after the server is killed" {
  play(() => {
    editor = signed_in("admin")
    same_call = editor.with_header("idempotency-key", "k1")
    _ = same_call.send(Server.surveys.create("Millbrook"))
    kill()
    start([])
    _ = same_call.send(Server.surveys.create("Millbrook"))
    expect editor.send(Server.surveys.list()).size == 1
  })
}

test "a newcomer is told that there are no surveys, and a sign-out clears every tab"
    with test_tabs {
  play(() => {
    tab = open_tab("/")
    join_by_form(tab, "ann")
    expect tab.has_text(css(".empty"), "No surveys yet")
    open_tab("/").click("Sign out")
    expect tab.is_visible("Sign in")
  })
}
