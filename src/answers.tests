import tasks
import server/scenarios { TestClient, anonymous, wait }
import ../share/helpers { drawn }
import ./account { joined, signed_in }
import ./helpers/editors { close_now, open_example }
import ./helpers/residents { answer, saved_reply }
import ./main { play }
import ./surveys

with scenarios

fn participants(client: TestClient, id: Str) -> Int {
  client.send(Server.surveys.get(id)).participants
}

test "a resident takes part once, however often they answer, until they take it all back" {
  play(() => {
    (id, ann, bo) = (open_example(signed_in("admin")), joined("ann"), joined("bo"))
    answer(ann, id, drawn("A1:B2"))
    answer(ann, id, drawn("C3"))
    answer(ann, id, :unknown, "Riverside")
    expect saved_reply(ann, id) == drawn("C3") and saved_reply(bo, id) is none
    expect participants(bo, id) == 1
    answer(ann, id, none)
    expect participants(bo, id) == 1
    answer(ann, id, none, "Riverside")
    expect participants(bo, id) == 0
  })
}

test "an answer that covers the whole map is accepted, and leaves the other names alone" {
  play(() => {
    (id, ann) = (open_example(signed_in("admin")), joined("ann"))
    answer(ann, id, drawn("J7"), "The Flats")
    answer(ann, id, :unknown, "Riverside")
    replies: [Reply?] = [drawn("A1:J7"), :unknown, none]
    for reply in replies {
      answer(ann, id, reply)
      expect saved_reply(ann, id) == reply
      expect saved_reply(ann, id, "The Flats") == drawn("J7")
      expect saved_reply(ann, id, "Riverside") == :unknown
    }
  })
}

test "an answer is refused if it's off the map, for another name, for a draft or from a visitor" {
  play(() => {
    (editor, ann) = (signed_in("admin"), joined("ann"))
    (id, draft) = (open_example(editor), editor.send(Server.surveys.create(:example, "Draft")))
    misfit = "That answer doesn't fit this survey's map and names."
    expect answer(ann, id, drawn("J1:K1")) fails e and e.message == misfit
    expect answer(ann, id, drawn("A7:A8")) fails e and e.message == misfit
    expect answer(ann, id, drawn("A1"), "old town") fails e and e.message == misfit

    saving = Server.answers.save(draft, "Old Town", Seen.of(none), drawn("A1"))
    expect ann.send(saving) fails e and e.kind is :not_found
    expect editor.send(saving) fails e and e.message == "This survey hasn't opened yet."
    expect anonymous().send(saving) fails e and e.kind is :signed_out
    expect participants(ann, id) == 0
  })
}

// The page's types can't hold a bad patch, so this writes the request by hand.
fn post_top_row(resident: TestClient, id: Str, columns: [Int]) -> scenarios.Reply {
  listed = columns.map(column => "\{\"column\":{column},\"row\":0}").join(",")
  valid = resident.new_call(Server.answers.save(id, "Old Town", Seen.of(none), drawn("A1")))
  resident.post("/_calls/answers/save", valid.body.replace(`{"column":0,"row":0}`, listed))
}

test "a caller who skips the page can't send two pieces, no squares, or one square twice" {
  play(() => {
    (id, mal) = (open_example(signed_in("admin")), joined("mal"))
    expect post_top_row(mal, id, [0, 2]).contains("An answer has to be one patch")
    expect post_top_row(mal, id, []).contains("An answer has to be one patch")
    expect post_top_row(mal, id, [-1, 0]).contains("That square isn't on the map.")
    expect post_top_row(mal, id, [0, 1, 1]).status() == 400
    expect saved_reply(mal, id) is none
    expect post_top_row(mal, id, [0, 1]).status() == 200
  })
}

test "nothing changes once the survey has closed, by hand or by the clock" {
  play(() => {
    (editor, ann) = (signed_in("admin"), joined("ann"))
    due = Clock.now() + 1h
    id = open_example(editor, due)
    answer(ann, id, drawn("A1"))
    if each(true, false) { close_now(editor, id) } else { wait(due - Clock.now()) }
    expect answer(ann, id, drawn("B1")) fails e and e.message.starts_with("This survey has closed")
    expect answer(ann, id, none) fails e and e.message.starts_with("This survey has closed")
    expect saved_reply(ann, id) == drawn("A1")
  })
}

test "of a resident's three answers at once, one is kept and the others are refused" {
  play(() => {
    (id, ann) = (open_example(signed_in("admin")), joined("ann"))
    simulate(only: [], () => {
      replies = tasks.map_index(3, i => {
        ann.post_call(Server.answers.save(id, "Old Town", Seen.of(none), drawn("A{i + 1}")))
      })

      expect replies.count(reply => reply.contains("in another window")) == 2
      winner = replies.find_where(reply => reply.status() == 200) else panic("none was kept")
      expect saved_reply(ann, id) == drawn("A{winner + 1}")
    })
  })
}

test "an answer is saved once, even if the server crashes or its disk fails" {
  play(() => {
    (id, ann) = (open_example(signed_in("admin")), joined("ann"))
    saving = Server.answers.save(id, "Old Town", Seen.of(none), drawn("A1:B2"))
    same_call = ann.with_header("idempotency-key", "k1")
    _ = simulate(() => same_call.post_call(saving))
    same_call.send(saving)
    expect saved_reply(ann, id) == drawn("A1:B2") and participants(ann, id) == 1
  })
}

test "a survey can be deleted only while nobody has taken part" {
  play(() => {
    (editor, ann) = (signed_in("admin"), joined("ann"))
    id = open_example(editor)
    deleting = Server.surveys.delete(Seen.of(editor.send(Server.surveys.get(id))))
    answer(ann, id, :unknown)
    expect editor.send(deleting) fails e and e.message.starts_with("Someone has taken part")
    answer(ann, id, none)
    editor.send(deleting)
    expect ann.send(Server.surveys.list()).is_empty()
  })
}
