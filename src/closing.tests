import server/scenarios { TestClient, kill, start, wait }
import ./account { signed_in }
import ./helpers/editors { close_now, open_example }
import ./main { play }
import ./surveys

with scenarios

fn stage_of(client: TestClient, id: Str) -> Stage { client.send(Server.surveys.get(id)).stage }

test "a survey closes at its time, even if the server was down then" {
  play(() => {
    (editor, due) = (signed_in("admin"), Clock.now() + 1h)
    id = open_example(editor, due)
    wait(59m)
    expect stage_of(editor, id) == :open(due)
    kill()
    wait(2h)
    start([])
    wait(5s)
    expect stage_of(editor, id) == :closed(due)
  })
}

test "a closing time can be put off or removed, but not moved into the past" {
  play(() => {
    (editor, due) = (signed_in("admin"), Clock.now() + 1h)
    id = open_example(editor, due)
    expect editor.send(Server.closing.reschedule(id, Edit.of(some(due), some(due - 2h)))) fails e
      and e.message.starts_with("That time has already passed.")
    later: Moment? = each(none, some(due + 876_000h))
    _ = editor.send(Server.closing.reschedule(id, Edit.of(some(due), later)))
    wait(2h)
    expect stage_of(editor, id) == :open(later)

    // An editor who hasn't seen the change doesn't close the survey unawares.
    expect editor.send(Server.closing.close(id, Seen.of(Stage.open(due)))) fails e
      and e.code == "changed_elsewhere"
  })
}

test "a closed survey can't be opened again, or given more time" {
  play(() => {
    editor = signed_in("admin")
    id = open_example(editor)
    close_now(editor, id)
    closed = editor.send(Server.surveys.get(id))
    expect editor.send(Server.surveys.open(id, Seen.of(closed.plan), none)) fails e
      and e.kind is :invalid
    expect editor.send(Server.closing.reschedule(id, Edit.of(none, some(Clock.now() + 1h)))) fails e
      and e.message.starts_with("This survey has closed")
    expect stage_of(editor, id) is :closed(_)
  })
}
