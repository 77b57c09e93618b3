import calls { Seen }
import tasks
import server/scenarios { anonymous, kill, start }
import ../share/grid { square }
import ../share/survey { Stage }
import ./account { joined, signed_in }
import ./answers { answer, drawn }
import ./closing { close_now }
import ./main { play }
import ./surveys { open_example }

with scenarios

test "the results count each resident's last answer, for that name and that survey alone" {
  play(() => {
    (editor, ann, bo) = (signed_in("admin"), joined("ann"), joined("bo"))
    (id, other_id) = (open_example(editor), open_example(editor))
    answer(ann, id, drawn("A1:C1"))
    answer(ann, id, drawn("A1:B1"))
    answer(bo, id, drawn("B1:B2"))
    answer(editor, id, :unknown)
    answer(bo, id, drawn("A1"), "Riverside")
    answer(bo, other_id, drawn("A1"))
    close_now(editor, id)
    kill()
    start([])

    found = ann.send(Server.results.findings(id))
    expect found.map(it => (Int(it.overall.answered), it.unknown)) == [(2, 1), (0, 0), (1, 0)]
    expect found[0].overall.core() == [square("B1")]
    expect found[0].overall.fringe() == [square("A1"), square("B2")]
    expect anonymous().send(Server.results.findings(id)) fails e and e.kind is :signed_out
  })
}

test "not even an admin gets the results before closing" {
  play(() => {
    admin = signed_in("admin")
    expect admin.send(Server.results.findings(open_example(admin))) fails e
      and e.message == "The answers stay hidden until the survey closes."
  })
}

test "an answer that races the close is counted just if it was accepted" {
  play(() => {
    editor = signed_in("admin")
    (id, residents) = (open_example(editor), ["ann", "bo", "cy"].map(name => joined(name)))
    saving = Server.answers.save(id, "Old Town", Seen.of(none), drawn("A1"))
    simulate(only: [], () => {
      replies = tasks.map_index(4, i => match residents.get(i) {
        some(resident) => resident.post_call(saving)
        none => editor.post_call(Server.closing.close(id, Seen.of(Stage.open(none))))
      })

      accepted = replies[..3].count(reply => reply.status() == 200)
      expect replies.count(reply => reply.contains("This survey has closed")) == 3 - accepted
      expect editor.send(Server.results.findings(id))[0].overall.answered == accepted
    })
  })
}
