import calls { Edit, Seen }
import json
import server/access_test { Customer }
import server/scenarios { TestClient, anonymous }
import server/two_worlds
import ../share/grid { square, squares }
import ../share/helpers { drawn }
import ../share/plan { Landmark, PlaceName }
import ../share/sheet { Reply }
import ../share/survey { Stage }
import ./account { joined, mailed_code, signed_in }
import ./answers
import ./closing
import ./helpers/editors { close_now, open_draft, open_example }
import ./helpers/residents { answer }
import ./main { play }
import ./people { invited }
import ./reset
import ./results
import ./setup
import ./surveys

// This fails if a user can see or change what's another's, or use what's only for staff. It finds
// each export by itself. What the app is meant to share is listed here.
test "each route keeps users apart" with scenarios {
  set_time_limit(5m)
  access_test.run(play, set_up_users, [
    :shared("/_calls/account/join"),
    :shared("/_calls/reset/*"),
    :shared("/_calls/surveys/list /_calls/surveys/get /_calls/results/findings"),
    :shared("/_calls/originals/get /_calls/originals/cores"),
    :shared_input("/_calls/answers/*", "id"),  // Everyone answers the same surveys.
  ])
}

// The test above lets a `:shared` route send anything. This one plays a scene twice, changing only
// a secret, and fails if any route then sends an outsider something different.
test "only an editor can tell what a member's email address is" with scenarios {
  set_time_limit(5m)
  two_worlds.run(play, worlds => {
    (admin, (bo, _)) = (signed_in("admin"), invited("bo"))
    _ = worlds.secretly_either(
      owner: admin,
      outsiders: [bo, anonymous()],
      () => admin.post_call(Server.people.invite("Ann", "ann@example.com", :resident)),
      () => admin.post_call(Server.people.invite("Ann", "amy@example.com", :resident)),
    )
    try_hard_writes([bo, anonymous()], admin, open_example(admin))
  })
}

test "without a code, nobody can tell from joining that a mailbox has an account" with scenarios {
  set_time_limit(5m)
  two_worlds.run(play, worlds => {
    admin = signed_in("admin")
    _ = worlds.secretly_either(
      owner: admin,
      outsiders: [anonymous()],
      () => admin.post_call(Server.people.invite("Flo", "flo+1@example.com", :resident)),
      () => admin.post_call(Server.people.invite("Flo", "gus+1@example.com", :resident)),
    )
    codes: [Text?] = [none, "k7qm-2x9d-ht4b", ""]
    for address in ["flo+1@example.com", "flo+3@example.com", "FLO@example.com"] {
      for code in codes {
        for password in ["a-password", "short"] {
          _ = anonymous().post_call(Server.account.join("Flo", address, password, code))
        }
      }
    }

    try_hard_writes([anonymous()], admin, open_example(admin))
  })
}

test "before closing, not even an admin can tell what a resident drew, or for which name"
    with scenarios {
  set_time_limit(5m)
  two_worlds.run(play, worlds => {
    (admin, ann, bo) = (signed_in("admin"), joined("ann"), joined("bo"))
    close_now(admin, open_example(admin))
    id = open_example(admin)
    answer(bo, id, drawn("A1:B1"))
    _ = worlds.secretly_either(
      owner: ann,
      outsiders: [admin, bo, anonymous()],
      () => ann.post_call(Server.answers.save(id, "Old Town", Seen.of(none), drawn("A1:C2"))),
      () => ann.post_call(Server.answers.save(id, "Riverside", Seen.of(none), drawn("H7"))),
    )
    try_hard_writes([admin, bo, anonymous()], admin, id)
  })
}

test "a closed copy gives away nothing that was drawn in an original that's still open"
    with scenarios {
  set_time_limit(5m)
  two_worlds.run(play, worlds => {
    (admin, ann, bo) = (signed_in("admin"), joined("ann"), joined("bo"))
    id = open_example(admin)
    copy_id = admin.send(Server.surveys.create(:copy_of(id), "Again"))
    open_draft(admin, copy_id)
    answer(bo, copy_id, drawn("A1:B1"))
    close_now(admin, copy_id)
    _ = worlds.secretly_either(
      owner: ann,
      outsiders: [admin, anonymous()],
      () => ann.post_call(Server.answers.save(id, "Old Town", Seen.of(none), drawn("A1:C2"))),
      () => ann.post_call(Server.answers.save(id, "Riverside", Seen.of(none), drawn("H7"))),
    )
    try_hard_writes([admin, anonymous()], admin, id)
  })
}

test "a resident can't tell that a draft exists, even with its id" with scenarios {
  set_time_limit(5m)
  two_worlds.run(play, worlds => {
    (admin, ann) = (signed_in("admin"), joined("ann"))
    open_id = open_example(admin)
    created = worlds.secretly(
      owner: admin,
      outsiders: [ann, anonymous()],
      () => admin.post_call(Server.surveys.create(:example, "Redevelopment")),
    )
    draft_id = json.decode<Text>(created.body)
    _ = ann.post_call(Server.answers.save(draft_id, "Old Town", Seen.of(none), drawn("A1")))

    // This opens a later survey too, whose id mustn't show that one was skipped.
    try_hard_writes([ann, anonymous()], admin, open_id)
  })
}

test "a resident can't tell that a survey was copied from a draft" with scenarios {
  set_time_limit(5m)
  two_worlds.run(play, worlds => {
    (admin, ann) = (signed_in("admin"), joined("ann"))
    draft_id = admin.send(Server.surveys.create(:example, "Redevelopment"))
    created = worlds.secretly_either(
      owner: admin,
      outsiders: [ann, anonymous()],
      () => admin.post_call(Server.surveys.create(:copy_of(draft_id), "Millbrook")),
      () => admin.post_call(Server.surveys.create(:example, "Millbrook")),
    )
    id = json.decode<Text>(created.body)
    open_draft(admin, id)
    close_now(admin, id)
    try_hard_writes([ann, anonymous()], admin, open_example(admin))
  })
}

// Together these make two groups that tie for Old Town, and an overlap for The Flats. Nobody is
// sent a sheet, but the order of those groups or of their squares could follow the order of the
// sheets.
fn western_replies() -> List<(PlaceName, Reply)> {
  [("Old Town", drawn("A1:B1")), ("The Flats", drawn("C3:D3")), ("Riverside", :unknown)]
}

fn eastern_replies() -> List<(PlaceName, Reply)> {
  [("Old Town", drawn("H6:H7")), ("The Flats", drawn("D3:F3")), ("Riverside", drawn("G1"))]
}

fn fill_in(id: Str, turns: [(TestClient, List<(PlaceName, Reply)>)]) -> scenarios.Reply {
  for (resident, replies) in turns {
    for (name, reply) in replies { answer(resident, id, reply, name) }
  }

  turns[0].0.post_call(Server.surveys.get(id))
}

test "after closing, not even an admin can tell who drew what, or in which order" with scenarios {
  set_time_limit(10m)
  is_swapped = each(true, false)
  two_worlds.run(play, worlds => {
    (admin, ann, bo) = (signed_in("admin"), joined("ann"), joined("bo"))
    (id, west, east) = (open_example(admin), western_replies(), eastern_replies())
    _ = worlds.secretly_either(
      owner: ann,
      outsiders: [admin, anonymous()],
      () => fill_in(id, [(ann, west), (bo, east)]),
      () => if is_swapped {
        fill_in(id, [(ann, east), (bo, west)])
      } else {
        fill_in(id, [(bo, east.reversed()), (ann, west.reversed())])
      },
    )
    close_now(admin, id)
    expect admin.send(Server.results.findings(id)).map(it => it.groups.size) == [2, 1, 1]
    try_hard_writes([admin, anonymous()], admin, open_example(admin))
  })
}

test "not even an admin can tell who took part, before closing or after" with scenarios {
  set_time_limit(10m)
  two_worlds.run(play, worlds => {
    (admin, ann, bo) = (signed_in("admin"), joined("ann"), joined("bo"))
    ids = [open_example(admin), open_example(admin)]
    _ = worlds.secretly_either(
      owner: ann,
      outsiders: [admin, anonymous()],
      () => take_part(ann, ids),
      () => take_part(bo, ids),
    )
    close_now(admin, ids[0])
    try_hard_writes([admin, anonymous()], admin, ids[1])
  })
}

fn take_part(resident: TestClient, ids: [Text]) -> scenarios.Reply {
  for id in ids { answer(resident, id, drawn("A1")) }
  resident.post_call(Server.surveys.list())
}

// two_worlds can't make up these calls' arguments by itself.
fn try_hard_writes(outsiders: [TestClient], editor: TestClient, open_id: Str) {
  (draft_id, spare_id) = (editor.send(Server.surveys.create(:blank, "Draft")), open_example(editor))
  deleting = Server.surveys.delete(Seen.of(editor.send(Server.surveys.get(open_example(editor)))))
  resetting = Server.reset.set_password(reset_code("zed"), "another-password")
  for outsider in outsiders {
    (at, well) = (square("A1"), some(Landmark { label: "Well" }))
    _ = outsider.post_call(Server.setup.resize(draft_id, Edit.of(plan.Plan {}.grid, grid.largest)))
    _ = outsider.post_call(Server.setup.paint(draft_id, squares("A1"), :park))
    _ = outsider.post_call(Server.setup.set_landmark(draft_id, at, Edit.of(none, well)))
    _ = outsider.post_call(Server.setup.remove_landmark(draft_id, at, Seen.of(well)))
    _ = outsider.post_call(Server.answers.save(open_id, "Riverside", Seen.of(none), drawn("H7")))
    _ = outsider.post_call(Server.closing.reschedule(spare_id, Edit<Moment?>.of(none, none)))
    _ = outsider.post_call(Server.closing.close(spare_id, Seen.of(Stage.open(none))))
    _ = outsider.post_call(deleting)
    _ = outsider.post_call(resetting)
  }
}

fn reset_code(name: Str) -> Text {
  (member, since) = (joined(name), scenarios.checkpoint())
  member.send(Server.reset.send_link("{name}@example.com"))
  mailed_code(name, since)
}

// List what a lower role may use after `except`, so that a route that's added later is refused too.
const only_for_editors = """
  /_calls/people/* /_calls/setup/* /_calls/closing/* /_calls/surveys/*
  except /_calls/surveys/list /_calls/surveys/get
  """

const only_for_admins = """
  /_calls/people/* except /_calls/people/list /_calls/people/invite /_calls/people/withdraw
  /_calls/people/set_disabled
  """

// This is called for each of two users, on one server. If the test can't make an export work, it
// prints a line to add here, and a release waits for that.
fn set_up_users(name: Str) -> Customer {
  (user, signed_out, admin) = (joined(name), joined("old-{name}"), signed_in("admin"))
  expect signed_out.post("/_calls/sign_out", "").status() == 204
  ((clerk, _), (leaver, leaver_id)) =
    (invited("clerk-{name}", :editor), invited("left-{name}", :editor))
  close_now(admin, open_example(admin))
  answer(user, open_example(admin, Clock.now() + 24h), drawn("A1"))
  Customer {
    people: [user],
    staff: [copy admin, copy clerk],  // They may see every user's data.
    staff_only: [only_for_editors],
    refused: [(signed_out, "/_calls/account/my_name"), (clerk, only_for_admins)],
    leavers: [(leaver, admin.new_call(Server.people.set_disabled(leaver_id, true)))],
  }
}
