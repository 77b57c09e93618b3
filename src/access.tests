import calls { Edit, Seen }
import server/access_test { Customer }
import server/scenarios { TestClient, anonymous }
import server/two_worlds
import ../share/grid { square, squares }
import ../share/plan { Landmark }
import ../share/survey { Stage }
import ./account { joined, signed_in }
import ./answers { answer, drawn }
import ./closing { close_now }
import ./main { play }
import ./people { invited }
import ./surveys { open_example }
import ./setup

// This fails if a user can see or change what's another's, or use what's only for staff. It finds
// each export by itself. What the app is meant to share is listed here.
test "each route keeps users apart" with scenarios {
  set_time_limit(5m)
  access_test.run(play, set_up_users, [
    :shared("/_calls/account/join"),
    :shared("/_calls/reset/*"),
    :shared("/_calls/surveys/list /_calls/surveys/get /_calls/results/findings"),
    :shared_input("/_calls/answers/*", "id"),  // Everyone answers the same surveys.
  ])
}

// The test above lets a `:shared` route send anything. This one plays a scene twice, changing only
// a secret, and fails if any route then sends an outsider something different.
test "only an editor can tell what a member's email address is" with scenarios {
  set_time_limit(5m)
  two_worlds.run(play, worlds => {
    (admin, (bo, _)) = (signed_in("admin"), invited("bo"))
    _ = worlds.secretly_either(
      owner: admin,
      outsiders: [bo, anonymous()],
      () => admin.post_call(Server.people.invite("Ann", "ann@example.com", :resident)),
      () => admin.post_call(Server.people.invite("Ann", "amy@example.com", :resident)),
    )
    try_hard_writes([bo, anonymous()], admin, open_example(admin))
  })
}

test "before closing, not even an admin can tell what a resident drew, or for which name"
    with scenarios {
  set_time_limit(5m)
  two_worlds.run(play, worlds => {
    (admin, ann, bo) = (signed_in("admin"), joined("ann"), joined("bo"))
    close_now(admin, open_example(admin))
    id = open_example(admin)
    answer(bo, id, drawn("A1:B1"))
    _ = worlds.secretly_either(
      owner: ann,
      outsiders: [admin, bo, anonymous()],
      () => ann.post_call(Server.answers.save(id, "Old Town", Seen.of(none), drawn("A1:C2"))),
      () => ann.post_call(Server.answers.save(id, "Riverside", Seen.of(none), drawn("H7"))),
    )
    try_hard_writes([admin, bo, anonymous()], admin, id)
  })
}

// two_worlds can't make up these calls' arguments by itself.
fn try_hard_writes(outsiders: [TestClient], editor: TestClient, open_id: Str) {
  (draft_id, spare_id) = (editor.send(Server.surveys.create(:blank, "Draft")), open_example(editor))
  for outsider in outsiders {
    (at, well) = (square("A1"), some(Landmark { label: "Well" }))
    _ = outsider.post_call(Server.setup.paint(draft_id, squares("A1"), :park))
    _ = outsider.post_call(Server.setup.set_landmark(draft_id, at, Edit.of(none, well)))
    _ = outsider.post_call(Server.setup.remove_landmark(draft_id, at, Seen.of(well)))
    _ = outsider.post_call(Server.answers.save(open_id, "Riverside", Seen.of(none), drawn("H7")))
    _ = outsider.post_call(Server.closing.close(spare_id, Seen.of(Stage.open(none))))
  }
}

// List what a lower role may use after `except`, so that a route that's added later is refused too.
const only_for_editors = """
  /_calls/people/* /_calls/setup/* /_calls/closing/* /_calls/surveys/*
  except /_calls/surveys/list /_calls/surveys/get
  """

const only_for_admins = """
  /_calls/people/* except /_calls/people/list /_calls/people/invite /_calls/people/withdraw
  /_calls/people/set_disabled
  """

// This is called for each of two users, on one server. If the test can't make an export work, it
// prints a line to add here, and a release waits for that.
fn set_up_users(name: Str) -> Customer {
  (user, signed_out, admin) = (joined(name), joined("old-{name}"), signed_in("admin"))
  expect signed_out.post("/_calls/sign_out", "").status() == 204
  ((clerk, _), (leaver, leaver_id)) =
    (invited("clerk-{name}", :editor), invited("left-{name}", :editor))
  close_now(admin, open_example(admin))
  answer(user, open_example(admin, Clock.now() + 24h), drawn("A1"))
  Customer {
    people: [user],
    staff: [copy admin, copy clerk],  // They may see every user's data.
    staff_only: [only_for_editors],
    refused: [(signed_out, "/_calls/account/my_name"), (clerk, only_for_admins)],
    leavers: [(leaver, admin.new_call(Server.people.set_disabled(leaver_id, true)))],
  }
}
