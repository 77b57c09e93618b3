// One mailbox is one resident, unless an editor invites another.
import tasks
import test_tabs { css, open_tab }
import server/members
import server/rules
import server/saved_state
import server/scenarios { Reply, TestClient, anonymous, checkpoint, kill, start, wait }
import ../share/grid { square }
import ../share/helpers { drawn }
import ../share/tally { Tally }
import ./account { join_by_form, joined, mailed_code_at, signed_in }
import ./helpers/editors { close_now, open_example }
import ./helpers/residents { answer }
import ./main { play, play_after }
import ./people { id_of, invited }
import ./results
import ./state { database }

with scenarios

fn post_join(address: Str, code: Text?) -> Reply {
  anonymous().post_call(Server.account.join("Someone", address, "a-password", code))
}

fn ask_for_code(address: Str) -> Text {
  since = checkpoint()
  expect post_join(address, none).status() == 200
  mailed_code_at(address, since)
}

fn is_refusal(reply: Reply) -> Bool {
  reply.status() == 400
    and reply.contains("That mailbox already has an account.")
    and reply.contains("Someone who shares it can ask an editor for an invitation.")
    and not reply.contains("@")
}

fn can_sign_in(address: Str) -> Bool {
  anonymous().post_call(Server.account.sign_in(address, "a-password")).status() == 200
}

// Brings the right code. If that doesn't join, it has to be refused for its mailbox.
fn can_join(address: Str) -> Bool {
  reply = post_join(address, ask_for_code(address))
  expect reply.status() == 200 or is_refusal(reply)
  reply.status() == 200
}

fn old_town_after_closing(editor: TestClient, id: Str) -> Tally {
  close_now(editor, id)
  copy editor.send(Server.results.findings(id))[0].overall
}

test "one mailbox can't outvote its neighbors" {
  play(() => {
    editor = signed_in("admin")
    id = open_example(editor)
    for name in ["bo", "cy"] { answer(joined(name), id, drawn("C3")) }
    answer(joined("ann"), id, drawn("J7"))
    for alias in ["ann+2@example.com", "Ann+x+y@example.com"] {
      expect not can_join(alias) and not can_sign_in(alias)
    }

    counted = old_town_after_closing(editor, id)
    expect counted.answered == 3
    expect counted.core() == [square("C3")] and counted.count(square("C3")) == 2
    expect counted.fringe() == [square("J7")] and counted.count(square("J7")) == 1
  })
}

test "an address is used as it was given, and no other alias is guessed at" {
  play(() => {
    expect can_join("di+maps@example.com")
    expect can_sign_in("di+maps@example.com") and not can_sign_in("di@example.com")
    for _ in 0..2 {
      expect not can_join("di@example.com") and not can_join("di+news@example.com")
      kill()
      start([])
    }

    for other in ["di2@example.com", "d.i@example.com", "di+maps@example.org"] {
      expect can_join(other)
    }
  })
}

test "a disabled account holds its mailbox, and so does an invitation until it's withdrawn" {
  play(() => {
    (editor, _) = invited("eve", :editor)
    _ = joined("bo")
    editor.send(Server.people.set_disabled(id_of(editor, "bo"), true))
    expect not can_join("bo+back@example.com")

    editor.send(Server.people.invite("Ed", "ed@example.com", :resident))
    expect not can_join("ed+1@example.com")
    editor.send(Server.people.withdraw(id_of(editor, "ed")))
    expect can_join("ed+1@example.com")
  })
}

test "the very same address is refused too, and told where its account stands" {
  play(() => {
    (admin, _, _) = (signed_in("admin"), joined("ann"), joined("bo"))
    for name in ["cy", "ed"] {
      admin.send(Server.people.invite("Someone", "{name}@example.com", :resident))
    }

    for name in ["bo", "cy"] {
      admin.send(Server.people.set_disabled(id_of(admin, name), true))
    }

    wait(1m)
    for (name, advice) in [
      ("ann", "sign in"), ("bo", "sign in"), ("cy", "disabled"), ("ed", "open the link"),
    ] {
      reply = post_join("{name}@example.com", ask_for_code("{name}@example.com"))
      expect is_refusal(reply) and reply.contains(advice)
    }
  })
}

test "an editor can invite someone who shares a mailbox, and both count" {
  play(() => {
    (editor, ann) = (signed_in("admin"), joined("ann"))
    (id, (al, _)) = (open_example(editor), invited("ann+al"))
    for resident in [ann, al] { answer(resident, id, drawn("C3")) }
    counted = old_town_after_closing(editor, id)
    expect counted.answered == 2 and counted.count(square("C3")) == 2
  })
}

test "of two addresses of one mailbox that bring their codes at once, just one joins" {
  play(() => {
    addresses = ["flo+1@example.com", "flo+2@example.com"]
    codes = addresses.map(address => ask_for_code(address))
    simulate(only: [], () => {
      replies = tasks.map_index(2, i => post_join(addresses[i], codes[i]))
      expect replies.count(reply => reply.status() == 200) == 1
      expect replies.count(reply => is_refusal(reply)) == 1
      expect addresses.map(it => can_sign_in(it)) == replies.map(reply => reply.status() == 200)
    })
  })
}

test "without the right code, a mailbox that has an account gets the same reply as any other" {
  play(() => {
    _ = joined("flo+1")
    codes: [Text?] = [none, "k7qm-2x9d-ht4b", ask_for_code("hal@example.com")]
    for code in codes {
      free = post_join("gus+3@example.com", code)
      expect (free.status() == 200) == (code is none) and not free.contains("mailbox")
      for taken in ["flo+3@example.com", "flo+1@example.com"] {
        reply = post_join(taken, code)
        expect (reply.status(), reply.body) == (free.status(), free.body)
      }
    }
  })
}

test "the form says why someone can't join" with test_tabs {
  play(() => {
    (_, tab) = (joined("ann"), open_tab("/"))
    join_by_form(tab, "ann+2")
    expect tab.has_text(css("form"), "That mailbox already has an account.")
    expect tab.has_text(css("form"), "Someone who shares it can ask an editor for an invitation.")
  })
}

test "a newcomer whose reply is lost isn't told that their own mailbox is taken" with test_tabs {
  play(() => {
    tab = open_tab("/")
    tab.set_network(:lost_reply(1), only: `"code":"`)
    join_by_form(tab, "ann+2")
    wait(45s)
    expect can_sign_in("ann+2@example.com")
    expect tab.has_text(css("form"), "Your account may have been created.")
  })
}

// Saves these accounts as a release that didn't compare mailboxes would have.
fn save_accounts(addresses: [Text]) {
  with saved_state.Store = database.open(state.store_options) {
    password = members.hash_password("a-password", database)
    database.change(rules.no_caller(), (_, tx) => {
      for address in addresses {
        member = members.add_account(edit tx, address, password, database)
        members.confirm_address(edit tx, member.id, address, members.allowed_by_app(), database)
      }
    })
  }
}

test "accounts that already share a mailbox still sign in and count, however many came first" {
  earlier =
    List.filled_by(1_200, i => "resident{i}@example.com") + ["ann@example.com", "ann+2@example.com"]
  play_after(
    () => save_accounts(earlier),
    () => {
      editor = signed_in("admin")
      id = open_example(editor)
      for name in ["ann", "ann+2"] { answer(signed_in(name), id, drawn("C3")) }
      counted = old_town_after_closing(editor, id)
      expect counted.answered == 2 and counted.count(square("C3")) == 2
      expect not can_join("ann+3@example.com") and can_join("bo@example.com")
    },
  )
}

// ## Any order of joins, invitations and removals
// Each address is made from its mailbox, so the test never has to work one out.

table Mailbox | owner: Str | domain: Str {
  ann         | "ann"      | "example.com"
  shorter     | "an"       | "example.com"
  dotted      | "a.nn"     | "example.com"
  elsewhere   | "ann"      | "example.org"
}

data Address { mailbox: Mailbox, tag: Tag, is_in_capitals: Bool }

table Tag | text: Str {
  plain   | ""
  empty   | "+"
  one     | "+n"
  two     | "+x+y.z"
}

fn Address.spelled(self) -> Text {
  address: Text = "{@mailbox.owner}{@tag.text}@{@mailbox.domain}"
  if @is_in_capitals { address.upper_ascii() } else { address }
}

type Step = join(Address) | invite(Address) | disable_newest | withdraw_newest | restart
type Steps = List<Step> where it.size <= 8

test "someone joins just if no account has their mailbox, however it came by it" (steps: Steps) {
  set_time_limit(5m)
  play(() => {
    admin = signed_in("admin")
    var accounts = List<Address>()
    for step in steps {
      newest = copy admin.send(Server.people.list()).last() else panic("the admin is listed")
      match step {
        :join(address) => {
          is_free = accounts.all(it => it.mailbox != address.mailbox)
          expect can_join(address.spelled()) == is_free
          if is_free { accounts.push(address) }
        }
        :invite(address) => if accounts.all(
          it => (it.mailbox, it.tag) != (address.mailbox, address.tag)
        ) {
          admin.send(Server.people.invite("Someone", address.spelled(), :resident))
          accounts.push(address)
        }
        :disable_newest => if newest.may_change {
          admin.send(Server.people.set_disabled(newest.id, true))
        }
        :withdraw_newest => if newest.is_invited {
          admin.send(Server.people.withdraw(newest.id))
          _ = accounts.pop()
        }
        :restart => {
          kill()
          start([])
        }
      }

      expect admin.send(Server.people.list())[1..].map(it => copy it.email)
        == accounts.map(it => it.spelled())
      wait(15m)  // An address is mailed only five codes in an hour.
    }
  })
}
