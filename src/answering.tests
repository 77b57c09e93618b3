// A resident answers through the page.
import test_tabs { css, open_blank_tab }
import server/scenarios { TestClient, becomes_true, wait }
import ../share/grid { Square, square, squares }
import ../share/helpers { drawn }
import ./account { joined, sign_in_by_form, signed_in }
import ./answers
import ./helpers/editors { close_now, open_example }
import ./helpers/residents { answer, saved_reply }
import ./helpers/screens { ann_at_a_survey, back_to_old_town, tick }
import ./main { play }

with scenarios, test_tabs

test "a resident goes through every name, and then takes one back" {
  play(() => {
    (ann, id, tab) = ann_at_a_survey()
    expect tab.is_disabled("Save answer")
    tick(tab, "C3 C4 D4")
    expect tab.is_checked("C3, Market") and tab.is_visible("3 squares in one patch, ready to save.")
    tab.click("Save answer")
    expect tab.is_visible("Where is The Flats, to you?") and tab.count(css(".tick")) == 0
    tab.click("I don't know this name")
    tick(tab, "G1")
    tab.click("Save answer")
    expect tab.has_text(css("main"), "Thank you, that's every name.")
    expect ann.send(Server.answers.mine(id)).values() == [drawn("C3 C4 D4"), :unknown, drawn("G1")]

    tab.reload()
    expect tab.is_visible("Your answer is saved: 3 squares.")
    tab.click("Take back my reply")
    expect saved_reply(ann, id) is none and tab.count(css(".tick")) == 0
  })
}

test "the note beside the map says what closing can reveal" {
  play(() => {
    (_, _, tab) = ann_at_a_survey()
    expect tab.has_text(
      css(".aside-note"),
      "If very few people draw a name, or your patch stands apart, others may work out which squares are yours.",
    )
  })
}

test "squares that meet at a corner are pointed out, and can't be saved until they're joined" {
  play(() => {
    (_, _, tab) = ann_at_a_survey()
    tick(tab, "D2 B1 C1")
    expect tab.has_text(css("main"), "the striped part at D2 is cut off")
    expect tab.count(css(".stray")) == 1 and tab.is_disabled("Save answer")
    tick(tab, "D1")
    expect tab.count(css(".stray")) == 0 and not tab.is_disabled("Save answer")
    tab.click("Clear")
    tab.click("Undo")
    expect tab.count(css(".tick")) == 4
  })
}

test "unsaved squares outlast a look at another name, and a link asks first" {
  play(() => {
    (_, id, tab) = ann_at_a_survey()
    tick(tab, "C1")
    tab.click("Riverside")
    expect not tab.is_checked("C1") and tab.is_visible("Old Town (not saved)")
    tab.click("Account")
    expect tab.address() == "/surveys/{id}"
    tab.click(css("[role=tab]:first-child"))
    expect tab.is_checked("C1")
  })
}

test "the keyboard can tick squares, and stops at the map's edge" {
  play(() => {
    (ann, id, tab) = ann_at_a_survey()
    tab.focus("I7")
    for key in ["enter", "right", "right", "down", "enter", "up", "enter"] { tab.press(key) }
    tab.click("Save answer")
    expect saved_reply(ann, id) == drawn("I7 J7 J6")
  })
}

test "a drag ticks a rectangle, or unticks one that's all ticked" {
  play(() => {
    (ann, id, tab) = ann_at_a_survey()
    tab.drag("E3", "C1")
    tab.drag("C1", "D1")
    tick(tab, "F1")
    tab.click("Save answer")
    expect saved_reply(ann, id) == drawn("E1:F1 C2:E3")
  })
}

test "an answer is saved, whatever the network does" {
  play(() => {
    (ann, id, tab) = ann_at_a_survey()
    tick(tab, "C1")
    tab.set_network(each(:lost_request(1), :lost_reply(1), :repeat(5s)))
    tab.click("Save answer")
    wait(45s)
    expect saved_reply(ann, id) == drawn("C1") and tab.is_visible("Where is The Flats, to you?")
  })
}

test "a late save doesn't replace an answer from another device until it's tried again" {
  play(() => {
    (ann, id, tab) = ann_at_a_survey()
    tick(tab, "C1")
    tab.set_network(:late_request(2s))
    tab.click("Save answer")
    answer(ann, id, drawn("J7"))
    expect becomes_true(10s, () => tab.has_text(css("body"), "in another window"))
    tab.set_network(:ok)
    wait(5s)
    expect saved_reply(ann, id) == drawn("J7")
    tab.click("Save answer")
    expect saved_reply(ann, id) == drawn("C1")
  })
}

test "a resident is told if the survey closes before their squares are saved" {
  play(() => {
    (_, id, tab) = ann_at_a_survey()
    tick(tab, "C1")
    if each(true, false) {
      tab.set_network(:late_request(2s))
      tab.click("Save answer")
    }

    close_now(signed_in("admin"), id)
    expect becomes_true(
      20s,
      () => tab.has_text(css("main"), "closed before you saved your changes to Old Town"),
    )
  })
}

test "on a phone the map fits, and a finger can drag and then tap" {
  play(() => {
    (id, ann, tab) = (open_example(signed_in("admin")), joined("ann"), open_blank_tab())
    tab.resize(360, 800)
    tab.add_touch_screen()
    tab.visit("/surveys/{id}")
    sign_in_by_form(tab, "ann", "a-password")
    expect not tab.overflows_horizontally(css("html"))
    tab.finger_down("C1", 10.0, 10.0)
    tab.finger_move("E2", 10.0, 10.0)
    tab.finger_up()
    tab.tap("F1")
    tab.click("Save answer")
    expect saved_reply(ann, id) == drawn("C1:E2 F1")
  })
}

// ## No tick is lost

test "squares that are ticked while a slow save is on its way stay ticked" {
  play(() => {
    (ann, id, tab) = ann_at_a_survey()
    tick(tab, "C1")
    tab.set_network(:lost_request(3))
    tab.click("Save answer")
    if each(true, false) {
      tab.click("Riverside")
      back_to_old_town(tab)
    }

    tick(tab, "D1 E1")
    wait(45s)
    expect saved_reply(ann, id) == drawn("C1")
    expect tab.count(css(".tick")) == 3 and tab.is_visible("Old Town (not saved)")
  })
}

test "Undo brings back the squares that a slip onto another button cleared" {
  play(() => {
    (ann, id, tab) = ann_at_a_survey()
    if each(true, false) {
      tick(tab, "C1 D1")
      tab.click("I don't know this name")
      back_to_old_town(tab)
    } else {
      answer(ann, id, drawn("C1 D1"))
      tab.reload()
      back_to_old_town(tab)
      tab.click("Take back my reply")
    }

    expect tab.count(css(".tick")) == 0 and not tab.is_disabled("Undo")
    tab.click("Undo")
    tab.click("Save answer")
    expect saved_reply(ann, id) == drawn("C1 D1")
  })
}

test "a square that was ticked and unticked doesn't hide an answer from another device" {
  play(() => {
    (ann, id, tab) = ann_at_a_survey()
    tick(tab, "C1 C1")
    answer(ann, id, drawn("J7"))
    expect becomes_true(5s, () => tab.is_visible("Your answer is saved: 1 square."))
    close_now(signed_in("admin"), id)
    expect becomes_true(5s, () => tab.is_visible("Closed"))
    expect not tab.has_text(css("main"), "weren't counted")
  })
}

test "a save that's answered after its screen has gone counts, and brings no warning" {
  play(() => {
    (ann, id, tab) = ann_at_a_survey()
    tick(tab, "C1")
    tab.set_allowed(:dialogs, true)
    tab.set_network(:lost_reply(3))
    tab.click("Save answer")
    if each(true, false) { close_now(signed_in("admin"), id) } else { tab.click("Account") }
    wait(45s)
    expect saved_reply(ann, id) == drawn("C1") and not tab.has_text(css("main"), "weren't counted")
  })
}

type Move = toggle_d1 | toggle_e1 | look_away | save_slowly | wait_for_saves | slip | save_elsewhere
type Moves = List<Move> where it.size <= 10

fn saved_squares(resident: TestClient, id: Str) -> Set<Square> {
  if saved_reply(resident, id) is some(:drawn(own)) { return own }
  Set()
}

test "the map shows what the resident last drew, whatever else happens" (moves: Moves) {
  set_time_limit(5m)
  play(() => {
    (ann, id, tab) = ann_at_a_survey()
    tick(tab, "C1")
    var drew = squares("C1")
    for move in moves + [Move.wait_for_saves] {
      match move {
        :toggle_d1 | :toggle_e1 => {
          name = if move is :toggle_d1 { "D1" } else { "E1" }
          tick(tab, name)
          if not drew.add(square(name)) { drew.swap_remove(square(name)) }
        }
        :look_away => tab.click("Riverside")
        :save_slowly => if not tab.is_disabled("Save answer") {
          tab.set_network(:lost_request(2))
          tab.click("Save answer")
        }
        :wait_for_saves => wait(15s)
        :slip => if not drew.is_empty() {
          wait(15s)
          back_to_old_town(tab)
          is_new = saved_reply(ann, id) is none
          tab.click(if is_new { "I don't know this name" } else { "Take back my reply" })
          wait(15s)
          back_to_old_town(tab)
          if tab.count(css(".tick")) == 0 { tab.click("Undo") }
        }
        :save_elsewhere => {
          wait(15s)
          if saved_squares(ann, id) == drew { drew = squares("D1") }  // Unsaved squares stay.
          answer(ann, id, drawn("D1"))
          wait(5s)
        }
      }

      back_to_old_town(tab)
      expect squares("C1:E1").filter(it => tab.is_checked(it.name())) == drew
    }
  })
}
