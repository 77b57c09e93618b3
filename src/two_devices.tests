// Ann has the page open on a laptop, and `answer` is her phone.
import test_server { every_time }
import test_tabs { BrowserTab, css }
import server/scenarios { TestClient, wait }
import ../share/grid { Square, square, squares }
import ../share/helpers { drawn }
import ../share/patch { Patch }
import ../share/plan { PlaceName }
import ../share/sheet { Reply }
import ./helpers/residents { answer, saved_reply }
import ./helpers/screens { ann_at_a_survey, back_to_old_town, tick }
import ./main { play }

with scenarios, test_tabs

fn save_on_phone(ann: TestClient, id: Str, reply: Reply?, name: PlaceName = "Old Town") {
  answer(ann, id, reply, name)
  wait(2s)  // for the laptop to hear of it
}

fn look_at_riverside(laptop: BrowserTab) { laptop.click(css("[role=tab]:last-child")) }

// Returns whether the press brought the warning.
fn is_warned_by(laptop: BrowserTab, button: Str) -> Bool {
  laptop.click(button)
  wait(1s)
  shows_warning(laptop)
}

fn shows_warning(laptop: BrowserTab) -> Bool {
  laptop.has_text(css("body"), "You've changed this answer elsewhere")
    and laptop.has_text(css("body"), "Press again to replace it.")
}

type Detour = stays | looks_away_before | looks_away_after

test "an old sketch replaces a newer answer only at the second press" {
  play(() => {
    (ann, id, laptop) = ann_at_a_survey()
    detour = each(Detour.stays, :looks_away_before, :looks_away_after)
    tick(laptop, "C1")
    if detour is :looks_away_before { look_at_riverside(laptop) }
    save_on_phone(ann, id, drawn("I6:J7"))
    if detour is :looks_away_after { look_at_riverside(laptop) }
    back_to_old_town(laptop)

    laptop.click("Save answer")
    wait(1s)
    expect saved_reply(ann, id) == drawn("I6:J7")
    expect shows_warning(laptop) and laptop.is_checked("C1")
    expect not is_warned_by(laptop, "Save answer") and saved_reply(ann, id) == drawn("C1")
  })
}

test "a change to another name brings no warning" {
  play(() => {
    (ann, id, laptop) = ann_at_a_survey()
    tick(laptop, "C1")
    look_at_riverside(laptop)
    save_on_phone(ann, id, drawn("I6:J7"), "The Flats")
    back_to_old_town(laptop)
    expect not is_warned_by(laptop, "Save answer") and saved_reply(ann, id) == drawn("C1")
  })
}

// Ann has saved C1, ticked D1 as well, and gone to look at Riverside.
fn ann_with_a_change() -> (TestClient, Text, BrowserTab) {
  (ann, id, laptop) = ann_at_a_survey()
  tick(laptop, "C1")
  laptop.click("Save answer")
  back_to_old_town(laptop)
  tick(laptop, "D1")
  look_at_riverside(laptop)
  (ann, id, laptop)
}

test "a reply that was changed elsewhere is taken back only at the second press" {
  play(() => {
    (ann, id, laptop) = ann_with_a_change()
    save_on_phone(ann, id, drawn("J7"))
    back_to_old_town(laptop)
    expect is_warned_by(laptop, "Take back my reply") and saved_reply(ann, id) == drawn("J7")
    expect laptop.is_checked("D1")
    expect not is_warned_by(laptop, "Take back my reply") and saved_reply(ann, id) is none
  })
}

test "a reply that was taken back elsewhere becomes \"I don't know\" only at the second press" {
  play(() => {
    (ann, id, laptop) = ann_with_a_change()
    save_on_phone(ann, id, none)
    back_to_old_town(laptop)
    expect is_warned_by(laptop, "I don't know this name") and saved_reply(ann, id) is none
    expect laptop.is_checked("D1")
    expect not is_warned_by(laptop, "I don't know this name") and saved_reply(ann, id) == :unknown
  })
}

test "the warning still comes after more ticks, for a reply with no squares, or one that's undone" {
  play(() => {
    (ann, id, laptop) = ann_at_a_survey()
    tick(laptop, "C1")
    look_at_riverside(laptop)
    changes: [List<Reply?>] = [[drawn("J7")], [:unknown], [drawn("J7"), none]]
    for reply in changes[each(0..3)] { save_on_phone(ann, id, reply) }
    on_phone = saved_reply(ann, id)
    back_to_old_town(laptop)
    tick(laptop, "D1")
    expect is_warned_by(laptop, "Save answer") and saved_reply(ann, id) == on_phone
    expect not is_warned_by(laptop, "Save answer") and saved_reply(ann, id) == drawn("C1 D1")
  })
}

test "a double click doesn't get past the warning, and nor does a change that comes after it" {
  play(() => {
    (ann, id, laptop) = ann_with_a_change()
    save_on_phone(ann, id, drawn("J7"))
    back_to_old_town(laptop)
    laptop.double_click("Save answer")
    expect saved_reply(ann, id) == drawn("J7") and shows_warning(laptop)
    save_on_phone(ann, id, drawn("J6"))
    expect is_warned_by(laptop, "Save answer") and saved_reply(ann, id) == drawn("J6")
    expect not is_warned_by(laptop, "Save answer") and saved_reply(ann, id) == drawn("C1 D1")
  })
}

test "a refused press keeps the ticks, even if the phone has just done the same thing" {
  play(() => {
    (ann, id, laptop) = ann_with_a_change()
    back_to_old_town(laptop)
    laptop.set_network(:late_request(1s))
    laptop.click("Take back my reply")
    save_on_phone(ann, id, none)
    expect shows_warning(laptop) and laptop.count(css(".tick")) == 2
  })
}

test "a warning that comes while another name is showing is there when she goes back" {
  play(() => {
    (ann, id, laptop) = ann_at_a_survey()
    tick(laptop, "C1")
    laptop.set_network(:late_request(1s))
    laptop.click("Save answer")
    look_at_riverside(laptop)
    save_on_phone(ann, id, drawn("J7"))
    expect laptop.is_visible("Your reply for Old Town wasn't saved.") and not shows_warning(laptop)
    back_to_old_town(laptop)
    expect shows_warning(laptop)
    laptop.set_network(:lost_reply(2))  // It goes at the press, and not when the save ends.
    expect not is_warned_by(laptop, "Save answer") and saved_reply(ann, id) == drawn("C1")
  })
}

test "a phone's answer that comes just after a slow save is shown, or else warned of" {
  play(() => {
    (ann, id, laptop) = ann_at_a_survey()
    has_ticked_more = each(true, false)
    tick(laptop, "C1")
    laptop.set_network(:lost_reply(3))
    laptop.click("Save answer")
    if has_ticked_more { tick(laptop, "D1") }
    save_on_phone(ann, id, drawn("J7"))
    wait(45s)
    back_to_old_town(laptop)
    expect laptop.is_checked("J7") == not has_ticked_more
    expect is_warned_by(laptop, "Take back my reply") == has_ticked_more
  })
}

test "her own save brings no warning even if the page is slow to fetch it" {
  play(() => {
    (ann, id, laptop) = ann_at_a_survey()
    tick(laptop, "C1")
    laptop.set_network(:lost_request(every_time), only: "/_calls/live")
    laptop.click("Save answer")
    wait(10s)
    back_to_old_town(laptop)
    tick(laptop, "D1")
    laptop.set_network(:ok)
    wait(30s)
    expect not is_warned_by(laptop, "Save answer") and saved_reply(ann, id) == drawn("C1 D1")
  })
}

test "a slow save of her own brings no warning, whatever she does meanwhile" {
  play(() => {
    (ann, id, laptop) = ann_at_a_survey()
    tick(laptop, "C1")
    laptop.set_network(each(:lost_request(3), :lost_reply(3), :lost_reply(every_time)))
    laptop.click("Save answer")
    look_at_riverside(laptop)
    back_to_old_town(laptop)
    tick(laptop, "D1")
    wait(1s)
    if each(true, false) { laptop.click("Save answer") }
    wait(1m)
    laptop.set_network(:ok)
    wait(1m)
    expect not laptop.has_text(css("body"), "in another window")
    expect saved_reply(ann, id) == drawn("C1")
    expect not is_warned_by(laptop, "Save answer") and saved_reply(ann, id) == drawn("C1 D1")
  })
}

test "with no unsaved squares, a press is stopped only if the map changed while it was showing" {
  play(() => {
    (ann, id, laptop) = ann_with_a_change()
    back_to_old_town(laptop)
    laptop.click("Undo")
    is_watching = each(true, false)
    if not is_watching { look_at_riverside(laptop) }
    save_on_phone(ann, id, drawn("J7"))
    back_to_old_town(laptop)
    expect laptop.is_checked("J7")
    if is_watching {
      laptop.click("Take back my reply")
      wait(1s)
      expect saved_reply(ann, id) == drawn("J7")
    }

    expect not is_warned_by(laptop, "Take back my reply") and saved_reply(ann, id) is none
  })
}

// ## Any order of ticks, looks and saves

type PhoneReply = d1 | j7 | unknown | taken_back

type Move =
  | toggle_c1
  | toggle_d1
  | look_away
  | phone(PhoneReply)
  | phone_for_the_flats(PhoneReply)
  | press_save
  | press_other_button
  | toggle_d1_during_a_slow_save

type Moves = List<Move> where it.size <= 8

fn PhoneReply.reply(self) -> Reply? {
  match self {
    :d1 => drawn("D1")
    :j7 => drawn("J7")
    :unknown => Reply.unknown
    :taken_back => none
  }
}

// Old Town as the rules have it. `owes_warning` is whether the phone has changed the reply
// since the unsaved squares began, and no press has said so yet.
data Model { ticked: Set<Square> = Set(), saved: Reply? = none, owes_warning: Bool = false }

fn Model.saved_squares(self) -> Set<Square> {
  if @saved is some(:drawn(own)) { return own }
  Set()
}

fn Model.has_unsaved(self) -> Bool { @ticked != @saved_squares() }

fn Model.toggle(edit self, laptop: BrowserTab, name: Str) {
  back_to_old_town(laptop)
  tick(laptop, name)
  if not @ticked.add(square(name)) { @ticked.swap_remove(square(name)) }
}

fn Model.press(edit self, laptop: BrowserTab, button: Str, reply: Reply?) {
  back_to_old_town(laptop)
  expect is_warned_by(laptop, button) == @owes_warning
  if not @owes_warning {
    @saved = reply
    @ticked = @saved_squares()
  }

  @owes_warning = false
}

test "a press is stopped just if the phone has changed the reply under its squares" (moves: Moves) {
  set_time_limit(5m)
  play(() => {
    (ann, id, laptop) = ann_at_a_survey()
    var model = Model {}
    for move in [Move.toggle_c1] + moves + [Move.press_other_button] {
      to_save = if model.has_unsaved() { Patch.of(model.ticked) } else { none }
      match move {
        :toggle_c1 => model.toggle(laptop, "C1")
        :toggle_d1 => model.toggle(laptop, "D1")
        :look_away => look_at_riverside(laptop)
        :phone(given) => if given.reply() != model.saved {
          save_on_phone(ann, id, given.reply())
          model.owes_warning = model.has_unsaved()
          model.saved = given.reply()
          if not model.owes_warning { model.ticked = model.saved_squares() }

          // A map that has changed before her eyes stops a press too, which is tested above.
          if not model.has_unsaved() { look_at_riverside(laptop) }
        }
        :phone_for_the_flats(given) => save_on_phone(ann, id, given.reply(), "The Flats")
        :press_save => if to_save is some(whole) {
          model.press(laptop, "Save answer", Reply.drawn(whole))
        }
        :press_other_button => if model.saved is none {
          model.press(laptop, "I don't know this name", Reply.unknown)
        } else {
          model.press(laptop, "Take back my reply", none)
        }
        :toggle_d1_during_a_slow_save => if to_save is some(whole) and not model.owes_warning {
          laptop.set_network(:lost_reply(2))
          model.press(laptop, "Save answer", Reply.drawn(whole))
          model.toggle(laptop, "D1")
          wait(15s)
        }
      }

      if not model.has_unsaved() { model.owes_warning = false }
      expect saved_reply(ann, id) == model.saved
      if laptop.is_visible("Where is Old Town, to you?") {
        expect squares("C1 D1 J7").filter(it => laptop.is_checked(css("#square-{it.name()}")))
          == model.ticked
      }
    }
  })
}
