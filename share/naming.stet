// Which spellings are the same name, and what a new name or label may be.
import unicode

// ## The rule that saved surveys go by

// Every saved plan is tested with this as it's loaded, so it has to stay as it is. If it came to
// merge more spellings, an old plan that lists two of them would no longer load.
pub fn frozen_key(name: Str) -> Text { unicode.name_key(name).replace(" ", "") }

// ## Today's rules
// No saved type uses these, so they can change.

// Two names are the same if they have the same key, in one draft or between a copy and its
// original. It has to merge all that `frozen_key` does, or a draft would accept a name that its
// plan can't hold.
pub fn current_key(name: Str) -> Text { with_one_i(visible_part(name)) }

// Why it can't be a new name or label, if it can't. `noun` is which of those it is.
pub fn refusal(text: Str, noun: Str) -> Text? {
  if is_blank(text) { return "Enter a {noun}." }
  if has_line_break(text) { return "A {noun} can't have a line break." }
  none
}

fn is_blank(text: Str) -> Bool { visible_part(text).is_empty() }

// The frozen key without anything that a reader can't see, which pasted text often has.
fn visible_part(text: Str) -> Text {
  unicode.split_where(frozen_key(text), it => is_invisible(it)).join("")
}

fn is_invisible(character: Char) -> Bool {
  character.is_space()
    or unicode.category(character) is :control
    or unicode.is_default_ignorable(character)
    // These are drawn blank too: an empty braille cell, marks for notes and objects, and a
    // notehead.
    or character is '\u{2800}' | '\u{fff9}'..='\u{fffc}' | '\u{1d159}'
}

fn has_line_break(text: Str) -> Bool {
  text.chars.any(it => it is '\n'..='\r' | '\u{85}' | '\u{2028}' | '\u{2029}')
}

const dot_above = '\u{307}'

// Turkish pairs I with ı and İ with i, and we can't know a name's language, so all four count as i.
// In lower case, İ is an i with a dot above, which may come after another accent.
fn with_one_i(lower_case: Str) -> Text {
  var key = "", is_on_i = false
  for character in unicode.nfd(lower_case).replace("ı", "i").chars {
    if unicode.mark_category(character) is none { is_on_i = character == 'i' }
    if not (is_on_i and character == dot_above) { key.push_char(character) }
  }

  key
}
