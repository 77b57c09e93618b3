// What a survey is made of. A form shows the message that follows each `where`.

pub type Title = Text
  where not it.is_blank() and it.char_count() <= 80, "Enter a title of up to 80 characters."

pub type Introduction = Text
  where it.char_count() <= 500, "Keep the introduction to 500 characters."

pub data Heading { title: Title, introduction: Introduction = "" }

pub type Stage = draft | open(closes_at: Moment?) | closed(at: Moment)

pub fn Stage.closes_at(self) -> Moment? {
  if self is :open(time) { time } else { none }
}

pub fn Stage.takes_answers(self, now: Moment) -> Bool {
  // The rules and the code both call this, so only this claim would notice a mistake in it.
  claim result == (self is :open(none) or (self is :open(some(end)) and now < end))

  match self {
    :open(time) => time.map(it => now < it) else true
    :draft | :closed(_) => false
  }
}
