// What a survey is made of. A form shows the message that follows each `where`.

pub type Title = Text
  where not it.is_blank() and it.char_count() <= 80, "Enter a title of up to 80 characters."

pub type Introduction = Text
  where it.char_count() <= 500, "Keep the introduction to 500 characters."

pub data Heading { title: Title, introduction: Introduction = "" }

pub type Stage = draft | open(closes_at: Moment?) | closed(at: Moment)
