// Which spellings are the same name.

test "no letter of any script makes a new name by its case" {
  for code in 0..0x20000 {
    letter = Char.of(code) else continue
    for other in [unicode.upper("{letter}"), unicode.lower("{letter}")] {
      expect current_key("a{other}z") == current_key("a{letter}z")
    }
  }
}

// Each of these is a different letter, with the ways to write it.
table Letter | spellings: Str {
  i          | "i I ı İ I\u{307} i\u{307}"
  i_acute    | "í Í i\u{301} ı\u{301} İ\u{301}"
  i_hooked   | "į Į ı\u{328} İ\u{328}"
  o          | "o O"
  o_umlaut   | "ö Ö o\u{308}"
  z          | "z Z"
  z_dotted   | "ż Ż z\u{307}"
  l          | "l L"
  apostrophe | "'"
  curly      | "’"
}

data Typed { letter: Letter, way: u8 }

fn written(name: [Typed]) -> Text {
  name
    .map(it => {
      ways = it.letter.spellings.words().list()
      Text(ways[Int(it.way) % ways.size])
    })
    .join("")
}

test "two names are the same just when they have the same letters" (
  name: List<Typed>,
  last: Typed,
) {
  plain = name.map(it => Typed { letter: it.letter, way: 0 })
  for letter in Letter.all {
    first = current_key(written(name + [last]))
    second = current_key(written(plain + [Typed { letter, way: 0 }]))
    expect (first == second) == (letter == last.letter)
  }
}
