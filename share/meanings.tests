import random
import ./example
import ./grid { square, squares }
import ./helpers { patches }
import ./patch { Patch }

fn found_in(answers: [Patch]) -> List<Meaning> { find(answers.map(it => Packed.of(it))) }

fn found_from(answers: Str) -> List<Meaning> { found_in(patches(answers.words().list())) }

// Each meaning by its number, with its size, its place in the example town and its heart.
fn summary(answers: Str) -> List<Text> {
  by_number(found_from(answers)).map(it => {
    heart = it.heart.keys().map(at => at.name()).join(" ")
    "{it.counted.answered} around {it.around(example.town())}: {heart}"
  })
}

expect summary("").is_empty()

test "one stray answer is no rival" {
  answers = "C2:E4 B2:D4 C2:D5 B3:E4 C1:E3 C3:D4 J7"
  expect summary(answers) == ["6 around Market: C2 D2 C3 D3 C4 D4"]
  expect number_for(found_from(answers), squares("J7")) is none
}

test "one answer that covers the map doesn't join two meanings" {
  answers = "A6:B7 A5:C6 B6:C7 H5:I6 H6:J7 G6:H7 A1:J7"
  expect summary(answers) == ["4 around High School: A6 B6 C6 B7", "3 around Old Mill: H6 I6 H7"]
  expect number_for(found_from(answers), squares("A1:J7")) == 1
}

test "a rival needs two people, and a tenth of those who drew the name" {
  expect summary("C3 ".repeat(18) + "J7 J7") == ["18 around Market: C3", "2 around J7: J7"]
  expect summary("C3 ".repeat(19) + "J7 J7") == ["19 around Market: C3"]
  expect summary("J7 C3") == ["1 around Market: C3"]
}

test "the tenth is of all who drew the name, and only those at the start count toward it" {
  mill = "H6:I6 H6:I6 H5:H6 I6:J6"  // Three include the start, and all four the heart.
  expect summary("C3 ".repeat(26) + mill).size == 2
  expect summary("C3 ".repeat(27) + mill).size == 1
}

test "a heart leaves out what just half chose, and isn't its meaning's core" {
  answers = "B3:E3 B3:E3 B3:E3 B3:D3 C3 C3 D3:D4 D3:D4 E3:E4 E3:E4"
  expect summary(answers) == ["8 around Market: B3 C3 D3", "2 around E3: E3 E4"]
  first = found_from(answers)[0]
  expect first.start == square("C3") and Set.of(first.counted.core()) == squares("C3:D3")
  expect first.counted.count(square("B3")) == 4
}

test "the largest meaning is number 1, even if it was found second" {
  answers = "A1 A1 A1 A1 H6:I6 H6:I6 H6:I6 H5:H6 I6:J6 E1"
  expect found_from(answers)[0].start == square("A1")
  expect summary(answers) == ["5 around Old Mill: H6 I6", "4 around The Green: A1"]
  expect ["A1", "I6:J6", "E1"].map(it => number_for(found_from(answers), squares(it)))
    == [some(2), some(1), none]
}

test "an answer in two hearts belongs to the one found first, and not to the lower number" {
  answers = "A1 A1 A1 A1 A1:H6 H6:I6 H6:I6 H6:I6 H5:H6 I6:J6 I6:I7"
  expect summary(answers) == ["6 around Old Mill: H6 I6", "5 around The Green: A1"]
  expect number_for(found_from(answers), squares("A1:H6")) == 2
}

test "a meaning is around the landmark that most of it chose, and ties go in reading order" {
  expect summary("C2:D4 C2:D4 D4")[0].starts_with("3 around Town Hall:")
  expect summary("C2:D4 C2:D4")[0].starts_with("2 around St. Anne's:")
  expect summary("I6:J7 I6:J7 I6:J7 I2:I6")[0].starts_with("4 around I6:")
}

// ## A plain model
// It follows the words of the rule, and shares no code with `find`.

type Corner = Int where 0 <= it <= 4
type Reach = Int where 0 <= it <= 2
type Copies = Int where 1 <= it <= 6
data Block { top: Corner, left: Corner, down: Reach, right: Reach, copies: Copies }
type Blocks = List<Block> where it.size <= 12

fn answers_in(blocks: [Block]) -> List<Patch> {
  blocks.flat_map(it => {
    drawn = grid.rectangle(
      Square { column: it.left, row: it.top },
      Square { column: it.left + it.right, row: it.top + it.down },
    )
    List.filled(it.copies, Patch.of(drawn) else panic("a rectangle is one patch"))
  })
}

// `people` are positions in the list of answers.
data Modeled { start: Square, heart: List<Square>, people: List<Int> }

fn modeled(answers: [Patch]) -> List<Modeled> {
  in_reading_order =
    List.filled_by(49, i => Square.at(i % 7, i / 7) else panic("that's on the map"))
  var left = List.filled_by(answers.size, i => i), listed = List<Modeled>()
  for round in 0..answers.size {
    var start = in_reading_order[0], starters = List<Int>()
    for at in in_reading_order {
      choosers = left.filter(i => answers[i].has(at))
      if choosers.size > starters.size { (start, starters) = (at, choosers) }
    }

    if round > 0 and (starters.size < 2 or starters.size < answers.size.ceil_div(10)) { break }
    heart = in_reading_order.filter(at => {
      starters.count(i => answers[i].has(at)) > starters.count(i => not answers[i].has(at))
    })

    people = left.filter(i => heart.any(at => answers[i].has(at)))
    left.retain(i => not people.has(i))
    listed.insert(listed.count(it => it.people.size >= people.size), Modeled {
      start,
      heart,
      people,
    })
  }

  listed
}

test "the meanings, their numbers and whose they are match a plain model" (blocks: Blocks) {
  answers = answers_in(blocks)
  (found, wanted) = (found_in(answers), modeled(answers))
  expect found.size == wanted.size
  for i, meaning in by_number(found) {
    expect meaning.start == wanted[i].start and meaning.heart.keys() == wanted[i].heart
    expect meaning.counted.answered == wanted[i].people.size
    for at in grid.largest.squares() {
      expect meaning.counted.count(at) == wanted[i].people.count(who => answers[who].has(at))
    }
  }

  for who, answer in answers {
    expect number_for(found, answer) == wanted.find_where(it => it.people.has(who)).map(i => i + 1)
  }
}

// `==` ignores the order of a Map or a Set, which anyone who is sent a meaning can see.
fn as_sent(answers: [Patch]) -> List<(Meaning, List<Square>, List<Square>)> {
  found_in(answers).map(it => (copy it, it.heart.keys(), it.counted.counts.keys()))
}

test "the order of the answers, and of their squares, leaves no trace" (blocks: Blocks, seed: u32) {
  answers = answers_in(blocks)
  var shuffled = answers.filter_map(it => Patch.of(Set.of(it.keys().reversed())))
  var rng = random.new(seed)
  rng.shuffle(edit shuffled)
  expect as_sent(shuffled) == as_sent(answers)
}
