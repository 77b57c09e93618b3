// Finds a name's meanings among its answers, by the rule in README.md.
import ./grid { Square }
import ./packed { Packed }
import ./plan { Plan }
import ./tally { Tally }

// `counted` has just the answers that belong to this meaning.
pub data Meaning { start: Square, heart: Set<Square>, counted: Tally }

// The meanings in the order found, which decides where an answer that's in two hearts belongs.
pub fn find(answers: [Packed]) -> List<Meaning> {
  var found = List<Meaning>(), left = answers.list()
  while most_chosen(tally_of(left)) is some(start) {
    at_start = left.filter(it => it.has(start))
    is_enough = at_start.size >= 2 and 10 * at_start.size >= answers.size
    if not found.is_empty() and not is_enough { break }

    heart = Set.of(tally_of(at_start).core())
    own = left.filter(it => reaches(it, heart))
    left.retain(it => not reaches(it, heart))
    found.push(Meaning { start, heart, counted: tally_of(own) })
  }

  found
}

fn tally_of(answers: [Packed]) -> Tally {
  Tally.of(answers.size, square => answers.count(it => it.has(square)))
}

fn most_chosen(counted: Tally) -> Square? {
  copy counted.counts.keys().min_by(it => rank(counted, it))
}

// The square that most people chose comes first, and ties go in reading order.
fn rank(counted: Tally, square: Square) -> (Int, Int, Int) {
  (-Int(counted.count(square)), square.row, square.column)
}

fn reaches(answer: Packed, heart: Set<Square>) -> Bool { heart.any(square => answer.has(square)) }

// Meaning 1 comes first. That's the largest, and ties stay in the order found.
pub fn by_number(found: [Meaning]) -> List<Meaning> {
  found.sorted_by(it => -Int(it.counted.answered))
}

// The number of the meaning that an answer belongs to, if any.
pub fn number_for(found: [Meaning], answer: Set<Square>) -> Int? {
  own = try found.first_where(it => it.heart.has_any(answer))
  (try by_number(found).find_where(it => it.start == own.start)) + 1
}

// The landmark in its heart that most of its people chose, or else its start.
pub fn Meaning.center(self, town: Plan) -> Square {
  @heart.keys().filter(it => town.landmarks.has(it)).min_by(it => rank(@counted, it)) else @start
}

// What it's said to be around, such as "Old Mill" or "E3".
pub fn Meaning.around(self, town: Plan) -> Text {
  center = @center(town)
  town.landmarks.get(center)?.label else center.name()
}
