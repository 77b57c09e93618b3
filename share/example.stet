// A made-up town, which an editor can start from to try the app.
import ./finding { Counter, Finding }
import ./grid { Grid, Square, square, squares }
import ./patch { Patch }
import ./plan { Ground, Landmark, Plan }
import ./sheet { Sheet }

pub fn town() -> Plan {
  Plan {
    grid: Grid { columns: 10, rows: 7 },
    ground: ground(),
    landmarks: landmarks(),
    names: ["Old Town", "The Flats", "Riverside"],
  }
}

fn ground() -> Map<Square, Ground> {
  var painted = Map<Square, Ground>()
  for at in squares("G1:G3 F3:F5 E5:E7") { painted[at] = :water }
  for at in squares("A1:B2 I4:J4") { painted[at] = :park }
  painted
}

fn landmarks() -> Map<Square, Landmark> {
  var placed = Map<Square, Landmark>()
  placed[square("A1")] = Landmark { label: "The Green", symbol: :trees }
  placed[square("D2")] = Landmark { label: "St. Anne's", symbol: :worship }
  placed[square("I2")] = Landmark { label: "Station", symbol: :station }
  placed[square("C3")] = Landmark { label: "Market", symbol: :shop }
  placed[square("D4")] = Landmark { label: "Town Hall", symbol: :civic }
  placed[square("B6")] = Landmark { label: "High School", symbol: :school }
  placed[square("H6")] = Landmark { label: "Old Mill", symbol: :works }
  placed
}

// A made-up result, which shows a visitor what the app does. It's never saved.
pub fn old_town() -> Finding {
  answers = "C2:E4 B2:D4 C2:D5 B3:E4 C1:E3 C3:D4 B2:E5 C2:F3 A3:D5"
  var counter = Counter("Old Town")
  for names in answers.words() {
    var filled = Sheet {}
    filled.replies[counter.name] =
      :drawn(Patch.of(squares(names)) else panic("a rectangle is one patch"))
    counter.add(filled)
  }

  counter.finding()
}
