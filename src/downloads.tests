// What the two downloads hold, and that they can be matched by square.
import csv
import test_tabs { BrowserTab, css }
import server/scenarios
import ../share/example
import ../share/grid { square }
import ../share/plan { Landmark, PlaceName, Plan }
import ./helpers/editors { open_plan }
import ./helpers/residents { Closed, closed_with, Town }
import ./helpers/screens { download }
import ./main { play }

with scenarios, test_tabs

// The download's rows, with the heading first.
fn cells(closed: Closed, what: Str) -> List<List<Text>> {
  csv.rows(download(closed.overview(), what).join("\n"), ',')
}

// A column's cells, with spaces between them.
fn column(rows: [List<Text>], heading: Str) -> Text {
  at = rows[0].find(heading) else panic("there's no such column")
  rows[1..].map(row => Text(row[at])).join(" ")
}

const round_e3 = "D3:E3 E3:F3 E3:E4"

test "both downloads write column E's squares as the map names them" {
  play(() => {
    closed = closed_with(round_e3)
    expect cells(closed, "counts").map(row => row.join(",")) == [
      "Name,Square,Landmark,Chose it,Drew the name,Zone",
      "Old Town,D3,,1,3,fringe",
      "Old Town,E3,,3,3,core",
      "Old Town,F3,,1,3,fringe",
      "Old Town,E4,,1,3,fringe",
    ]
    expect column(cells(closed, "meanings"), "Square") == "D3 E3 F3 E4"
  })
}

test "a label keeps its apostrophe beside a square that has none" {
  play(() => {
    var town = example.town()
    town.landmarks[square("E3")] = Landmark { label: "=1+1" }
    town.landmarks[square("D3")] = Landmark { label: "7-11" }
    closed = closed_with(round_e3, on: town)
    for rows in [cells(closed, "counts"), cells(closed, "meanings")] {
      expect column(rows[..3], "Landmark") == "'7-11 '=1+1"
      expect column(rows[..3], "Square") == "D3 E3"
    }

    expect column(cells(closed, "meanings"), "Around") == "'=1+1 '=1+1 '=1+1 '=1+1"
  })
}

test "every square of the largest grid has one name, on the page and in both downloads" {
  play(() => {
    var town = Plan { grid: grid.largest, names: ["Old Town"] }
    town.landmarks[square("E12")] = Landmark { label: "E12" }
    closed = closed_with("A1:L12", on: town)
    letters = "A B C D E F G H I J K L".words().list()
    names = List.filled_by(144, i => Text("{letters[i % 12]}{i / 12 + 1}"))
    for rows in [cells(closed, "counts"), cells(closed, "meanings")] {
      expect rows.size == 1 + 144 and column(rows, "Square") == names.join(" ")
    }

    tab = closed.old_town(closed.editor)
    for i, name in names {
      said = tab.attribute(css(".square:nth-child({i + 1}) .shade"), "aria-label") else ""
      expect said.starts_with("{name}:") or said.starts_with("{name},")
    }
  })
}

const counts_heading = "Name,Square,Landmark,Chose it,Drew the name,Zone"
const meanings_heading = "Name,Meaning,Around,People,Square,Landmark,Chose it,Zone,Heart"

// Each file's name and every byte of it. `text()` would drop the byte order mark.
fn both_files(overview: BrowserTab) -> List<(Text, Text)> {
  for what in ["counts", "meanings"] { overview.click("Download the {what} (CSV)") }
  overview.downloads().map(file => (copy file.name, file.body.utf8_lossy()))
}

test "a name's quotes and comma are escaped, after one byte order mark, and lines end in CR LF" {
  play(() => {
    name: PlaceName = `Mill "End", West`
    town = Town(size: 1)
    id = open_plan(town.editor, Plan { ..example.town(), names: [name] })
    town.answer_and_close(id, [(name, "C3")])
    counts_row = `"Mill ""End"", West",C3,Market,1,1,core`
    meanings_row = `"Mill ""End"", West",1,Market,1,C3,Market,1,core,yes`
    expect both_files(town.editor.open_tab("/surveys/{id}")) == [
      ("Millbrook.csv", "\u{feff}{counts_heading}\r\n{counts_row}\r\n"),
      ("Millbrook meanings.csv", "\u{feff}{meanings_heading}\r\n{meanings_row}\r\n"),
    ]
  })
}

test "if nobody drew anything, each download has just its heading" {
  play(() => {
    expect both_files(closed_with("? ?").overview()) == [
      ("Millbrook.csv", "\u{feff}{counts_heading}\r\n"),
      ("Millbrook meanings.csv", "\u{feff}{meanings_heading}\r\n"),
    ]
  })
}
