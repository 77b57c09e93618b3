// The results as CSV files, for whoever wants to publish or redraw them.
import csv
import ../../share/finding { Finding }
import ../../share/grid { Square }
import ../../share/meanings { Meaning, Numbered }
import ../../share/plan { Plan }
import ../../share/tally { Tally, Zone }

// It has a row for each square that anyone chose for each name.
pub fn counts_csv(town: Plan, findings: [Finding]) -> Text {
  rows = findings.flat_map(found => chosen_squares(found.name, found.overall))
  file_of([
    column("Name", rows, row => guarded(row.name)),
    column("Square", rows, row => plain(row.square.name())),
    column("Landmark", rows, row => guarded(label_at(town, row.square))),
    column("Chose it", rows, row => plain("{row.count}")),
    column("Drew the name", rows, row => plain("{row.people}")),
    column("Zone", rows, row => plain(row.zone.name)),
  ])
}

// It has a row for each square that each meaning's people chose.
pub fn meanings_csv(town: Plan, findings: [Finding]) -> Text {
  rows = findings.flat_map(found => meaning_rows(town, found))
  file_of([
    column("Name", rows, row => guarded(row.chosen.name)),
    column("Meaning", rows, row => plain("{row.number}")),
    column("Around", rows, row => copy row.around),
    column("People", rows, row => plain("{row.chosen.people}")),
    column("Square", rows, row => plain(row.chosen.square.name())),
    column("Landmark", rows, row => guarded(label_at(town, row.chosen.square))),
    column("Chose it", rows, row => plain("{row.chosen.count}")),
    column("Zone", rows, row => plain(row.chosen.zone.name)),
    column("Heart", rows, row => plain(if row.is_heart { "yes" } else { "no" })),
  ])
}

// ## Rows

// A square that `count` of `people` chose.
data Chosen { name: Text, square: Square, count: Int, people: Int, zone: Zone }

fn chosen_squares(name: Str, counted: Tally) -> List<Chosen> {
  counted.counts.map((square, count) => Chosen {
    name,
    square,
    count,
    people: counted.answered,
    zone: counted.zone(square),
  })
}

data MeaningRow { chosen: Chosen, number: Int, around: Cell, is_heart: Bool }

fn meaning_rows(town: Plan, found: Finding) -> List<MeaningRow> {
  var rows = List<MeaningRow>()
  for Numbered { number, meaning } in meanings.numbered(found.meanings) {
    around = around_cell(town, meaning)
    for chosen in chosen_squares(found.name, meaning.counted) {
      is_heart = meaning.heart.has(chosen.square)
      rows.push(MeaningRow { chosen, number, around, is_heart })
    }
  }

  rows
}

// A meaning is around a landmark's label, or else a square.
fn around_cell(town: Plan, meaning: Meaning) -> Cell {
  around = meaning.around(town)
  if town.landmarks.has(meaning.center(town)) { guarded(around) } else { plain(around) }
}

fn label_at(town: Plan, square: Square) -> Text { town.landmarks.get(square)?.label else "" }

// ## Cells

// Each cell has its own format, since "Around" has a label in some rows and a square in others.
data Cell { text: Text, format: csv.ColumnFormat }

// For what an editor typed. It gets an apostrophe if a spreadsheet would run it or change it, as it
// would =1+1 or 7-11.
fn guarded(take text: Text) -> Cell { Cell { text, format: :words } }

// For our own words, numbers and squares. Guarding would write the square E3 as 'E3.
fn plain(take text: Text) -> Cell { Cell { text, format: :general } }

fn column<Row>(heading: Str, rows: [Row], cell_of: fn(Row) -> Cell) -> List<Cell> {
  [plain(heading)] + rows.map(cell_of)
}

// Without this, Excel garbles accented letters.
const byte_order_mark = "\u{feff}"

fn file_of(columns: [List<Cell>]) -> Text {
  var writer = csv.Writer.for_people(',')
  for row in 0..columns[0].size {
    // There are no nulls, but only this call takes each cell's format.
    writer.write_row_with_nulls(
      columns.map(cells => copy cells[row].text),
      [],
      kinds: columns.map(cells => cells[row].format),
    )
  }

  byte_order_mark + writer.take_text()
}
