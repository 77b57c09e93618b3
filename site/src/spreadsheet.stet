// The results as CSV files, for whoever wants to publish or redraw them.
import csv
import ../../share/finding { Finding }
import ../../share/meanings { Meaning }
import ../../share/plan { Plan }

// Without this, Excel garbles accented letters.
const byte_order_mark = "\u{feff}"

// :words keeps a name or a label such as 7-11 from becoming a date, but would write E3 as 'E3.
const square_format = csv.ColumnFormat.general

// It has a row for each square that anyone chose for each name.
pub fn counts_csv(town: Plan, findings: [Finding]) -> Text {
  var writer = csv.Writer.for_people(',', [:words, square_format, :words])
  writer.write_row(["Name", "Square", "Landmark", "Chose it", "Drew the name", "Zone"])
  for found in findings {
    for square, count in found.overall.counts {
      cells: List<Text> = [
        found.name,
        square.name(),
        town.landmarks.get(square)?.label else "",
        "{count}",
        "{found.overall.answered}",
        found.overall.zone(square).name,
      ]
      writer.write_row(cells)
    }
  }

  byte_order_mark + writer.take_text()
}

// It has a row for each square that each meaning's people chose.
pub fn meanings_csv(town: Plan, findings: [Finding]) -> Text {
  var text = byte_order_mark + "Name,Meaning,Around,People,Square,Landmark,Chose it,Zone,Heart\r\n"
  for found in findings {
    for index, meaning in meanings.by_number(found.meanings) {
      text += meaning_rows(town, found.name, index + 1, meaning)
    }
  }

  text
}

fn meaning_rows(town: Plan, name: Str, number: Int, meaning: Meaning) -> Text {
  around: csv.ColumnFormat = if town.landmarks.has(meaning.center(town)) {
    :words
  } else {
    square_format
  }

  var writer =
    csv.Writer.for_people(',', [:words, :general, around, :general, square_format, :words])
  for square, count in meaning.counted.counts {
    cells: List<Text> = [
      name,
      "{number}",
      meaning.around(town),
      "{meaning.counted.answered}",
      square.name(),
      town.landmarks.get(square)?.label else "",
      "{count}",
      meaning.counted.zone(square).name,
      if meaning.heart.has(square) { "yes" } else { "no" },
    ]
    writer.write_row(cells)
  }

  writer.take_text()
}
