// The results as a CSV file, for whoever wants to publish or redraw them.
import csv
import ../../share/finding { Finding }
import ../../share/plan { Plan }

// It has a row for each square that anyone chose for each name.
pub fn as_csv(town: Plan, findings: [Finding]) -> Text {
  var writer = csv.Writer.for_people(',', [:words, :words, :words])
  writer.write_row(["Name", "Square", "Landmark", "Chose it", "Drew the name", "Zone"])
  for found in findings {
    for square, count in found.overall.counts {
      cells: List<Text> = [
        found.name,
        square.name(),
        town.landmarks.get(square)?.label else "",
        "{count}",
        "{found.overall.answered}",
        found.overall.zone(square).name,
      ]
      writer.write_row(cells)
    }
  }

  // Without a byte-order mark, Excel garbles accented letters.
  "\u{feff}{writer.take_text()}"
}
