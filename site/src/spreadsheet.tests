import ../../share/example
import ../../share/grid { square }
import ../../share/helpers { finding_for }
import ../../share/plan { Label, Landmark, PlaceName }

test "a spreadsheet can't run or convert the label that a meaning is around" {
  label: Label = each("=1+1", "7-11")
  var town = example.town()
  town.landmarks[square("C3")] = Landmark { label }
  rows = meanings_csv(town, [example.old_town()]).lines()
  expect rows.size > 1 and rows[1..].all(row => row.contains("\"1\",\"'{label}\","))
}

// A name or a label, and how a download has to write it.
table Words | typed: Str | written: Str {
  word      | "Mill"     | "Mill"
  equals    | "=1+1"     | "'=1+1"
  at_sign   | "@SUM(1)"  | "'@SUM(1)"
  plus      | "+A1*2"    | "'+A1*2"
  minus     | "-A1*2"    | "'-A1*2"
  date      | "7-11"     | "'7-11"
  zeros     | "007"      | "'007"
  exponent  | "E3"       | "'E3"
}

test "on any square, only a name or a label is ever guarded, and it always is if it needs to be" {
  for at in grid.largest.squares() {
    for words in Words.all {
      name = PlaceName.of(words.typed) else panic("that's short enough")
      var town = Plan { grid: grid.largest }
      found = [finding_for(name, [at.name()])]
      (guarded, plain) = (words.written, at.name())
      expect first_row(counts_csv(town, found))[..3] == [guarded, plain, ""]
      expect first_row(meanings_csv(town, found))[..6] == [guarded, "1", plain, "1", plain, ""]

      town.landmarks[at] = Landmark { label: Label.of(name) else panic("that's short enough") }
      expect first_row(counts_csv(town, found))[..3] == [guarded, plain, guarded]
      expect first_row(meanings_csv(town, found))[..6]
        == [guarded, "1", guarded, "1", plain, guarded]
    }
  }
}

fn first_row(file: Str) -> List<Text> { csv.rows(file.lines()[1], ',')[0] }
