import ../../share/example
import ../../share/grid { square }
import ../../share/plan { Label, Landmark }

test "a spreadsheet can't run or convert the label that a meaning is around" {
  label: Label = each("=1+1", "7-11")
  var town = example.town()
  town.landmarks[square("C3")] = Landmark { label }
  rows = meanings_csv(town, [example.old_town()]).lines()
  expect rows.size > 1 and rows[1..].all(row => row.contains("\"1\",\"'{label}\","))
}
