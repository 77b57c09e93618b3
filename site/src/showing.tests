import ../../share/grid { square }
import ../../share/helpers { finding_for }

fn hearts(shown: Showing) -> List<Int?> {
  ["H6", "A1", "E1"].map(name => shown.heart_at(square(name))?.number)
}

test "a meaning goes by its number, whether it's shown alone or with its rivals" {
  // The meaning at A1 is found first, and is the smaller.
  found = finding_for("Uptown", "A1 A1 A1 A1 H6:I6 H6:I6 H6:I6 H5:H6 I6:J6 E1".words().list())
  all = Showing.of(found)
  expect all.counted.answered == 10 and all.meaning_outside_hearts() is none
  expect hearts(all) == [some(1), some(2), none]

  second = Showing.of(found, alone: 2)
  expect second.counted.answered == 4 and second.meaning_outside_hearts() == 2
  expect hearts(second) == [none, some(2), none]
}

test "a name's only meaning has the first color and no marked heart, and every answer counts" {
  shown = Showing.of(finding_for("Uptown", ["A1", "A1", "H6"]))
  expect shown.counted.answered == 3 and shown.meaning_outside_hearts() == 1
  expect hearts(shown) == [none, none, none]
}
