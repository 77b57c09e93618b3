import ./helpers { finding_for }

test "answers can overlap in a chain and still have no core, or have rival meanings" {
  expect finding_for("Uptown", ["A1:B1", "A1:A2", "B1:C1", "A2:A3"]).verdict() is :no_core
  expect finding_for("Uptown", ["A1:B1", "B1:C1", "C1:D1", "D1:E1"]).verdict() is :rivals
}

test "a core doesn't hide a rival meaning" {
  expect finding_for("Uptown", ["A1", "A1", "A1"]).verdict() is :agreed
  expect finding_for("Uptown", ["A1", "A1", "A1", "B1"]).verdict() is :agreed
  expect finding_for("Uptown", ["A1", "A1", "A1", "B1", "B1"]).verdict() is :rivals
}

test "people who don't know a name, or skipped it, make no group and don't count toward the half" {
  expect finding_for("Uptown", ["?", ""]).verdict() is :unanswered

  found = finding_for("Uptown", ["?", "A1", "", "?"])
  expect found.verdict() is :agreed and found.unknown == 2 and found.groups == [found.overall]
}
