import ./tally { patches }

fn uptown_in(sheets: [Sheet]) -> Finding {
  var counter = Counter("Uptown")
  for filled in sheets { counter.add(filled) }
  counter.finding()
}

fn verdict_on(answers: [Str]) -> Verdict {
  sheets = patches(answers).map(drawn => {
    var filled = Sheet {}
    filled.replies["Uptown"] = :drawn(drawn)
    filled
  })

  uptown_in(sheets).verdict()
}

test "answers can overlap in a chain and still have no core, or have rival meanings" {
  expect verdict_on(["A1:B1", "A1:A2", "B1:C1", "A2:A3"]) is :no_core
  expect verdict_on(["A1:B1", "B1:C1", "C1:D1", "D1:E1"]) is :rivals
}

test "a core doesn't hide a rival meaning" {
  expect verdict_on(["A1", "A1", "A1"]) is :agreed
  expect verdict_on(["A1", "A1", "A1", "B1"]) is :agreed
  expect verdict_on(["A1", "A1", "A1", "B1", "B1"]) is :rivals
}

test "people who don't know a name, or skipped it, make no group and don't count toward the half" {
  var unsure = Sheet {}, sure = Sheet {}
  unsure.replies["Uptown"] = :unknown
  sure.replies["Uptown"] = :drawn(patches(["A1"])[0])
  expect uptown_in([unsure, Sheet {}]).verdict() is :unanswered

  found = uptown_in([unsure, sure, Sheet {}, unsure])
  expect found.verdict() is :agreed and found.unknown == 2 and found.groups == [found.overall]
}
