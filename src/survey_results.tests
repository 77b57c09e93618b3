// Reads the results back from the page, and compares them with answers worked out by hand.
import test_tabs { BrowserTab, css }
import server/scenarios { becomes_true, wait }
import ../share/example
import ../share/helpers { drawn }
import ../share/plan { PlaceName, Plan }
import ./account { joined, signed_in }
import ./helpers/editors { close_now, open_example, open_plan }
import ./helpers/residents { answer, closed_with, Town }
import ./helpers/screens { core, lined_sides, turn_to }
import ./main { play }

with scenarios, test_tabs

// In Old Town, C3 has four of four, D3 has three, D4 has exactly half and B3 has one. The Flats has
// two groups, and nobody draws Riverside.
fn ann_at_the_results() -> BrowserTab {
  editor = signed_in("admin")
  id = open_example(editor)
  residents = ["ann", "bo", "cy", "di"].map(name => joined(name))
  for i, old_town in ["B3:C3", "C3:D3", "C3 D3 D4", "D4 D3 C3"] {
    answer(residents[i], id, drawn(old_town))
  }

  for i, flats in ["A7:B7", "H6:I6", "H5:H6"] {
    answer(residents[i], id, drawn(flats), "The Flats")
  }

  answer(editor, id, :unknown)
  close_now(editor, id)
  residents[0].open_tab("/surveys/{id}")
}

test "the overview sums up each name, and leads to its diagram" {
  play(() => {
    tab = ann_at_the_results()
    expect tab.texts(css(".survey-status small"))[0].starts_with("5 participants · Mar 1, 2027")
    expect tab.texts(css(".cards .badge")) == ["Agreed core", "Agreed core", "No answers"]
    expect tab.texts(css("tbody tr > *")).join(" ")
      == "Old Town 4 1 2 2 1 1 The Flats 3 0 1 4 1 2 Riverside 0 0 0 0 0 0"
    expect tab.count(css(".shade[data-zone=core]")) == 3 and tab.count(css(".shade")) == 9
    tab.click(css("h3 a", text: "The Flats"))
    expect tab.texts(css("h2")) == ["The Flats"]
  })
}

test "the spreadsheet has each square's count" {
  play(() => {
    tab = ann_at_the_results()
    tab.click("Download the counts (CSV)")
    expect tab.downloads()[0].text().lines()[1..5] == [
      "Old Town,B3,,1,4,fringe",
      "Old Town,C3,Market,4,4,core",
      "Old Town,D3,,3,4,core",
      "Old Town,D4,Town Hall,2,4,fringe",
    ]
  })
}

test "the meanings' spreadsheet goes by name as listed" {
  play(() => {
    tab = ann_at_the_results()
    tab.click("Download the meanings (CSV)")
    expect tab.downloads()[0].name == "Millbrook meanings.csv"
    expect tab.downloads()[0].text().lines()[4..] == [
      "Old Town,1,Market,4,D4,Town Hall,2,fringe,no",
      "The Flats,1,Old Mill,2,H5,,1,fringe,no",
      "The Flats,1,Old Mill,2,H6,Old Mill,2,core,yes",
      "The Flats,1,Old Mill,2,I6,,1,fringe,no",
    ]
  })
}

test "the diagram shows each square's count, and exactly half is fringe" {
  play(() => {
    tab = ann_at_the_results()
    turn_to(tab, "Old Town")
    expect tab.texts(css(".turnout")) == ["4 people drew it, and 1 didn't know the name."]
    expect tab.texts(css(".shade[data-zone=core]")) == ["4", "3"]
    expect tab.texts(css(".shade[data-zone=fringe]")) == ["1", "2"]
    expect tab.attribute(css("[data-square=D4] .shade"), "aria-label")
      == "D4, Town Hall: 2 of 4, fringe"
    expect tab.count(css("[data-square=D3] .shade[style*='75%']")) == 1
    expect tab.texts(css(".legend dd")) == [
      "2 squares, chosen by more than half: at least 3 of 4.",
      "2 squares, chosen by half or fewer.",
    ]
    expect tab.texts(css("aside li p, aside li .badge"))
      == ["Market", "4 of 4", "Town Hall", "2 of 4"]
    expect tab.count(css(".rivals, .groups")) == 0
  })
}

test "a line goes round the core, and another round the reader's own answer" {
  play(() => {
    tab = ann_at_the_results()
    turn_to(tab, "Old Town")
    expect ["B3", "C3", "D3", "D4"].map(it => lined_sides(tab, it, ".outline"))
      == ["", "north south west", "north east south", ""]
    tab.click("Outline my answer")
    expect ["B3", "C3", "D3"].map(it => lined_sides(tab, it, "[data-line=own_answer]"))
      == ["north south west", "north east south", ""]
  })
}

test "groups that don't overlap bring a warning, and none is offered alone" {
  play(() => {
    tab = ann_at_the_results()
    turn_to(tab, "The Flats")
    tab.reload()
    expect tab.texts(css(".alert"))
      == ["The answers fall into 2 groups that don't overlap, of 2 people and 1."]
    expect tab.count(css(".meanings button")) == 0

    turn_to(tab, "Riverside")
    expect tab.texts(css(".turnout")) == ["0 people drew it."] and tab.count(css(".shade")) == 0
  })
}

test "a page that's left open shows the results when the closing time comes" {
  play(() => {
    (id, ann) = (open_example(signed_in("admin"), Clock.now() + 2m), joined("ann"))
    answer(ann, id, drawn("A1"))
    tab = ann.open_tab("/surveys/{id}")
    expect tab.is_visible("Save answer")
    wait(2m)
    expect becomes_true(5s, () => tab.count(css(".shade")) == 1)
    expect not tab.is_visible("Save answer")
  })
}

test "a name that nobody knew has its map, and nothing beside it" {
  play(() => {
    closed = closed_with("? ?")
    tab = closed.old_town(closed.residents[0])
    expect tab.texts(css(".turnout")) == ["0 people drew it, and 2 didn't know the name."]
    expect tab.count(css("figure .square")) == 70
    expect tab.count(css(".legend, [role=switch], [aria-label='Landmarks that were included']"))
      == 0
  })
}

test "the landmarks go by how many chose them, and the legend says when nothing is disputed" {
  play(() => {
    closed = closed_with("C2:D4 C2:D4 D4")
    tab = closed.old_town(closed.editor)
    expect tab.texts(css(".legend dd"))
      == ["6 squares, chosen by more than half: at least 2 of 3.", "No square is disputed."]
    expect tab.texts(css("aside li p, aside li .badge"))
      == ["Town Hall", "3 of 3", "St. Anne's", "2 of 3", "Market", "2 of 3"]
  })
}

test "the figures can be sorted, and the cards keep their order" {
  play(() => {
    town = Town(size: 4)
    id = open_example(town.editor)
    town.answer_and_close(id, [
      ("Old Town", "C3 C3 C3"),
      ("The Flats", "A7"),
      ("Riverside", "G3 G3 G3 G3"),
    ])
    tab = town.editor.open_tab("/surveys/{id}")
    listed: List<Text> = ["Old Town", "The Flats", "Riverside"]
    for presses, wanted in [
      listed,
      ["The Flats", "Old Town", "Riverside"],
      ["Riverside", "Old Town", "The Flats"],
    ] {
      if presses > 0 { tab.click("Drew it") }
      expect tab.texts(css("tbody tr > :first-child")) == wanted
      expect tab.texts(css(".cards h3")) == listed
    }
  })
}

test "a name with signs in it has an address, and a name that isn't listed gets the overview" {
  play(() => {
    name: PlaceName = "R&D #1 + 50%"
    town = Town(size: 1)
    id = open_plan(town.editor, Plan { ..example.town(), names: ["Old Town", name] })
    town.answer_and_close(id, [(name, "C3")])
    tab = town.editor.open_tab("/surveys/{id}")
    tab.click(css("h3 a", text: name))
    for shown in [tab, town.editor.open_tab(tab.address())] {
      expect shown.texts(css("[role=tab][aria-selected=true], h2")) == [name, name]
      expect core(shown) == "C3"
    }

    tab.visit("/surveys/{id}?name=Nowhere")
    expect tab.texts(css("[role=tab][aria-selected=true]")) == ["Overview"]
    expect tab.texts(css(".cards h3")) == ["Old Town", name]
  })
}
