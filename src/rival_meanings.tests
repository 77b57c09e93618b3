// Reads a name's meanings back from the page, for answers that were worked out by hand.
import test_tabs { BrowserTab, css }
import server/scenarios { TestClient, kill, start }
import ../share/helpers { drawn }
import ./account { joined, signed_in }
import ./helpers/editors { close_now, open_example }
import ./helpers/residents { answer, closed_with }
import ./helpers/screens { core, download, heart, is_inside, lined_sides, squares_with }
import ./main { play }
import ./results

with scenarios, test_tabs

fn badge(overview: BrowserTab) -> Text { overview.texts(css(".cards .badge"))[0] }

// The last two figures in a row of the table, which are its meanings and its groups.
fn figures(overview: BrowserTab, row: Int = 1) -> List<Text> {
  overview.texts(css("tbody tr:nth-child({row}) > :nth-last-child(-n + 2)"))
}

fn buttons(tab: BrowserTab) -> List<Text> { tab.texts(css(".meanings button .words")) }

fn said_of(tab: BrowserTab, name: Str) -> Text? {
  tab.attribute(css("[data-square={name}] .shade"), "aria-label")
}

fn warning(sizes: Str, groups: Int = 2) -> List<Text> {
  ["The answers fall into {groups} groups that don't overlap, of {sizes}."]
}

const one_stray = "C2:E4 B2:D4 C2:D5 B3:E4 C1:E3 C3:D4 J7"
const school_and_mill = "A6:B7 A5:C6 B6:C7 H5:I6 H6:J7 G6:H7 A1:J7"
const heart_beyond_core = "B3:E3 B3:E3 B3:E3 B3:D3 C3 C3 D3:D4 D3:D4 E3:E4 E3:E4"
const green_and_mill = "A1 A1 A1 A1 H6:I6 H6:I6 H6:I6 H5:H6 I6:J6 E1"

test "one stray answer brings the warning of groups, but no rival meaning" {
  play(() => {
    closed = closed_with(one_stray)
    overview = closed.overview()
    expect overview.texts(css(".cards .badge")) == ["Agreed core", "No answers", "No answers"]
    expect overview.texts(css("thead th"))[5..] == ["Meanings", "Groups"]
    expect figures(overview) == ["1", "2"] and figures(overview, row: 2) == ["0", "0"]

    tab = closed.old_town(closed.residents[6])
    expect core(tab) == "C2 D2 C3 D3 C4 D4" and said_of(tab, "J7") == "J7: 1 of 7, fringe"
    expect tab.texts(css(".alert")) == warning("6 people and 1")
    expect tab.count(css(".meanings, .belonging")) == 0
  })
}

test "an answer that covers the map doesn't hide rival meanings, and each can be seen alone" {
  play(() => {
    closed = closed_with(school_and_mill)
    overview = closed.overview()
    expect badge(overview) == "Rival meanings" and figures(overview) == ["2", "1"]

    tab = closed.old_town(closed.residents[6])
    expect tab.has_text(css(".rivals"), "Rival meanings.") and tab.count(css(".groups")) == 0
    expect tab.has_text(css(".rivals"), "Each has a heart")
    expect buttons(tab) == ["4 people, around High School", "3 people, around Old Mill"]
    expect tab.texts(css(".meanings .meaning-number")) == ["1", "2"]
    expect tab.texts(css(".belonging")) == ["Your answer belongs to meaning 1."]
    expect core(tab) == "B6 H6"
    expect tab.texts(css(".shade[data-zone=core]")) == ["4", "4"]

    tab.click("Meaning 2: 3 people, around Old Mill")
    expect squares_with(tab, ".shade") == "H5 I5 G6 H6 I6 J6 G7 H7 I7 J7"
    expect tab.texts(css(".shade")).join(" ") == "1 1 1 3 2 1 1 2 1 1"
    expect core(tab) == "H6 I6 H7"
    expect ["H6", "B6"].map(it => lined_sides(tab, it, ".outline")) == ["north west", ""]
    expect tab.is_visible("Core for this meaning alone")
    expect tab.texts(css(".legend dd")) == [
      "3 squares, chosen by more than half: at least 2 of 3.",
      "7 squares, chosen by half or fewer.",
      "The squares that a meaning centers on have a rim in its color.",
    ]
    expect tab.texts(css("aside li p, aside li .badge")) == ["Old Mill", "3 of 3"]

    tab.click("Meaning 2: 3 people, around Old Mill")
    expect core(tab) == "B6 H6" and tab.count(css(".shade")) == 70
  })
}

test "a rival needs two people and a tenth of those who drew, but the warning doesn't" {
  set_time_limit(5m)
  (at_market, at_corner, wanted, sizes) = each(
    (18, 2, "Rival meanings", "18 people and 2"),
    (19, 2, "Agreed core", "19 people and 2"),
    (1, 1, "No agreed core", "1 person and 1"),
  )
  play(() => {
    closed = closed_with("C3 ".repeat(at_market) + "J7 ".repeat(at_corner) + "? ? ? ? ?")
    (overview, tab) = (closed.overview(), closed.old_town(closed.editor))
    expect badge(overview) == wanted and tab.texts(css(".groups")) == warning(sizes)
    if at_market == 18 {
      expect buttons(tab) == ["18 people, around Market", "2 people, around J7"]
    } else {
      expect buttons(tab).is_empty() and figures(overview) == ["1", "2"]
    }
  })
}

test "a meaning's own core can be smaller than its heart" {
  play(() => {
    closed = closed_with(heart_beyond_core)
    tab = closed.old_town(closed.editor)
    expect buttons(tab) == ["8 people, around Market", "2 people, around E3"]
    expect core(tab) == "C3 D3" and tab.count(css(".groups")) == 0
    expect heart(tab, 1) == "B3 C3 D3" and heart(tab, 2) == "E3 E4"
    tab.click("Meaning 1: 8 people, around Market")
    expect core(tab) == "C3 D3" and said_of(tab, "B3") == "B3: 4 of 8, fringe, heart of meaning 1"
  })
}

test "whoever drew the name is told which meaning is theirs, or that none is" {
  play(() => {
    closed = closed_with(green_and_mill)
    tab = closed.old_town(closed.editor)
    expect buttons(tab) == ["5 people, around Old Mill", "4 people, around The Green"]
    expect tab.texts(css(".belonging")) == ["1 answer belongs to no meaning."]
    expect core(tab) == "" and tab.texts(css(".groups")) == warning("5 people, 4 and 1", groups: 3)
    expect [0, 8, 9].map(who => closed.old_town(closed.residents[who]).texts(css(".belonging"))[1])
      == [
        "Your answer belongs to meaning 2.",
        "Your answer belongs to meaning 1.",
        "Your answer is in none of these meanings.",
      ]
  })
}

test "the reader's answer stays outlined, and is still placed, while another meaning is shown alone" {
  play(() => {
    closed = closed_with("H6:I6 H6:I6 C3:D3 C3:D3")
    tab = closed.old_town(closed.residents[0])
    expect buttons(tab) == ["2 people, around Market", "2 people, around Old Mill"]
    tab.click("Outline my answer")
    tab.click("Meaning 1: 2 people, around Market")
    expect squares_with(tab, ".shade") == "C3 D3"
    for (line, west, east) in [
      ("[data-line=core]", "C3", "D3"), ("[data-line=own_answer]", "H6", "I6"),
    ] {
      expect squares_with(tab, line) == "{west} {east}"
      expect [west, east].map(it => lined_sides(tab, it, line))
        == ["north south west", "north east south"]
    }

    expect tab.texts(css(".belonging")) == ["Your answer belongs to meaning 2."]
  })
}

test "a meaning isn't named after a landmark that only one of its four chose" {
  play(() => {
    closed = closed_with("I6:J7 I6:J7 I6:J7 I2:I6 A7 A7")
    expect buttons(closed.old_town(closed.editor)) == ["4 people, around I6", "2 people, around A7"]
  })
}

test "the diagram and the card mark each heart in its color, and the diagram numbers it" {
  play(() => {
    closed = closed_with(school_and_mill)
    (overview, tab) = (closed.overview(), closed.old_town(closed.editor))
    for shown in [overview, tab] {
      expect heart(shown, 1) == "A6 B6 C6 B7" and heart(shown, 2) == "H6 I6 H7"
      expect shown.count(css(".shade:not([data-meaning])")) == 70 - 7 and core(shown) == "B6 H6"
    }

    expect overview.count(css(".pin")) == 0
    expect squares_with(tab, ".pin") == "B6 H6" and tab.texts(css(".pin")) == ["1", "2"]

    tab.click("Meaning 1: 4 people, around High School")
    expect tab.count(css(".shade[data-meaning='1']")) == 70 and tab.texts(css(".pin")) == ["1"]
    expect squares_with(tab, ".heart") == "A6 B6 C6 B7"
  })
}

test "a heart's color and number go by its size, and not by when it was found" {
  play(() => {
    closed = closed_with(green_and_mill)
    tab = closed.old_town(closed.editor)
    expect heart(tab, 1) == "H6 I6" and heart(tab, 2) == "A1"
    expect squares_with(tab, ".pin") == "A1 H6" and tab.texts(css(".pin")) == ["2", "1"]
  })
}

test "a name with one meaning has one color, even if it has two groups" {
  play(() => {
    closed = closed_with(one_stray)
    for shown in [closed.overview(), closed.old_town(closed.editor)] {
      expect shown.count(css(".shade[data-meaning='1']")) == shown.count(css(".shade"))
      expect shown.count(css(".heart, .pin")) == 0
    }
  })
}

test "ten meanings fit a phone, and each heart has its number" {
  set_time_limit(5m)
  play(() => {
    row = "A1 B1 C1 D1 E1 F1 G1 H1 I1 J1"
    closed = closed_with("{row} {row}")
    phone = closed.old_town(closed.editor)
    phone.resize(360, 800)
    places = ["The Green"] + row.words().list()[1..]
    expect buttons(phone) == places.map(it => Text("2 people, around {it}"))
    expect not phone.overflows_horizontally(css("html"))
    expect not phone.overflows_horizontally(css(".meanings, .meanings button"))

    for i, name in row.words().list() {
      button: Text = ".meanings button:nth-child({i + 1})"
      area = phone.bounding_box(css(button))
      expect is_inside(area, phone.bounding_box(css(".board")))
      expect is_inside(phone.bounding_box(css("{button} .words")), area)
      expect phone.texts(css("[data-square={name}] .pin")) == ["{i + 1}"]
      expect is_inside(
        phone.bounding_box(css("[data-square={name}] .pin")),
        phone.bounding_box(css(".squares")),
      )
      expect heart(phone, i + 1) == name
    }
  })
}

test "the second download has each meaning's squares, and the first still has everyone's" {
  play(() => {
    closed = closed_with(green_and_mill)
    expect download(closed.overview(), "meanings") == [
      "Name,Meaning,Around,People,Square,Landmark,Chose it,Zone,Heart",
      "Old Town,1,Old Mill,5,H5,,1,fringe,no",
      "Old Town,1,Old Mill,5,H6,Old Mill,4,core,yes",
      "Old Town,1,Old Mill,5,I6,,4,core,yes",
      "Old Town,1,Old Mill,5,J6,,1,fringe,no",
      "Old Town,2,The Green,4,A1,The Green,4,core,yes",
    ]
    expect download(closed.overview(), "counts") == [
      "Name,Square,Landmark,Chose it,Drew the name,Zone",
      "Old Town,A1,The Green,4,10,fringe",
      "Old Town,E1,,1,10,fringe",
      "Old Town,H5,,1,10,fringe",
      "Old Town,H6,Old Mill,4,10,fringe",
      "Old Town,I6,,4,10,fringe",
      "Old Town,J6,,1,10,fringe",
    ]
  })
}

test "a name's only meaning is downloaded too" {
  play(() => {
    expect download(closed_with("J7 C3").overview(), "meanings")[1..]
      == ["Old Town,1,Market,1,C3,Market,1,core,yes"]
  })
}

test "the download tells a heart from a core, and writes column E's squares plainly" {
  play(() => {
    expect download(closed_with(heart_beyond_core).overview(), "meanings")[1..] == [
      "Old Town,1,Market,8,B3,,4,fringe,yes",
      "Old Town,1,Market,8,C3,Market,6,core,yes",
      "Old Town,1,Market,8,D3,,6,core,yes",
      "Old Town,1,Market,8,E3,,3,fringe,no",
      "Old Town,1,Market,8,D4,Town Hall,2,fringe,no",
      "Old Town,2,E3,2,E3,,2,core,yes",
      "Old Town,2,E3,2,E4,,2,core,yes",
    ]
  })
}

test "who drew what, and in which order, makes no difference to the bytes that are sent" {
  play(() => {
    closed = closed_with(school_and_mill)
    (admin, id) = (closed.editor, open_example(closed.editor))
    for who, word in school_and_mill.words().list().reversed() {
      answer(joined("newcomer{who}"), id, drawn(word))
    }

    close_now(admin, id)
    kill()
    start([])
    sent = [closed.id, id].map(it => admin.post_call(Server.results.findings(it)))
    expect sent[0].status() == 200 and sent[0].body == sent[1].body
    expect buttons(closed.old_town(admin))
      == ["4 people, around High School", "3 people, around Old Mill"]
  })
}

test "before closing, nobody is sent or shown a meaning, a heart or a badge" {
  play(() => {
    admin = signed_in("admin")
    id = open_example(admin)
    var readers: List<TestClient> = [copy admin]
    for who, word in school_and_mill.words().list() {
      resident = joined("resident{who}")
      answer(resident, id, drawn(word))
      readers.push(resident)
    }

    for reader in [readers[0], readers[7]] {
      expect reader.send(Server.results.findings(id)) fails e and e.kind is :forbidden
      tab = reader.open_tab("/surveys/{id}?name=Old%20Town")
      expect tab.is_visible("Save answer")
        and tab.count(css(".shade, .pin, .meanings, .cards")) == 0
      expect not tab.screen().lower_ascii().contains("meaning")
    }
  })
}
