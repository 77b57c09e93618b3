// What the legend lists. test/diagram_colors.py compares its samples with the diagram's pixels.
import test_tabs { css }
import server/scenarios
import ./helpers/residents { closed_with, flats_answers, old_town_answers }
import ./main { play }

with scenarios, test_tabs

test "with rival meanings the legend explains a heart, even when one is shown alone" {
  set_time_limit(5m)
  play(() => {
    closed = closed_with(flats_answers)
    tab = closed.old_town(closed.editor)
    expect tab.texts(css(".legend dt")) == ["Core", "Fringe", "Heart"]
    expect tab.count(css(".legend dt:first-child .lined:not([data-zone])")) == 1

    tab.click("Meaning 2: 48 people, around Old Mill")
    expect tab.texts(css(".legend dt"))
      == ["Core for this meaning alone", "Fringe for this meaning alone", "Heart"]
    expect tab.count(css(".legend :is(.lined, .rimmed)[data-meaning='2']")) == 2
  })
}

test "with one meaning the legend's core has its line, and there's no heart" {
  set_time_limit(5m)
  play(() => {
    closed = closed_with(old_town_answers)
    tab = closed.old_town(closed.editor)
    expect tab.texts(css(".legend dt")) == ["Core", "Fringe"]
    expect tab.count(css(".legend dt:first-child .lined[data-meaning='1']")) == 1
  })
}
