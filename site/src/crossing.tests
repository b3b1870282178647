import test_tabs { css }
import ./pages { listed_for_both, open_with }
import ./rules/plan { Plan }
import ./rules/samples { creek, creek_along, meters, row_over_creek, top_row_in_gale }
import ./rules/valve { Lag }

with test_tabs

fn gale_toward_creek(south: Int) -> Plan {
  Plan { ..top_row_in_gale(0), strips: [creek_along(south)] }
}

const round_the_creek: List<Text> = [
  "1.10 Valve lag",
  "7.90 Lag and buffer",
  "8.50 Lag and buffer",
  "11.30 Valve lag",
]

test "the suggested times don't spray across a creek that lies between the bands" {
  tab = open_with(gale_toward_creek(27))
  tab.click("Suggested")
  expect tab.texts(css(".liquid dd")) == ["0.000 L", "0.000 L", "none", "8.000 L", "8.000 L"]
  expect tab.count(css(".lane .hit")) == 0
  expect listed_for_both(tab) == []
  tab.click("List them")
  expect tab.has_text(css("dialog .alert"), "Left out: 2 bursts")
}

test "as drawn, spray that crosses a creek is counted where it lands, and is marked" {
  tab = open_with(gale_toward_creek(27))
  expect tab.texts(css(".liquid dd")) == ["1.049 L", "0.127 L", "none", "6.824 L", "8.000 L"]
  expect tab.texts(css(".verdict")) == ["Spray crosses a buffer", "Buffers dry"]
  expect tab.count(css(".lane .hit")) == 2
  expect tab.bounding_boxes(css(".lane .hit")).map(bar => (bar.x, bar.width))
    == tab.bounding_boxes(css(".lane .spray")).map(bar => (bar.x, bar.width))
  tab.click("Suggested")
  expect tab.texts(css(".verdict")) == ["Spray crosses a buffer", "Buffers dry"]
}

test "a creek that's upwind of all the bands, or beyond them, holds nothing off" {
  tab = open_with(gale_toward_creek(each(10, 44)))
  expect tab.texts(css(".verdict")) == ["Buffers dry", "Buffers dry"]
  expect tab.count(css(".lane .hit")) == 0
  expect listed_for_both(tab) == ["1.10 Valve lag", "11.30 Valve lag"]
}

test "flying downwind at a creek, no bursts are fitted between the bands" {
  lag = Lag { opening: 2, closing: 2 }
  tab = open_with(Plan { ..top_row_in_gale(270), lag, strips: [creek] })
  expect listed_for_both(tab)
    == ["1.60 Valve lag", "4.85 Lag and buffer", "8.00 Lag and buffer", "11.60 Valve lag"]
}

test "in still air, a creek holds a nozzle off only while its drops would land there" {
  tab = open_with(row_over_creek())
  expect listed_for_both(tab) == round_the_creek
}

test "spray that's blown off the map is held off where a creek would run on" {
  route = [meters(8, 1), meters(88, 1)]
  tab = open_with(Plan { ..top_row_in_gale(180), route, strips: [creek] })
  tab.click("Suggested")
  expect tab.texts(css(".liquid dd")) == ["0.000 L", "1.104 L", "none", "6.896 L", "8.000 L"]
  expect listed_for_both(tab) == round_the_creek
}

test "as drawn, spray beyond the end of a creek isn't counted or marked" {
  route = [meters(8, 1), meters(88, 1)]
  tab = open_with(Plan { ..top_row_in_gale(180), route, strips: [creek], right: [] })
  expect tab.texts(css(".verdict")) == ["Buffers dry", "Buffers dry"]
  expect tab.count(css(".lane .hit")) == 0
}

test "the advice line warns of spray that crosses a creek, with or without a field" {
  plan = gale_toward_creek(27)
  tab = open_with(if each(true, false) { plan } else { Plan { ..plan, outline: [] } })
  expect tab.texts(css(".advice span")) == ["Spray crosses a buffer."]
  tab.click("Use the suggested times")
  expect tab.is_checked("Suggested") and not tab.has_text(css(".advice"), "buffer")
}
