import test_tabs { css }
import ./figures { column }
import ./pages { open_with, slide }
import ./rules/land { Strip }
import ./rules/plan { Plan }
import ./rules/samples { ditch_at, one_pass }
import ./rules/spans { Span }

with test_tabs

test "the list and its file have the suggested times, whichever times are on the map" {
  // The spray should run from tick 40 to 131, and from 150 to 240. The lags are 12 and 8 ticks.
  tab = open_with(Plan { ..one_pass(), strips: [ditch_at(48)], right: [] })
  tab.click("List them")
  expect tab.texts(css("tbody td")).chunks(7).map(row => row.join("|")) == [
    "1.40|8.40|Left|On|2.00|-0.60|Valve lag",
    "6.15|36.90|Left|Off|||Lag and buffer",
    "6.90|41.40|Left|On|||Lag and buffer",
    "11.60|69.60|Left|Off|12.00|-0.40|Valve lag",
  ]
  expect tab.count(css("dialog .alert")) == 0
  tab.click("Download CSV")
  expect tab.downloads()[0].text().lines() == [
    "send_s,along_m,nozzle,turn",
    "1.40,8.40,Left,On",
    "6.15,36.90,Left,Off",
    "6.90,41.40,Left,On",
    "11.60,69.60,Left,Off",
  ]
}

test "a pass that lies in a buffer is left out, and the list says so" {
  plan = one_pass()
  tab = open_with(Plan {
    ..plan,
    strips: [Strip { from: plan.route[0], to: plan.route[1], width: 200 }],
  })

  tab.click("List them")
  expect tab.has_text(css("dialog .alert"), "Left out: 2 bursts")
    and tab.is_disabled("Download CSV")
}

test "the file follows a change to the plan, and has both nozzles in order however the table is sorted" {
  tab = open_with(Plan { ..one_pass(), right: [Span { from: 3000, to: 4500 }] })
  slide(tab, "Opening lag", 20)
  tab.click("List them")
  tab.click("Nozzle")
  expect column(tab, "Nozzle") == ["Left", "Left", "Right", "Right"]
  tab.click("Download CSV")
  expect tab.downloads()[0].text().lines()[1..]
    == ["1.00,6.00,Left,On", "4.00,24.00,Right,On", "7.10,42.60,Right,Off", "11.60,69.60,Left,Off"]
}
