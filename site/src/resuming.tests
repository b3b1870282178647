import test_tabs { css }
import ./pages { open_with }
import ./rules/curve { Key }
import ./rules/flying { flown }
import ./rules/geometry { Point }
import ./rules/mission { Mission }
import ./rules/pilot { missed_stretches, wets_a_strip }
import ./rules/plan { Plan, Timing }
import ./rules/samples { busy_pass, ditch_at, meters, thirsty_pass, top_row }
import ./rules/spans { Span }
import ./rules/valve { Lag }

with test_tabs

test "a nozzle whose own time comes after the mark isn't in the directions" {
  tab = open_with(Plan { ..thirsty_pass(), right: [Span { from: 5850, to: 7200 }] })
  tab.click("Suggested")
  expect tab.texts(css(".refills li p")) == [
    "Switch on the left nozzle 53.40 m along the path, at 59.40 m east, 28.00 m south. "
      + "The spray starts 3.60 m further on.",
  ]
}

test "every refill has its own directions and flags, wherever the playhead is" {
  // Both nozzles empty the first tank by tick 115, and with 50 more ticks of the left one, the
  // right one empties the second by tick 215.
  tab = open_with(Plan { ..thirsty_pass(), left: [Span { from: 1200, to: 4950 }] })
  tab.click("Suggested")
  tab.type("Playhead", "0")
  expect tab.texts(css(".refills li button")) == ["Resume at 0:05.15", "Resume at 0:10.15"]
  expect tab.texts(css(".refills li p")) == [
    "Switch on both nozzles 30.90 m along the path, at 36.90 m east, 28.00 m south. "
      + "The spray starts 3.60 m further on.",
    "Switch on the right nozzle 60.90 m along the path, at 66.90 m east, 28.00 m south. "
      + "The spray starts 3.60 m further on.",
  ]

  (map, lane) = (tab.bounding_box(css("#map")), tab.bounding_box(css("#lane-left")))
  flags = tab.bounding_boxes(css(".on-map"))
  expect flags.map(it => ((it.x + it.width / 2.0 - map.x) / map.width * 960.0).round())
    == [369.0, 669.0]
  lines = tab.bounding_boxes(css(".resume-line"))
  expect lines.map(it => ((it.x - lane.x) / lane.width * 288.0).round()) == [103.0, 203.0]
}

test "the run-up is measured along the path, round a corner and through a change of speed" {
  // From the mark at tick 103, the drone flies 7 ticks of 30 cm to the corner, and then 5 of 10 cm.
  tab = open_with(Plan {
    ..thirsty_pass(),
    route: [meters(6, 28), meters(39, 28), meters(39, 32)],
    speed: [Key { at: 3300, value: 600 }, Key { at: 3300, value: 200 }],
  })

  tab.click("Suggested")
  expect tab.texts(css(".refills li p")) == [
    "Switch on both nozzles 30.90 m along the path, at 36.90 m east, 28.00 m south. "
      + "The spray starts 2.60 m further on.",
  ]
}

test "the marks for the drawn times say that they don't go with the list" {
  // As drawn, the spray starts again at 44.1 m, which is over the ditch.
  tab = open_with(Plan { ..thirsty_pass(), strips: [ditch_at(44)] })
  expect tab.texts(css(".refills li button"))[0] == "Resume at 0:05.75"
  expect tab.has_text(css(".refills .caution"), "These are for the times as drawn.")

  // The suggested spray starts again at tick 115, and has only to tick 118 before the ditch.
  tab.click("Suggested")
  expect tab.texts(css(".refills li button"))[0] == "Resume at 0:05.15"
  expect tab.count(css(".refills .caution")) == 0
}

test "switching on at the place that the directions give keeps a ditch dry" {
  // The first bursts use up the tank, and the second ones start over the ditch. At 5 cm a tick, the
  // mark is 50.34 m east, and the tick before it is too soon.
  bursts = [Span { from: 1200, to: 2200 }, Span { from: 4100, to: 5000 }]
  plan = Plan {
    ..thirsty_pass(),
    strips: [ditch_at(48)],
    route: [Point { x: 604, y: 2800 }, meters(60, 28)],
    speed: [Key { at: 0, value: 100 }],
    flow: [Key { at: 0, value: 300 }],
    left: bursts,
    right: bursts,
  }

  tab = open_with(plan)
  tab.click("Suggested")
  east = tab.texts(css(".refills .place"))[0].cut(' ').0.to_float() else panic("it's a number")
  sent = ((east - 6.04) / 0.05).round().to_int_clamped()
  mission = Mission(plan, :suggested)
  expect not wets_a_strip(mission, :left, sent + plan.lag.opening)
  expect wets_a_strip(mission, :left, sent + plan.lag.opening - 1)
}

test "one tank isn't said to be enough when it runs dry too late to resume" {
  // The tank is empty after tick 114, and the "off" for the last 7.5 m has already been sent.
  bursts = [Span { from: 1200, to: 4200 }]
  lag = Lag { opening: 2, closing: 30 }
  tab = open_with(Plan { ..thirsty_pass(), left: bursts, right: bursts, lag })
  tab.click("Suggested")
  expect tab.texts(css(".refills p"))
    == ["The tank runs dry with too little of a burst left to resume, so that part gets no spray."]
  expect tab.texts(css(".refills .dry li"))
    == ["Left nozzle: dry from 34.50 to 42.00 m", "Right nozzle: dry from 34.50 to 42.00 m"]
}

// A liter lasts both nozzles from 12 to 42 m, and by then the first bursts' "off" has been sent.
fn slow_to_close() -> Plan {
  bursts = [Span { from: 1200, to: 4800 }, Span { from: 6000, to: 7500 }]
  Plan {
    ..top_row(),
    tank: 1,
    flow: [Key { at: 0, value: 600 }],
    lag: Lag { opening: 0, closing: 30 },
    left: bursts,
    right: bursts,
  }
}

test "the ground that's left dry before a refill is listed for each nozzle" {
  tab = open_with(slow_to_close())
  tab.click("Suggested")
  expect tab.texts(css(".refills li button")) == ["Resume at 0:10.00"]
  expect tab.texts(css(".refills .dry li"))
    == ["Left nozzle: dry from 42.00 to 48.00 m", "Right nozzle: dry from 42.00 to 48.00 m"]
}

test "a nozzle that a mark leaves out is listed as dry, and the one that resumes isn't" {
  tab = open_with(Plan { ..slow_to_close(), right: [Span { from: 1200, to: 7500 }] })
  tab.click("Suggested")
  expect tab.texts(css(".refills li button")) == ["Resume at 0:07.00"]
  expect tab.has_text(css(".refills li p"), "Switch on the right nozzle")
  expect tab.texts(css(".refills .dry li")) == ["Left nozzle: dry from 42.00 to 48.00 m"]
}

test "with either timing, the page lists just what a far larger tank would have sprayed too" {
  set_time_limit(120s)
  timing = each(Timing.drawn, Timing.suggested)
  plan = busy_pass(each(1, 2), Lag { opening: 2, closing: 25 })
  end = flown(plan, timing)
  lines = missed_stretches(end).map(((side, from, to)) => {
    places = [from, to].map(tick => (F64(end.mission.flight.along_at(tick)) / 100.0).to_fixed(2))
    "{side.label} nozzle: dry from {places.join(" to ")} m"
  })

  tab = open_with(plan)
  tab.click(timing.label)
  expect not lines.is_empty() and tab.texts(css(".refills .dry li")) == lines
}
