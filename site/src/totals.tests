import test_tabs { BrowserTab, TestColor, css, open_tab }
import ./figures { covered_share, score, verdict }
import ./pages { open_with, point_at_map, slide }
import ./rules/curve { Key }
import ./rules/geometry { Point }
import ./rules/land { Strip }
import ./rules/plan { Plan }
import ./rules/samples { ditch_at, meters, one_pass, row_over_creek }
import ./rules/spans { Span }
import ./rules/spray { Boom, Wind }

with test_tabs

// The pass is sprayed from end to end, so all of the field's length gets the same dose.
fn steady_pass() -> Plan {
  whole = [Span { from: 0, to: 8400 }]
  Plan { ..one_pass(), left: whole, right: whole }
}

fn color_at(tab: BrowserTab, x: F64, y: F64) -> TestColor {
  box = tab.bounding_box(css("#paint"))
  tab.color_at(css("#paint"), box.width * x / 96.0, box.height * y / 56.0)
}

test "the liquid adds up to what was loaded" {
  // It sprays 6 mL a tick for 280 - 12 + 8 ticks, and 200 of those are over the field.
  tab = open_with(steady_pass())
  expect tab.texts(css(".liquid dd")) == ["1.200 L", "0.456 L", "none", "6.344 L", "8.000 L"]

  // A liter runs out 2 mL short of the end of a tick.
  slide(tab, "Tank", 1)
  expect tab.texts(css(".liquid dd")) == ["1.198 L", "0.456 L", "none", "0.346 L", "2.000 L"]
  expect tab.is_visible("Loaded (2 tanks)")
}

test "the coverage is that of a 5 m swath down a field of 60 m by 16" {
  // Across the swath are 8 cells on target, and on each side 2 light ones.
  tab = open_with(steady_pass())
  expect tab.texts(css(".coverage dd")) == [
    "240.00 m²", "25.0%", "0.00 m²", "0.0%", "120.00 m²", "12.5%", "600.00 m²", "62.5%",
    "960.00 m²", "",
  ]
  expect tab.texts(css(".score strong")) == ["25.0%", "25.0%"]

  // Against half the target, the inner light cells are heavy too.
  slide(tab, "Target dose", 20)
  expect tab.texts(css(".coverage .percent")) == ["0.0%", "31.3%", "6.3%", "62.5%", ""]
}

test "choosing the suggested times takes the spray out of a ditch" {
  // The ditch's cells are 3 m across, and the pass lays 20 mL a meter.
  tab = open_with(Plan { ..one_pass(), strips: [ditch_at(48)] })
  expect tab.texts(css(".verdict")) == ["60 mL in buffers", "Buffers dry"]
  expect tab.texts(css(".part dd")) == ["60 mL"] and color_at(tab, 48.0, 28.0).r == 255
  tab.click("Suggested")
  expect tab.texts(css(".part dd")) == ["none"] and color_at(tab, 48.0, 28.0).r < 60
  tab.reload()
  expect tab.is_checked("Suggested")
}

test "even a trace in a buffer is reported and painted" {
  // As drawn, the last spray leaves at 80.1 m. Only the rim of it reaches the cells at 81.25 m.
  ditch = Strip { from: Point { x: 8250, y: 0 }, to: Point { x: 8250, y: 5600 }, width: 200 }
  tab = open_with(Plan { ..one_pass(), strips: [ditch] })
  expect tab.texts(css(".verdict")) == ["under 1 mL in buffers", "Buffers dry"]
  expect tab.texts(css(".part.danger dd")) == ["under 1 mL"]
  expect tab.is_visible("Spray is landing in a buffer.") and color_at(tab, 81.25, 28.25).r > 150
}

// A gale takes all of the left nozzle's 588 mL off the top of the map, where a strip runs.
fn gale_at_edge(width: Int, height: Int) -> Plan {
  edge = [meters(6, 0), meters(90, 0)]
  Plan {
    ..one_pass(),
    route: edge,
    right: [],
    strips: [Strip { from: edge[0], to: edge[1], width }],
    boom: Boom { swath: 500, height },
    wind: Wind { speed: 800, from: 180 },
  }
}

test "spray in the part of a strip that hangs over the map's edge is reported" {
  // From 1 m up, the furthest drop lands in the cell 7.75 m out, which the strip touches.
  tab = open_with(gale_at_edge(1500, 100))
  expect tab.texts(css(".verdict")) == ["588 mL in buffers", "Buffers dry"]
  expect tab.is_visible("Spray is landing in a buffer.") and tab.count(css(".lane .hit")) == 1
}

test "spray that blows right past a strip at the map's edge isn't" {
  // From 5 m up, the nearest drop lands 4.2 m out.
  tab = open_with(gale_at_edge(100, 500))
  expect tab.texts(css(".verdict")) == ["Buffers dry", "Buffers dry"]
  expect tab.count(css(".lane .hit")) == 0
}

test "the suggested spray keeps out of a buffer while that's being dragged" {
  tab = open_with(Plan { ..one_pass(), strips: [ditch_at(48)] })
  tab.click("Suggested")
  point_at_map(tab, 48, 10)
  tab.pointer_down()
  point_at_map(tab, 60, 10)
  (was_ditch, is_ditch) = (color_at(tab, 48.0, 28.0), color_at(tab, 60.0, 28.0))
  expect was_ditch.g > was_ditch.r + 80 and is_ditch == color_at(tab, 60.0, 22.0)
}

test "the chosen card and the advice follow a drag, and the other card is dimmed until it ends" {
  tab = open_with(row_over_creek())
  expect verdict(tab, :drawn) == "40 mL in buffers"
  point_at_map(tab, 60, 40)
  tab.pointer_down()
  point_at_map(tab, 90, 40)
  expect verdict(tab, :drawn) == "Buffers dry"
  expect tab.texts(css(".advice span")) == ["18.7% of the field ends up on target."]
  expect tab.texts(css(".stale .timing-name")) == ["Suggested"]
  expect score(tab, :suggested) == "18.4% on target"
  tab.pointer_up()
  expect score(tab, :suggested) == "19.7% on target" and tab.count(css(".stale")) == 0
}

test "the tanks and the coverage are those at the playhead" {
  tab = open_with(Plan { ..steady_pass(), tank: 1 })
  scores = tab.texts(css(".score strong"))
  tab.type("Playhead", "0")
  expect tab.is_visible("Loaded (1 tank)")
  expect tab.texts(css(".coverage .percent")) == ["0.0%", "0.0%", "0.0%", "100.0%", ""]

  // The two cards still give the whole flight's result.
  expect tab.texts(css(".score strong")) == scores and score(tab, :drawn) != "0.0% on target"
}

test "the map is green on target, and orange where the drone slows" {
  speed = [Key { at: 4000, value: 600 }, Key { at: 4000, value: 300 }]
  tab = open_with(Plan { ..one_pass(), speed })
  (cruising, slow) = (color_at(tab, 30.0, 28.0), color_at(tab, 60.0, 28.0))
  expect cruising.g > cruising.r + 80 and slow.r > slow.g + 80
}

test "the wind carries the paint downwind" {
  tab = open_with(one_pass())
  soil = color_at(tab, 48.0, 21.0)
  expect color_at(tab, 48.0, 33.0) == soil
  slide(tab, "Wind speed", 800)
  slide(tab, "Wind from", 0)
  expect color_at(tab, 48.0, 33.0) != soil and color_at(tab, 48.0, 25.0) == soil
}

test "with nothing drawn, all the liquid is in the tank" {
  tab = open_with(Plan.blank())
  expect tab.texts(css(".liquid dd")) == ["0.000 L", "0.000 L", "none", "8.000 L", "8.000 L"]
  expect tab.texts(css(".verdict")) == ["No buffers", "No buffers"]
}

test "a refill is marked one opening lag before the spray stopped" {
  // The spray stops after tick 206, so it resumes at tick 195, which is 58.5 m along the path.
  tab = open_with(one_pass())
  expect tab.is_visible("One tank is enough for this flight.")
  slide(tab, "Tank", 1)
  tab.click("Suggested")
  expect tab.texts(css(".refills li p")) == [
    "Switch on both nozzles 58.50 m along the path, at 64.50 m east, 28.00 m south. "
      + "The spray starts 3.60 m further on.",
  ]

  (map, flag) = (tab.bounding_box(css("#map")), tab.bounding_box(css(".on-map")))
  expect ((flag.x + flag.width / 2.0 - map.x) / map.width * 96.0).is_near(64.5, 0.1)
  tab.click("Resume at 0:09.75")
  expect tab.attribute(css(".drone"), "transform") == "translate(6450 2800) rotate(0)"
  expect tab.bounding_box(css(".resume-line")).x.is_near(tab.bounding_box(css(".playhead")).x, 1.5)
}

test "a refill names the one nozzle that's to be switched on" {
  tab = open_with(Plan { ..steady_pass(), left: [], tank: 1, flow: [Key { at: 0, value: 720 }] })
  expect tab.has_text(
    css(".refills li p"),
    "Switch on the right nozzle 50.10 m along the path, at 56.10 m east",
  )
}

test "the advice leads from spray in a buffer to an even dose" {
  tab = open_tab("/")
  expect tab.is_visible("Spray is landing in a buffer.")
  tab.click("Use the suggested times")
  heavy = covered_share(tab, "Heavy")
  expect tab.is_checked("Suggested") and tab.is_visible("{heavy} of the field gets too much.")
  tab.click("Let the flow follow the speed")
  expect covered_share(tab, "Heavy") == "0.0%"
  expect tab.is_visible("{covered_share(tab, "On target")} of the field ends up on target.")
}

// Each piece's width, as a whole percentage of its bar.
fn pieces(tab: BrowserTab, bar: Str) -> List<F64> {
  whole = tab.bounding_box(css(bar)).width
  tab.bounding_boxes(css("{bar} span"))
    .map(piece => (100.0 * piece.width / whole).round())
    .filter(it => it > 0.0)
}

test "the bars and the map's key agree with the figures" {
  tab = open_with(steady_pass())
  expect pieces(tab, ".liquid .bar") == [15.0, 6.0, 79.0]
  expect tab.texts(css(".dose-scale li")) == ["< 32", "40 L/ha", "> 48", "In a buffer"]
  slide(tab, "Target dose", 20)
  expect pieces(tab, ".coverage .bar")[..2] == [31.0, 6.0]
}

test "moving the playhead back takes the paint off again" {
  tab = open_with(one_pass())
  (soil, painted) = (color_at(tab, 60.0, 21.0), color_at(tab, 30.0, 28.0))
  expect color_at(tab, 60.0, 28.0) != soil
  tab.type("Playhead", "140")
  expect color_at(tab, 60.0, 28.0) == soil and color_at(tab, 30.0, 28.0) == painted
}
