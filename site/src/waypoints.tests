import random
import test_tabs { BrowserTab, css, open_tab, wait }
import ./figures { score }
import ./pages { drag_on_map, enter, is_untouched, open_with, point_at_map, saved_plan, slide }
import ./rules/curve { Key }
import ./rules/examples { Example }
import ./rules/geometry { Point }
import ./rules/map_edits { move_waypoint }
import ./rules/plan { Plan }
import ./rules/route { marks_of }
import ./rules/samples { gapped_row, meters, top_row, top_row_with }

with test_tabs

// What the page has said since the last call.
fn notices(tab: BrowserTab) -> List<Text> {
  said = tab.texts(css(".toast"))
  if not said.is_empty() { wait(20s) }
  said.map(notice => "{notice.cut(',').0}")
}

test "a waypoint's place gives the same tracks when it's typed, in either order, or dragged to" {
  tab = open_with(gapped_row())
  tab.focus("Waypoint 2")
  match each("east first", "south first", "drag") {
    "east first" => {
      enter(tab, "East", "8")
      expect saved_plan(tab).left == [] and notices(tab) == ["4 bursts were dropped"]
      enter(tab, "South", "50")
    }
    "south first" => {
      enter(tab, "South", "50")
      enter(tab, "East", "8")
    }
    else => drag_on_map(tab, (88, 12), (8, 50))
  }

  expect saved_plan(tab)
    == Plan { ..top_row_with([(475, 1900), (2042, 3325)]), route: [meters(8, 12), meters(8, 50)] }
  expect notices(tab) == []
}

test "a waypoint that's typed onto its neighbor and back leaves the example as it was" {
  tab = open_with(Example.row_end.plan())
  tab.focus("Waypoint 2")
  enter(tab, "East", "17.25")
  enter(tab, "East", "74.25")
  expect saved_plan(tab) == Example.row_end.plan()
  expect score(tab, :suggested) == "82.8% on target"
}

test "after another change, dropped bursts only come back by Undo, which goes a move at a time" {
  tab = open_with(gapped_row())
  drag_on_map(tab, (88, 12), (8, 12))
  expect notices(tab) == ["4 bursts were dropped"]
  slide(tab, "Tank", 7)
  drag_on_map(tab, (8, 12), (88, 12))
  plan = saved_plan(tab)
  expect plan.route == gapped_row().route and plan.left == [] and plan.right == []
  for _ in 0..3 { tab.click("Undo") }

  expect is_untouched(tab, gapped_row())
}

// Three legs, with a burst inside each of the first two, and keys that don't stretch evenly.
const zigzag = Plan {
  ..top_row_with([(503, 1711), (2519, 3607)]),
  route: [meters(10, 40), meters(30, 40), meters(50, 40), meters(50, 50)],
  speed: [Key { at: 333, value: 900 }, Key { at: 2777, value: 1200 }],
}

// Moves a waypoint by keys, by a drag or by typing, and calls `check` wherever it stops. One that's
// under a later waypoint can't be dragged.
fn move_somehow(tab: BrowserTab, i: Int, way: Int, to: Point, check: fn()) {
  route = saved_plan(tab).route
  from = route[i]
  tab.focus("Waypoint {i + 1}")
  if way == 0 {
    tab.press("shift+down")
    check()
    tab.press("shift+up")
  } else if way == 1 and not route[i + 1..].has(from) {
    drag_on_map(tab, (from.x / 100, from.y / 100), (to.x / 100, to.y / 100))
  } else {
    enter(tab, "East", "{to.x / 100}")
    check()
    enter(tab, "South", "{to.y / 100}")
  }

  check()
}

test "any moves of a waypoint in a row give what one would, until something else ends their run" {
  set_time_limit(180s)
  var rng = random.new(each(1, 2, 3))
  places = [meters(10, 40), meters(30, 40), meters(50, 40), meters(23, 47), meters(30, 20)]
  tab = open_with(zigzag)
  var before = zigzag, first = zigzag, moving: Int? = none
  for _ in 0..4 {
    i = rng.below(3)
    for _ in 0..4 {
      move_somehow(tab, i, rng.below(3), places[rng.below(places.size)], () => {
        plan = saved_plan(tab)
        if plan != before and moving != i {
          first = before
          moving = i
        }

        if moving is some(moved) {
          expect plan == move_waypoint(first, moved, plan.route[moved])
        }

        if plan.route == first.route { expect plan == first }
        expect notices(tab).is_empty()
          == legs_with_bursts(before).all(leg => legs_with_bursts(plan).has(leg))
        before = plan
      })
    }

    match rng.below(4) {
      0 => slide(tab, "Tank", before.tank + 1)
      1 => tab.reload()
      2 => for key in ["Undo", "Redo"] { tab.click(key) }
      else => continue
    }

    before = saved_plan(tab)
    first = before
    moving = none
  }
}

fn legs_with_bursts(plan: Plan) -> List<Int> {
  plan.left.map(burst => marks_of(plan.route).count(mark => mark <= burst.from))
}

test "a move that brings one burst back and drops another says so" {
  tab = open_with(zigzag)
  tab.focus("Waypoint 2")
  for east in ["10", "50"] {
    enter(tab, "East", east)
    expect saved_plan(tab).left.size == 1 and notices(tab) == ["2 bursts were dropped"]
  }
}

test "only a change to the plan, Undo, Redo or a reload ends a run of moves" {
  set_time_limit(120s)
  tab = open_with(zigzag)
  tab.focus("Waypoint 2")
  enter(tab, "East", "10")
  between = each("no change", "change and Undo", "other waypoint", "other tab", "reload")
  match between {
    "no change" => {
      tab.click("Waypoint 4")
      tab.click("Suggested")
      tab.point_at("Waypoint 3", 4.0, 4.0)
      tab.pointer_down()
      point_at_map(tab, 70, 20)
      tab.press("escape")
      tab.pointer_up()
    }
    "change and Undo" => {
      slide(tab, "Tank", 7)
      tab.click("Undo")
    }
    "other waypoint" => for key in ["left", "right"] { tab.press_in("Waypoint 4", key) }
    "other tab" => {
      slide(open_tab("/"), "Tank", 7)
      wait(1s)
    }
    else => tab.reload()
  }

  tab.focus("Waypoint 2")
  enter(tab, "East", "30")
  expect saved_plan(tab).left.size == if between == "no change" { 2 } else { 1 }
}

test "a waypoint that's dragged out of a leg's middle has its first place there" {
  tab = open_with(gapped_row())
  tab.click("Waypoint 2")
  drag_on_map(tab, (48, 12), (8, 12))
  expect notices(tab) == ["2 bursts were dropped"]
  enter(tab, "East", "48")
  expect saved_plan(tab).route.size == 3 and saved_plan(tab).left == gapped_row().left
}

test "a typed place that would make the path too long is refused" {
  plan = Plan { ..top_row(), route: List.filled_by(34, i => meters(i % 2 * 90, 0)) }
  tab = open_with(plan)
  tab.focus("Waypoint 2")
  enter(tab, "South", "56")
  expect tab.has_text(css(".toast"), "That's too much for one plan")
  expect tab.value("South") == "0.00" and is_untouched(tab, plan)
}

test "an arrow key that's pressed during a drag carries on the drag's run of moves" {
  tab = open_with(gapped_row())
  point_at_map(tab, 88, 12)
  tab.pointer_down()
  point_at_map(tab, 8, 12)
  tab.press_in("Waypoint 2", "shift+down")
  tab.pointer_up()
  expect saved_plan(tab) == move_waypoint(gapped_row(), 1, meters(8, 12).moved(0, 250))
  expect saved_plan(tab).left.size == 2 and notices(tab) == []
}

test "another waypoint that's dragged away and back doesn't end a run of moves" {
  tab = open_with(zigzag)
  tab.focus("Waypoint 2")
  enter(tab, "East", "10")
  expect notices(tab) == ["2 bursts were dropped"]
  point_at_map(tab, 50, 50)
  tab.pointer_down()
  for east in [70, 50] { point_at_map(tab, east, 50) }

  tab.pointer_up()
  tab.focus("Waypoint 2")
  enter(tab, "East", "30")
  expect saved_plan(tab) == zigzag
}
