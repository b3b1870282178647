import test_tabs { open_tab, wait }
import ./pages { hold, is_untouched, open_with, saved_plan, slide }
import ./rules/plan { Plan }
import ./rules/settings { Setting }
import ./rules/samples { ditch_at, gapped_row, meters, top_row, top_row_with }

with test_tabs

test "a held arrow key is one step of Undo, and the press before it is another" {
  tab = open_with(top_row())
  tab.press_in("Corner 1", "right")
  hold(tab, "down", 4)
  expect saved_plan(tab).outline[0] == meters(18, 11).moved(25, 0)
  tab.click("Undo")
  expect saved_plan(tab).outline[0] == meters(18, 10).moved(25, 0)
  tab.click("Undo")
  expect saved_plan(tab) == top_row() and tab.is_disabled("Undo")
}

test "on every kind of handle and every slider, each hold is one step of Undo and of Redo" {
  set_time_limit(120s)
  plan = Plan { ..top_row(), strips: [ditch_at(48)] }
  handles: List<Text> = [
    "Corner 2", "Waypoint 1", "Buffer 1, end", "Speed key 1", "Flow key 1", "Left burst 1",
  ]
  targets = each(handles, Setting.all.map(setting => "{setting.label}"))
  tab = open_with(plan)
  var plans: List<Plan> = [plan]
  for target in targets {
    tab.focus(target)
    for steps in [3, 2] {
      hold(tab, "right", steps)
      expect not plans.has(saved_plan(tab))
      plans.push(saved_plan(tab))
    }
  }

  for earlier in reverse plans[..plans.size - 1] {
    tab.click("Undo")
    expect saved_plan(tab) == earlier
  }

  expect tab.is_disabled("Undo")
  tab.click("Redo")
  expect saved_plan(tab) == plans[1]
}

test "what a held key does after some other change is a step of its own" {
  tab = open_with(top_row())
  tab.focus("Corner 1")
  tab.key_down("down")
  tab.key_repeat("down")
  match each("undo", "delete", "other tab") {
    "undo" => tab.press("ctrl+z")
    "delete" => tab.press("delete")
    else => {
      slide(open_tab("/"), "Tank", 30)
      wait(1s)
    }
  }

  between = saved_plan(tab)
  tab.focus("Corner 1")
  tab.key_repeat("down")
  tab.key_repeat("down")
  tab.key_up("down")
  expect saved_plan(tab).outline[0] == between.outline[0].moved(0, 50)
  tab.click("Undo")
  expect saved_plan(tab) == between
}

test "a slider that's dragged after its key was held at the limit gets a step of its own" {
  tab = open_with(Plan { ..top_row(), tank: 38 })
  tab.focus("Tank")
  hold(tab, "right", 4)
  tab.click("Tank")
  expect saved_plan(tab).tank < 38
  tab.click("Undo")
  expect saved_plan(tab).tank == 40
  tab.click("Undo")
  expect saved_plan(tab).tank == 38
}

test "a waypoint that's held away and back leaves no trace, and each hold is a step of Undo" {
  tab = open_with(gapped_row())
  away = Plan {
    ..top_row_with([(1000, 4001), (4301, 7001)]),
    route: [meters(8, 12), meters(88, 14)],
  }

  tab.focus("Waypoint 2")
  hold(tab, "down", 8)
  expect saved_plan(tab) == away
  hold(tab, "up", 8)
  expect saved_plan(tab) == gapped_row()
  tab.click("Undo")
  expect saved_plan(tab) == away
  tab.click("Undo")
  expect is_untouched(tab, gapped_row())
}
