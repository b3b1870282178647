import test_tabs { css, open_tab }
import ./figures { score, verdict }
import ./pages { open_with }
import ./rules/plan { Plan }
import ./rules/samples { ditch_at, one_pass }

test "the page opens on the creek field" with test_tabs {
  tab = open_tab("/")
  expect tab.attribute(css(".outline"), "points")
    == "1000,1000 8100,1000 7300,2800 7600,4500 1600,4500"
  expect tab.count(css(".strip")) == 2
}

test "the example in README.md runs as it's shown" with test_tabs {
  tab = open_tab("/")
  expect score(tab, :drawn) == "85.5% on target" and verdict(tab, :drawn) == "45 mL in buffers"
  expect score(tab, :suggested) == "84.6% on target" and verdict(tab, :suggested) == "Buffers dry"
  expect tab.texts(css(".advice span")) == ["Spray is landing in a buffer."]
  tab.click("Use the suggested times")
  expect tab.texts(css(".advice span")) == ["8.9% of the field gets too much."]
  tab.click("Let the flow follow the speed")
  expect score(tab, :suggested) == "91.8% on target" and verdict(tab, :suggested) == "Buffers dry"
  expect tab.texts(css(".refills li button")) == ["Resume at 1:12.90"]
  tab.click("List them")
  tab.click("Download CSV")
  lines = tab.downloads()[0].text().lines()
  expect lines[..2] == ["send_s,along_m,nozzle,turn", "0.45,1.19,Left,On"] and lines[1..].size == 28
}

test "a strip is drawn at its own place and width" with test_tabs {
  tab = open_with(Plan { ..one_pass(), strips: [ditch_at(48)] })
  expect tab.attribute(css(".strip"), "points") == "4800,0 4800,5600"
  expect tab.attribute(css(".strip"), "stroke-width") == "200"
}

test "nothing runs off the side of a phone, a tablet or a small laptop" with test_tabs {
  tab = open_tab("/")
  for width in [360, 800, 1000, 1200] {
    tab.resize(width, 720)
    expect not tab.overflows_horizontally(css("html"))
  }
}

test "clicking and typing at random breaks nothing" with test_tabs {
  set_time_limit(120s)
  tab = open_with(Plan { ..one_pass(), strips: [ditch_at(48)], tank: 1 })
  tab.set_frame_rate(4)
  tab.run_random_steps(80)
}
