import test_tabs { css, open_tab }
import ./pages { open_with }
import ./rules/plan { Plan }
import ./rules/samples { ditch_at, one_pass }

test "the page opens on the creek field" with test_tabs {
  tab = open_tab("/")
  expect tab.attribute(css(".outline"), "points")
    == "1000,1000 8100,1000 7300,2800 7600,4500 1600,4500"
  expect tab.count(css(".strip")) == 2
}

test "a strip is drawn at its own place and width" with test_tabs {
  tab = open_with(Plan { ..one_pass(), strips: [ditch_at(48)] })
  expect tab.attribute(css(".strip"), "points") == "4800,0 4800,5600"
  expect tab.attribute(css(".strip"), "stroke-width") == "200"
}

test "nothing runs off the side of a phone, a tablet or a small laptop" with test_tabs {
  tab = open_tab("/")
  for width in [360, 800, 1000, 1200] {
    tab.resize(width, 720)
    expect not tab.overflows_horizontally(css("html"))
  }
}

test "clicking and typing at random breaks nothing" with test_tabs {
  set_time_limit(120s)
  tab = open_with(Plan { ..one_pass(), strips: [ditch_at(48)], tank: 1 })
  tab.set_frame_rate(4)
  tab.run_random_steps(80)
}
