import ./curve { Gauge, value_at }
import ./samples { ditch_at, meters, one_pass, random_curve }

// Two rows of 40 m, with a 10 m turn between them.
fn two_rows() -> Plan {
  Plan {
    ..one_pass(),
    route: [meters(10, 10), meters(50, 10), meters(50, 20), meters(10, 20)],
    speed: [Key { at: 0, value: 600 }, Key { at: 5000, value: 250 }],
    left: [Span { from: 1000, to: 3000 }, Span { from: 6000, to: 8000 }],
    right: [],
  }
}

test "lengthening one row stretches its tracks, and the next row's stay on the same ground" {
  plan = move_waypoint(two_rows(), 0, meters(0, 10)) else panic("it's short enough")
  expect plan.left == [Span { from: 1250, to: 3750 }, Span { from: 7000, to: 9000 }]
  expect plan.speed[1].at == 6000
}

test "a waypoint on a straight leg can come and go without moving the tracks" {
  plan = insert_waypoint(two_rows(), 1, meters(30, 10)) else panic("it's short enough")
  expect plan.route.size == 5 and plan.left == two_rows().left
  expect remove_waypoint(plan, 1) == two_rows()
}

test "removing the first or the last waypoint takes that leg's bursts with it" {
  expect remove_waypoint(two_rows(), 0)?.left == [Span { from: 2000, to: 4000 }]
  expect remove_waypoint(two_rows(), 3)?.left == [Span { from: 1000, to: 3000 }]
  expect remove_waypoint(one_pass(), 0)?.route == []
}

test "removing the first or the last waypoint leaves the other leg's speeds alone" {
  plan = Plan {
    ..one_pass(),
    route: [meters(10, 10), meters(50, 10), meters(90, 10)],
    speed: [Key { at: 0, value: 100 }, Key { at: 8000, value: 900 }],
  }

  expect remove_waypoint(plan, 0)?.speed
    == [Key { at: 0, value: 500 }, Key { at: 4000, value: 900 }]
  expect remove_waypoint(plan, 2)?.speed
    == [Key { at: 0, value: 100 }, Key { at: 4000, value: 500 }]
}

test "removing any waypoint of a straight path leaves the speed and flow on the rest of it" (
  seed: u32,
) {
  route = [meters(10, 10), meters(30, 10), meters(65, 10), meters(90, 10)]
  plan = Plan { ..one_pass(), route, speed: random_curve(seed), flow: random_curve(seed +% 1) }
  shorter = remove_waypoint(plan, each(0..4)) else panic("it's short enough")
  cut = shorter.route[0].x - route[0].x
  for gauge in Gauge.all {
    for along in 0..shorter.route[2].x - shorter.route[0].x by 50 {
      // A value between two keys is rounded, and so is a key that's put there.
      expect (value_at(shorter.keys(gauge), along) - value_at(plan.keys(gauge), cut + along)).abs()
        <= 1
    }
  }
}

test "a path can't be made longer than the limit" {
  route = List.filled_by(34, i => meters(i % 2 * 90, 0))
  expect move_waypoint(Plan { ..two_rows(), route }, 5, meters(96, 56)) is none
}

test "the tracks stay in order wherever a waypoint goes" (to: Point) {
  i = each(0..4)
  for place in [to, two_rows().route[(i + 1) % 4]] {
    plan = move_waypoint(two_rows(), i, place) else panic("it's short enough")
    expect plan.left.all(burst => burst.to <= marks_of(plan.route)[3])
  }
}

test "a strip keeps its shape at the map's edge" {
  plan = Plan { ..one_pass(), strips: [ditch_at(48)] }
  expect move_strip(plan, 0, :whole, 9000, 500).strips == [ditch_at(96)]
  expect move_strip(plan, 0, :start, 100, 500).strips[0].from == meters(49, 5)
}

test "removing a corner of a triangle removes the field" {
  triangle = remove_corner(one_pass(), 0)
  expect triangle.outline.size == 3 and remove_corner(triangle, 0).outline == []
}
