import ./curve { value_at }
import ./samples { one_pass, random_curve }

fn two_bursts() -> Plan {
  Plan { ..one_pass(), left: [Span { from: 1000, to: 2000 }, Span { from: 3000, to: 4000 }] }
}

test "a key is added in its place, and stops at its neighbors and the gauge's limits" {
  (with_last, _) = add_key(one_pass(), :speed, 5000, 300)
  (plan, i) = add_key(with_last, :speed, 2000, 400)
  expect i == 1 and plan.flow == one_pass().flow
  expect move_key(plan, :speed, 1, 7000, 0).speed[1] == Key { at: 5000, value: 100 }
  expect move_key(plan, :speed, 2, 99_999, 9999).speed[2] == Key { at: 8400, value: 1200 }
}

test "a key that's added on top of another replaces it" {
  expect add_key(one_pass(), :flow, 0, 100).0.flow == [Key { at: 0, value: 100 }]
}

test "a key that's added on a track's own line leaves the track as it was" (seed: u32) {
  plan = Plan { ..one_pass(), speed: random_curve(seed) }
  at = 500 * each(0..=16)
  (added, i) = add_key(plan, :speed, at, value_at(plan.speed, at))
  expect added.speed[i] == Key { at, value: value_at(plan.speed, at) }
  for along in 0..8400 by 50 {
    // The new key's value is rounded.
    expect (value_at(added.speed, along) - value_at(plan.speed, along)).abs() <= 1
  }
}

expect remove_key(one_pass(), :flow, 0) is none

test "a burst stops at its neighbor, and can't be turned inside out" {
  expect move_burst(two_bursts(), :left, 0, :whole, 5000).left[0] == Span { from: 2000, to: 3000 }
  expect move_burst(two_bursts(), :left, 1, :start, -5000).left[1] == Span { from: 2000, to: 4000 }
  expect move_burst(two_bursts(), :left, 1, :end, -5000).left[1] == Span { from: 3000, to: 3020 }
  expect move_burst(two_bursts(), :left, 1, :end, 9000).left[1] == Span { from: 3000, to: 8400 }
}

test "a new burst fills only the gap that it began in" {
  (plan, i) = add_burst(two_bursts(), :left, 2500, 0) else panic("there's room")
  expect i == 1 and plan.left[1] == Span { from: 2000, to: 2500 }
  expect add_burst(two_bursts(), :left, 1500, 2500) is none
  expect add_burst(two_bursts(), :left, 2500, 2505) is none
}

type Edit = new_burst(i16, i16) | shift(u8, Grip, i16) | new_key(i16, i16) | drag(u8, i16, i16)

// A plan's types are checked as it's built, so a track that got out of order would panic here.
test "no series of edits breaks a track" (edits: List<Edit>) {
  var plan = two_bursts()
  for step in edits {
    plan = match step {
      :new_burst(anchor, other) => add_burst(plan, :left, anchor, other)?.0 else plan
      :shift(i, grip, distance) => move_burst(plan, :left, Int(i) % plan.left.size, grip, distance)
      :new_key(at, value) => add_key(plan, :speed, at, value).0
      :drag(i, at, value) => move_key(plan, :speed, Int(i) % plan.speed.size, at, value)
    }
  }

  expect plan.left.all(burst => burst.to <= 8400) and plan.speed.all(key => key.at <= 8400)
}
