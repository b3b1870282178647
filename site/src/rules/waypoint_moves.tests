import random
import ./samples { busy_pass, meters }
import ./valve { Lag }

fn burst_count(plan: Plan) -> Int { plan.left.size + plan.right.size }

// The legs get so short that rounding drops some bursts and keeps others.
test "every burst that a move drops is counted, and only once" (seed: u32) {
  route = [meters(6, 28), meters(40, 28), meters(90, 28)]
  plan = Plan { ..busy_pass(seed, Lag { opening: 0, closing: 0 }), route }
  var rng = random.new(seed), moves = Moves(plan, each(0..3))
  for _ in 0..8 {
    (from, to) = (moves.plan.route[moves.waypoint], route[rng.below(3)])
    next = moves.moved(to.x - from.x + 25 * rng.below(3), 0) else panic("it's short enough")
    expect next.dropped_since(none) == burst_count(plan) - burst_count(next.plan)
    expect next.dropped_since(moves) - moves.dropped_since(next)
      == burst_count(moves.plan) - burst_count(next.plan)
    expect next.dropped_since(next) == 0
    moves = next
  }
}
