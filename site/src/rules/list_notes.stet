// The counts for the notes above the list of switches.
import ./mission { Mission }
import ./pauses { gap_of, short_pauses }
import ./spans { Span }
import ./spray { Side }

pub fn pauses_sprayed_through(mission: Mission) -> Int {
  Side.all.sum(side => gaps_sprayed_through(mission, side).size)
}

fn gaps_sprayed_through(mission: Mission, side: Side) -> List<Span> {
  unspaced = mission.unspaced(side)
  short_pauses(unspaced, mission.plan.shortest_pause)
    .filter(i => mission.commands(side).any(it => it.has(unspaced[i - 1].to)))
    .map(i => gap_of(i, unspaced, mission.plan.lag))
}

// How many pauses are too short, and still have their "off" for the sake of a buffer.
pub fn pauses_lengthened(mission: Mission) -> Int {
  Side.all.sum(side => {
    unspaced = mission.unspaced(side)
    short_pauses(unspaced, mission.plan.shortest_pause)
      .count(i => mission.commands(side).any(it => it.to == unspaced[i - 1].to))
  })
}

// How many of the drawn bursts get no spray at all.
pub fn bursts_left_out(mission: Mission) -> Int {
  Side.all.sum(side => {
    gaps = gaps_sprayed_through(mission, side)
    mission.plan.bursts(side).count(it => not gets_spray(it, gaps, mission, side))
  })
}

fn gets_spray(burst: Span, sprayed_gaps: [Span], mission: Mission, side: Side) -> Bool {
  (from, to) = (mission.flight.tick_at(burst.from), mission.flight.tick_at(burst.to))

  // A burst that falls between two ticks has none of its own, but may be sprayed straight through.
  if from == to { return sprayed_gaps.any(gap => gap.from <= from <= gap.to) }
  for tick in from..to {
    if mission.commands(side).any(command => mission.plan.lag.sprays(command, tick)) { return true }
  }

  false
}
