// A whole flight, with stops along the way from which any moment is quick to reach.
import ./mission { Mission }
import ./run { Run }

const most_stops = 24

pub type Replay { stops: List<Run>, pub readonly end: Run }
  claim @end.is_over()
  claim every stop in @stops { identical(stop.mission, @end.mission) }
  claim if @stops.first() is some(start) { start.tick == 0 } else { @end.tick == 0 }

pub fn Replay.new(take mission: Mission) -> Replay {
  claim identical(result.end.mission.value, old mission)

  stride = mission.flight.ticks() / most_stops + 1
  var run = Run(mission), stops = List<Run>()
  while not run.is_over() {
    stops.push(run)
    run.advance_to(run.tick + stride)
  }

  Replay { stops, end: run }
}

pub fn Replay.at(self, tick: Int) -> Run {
  claim identical(result.mission, @end.mission) and result.tick == tick.clamp(0, @end.tick)

  if tick >= @end.tick { return @end }
  var run = copy (@stops.last_where(stop => stop.tick <= max(tick, 0)) else @end)
  run.advance_to(tick)
  run
}
