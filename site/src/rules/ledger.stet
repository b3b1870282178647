// Where all the liquid is.
import ./land { Zone, cell_count }
import ./run { Run }

// `outside` is all that landed off the field, and `in_buffers` is a part of that.
pub type Ledger {
  pub readonly on_field: Int,
  pub readonly outside: Int,
  pub readonly in_tank: Int,
  pub readonly loaded: Int,
  pub readonly in_buffers: Int,
}
  claim @on_field + @outside + @in_tank == @loaded
  claim @on_field >= 0 and @in_tank >= 0 and 0 <= @in_buffers <= @outside

spec fn landed_in(zone: Zone, run: Run, end: Int) -> Int {
  require 0 <= end <= cell_count

  range_list(0, end)
    .sum(cell => if run.mission.land.zone(cell) == zone { run.ground.amounts[cell] } else { 0 })
}

// The amounts are in microliters. Each is added up from the ground, and none is what's left over.
pub fn Ledger.new(run: Run) -> Ledger {
  claim result.on_field == landed_in(:field, run, cell_count)
  claim result.in_buffers == landed_in(:buffer, run, cell_count) + run.ground.off_map_in_buffers
  claim result.in_tank == run.tank and result.loaded == run.loaded
  claim if run.mission.timing == :suggested { result.in_buffers == 0 }

  var on_field = 0, in_buffers = 0, elsewhere = run.ground.off_map
  for cell, amount in run.ground.amounts {
    invariant on_field + in_buffers + elsewhere
      == run.ground.amounts[..cell].sum() + run.ground.off_map
    invariant on_field == landed_in(:field, run, cell)
      and in_buffers == landed_in(:buffer, run, cell)

    match run.mission.land.zone(cell) {
      :field => on_field += amount
      :buffer => in_buffers += amount
      :outside => elsewhere += amount
    }
  }

  Ledger {
    on_field,
    outside: in_buffers + elsewhere,
    in_tank: run.tank,
    loaded: run.loaded,
    in_buffers: in_buffers + run.ground.off_map_in_buffers,
  }
}

// The figures that the page prints, in milliliters. Rounding each by itself could leave them one
// short of their total, so it's the running totals that are rounded.
pub data Figures { on_field: Int, outside: Int, in_tank: Int, loaded: Int }

pub fn Ledger.figures(self) -> Figures {
  claim result.on_field + result.outside + result.in_tank == result.loaded
  claim is_close(result.on_field, @on_field) and is_close(result.outside, @outside)
  claim is_close(result.in_tank, @in_tank) and is_close(result.loaded, @loaded)

  (on_field, landed, loaded) = (rounded(@on_field), rounded(@on_field + @outside), rounded(@loaded))
  Figures { on_field, outside: landed - on_field, in_tank: loaded - landed, loaded }
}

fn rounded(microliters: Int) -> Int { (microliters + 500) / 1000 }

spec fn is_close(milliliters: Int, microliters: Int) -> Bool {
  -1000 < milliliters * 1000 - microliters < 1000
}
