// How much of the ground got the right dose.
import ./land { Zone, cell_count }
import ./plan { LitersPerHectare }
import ./run { Run }

// A cell is a quarter of a square meter, so this many microliters on it are 1 L/ha.
pub const microliters_per_dose = 25
pub const cells_per_square_meter = 4

// The limits between the grades, as percentages of the target.
pub const missed_below = 25
pub const light_below = 80
pub const heavy_above = 120

pub table Grade   | zone: Zone | label: Str {
  on_target       | :field     | "On target"
  heavy           | :field     | "Heavy"
  light           | :field     | "Light"
  missed          | :field     | "Missed"
  buffer_sprayed  | :buffer    | "Buffer, sprayed"
  buffer_dry      | :buffer    | "Buffer, dry"
  outside_sprayed | :outside   | "Outside, sprayed"
  outside_dry     | :outside   | "Outside, dry"
}

pub fn grade_of(zone: Zone, amount: Int, target: LitersPerHectare) -> Grade {
  // A hectare is 40,000 cells, so this is the cell's dose in microliters to the hectare.
  spec dose = amount * 40_000
  claim result.zone == zone
  claim (result == :missed) == (zone == :field and dose < target * 250_000)
  claim (result == :on_target)
    == (zone == :field and target * 800_000 <= dose <= target * 1_200_000)
  claim (result == :heavy) == (zone == :field and dose > target * 1_200_000)
  claim (result is :buffer_sprayed | :outside_sprayed) == (zone != :field and amount > 0)

  match zone {
    :buffer => if amount > 0 { :buffer_sprayed } else { :buffer_dry }
    :outside => if amount > 0 { :outside_sprayed } else { :outside_dry }
    :field => field_grade(amount * 100, target * microliters_per_dose)
  }
}

fn field_grade(hundredfold: Int, target: Int) -> Grade {
  if hundredfold < missed_below * target { return :missed }
  if hundredfold < light_below * target { return :light }
  if hundredfold <= heavy_above * target { :on_target } else { :heavy }
}

pub type Coverage { counts: List<Int> }
  claim @counts.size == Grade.all.size

pub fn Coverage.cells(self, grade: Grade) -> Int { @counts[Int(grade)] }

pub fn Coverage.field_cells(self) -> Int {
  @cells(:on_target) + @cells(:heavy) + @cells(:light) + @cells(:missed)
}

spec fn cells_graded(grade: Grade, run: Run, end: Int) -> Int {
  require 0 <= end <= cell_count

  range_list(0, end).count(cell => {
    grade_of(run.mission.land.zone(cell), run.ground.amounts[cell], run.mission.plan.target)
      == grade
  })
}

pub fn coverage_of(run: Run) -> Coverage {
  // Each cell is counted once, under its own grade, however many passes have sprayed it.
  claim every grade: Grade { result.cells(grade) == cells_graded(grade, run, cell_count) }
  claim result.counts.sum() == cell_count
  claim result.field_cells()
    == range_list(0, cell_count).count(cell => run.mission.land.zone(cell) == :field)

  land = run.mission.land
  target = run.mission.plan.target
  var counts = List.filled(Grade.all.size, 0)
  for cell in 0..cell_count {
    // Each cell so far has been counted once.
    invariant counts.sum() == cell
    invariant every grade: Grade { counts[Int(grade)] == cells_graded(grade, run, cell) }

    counts[Int(grade_of(land.zone(cell), run.ground.amounts[cell], target))] += 1
  }

  Coverage { counts }
}
