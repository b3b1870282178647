// The colors of the ground. They change sharply where the coverage grades do, so that the map and
// the totals tell the same story.
import ../rules/coverage { grade_of, heavy_above, light_below, microliters_per_dose, missed_below }
import ../rules/land { Zone, cell_count }
import ../rules/plan { LitersPerHectare }
import ../rules/run { Run }

data Color { red: u8, green: u8, blue: u8 }

const soil = Color { red: 74, green: 58, blue: 44 }
const verge = Color { red: 24, green: 33, blue: 30 }
const dry_buffer = Color { red: 52, green: 48, blue: 84 }
const wet_buffer = Color { red: 255, green: 64, blue: 170 }

const navy = Color { red: 44, green: 84, blue: 140 }
const sky = Color { red: 84, green: 164, blue: 216 }
const moss = Color { red: 44, green: 150, blue: 104 }
const leaf = Color { red: 110, green: 204, blue: 112 }
const straw = Color { red: 250, green: 214, blue: 84 }
const ember = Color { red: 226, green: 66, blue: 36 }

// The color stops changing at this percentage of the target.
const heaviest = 240

// The red, green, blue and alpha of each cell.
pub fn pixels_of(run: Run) -> List<u8> {
  var pixels = List.filled(cell_count * 4, u8(255))
  for cell, amount in run.ground.amounts {
    color = color_of(run.mission.land.zone(cell), amount, run.mission.plan.target)
    pixels[cell * 4] = color.red
    pixels[cell * 4 + 1] = color.green
    pixels[cell * 4 + 2] = color.blue
  }

  pixels
}

fn color_of(zone: Zone, amount: Int, target: LitersPerHectare) -> Color {
  percent = F64(amount * 100) / F64(target * microliters_per_dose)
  if zone == :buffer {
    // Even a trace has to be easy to see here.
    return if amount == 0 { dry_buffer } else { blend(dry_buffer, wet_buffer, percent, -30, 30) }
  }

  bare = if zone == :field { soil } else { verge }
  if amount == 0 { return bare }
  match grade_of(:field, amount, target) {
    :missed => blend(bare, navy, percent, -4, missed_below)
    :light => blend(navy, sky, percent, missed_below, light_below)
    :on_target => blend(moss, leaf, percent, light_below, heavy_above)
    else => blend(straw, ember, percent, heavy_above, heaviest)
  }
}

fn blend(from: Color, to: Color, percent: F64, low: Int, high: Int) -> Color {
  share = min((percent - F64(low)) / F64(high - low), 1.0)
  Color {
    red: mix(from.red, to.red, share),
    green: mix(from.green, to.green, share),
    blue: mix(from.blue, to.blue, share),
  }
}

fn mix(from: u8, to: u8, share: F64) -> u8 {
  u8((F64(from) + (F64(to) - F64(from)) * share).to_int_clamped(0, 255))
}
