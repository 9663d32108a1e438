// Picks out the highest spots, and says where they are in a grinder's terms.
import math { tau }
import ./bands { tolerance }
import ./chart { Chart }
import ./tallies { columns, rows }

const max_spots = 3

// In radii. Anything closer to a higher spot counts as part of it.
const spot_spacing = 0.5

// u and v run from -1 to 1, rightward and downward.
pub data Spot { u: F64, v: F64, nanometers: F64 }

// The highest comes first.
pub fn high_spots(map: Chart) -> List<Spot> {
  var too_high = List<Spot>(), chosen = List<Spot>()
  for row, line in map.cells {
    for column, cell in line {
      if cell is :known(nanometers) and nanometers > tolerance {
        too_high.push(Spot { u: middle(column, columns), v: middle(row, rows), nanometers })
      }
    }
  }

  too_high.sort_by(spot => -spot.nanometers)
  for spot in too_high {
    is_apart = chosen.all(other => (spot.u - other.u).hypot(spot.v - other.v) >= spot_spacing)
    if is_apart and chosen.size < max_spots { chosen.push(spot) }
  }

  chosen
}

fn middle(index: Int, count: Int) -> F64 { F64(2 * index + 1 - count) / F64(count) }

// As on a clock whose 12 is at the top of the map.
pub fn Spot.place(self) -> Text {
  radius = @u.hypot(@v)
  if radius < 0.1 { return "at the center" }
  hour = (@u.atan2(-@v) / tau * 12.0).round().to_int() else panic("a spot is on the map")
  "at {(hour - 1).floor_mod(12) + 1} o'clock, {(100.0 * radius).to_fixed(0)}% of the way out"
}
