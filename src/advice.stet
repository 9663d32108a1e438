// Picks out the highest spots, and says where they are in a grinder's terms.
import math { tau }
import ./bands { tolerance }
import ./chart { Cell, Chart }
import ./clean { Clean }
import ./grid { columns, middle, rows }

const max_spots = 3

// In radii. Anything closer to a higher spot counts as part of it.
const spot_spacing = 0.5

// u and v run from -1 to 1, rightward and downward.
pub data Spot { u: F64, v: F64, nanometers: F64 }

// Noise can put a few pixels a whole fringe out, and in a small picture that's enough to raise a
// cell. A real hill is wider than that, so it has most of the five columns and three rows round its
// top at least half as high.
fn is_on_hill(map: Chart, row: Int, column: Int, nanometers: F64) -> Bool {
  var high = 0
  for y in row - 1..=row + 1 {
    for x in column - 2..=column + 2 {
      if map.cells.get(y)?.get(x) is some(:known(other)) and other >= nanometers / 2.0 { high += 1 }
    }
  }

  2 * high > 5 * 3
}

// Whether a cell's height may be the noise's doing. A clean cell's is believed, however narrow its
// hill.
fn is_stray(map: Chart, clean: Clean, row: Int, column: Int, nanometers: F64) -> Bool {
  not clean.cells[row][column] and not is_on_hill(map, row, column, nanometers)
}

// How many cells are too high, but are strays.
pub fn count_strays(map: Chart, clean: Clean) -> Int {
  claim if (every line in clean.cells { not line.has(false) }) { result == 0 }

  var count = 0
  for row, line in map.cells {
    for column, cell in line {
      if cell is :known(nanometers) and nanometers > tolerance {
        count += Int(is_stray(map, clean, row, column, nanometers))
      }
    }
  }

  count
}

// Whether a spot is in the middle of a known cell that's over 35 nm high, and has that cell's
// height.
spec fn Spot.is_too_high_in(self, map: Chart) -> Bool {
  any row, line in map.cells {
    any column, cell in line {
      cell is :known(height)
        and height > 35.0
        and identical(self, Spot { u: middle(column, 64), v: middle(row, 32), nanometers: height })
    }
  }
}

// The height of a cell that's clean, known and over 35 nm high.
spec fn clean_height(cell: Cell, clean: Clean, row: Int, column: Int) -> F64? {
  is_clean = clean.cells.get(row)?.get(column) == true
  if is_clean and cell is :known(height) and height > 35.0 { height } else { none }
}

spec fn are_listed(line: [Cell], clean: Clean, row: Int, spots: [Spot]) -> Bool {
  every column, cell in line {
    if clean_height(cell, clean, row, column) is some(height) {
      any spot in spots { spot.nanometers == height }
    }
  }
}

// The highest comes first.
pub fn high_spots(map: Chart, clean: Clean) -> List<Spot> {
  claim result.size <= 3 and every spot in result { spot.is_too_high_in(map) }

  // No clean cell is passed over for a lower one, or for none.
  claim every row, line in map.cells {
    every column, cell in line {
      if clean_height(cell, clean, row, column) is some(height) {
        result.size > 0 and result[0].nanometers >= height
      }
    }
  }

  var too_high = List<Spot>(), chosen = List<Spot>()
  for row, line in map.cells {
    invariant every spot in too_high { spot.is_too_high_in(map) }
    invariant every y in 0..row { are_listed(map.cells[y], clean, y, too_high) }

    for column, cell in line {
      invariant are_listed(line[..column], clean, row, too_high)

      if cell is :known(nanometers)
          and nanometers > tolerance
          and not is_stray(map, clean, row, column, nanometers) {
        too_high.push(Spot { u: middle(column, columns), v: middle(row, rows), nanometers })
      }
    }
  }

  too_high.sort_by(spot => -spot.nanometers)
  prove every spot in too_high { too_high[0].nanometers >= spot.nanometers }
  for at, spot in too_high {
    invariant if at == 0 {
      chosen.is_empty()
    } else {
      chosen.size > 0 and identical(chosen[0], too_high[0])
    }

    is_apart = chosen.all(other => (spot.u - other.u).hypot(spot.v - other.v) >= spot_spacing)
    if is_apart and chosen.size < max_spots { chosen.push(spot) }
  }

  chosen
}

// As on a clock whose 12 is at the top of the map.
pub fn Spot.place(self) -> Text {
  // A cell that's only partly glass can have its middle beyond the rim.
  radius = min(@u.hypot(@v), 1.0)
  if radius < 0.1 { return "at the center" }
  hour = (@u.atan2(-@v) / tau * 12.0).round().to_int() else panic("a spot is on the map")
  "at {(hour - 1).floor_mod(12) + 1} o'clock, {(100.0 * radius).to_fixed(0)}% of the way out"
}
