// Where a change in the light can pass for fringes.
//
// In steady light, a pixel's grays have A + C = B + D. If one frame is brighter, a hole or a shadow
// comes alive, with the same angle all over. That leaves too few residues to seal it off, so only
// its weakness tells it from glass.
import ./disc { Side }
import ./grid { columns, row_at, rows }
import ./tallies { Tally }

// Sums over live pixels. `power` adds up (A - C)² + (D - B)², and `imbalance` A + C - B - D.
pub data Light { live: Int = 0, power: Int = 0, imbalance: Int = 0 }

pub inline fn Light.add(edit self, other: Light) {
  @live += other.live
  @power += other.power
  @imbalance += other.imbalance
}

// The light in each cell of the printed map. A simulated mirror's is steady, and isn't added up.
pub data Flicker { cells: List<List<Light>> = List.filled(rows, List.filled(columns, Light {})) }

// Adds the light in each cell's part of row y.
pub fn Flicker.add_row(edit self, side: Side, y: Int, parts: [Light]) {
  for column, edit cell in @cells[row_at(side, y)] { cell.add(parts[column]) }
}

// Whether a cell that's at least half known has fringes that are weaker than the flicker. Noise
// averages out of the flicker, which is next to nothing in steady light.
pub fn Flicker.passes_for_glass(self, grid: [List<Tally>]) -> Bool {
  var whole = Light {}
  for line in @cells {
    for cell in line { whole.add(cell) }
  }

  if whole.live == 0 { return false }
  grays = (F64(whole.imbalance) / F64(whole.live)).abs()
  for row, line in @cells {
    for column, cell in line {
      if grid[row][column].is_half_known() and cell.strength() < grays { return true }
    }
  }

  false
}

// The root mean square of its pixels' strengths.
fn Light.strength(self) -> F64 { (F64(@power) / F64(@live)).sqrt() / 2.0 }
