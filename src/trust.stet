// Which cells the printed map and the advice can rely on.
//
// Heights whose routes all agree can still be whole fringes out, where the only way in is through
// noise. Wrapping takes that error away, so the angles show if part of a cell is out. If all of it
// is, there's a cliff between it and the cells that are right.
import math { tau }
import parallel
import ./bands { tolerance }
import ./chart { Chart }
import ./clean { Clean }
import ./disc { Span, max_side }
import ./grid { columns, middle, rows, xs_of, ys_of }
import ./groups { join_members, root_in }
import ./surface { Surface }
import ./zones { outer_zone_start }

// In nanometers. A cell's mean is out by this much if an eighteenth of it is a fringe out.
const max_misfit = tolerance / 2.0

// In fringes. For a false cell to be this close to its neighbor, the real glass would have to be
// three times as steep the other way.
const max_step = 0.25

// A cell's angles are sampled in this many columns and rows, or in all if it has fewer.
const samples_across = 4
const samples_down = 8

// In a smaller picture that has cuts, a speck of dust can pass for a steep cell.
const min_side_for_steep = 256

// A cell is firm if it fits its angles, and is in the largest body of such cells that are joined by
// gentle steps, or by any step between two that are intact. One that's shown as unknown can still
// join others, so that dust doesn't split the map.
type Standing =
  | unjudged  // less than half of it is known
  | misfit    // its mean doesn't fit its angles
  | adrift    // it would be firm, if it were joined to the firm ones
  | firm

// To doubt an unjudged cell would make a dead bevel break the edge, and would hide the zones beside
// the rim and a central hole.
fn Standing.is_doubted(self) -> Bool { self is :misfit | :adrift }

// A steep cell doesn't fit its angles. With `allows_steep`, one that's intact needn't.
pub type Trust { cells: List<List<Standing>>, allows_steep: Bool }

// For the map and the advice, steep cells are allowed if the picture is large enough or has no cut.
pub fn Trust.new(glass: Surface, map: Chart, clean: Clean) -> Trust {
  judge(glass, map, clean, glass.disc().side >= min_side_for_steep or clean.is_everywhere())
}

// For the zones, they're always allowed, since a speck that passes for one does a mean no harm.
pub fn Trust.for_zones(self, glass: Surface, map: Chart, clean: Clean) -> Trust {
  if @allows_steep { self } else { judge(glass, map, clean, allows_steep: true) }
}

// The map, but with any cell that isn't firm unknown.
pub fn Trust.firm_part(self, map: Chart) -> Chart {
  claim every row, line in result.cells {
    every column, cell in line { cell is :unknown or identical(cell, map.cells[row][column]) }
  }

  var firm = map
  for row, edit line in firm.cells {
    for column, edit cell in line {
      if cell is :known(_) and @cells[row][column] is not :firm { cell = :unknown }
    }
  }

  firm
}

// For each cell, whether its known glass may be a fringe out.
pub fn Trust.doubted(self) -> List<List<Bool>> {
  @cells.map(line => line.map(cell => cell.is_doubted()))
}

pub fn Trust.count_adrift(self) -> Int { @cells.sum(line => line.count(cell => cell is :adrift)) }

// How many cells of the outer zone are in doubt, and have a cut near them.
pub fn Trust.count_broken_edge(self, clean: Clean) -> Int {
  var count = 0
  for row, line in @cells {
    for column, cell in line {
      is_outer = middle(column, columns).hypot(middle(row, rows)) >= outer_zone_start
      count += Int(cell.is_doubted() and is_outer and not clean.cells[row][column])
    }
  }

  count
}

// What a cell shows by itself. `level` is its mean, if that fits its angles or needn't.
data Reading { level: F64?, is_intact: Bool }

fn judge(glass: Surface, map: Chart, clean: Clean, allows_steep: Bool) -> Trust {
  readings = parallel.filled_by(rows, row => List.filled_by(columns, column => {
    is_intact = is_cell_intact(glass, clean, column, row)
    if allows_steep and is_intact and map.cells[row][column] is :known(mean) {
      return Reading { level: mean, is_intact }
    }

    Reading { level: fitting_mean(glass, column, row), is_intact }
  }))

  bodies = join_cells(readings, glass.fringe)
  largest = largest_body(bodies)
  cells = List.filled_by(rows, row => List.filled_by(columns, column => {
    if not glass.grid[row][column].is_half_known() { return Standing.unjudged }
    body = bodies[row][column] else return Standing.misfit
    if body == largest { Standing.firm } else { Standing.adrift }
  }))

  Trust { cells, allows_steep }
}

// Whether a cliff beside this cell can be believed. Dead pixels can hide a piece that's a fringe
// out as well as cuts can, so being clean isn't enough.
fn is_cell_intact(glass: Surface, clean: Clean, column: Int, row: Int) -> Bool {
  tally = glass.grid[row][column]
  clean.cells[row][column] and tally.count == tally.glass
}

// The mean of a cell's known pixels, if they're at least half of it, and if that mean wraps back to
// the mean of its angles.
fn fitting_mean(glass: Surface, column: Int, row: Int) -> F64? {
  tally = glass.grid[row][column]
  if not tally.is_half_known() { return none }
  mean = glass.mean_of(tally)
  misfit = misfit_of(glass, column, row, mean, samples_across, samples_down)
    else misfit_of(glass, column, row, mean, max_side, max_side)
    else panic("a known pixel is live")
  if misfit.abs() <= max_misfit { mean } else { none }
}

// How far the mean of a cell's sampled angles is from this height, or none if they're all dead.
fn misfit_of(glass: Surface, column: Int, row: Int, mean: F64, across: Int, down: Int) -> F64? {
  // Angles are averaged as directions, in which whole turns make no difference.
  side = glass.disc().side
  var sine = 0.0, cosine = 0.0, has_angle = false
  each_sample(ys_of(side, row), down, y => {
    each_sample(xs_of(side, column), across, x => {
      angle = glass.unwrapped.measured.get(x, y) else return
      fringes = (glass.above_fit(F64(angle), F64(x), F64(y)) - mean) / glass.fringe
      sine += (tau * fringes).sin()
      cosine += (tau * fringes).cos()
      has_angle = true
    })
  })

  if has_angle { sine.atan2(cosine) / tau * glass.fringe } else { none }
}

// Visits up to `most` pixels, spread evenly along a span.
fn each_sample(span: Span, most: Int, visit: fn(Int)) {
  count = min(most, span.size())
  for i in 0..count { visit(span.start + (2 * i + 1) * span.size() / (2 * count)) }
}

// For each cell that has a level, the number of its body. That's its first cell's, in reading
// order.
fn join_cells(readings: [List<Reading>], fringe: F64) -> List<List<Int?>> {
  var parents = List.filled_by(rows * columns, number => u32(number))
  for row, line in readings {
    for column, here in line {
      if column > 0 and here.joins(line[column - 1], fringe) {
        join_members(edit parents, number_of(column, row), number_of(column - 1, row))
      }

      if row > 0 and here.joins(readings[row - 1][column], fringe) {
        join_members(edit parents, number_of(column, row), number_of(column, row - 1))
      }
    }
  }

  List.filled_by(rows, row => List.filled_by(columns, column => {
    readings[row][column].level.map(_ => root_in(edit parents, 0, number_of(column, row)))
  }))
}

fn number_of(column: Int, row: Int) -> Int { row * columns + column }

fn Reading.joins(self, neighbor: Reading, fringe: F64) -> Bool {
  (some(here), some(there)) = (@level, neighbor.level) else return false
  (here - there).abs() <= max_step * fringe or (@is_intact and neighbor.is_intact)
}

fn largest_body(bodies: [List<Int?>]) -> Int {
  var sizes = List.filled(rows * columns, 0)
  for line in bodies {
    for cell in line {
      if cell is some(body) { sizes[body] += 1 }
    }
  }

  sizes.find_max_by(size => size) else panic("there are cells")
}
