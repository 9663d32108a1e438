// Which cells the printed map and the advice can rely on.
//
// Heights whose routes all agree can still be whole fringes out, where the only way in is through
// noise. Wrapping takes that error away, so the angles show if part of a cell is out. If all of it
// is, there's a cliff between it and the cells that are right.
import math { tau }
import parallel
import ./bands { tolerance }
import ./chart { Cell, Chart }
import ./clean { Clean }
import ./disc { Span, max_side }
import ./grid { columns, middle, rows, xs_of, ys_of }
import ./groups { join_members, root_in }
import ./surface { Surface }

// In nanometers. A cell's mean is out by this much if an eighteenth of it is a fringe out.
const max_misfit = tolerance / 2.0

// In fringes. For a false cell to be this close to its neighbor, the real glass would have to be
// three times as steep the other way.
const max_step = 0.25

// A cell's angles are sampled in this many columns and rows, or in all if it has fewer.
const samples_across = 4
const samples_down = 8

// In a smaller picture that has cuts, a speck of dust can pass for a steep cell.
const min_side_for_steep = 256

pub data Trust {
  firm: Chart,       // the map, but with any cell that's in doubt unknown
  adrift: Int,       // how many cells would be firm, if they were joined to the firm ones
  broken_edge: Int,  // how many cells of the outer zone are in doubt, and have a cut near them
}

// A cell is firm if it fits its angles, and is in the largest body of such cells that are joined by
// gentle steps, or by any step between two that are intact. One that's shown as unknown can still
// join others, so that dust doesn't split the map. A steep cell doesn't fit its angles, so one
// that's intact needn't, if the picture is large enough or has no cut.
pub fn Trust.new(glass: Surface, map: Chart, clean: Clean) -> Trust {
  claim every row, line in result.firm.cells {
    every column, cell in line { cell is :unknown or identical(cell, map.cells[row][column]) }
  }

  allows_steep = glass.disc().side >= min_side_for_steep or clean.is_everywhere()
  intact = List.filled_by(rows * columns, at => is_intact(glass, clean, at % columns, at / columns))
  levels = levels_of(glass, map, intact, allows_steep)
  is_firm = largest_body(levels, intact, glass.fringe)

  var firm = map
  for row, edit line in firm.cells {
    for column, edit cell in line {
      if cell is :known(_) and not is_firm[row * columns + column] { cell = :unknown }
    }
  }

  Trust {
    firm,
    adrift: levels.count(level => level is not none) - is_firm.sum(one => Int(one)),
    broken_edge: count_broken_edge(glass, clean, is_firm),
  }
}

// A cell that's less than half known isn't counted, so a dead or sealed bevel doesn't break an
// edge.
fn count_broken_edge(glass: Surface, clean: Clean, is_firm: [Bool]) -> Int {
  var count = 0
  for row, line in glass.grid {
    for column, tally in line {
      is_doubted = 2 * tally.count >= tally.area and not is_firm[row * columns + column]
      is_outer = middle(column, columns).hypot(middle(row, rows)) >= 0.9
      count += Int(is_doubted and is_outer and not clean.cells[row][column])
    }
  }

  count
}

// For each cell in reading order, whether its known glass may be a fringe out. It may be in any
// cell that isn't firm, with two exceptions. An intact cell needn't fit its angles at any size,
// since only a steep one doesn't, and that does a zone's mean no harm. And a cell that's less than
// half known can't be judged, but to doubt it would hide the zones beside the rim and a central
// hole.
pub fn doubted_cells(glass: Surface, map: Chart, clean: Clean) -> List<Bool> {
  intact = List.filled_by(rows * columns, at => is_intact(glass, clean, at % columns, at / columns))
  is_believed =
    largest_body(levels_of(glass, map, intact, allows_steep: true), intact, glass.fringe)
  List.filled_by(rows * columns, at => {
    tally = glass.grid[at / columns][at % columns]
    2 * tally.count >= tally.area and not is_believed[at]
  })
}

// For each cell in reading order, its mean if it fits its angles, or needn't.
fn levels_of(glass: Surface, map: Chart, intact: [Bool], allows_steep: Bool) -> List<F64?> {
  parallel.filled_by(rows * columns, at => {
    (row, column) = (at / columns, at % columns)
    if allows_steep and intact[at] and map.cells[row][column] is :known(mean) { return some(mean) }
    fitting_mean(glass, column, row)
  })
}

// For each cell in reading order, whether it's in the largest body of those that have levels.
fn largest_body(levels: [F64?], intact: [Bool], fringe: F64) -> List<Bool> {
  bodies = join_cells(levels, intact, fringe)
  var sizes = List.filled(bodies.size, 0)
  for at, body in bodies { sizes[body] += Int(levels[at] is not none) }
  largest = sizes.find_max_by(size => size) else panic("there are cells")
  List.filled_by(levels.size, at => levels[at] is not none and bodies[at] == largest)
}

// Whether a cliff beside this cell can be believed. Dead pixels can hide a piece that's a fringe
// out as well as cuts can, so being clean isn't enough.
fn is_intact(glass: Surface, clean: Clean, column: Int, row: Int) -> Bool {
  tally = glass.grid[row][column]
  clean.cells[row][column] and tally.count == tally.glass
}

// The mean of a cell's known pixels, if they're at least half of it, and if that mean wraps back to
// the mean of its angles.
fn fitting_mean(glass: Surface, column: Int, row: Int) -> F64? {
  tally = glass.grid[row][column]
  if 2 * tally.count < tally.area { return none }
  mean = glass.mean_of(tally)
  misfit = misfit_of(glass, column, row, mean, samples_across, samples_down)
    else misfit_of(glass, column, row, mean, max_side, max_side)
    else panic("a known pixel is live")
  if misfit.abs() <= max_misfit { mean } else { none }
}

// How far the mean of a cell's sampled angles is from this height, or none if they're all dead.
fn misfit_of(glass: Surface, column: Int, row: Int, mean: F64, across: Int, down: Int) -> F64? {
  // Angles are averaged as directions, in which whole turns make no difference.
  side = glass.disc().side
  var sine = 0.0, cosine = 0.0, has_angle = false
  each_sample(ys_of(side, row), down, y => {
    each_sample(xs_of(side, column), across, x => {
      angle = glass.unwrapped.measured.get(x, y) else return
      fringes = (glass.above_fit(F64(angle), F64(x), F64(y)) - mean) / glass.fringe
      sine += (tau * fringes).sin()
      cosine += (tau * fringes).cos()
      has_angle = true
    })
  })

  if has_angle { sine.atan2(cosine) / tau * glass.fringe } else { none }
}

// Visits up to `most` pixels, spread evenly along a span.
fn each_sample(span: Span, most: Int, visit: fn(Int)) {
  count = min(most, span.size())
  for i in 0..count { visit(span.start + (2 * i + 1) * span.size() / (2 * count)) }
}

// For each cell in reading order, the first one that it's joined to.
fn join_cells(levels: [F64?], intact: [Bool], fringe: F64) -> List<Int> {
  var parents = List.filled_by(levels.size, at => u32(at))
  for at, level in levels {
    here = level else continue
    for (other, exists) in [(at - 1, at % columns > 0), (at - columns, at >= columns)] {
      if exists
          and levels[other] is some(there)
          and ((here - there).abs() <= max_step * fringe or (intact[at] and intact[other])) {
        join_members(edit parents, at, other)
      }
    }
  }

  List.filled_by(levels.size, at => root_in(edit parents, 0, at))
}
