// The printed map has heights for just the firm cells, as a plain version finds them.
import math { tau }
import /src/angles { Angles }
import /src/bands { Band }
import /src/chart { Chart }
import /src/clean { Clean }
import /src/cuts { Cuts }
import /src/disc { Point }
import /src/reading { count_unknown_cells, map_in }
import /src/report { report_of }
import /src/samples { Shadows, cuts_for, surface_with }
import /src/specimens { Piece, Planted, Simulation, flawed_mirror, steep_edge }
import /src/surface { Surface }

// The mean of a cell that fits its angles or needn't, as NOTES.md puts it, a pixel at a time.
fn plain_level(glass: Surface, row: Int, column: Int, needs_fit: Bool) -> F64? {
  across = glass.disc().side
  var area = 0, known = List<F64>(), wrapped = List<F64>()
  for y in row * across / 32..(row + 1) * across / 32 {
    for x in column * across / 64..(column + 1) * across / 64 {
      area += 1
      angle = glass.unwrapped.measured.get(x, y) else continue
      wrapped.push(glass.above_fit(F64(angle), F64(x), F64(y)) / 316.4 * tau)
      if glass.at(x, y) is some(height) { known.push(height) }
    }
  }

  if 2 * known.size < area { return none }
  mean = known.sum() / F64(known.size)
  mean_angle = wrapped.sum(angle => angle.sin()).atan2(wrapped.sum(angle => angle.cos()))
  turns = mean / 316.4 - mean_angle / tau
  if not needs_fit or (turns - turns.round()).abs() * 316.4 <= 17.5 { mean } else { none }
}

// Whether a cell has no unknown glass.
fn is_all_known(glass: Surface, row: Int, column: Int) -> Bool {
  across = glass.disc().side
  for y in row * across / 32..(row + 1) * across / 32 {
    for x in column * across / 64..(column + 1) * across / 64 {
      if glass.disc().has(x, y) and glass.at(x, y) is none { return false }
    }
  }

  true
}

// The rows and columns of the largest body, found by spreading out from each cell in turn.
// clean.tests checks which cells are clean.
fn plain_firm_cells(glass: Surface, clean: Clean, has_cut: Bool) -> Set<(Int, Int)> {
  var levels = List.filled_by(32, row => List.filled_by(64, column => {
    is_excused = clean.cells[row][column]
      and is_all_known(glass, row, column)
      and (glass.disc().side >= 256 or not has_cut)
    plain_level(glass, row, column, needs_fit: not is_excused)
  }))

  var largest = Set<(Int, Int)>()
  for at in 0..32 * 64 {
    first = levels[at / 64][at % 64].take() else continue
    var body = Set<(Int, Int)>(), waiting: List<(Int, Int, F64)> = [(at / 64, at % 64, first)]
    while waiting.pop() is some((row, column, here)) {
      body.add((row, column))
      for (y, x) in [(row - 1, column), (row + 1, column), (row, column - 1), (row, column + 1)] {
        if not (0 <= y < 32 and 0 <= x < 64) { continue }
        there = levels[y][x] else continue
        if (here - there).abs() <= 316.4 / 4.0
            or [(row, column), (y, x)].all(
              ((r, c)) => clean.cells[r][c] and is_all_known(glass, r, c)
            ) {
          levels[y][x] = none
          waiting.push((y, x, there))
        }
      }
    }

    if body.size > largest.size { largest = body }
  }

  largest
}

fn expect_just_firm_heights(measured: Angles, cuts: Cuts, refocus: Bool = false) {
  glass = surface_with(measured, cuts, refocus)
  lines = map_in(report_of(measured, cuts, refocus))
  firm = plain_firm_cells(glass, Clean.new(cuts, measured.dead), cuts.length(measured.dead) > 0)
  for row, line in Chart.new(glass).cells {
    for column, cell in line {
      expect lines[row][column..column + 1] == match cell {
        :off_glass => " "
        :known(height) if firm.has((row, column)) => Band.of(height).symbol
        else => "?"
      }
    }
  }
}

test "in any light, the printed map has heights for just the firm cells" (simulation: Simulation) {
  measured = simulation.angles()
  expect_just_firm_heights(measured, cuts_for(measured))
}

test "once it's refocused, the map has just the firm cells" (simulation: Simulation) {
  measured = simulation.angles()
  expect_just_firm_heights(measured, cuts_for(measured), refocus: true)
}

test "with dead pixels, the map has just the firm cells" (
  simulation: Simulation,
  shadows: Shadows,
) {
  measured = shadows.over(simulation.angles())
  expect_just_firm_heights(measured, cuts_for(measured))
}

test "wherever a piece is a fringe out, the map has just the firm cells" (piece: Piece) {
  Planted { measured, cuts, .. } = piece.plant(has_dead_walls: false)
  expect_just_firm_heights(measured, cuts)
}

test "where a steep flaw has cuts or dead pixels near it, the map has just the firm cells" (
  seed: u32,
  shadows: Shadows,
) {
  measured = shadows.over(flawed_mirror(seed, -300, 300))
  expect_just_firm_heights(measured, cuts_for(measured))
}

test "a cut elsewhere only hides a steep edge from the map if the mirror is under 256 across" {
  (across, has_cut) = (each(255, 256), each(false, true))
  measured = steep_edge(across)
  var cuts = cuts_for(measured)
  if has_cut { cuts.draw(Point { x: 70, y: 70 }, Point { x: 71, y: 70 }) }
  expect (count_unknown_cells(report_of(measured, cuts)) > 0) == (across == 255 and has_cut)
  expect_just_firm_heights(measured, cuts)
}
