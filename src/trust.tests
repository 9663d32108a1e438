import ./angles { turn }
import ./cuts { Cuts }
import ./laser { Wavelength }
import ./samples { surface_of, surface_with }

// The part of the map that's firm, and how many cells are adrift.
data Judged { firm: Chart, adrift: Int }

fn Judged.of(glass: Surface, clean: Clean) -> Judged {
  map = Chart.new(glass)
  trust = Trust.new(glass, map, clean)
  Judged { firm: trust.firm_part(map), adrift: trust.count_adrift() }
}

fn Judged.doubts(self) -> Int {
  @firm.cells.sum(line => line.count(cell => cell is :unknown))
}

// Each cell is 4 pixels wide and 8 tall. The heights are in nanometers, and the mirror is tilted.
// No cell counts as clean.
fn trust_in(height_at: fn(Int, Int) -> F64, wavelength: Wavelength = 632.8) -> Judged {
  measured = samples.picture(256, (x, y) => {
    units = height_at(x, y) / (wavelength / 2.0) * F64(turn)
    500 * x - 300 * y + (units.to_int() else panic("it's finite"))
  })

  glass = surface_with(measured, Cuts.new(measured.disc), wavelength: wavelength)
  Judged.of(glass, samples.none_clean())
}

test "cells are adrift if they're over a quarter of a fringe from all the rest" {
  height = each(-80.0, -78.0, 78.0, 80.0)
  trust = trust_in((x, y) => if 120 <= x < 132 and 120 <= y < 136 { height } else { 0.0 })
  expected = if height.abs() > 79.1 { 6 } else { 0 }
  expect trust.adrift == expected and trust.doubts() == expected
}

test "the step that sets cells adrift follows the wavelength" {
  (wavelength, limit) = each((400.0, 50.0), (1100.0, 137.5))
  height = limit + each(-1.0, 1.0)
  trust =
    trust_in((x, y) => if 120 <= x < 132 and 120 <= y < 136 { height } else { 0.0 }, wavelength)
  expect trust.adrift == if height > limit { 6 } else { 0 }
}

test "a cliff casts no doubt if there's a gentle way round it" {
  trust =
    trust_in((x, y) => if 100 <= x < 140 and 120 <= y < 136 { 3.0 * F64(x - 100) } else { 0.0 })
  expect trust.adrift == 0 and trust.doubts() == 0
}

test "a cliff is believed just between two clean cells that have no unknown glass" {
  (spoiled, flaw) = (each(30, 31), each("none", "cut", "dead"))
  tower = samples.picture(256, (x, y) => if x / 4 == 30 and y / 8 == 15 { turn / 3 } else { 0 })
  measured = samples.with_dead(tower, (x, y) => flaw == "dead" and (x, y) == (4 * spoiled, 123))
  glass = surface_of(measured)
  var clean = samples.none_clean()
  for column in [30, 31] { clean.cells[15][column] = flaw != "cut" or column != spoiled }
  trust = Judged.of(glass, clean)
  expect trust.adrift == Int(flaw != "none") and trust.doubts() == trust.adrift
}

// In one cell, two pixels are nearly a fringe high, and the six round them are half of that. They
// hardly turn the mean of its angles, but raise its mean height by 47 nm, which is a gentle step.
test "a cell is in doubt if its mean doesn't fit its angles" {
  trust = trust_in((x, y) => {
    distance = (2 * x - 243).abs() / 2 + (y - 123).abs()
    if distance <= 1 { 0.48 * 316.4 * F64(2 - distance) } else { 0.0 }
  })

  expect trust.firm.cells[15][30] == :unknown and trust.doubts() == 1 and trust.adrift == 0
}

// Each cell is 8 pixels by 16, and its samples are in the odd rows and columns. The hill raises the
// cell's mean by far more than it turns the mean of its angles.
test "a cell whose samples are all dead is judged by its other angles" {
  slope = each(0, 30_000)
  hill = samples.picture(512, (x, y) => slope * max(4 - (x - 244).abs() - (y - 248).abs(), 0))
  measured =
    samples.with_dead(hill, (x, y) => x / 8 == 30 and y / 16 == 15 and x % 2 == 1 and y % 2 == 1)
  glass = surface_of(measured)
  expect (fitting_mean(glass, 30, 15) is none) == (slope > 0)
}

test "for the zones, a steep cell is in doubt unless it's clean and has no unknown glass" {
  flaw = each("none", "cut", "dead")
  tower =
    samples.picture(256, (x, y) => 30_000 * max(2 - (2 * x - 243).abs() / 2 - (y - 123).abs(), 0))
  measured = samples.with_dead(tower, (x, y) => flaw == "dead" and (x, y) == (120, 127))
  glass = surface_of(measured)
  var clean = Clean { cells: List.filled(32, List.filled(64, true)) }
  clean.cells[15][30] = flaw != "cut"
  expect fitting_mean(glass, 30, 15) is none
  map = Chart.new(glass)
  expect Trust.new(glass, map, clean).for_zones(glass, map, clean).doubted()
    == List.filled_by(32, row => List.filled_by(64, column => {
      (column, row) == (30, 15) and flaw != "none"
    }))
}

// The middles of these two cells are 92% and 89% of the way out.
test "a cell breaks the edge if it's in the outer zone, is in doubt, and has a cut near it" {
  (column, is_clean, known_rows) = (each(2, 3), each(false, true), each(3, 4))
  tower = samples.picture(256, (x, y) => if x / 4 == column and y / 8 == 15 { turn / 3 } else { 0 })
  measured = samples.with_dead(tower, (x, y) => x / 4 == column and 120 + known_rows <= y < 128)
  glass = surface_of(measured)
  var clean = samples.none_clean()
  clean.cells[15][column] = is_clean
  expect Trust.new(glass, Chart.new(glass), clean).count_broken_edge(clean)
    == Int(column == 2 and not is_clean and known_rows == 4)
}
