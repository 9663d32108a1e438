// The spots to polish are really high, and the highest comes first.
import random
import /src/angles { Angles, turn }
import /src/chart { Chart }
import /src/cuts { Cuts }
import /src/reading { count_unknown_cells, spots_in }
import /src/report { report_of }
import /src/residues
import /src/samples { cuts_for, surface_of, surface_with }
import /src/specimens { Piece, Planted, flawed_mirror }
import /src/surface { Surface }

// The column, row and height of each known cell.
fn known_cells(glass: Surface) -> List<(Int, Int, F64)> {
  var cells = List<(Int, Int, F64)>()
  for row, line in Chart.new(glass).cells {
    for column, cell in line {
      if cell is :known(nanometers) { cells.push((column, row, nanometers)) }
    }
  }

  cells
}

// This waits for no rare noise. test/true_glass.stet shows that a noiseless picture's map is true.
test "wherever a piece is a fringe out, each spot to polish is really high" (piece: Piece) {
  noiseless = piece.noiseless()
  truth = known_cells(surface_with(noiseless, Cuts.new(noiseless.disc)))
  Planted { measured, cuts, is_small } = piece.plant(has_dead_walls: each(false, true))
  spots = spots_in(report_of(measured, cuts))
  if is_small { expect not spots.is_empty() }
  for spot in spots {
    expect truth.any(((column, row, height)) => {
      height > 0.0 and height.is_near(spot.nanometers, 35.0) and spot.is_at(column, row)
    })
  }
}

// With no cut and no unknown pixel, the owner has to get a whole map and true advice.
fn expect_full_advice(measured: Angles) {
  expect residues.find(measured).all.is_empty()
  printed = report_of(measured, cuts_for(measured))
  expect count_unknown_cells(printed) == 0
  (column, row, top) =
    known_cells(surface_of(measured)).max_by(cell => cell.2) else panic("there are cells")
  if top > 35.0 {
    first = spots_in(printed)[0]
    expect first.nanometers.to_fixed(0) == top.to_fixed(0) and first.is_at(column, row)
  } else {
    expect printed.ends_with("None of the known glass is too high.\n")
  }
}

test "in noiseless fringes the highest cell comes first, however narrow its hill" (seed: u32) {
  expect_full_advice(flawed_mirror(seed, 30, 75))
}

test "noiseless fringes get full advice, however steep a hill, a hole or the edge" (seed: u32) {
  expect_full_advice(flawed_mirror(seed, -180, 180))
}

// A shape across plus a shape down has no residue, whatever their steps are.
test "glass with no residue gets full advice, however rough it is, at any size" (seed: u32) {
  var rng = random.new(seed)
  (across, roughness) = (128 + rng.below(300), 1 + rng.below(turn / 2))
  shapes = List.filled_by(2, _ => List.filled_by(across, _ => rng.below(2 * roughness)))
  expect_full_advice(samples.picture(across, (x, y) => shapes[0][x] + shapes[1][y]))
}
