// Each cell has eight pixels, with a strength of 100, and one frame is 12 grays out.
test "flicker passes for glass in a cell that's at least half known, and is weaker than it" {
  (strength, known, imbalance) = (each(11, 12), each(3, 4), 8 * each(-12, 12))
  var flicker = Flicker {
    cells: List.filled(32, List.filled(64, Light { live: 8, power: 8 * 200 * 200, imbalance })),
  }

  var grid = List.filled(32, List.filled(64, Tally { area: 8, glass: 8, count: 8 }))
  flicker.cells[9][40].power = 8 * (2 * strength).pow(2)
  grid[9][40].count = known
  expect flicker.passes_for_glass(grid) == (strength == 11 and known == 4)
  expect not Flicker {}.passes_for_glass(grid)
}
