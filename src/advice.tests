import ./chart { Cell }

fn flat_chart() -> Chart {
  Chart { cells: List.filled(rows, List.filled(columns, Cell.known(0.0))) }
}

test "glass that's low, unknown or good enough is never a high spot" {
  var map = flat_chart()
  map.cells[4][30] = :known(35.0)
  map.cells[9][9] = :known(-200.0)
  map.cells[20][20] = :unknown
  expect high_spots(map).is_empty()
}

test "a hill is listed once, and only the three highest are" {
  var map = flat_chart()
  hills = [(4, 30, 50.0), (16, 5, 90.0), (16, 7, 80.0), (16, 60, 60.0), (28, 30, 40.0)]
  for (row, column, height) in hills { map.cells[row][column] = :known(height) }
  expect high_spots(map).map(spot => (spot.nanometers, spot.place())) == [
    (90.0, "at 9 o'clock, 83% of the way out"),
    (60.0, "at 3 o'clock, 89% of the way out"),
    (50.0, "at 12 o'clock, 72% of the way out"),
  ]
}

test "the bottom is 6 o'clock from either side, and the center has no hour" {
  expect Spot { u: each(-0.01, 0.01), v: 0.5, nanometers: 50.0 }.place()
    == "at 6 o'clock, 50% of the way out"
  expect Spot { u: 0.02, v: -0.03, nanometers: 50.0 }.place() == "at the center"
}
