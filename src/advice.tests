import ./chart { Cell }
import ./samples { none_clean }

fn flat_chart() -> Chart {
  Chart { cells: List.filled(rows, List.filled(columns, Cell.known(0.0))) }
}

// The cells round its top are just half as high.
fn add_hill(edit map: Chart, row: Int, column: Int, height: F64) {
  for y in row - 1..=row + 1 {
    for x in column - 2..=column + 2 { map.cells[y][x] = :known(height / 2.0) }
  }

  map.cells[row][column] = :known(height)
}

test "glass that's low, unknown or good enough is never a high spot" {
  var map = flat_chart()
  add_hill(edit map, 4, 30, 35.0)
  add_hill(edit map, 9, 9, -200.0)
  map.cells[20][20] = :unknown
  expect high_spots(map, none_clean()).is_empty()
}

test "a hill is listed once, and only the three highest are" {
  var map = flat_chart()
  hills = [(4, 30, 50.0), (16, 5, 90.0), (16, 10, 80.0), (16, 60, 60.0), (28, 30, 40.0)]
  for (row, column, height) in hills { add_hill(edit map, row, column, height) }
  expect high_spots(map, none_clean()).map(spot => (spot.nanometers, spot.place())) == [
    (90.0, "at 9 o'clock, 83% of the way out"),
    (60.0, "at 3 o'clock, 89% of the way out"),
    (50.0, "at 12 o'clock, 72% of the way out"),
  ]
}

test "a cell near a cut is a spot only if eight of the fifteen round it are half as high" {
  var map = flat_chart()
  add_hill(edit map, 10, 20, 60.0)
  spoiled = each(Cell.known(29.9), :unknown, :off_glass)
  for (row, column) in [(9, 18), (9, 19), (9, 22), (10, 18), (11, 18), (11, 20), (11, 22)] {
    map.cells[row][column] = spoiled
  }

  expect high_spots(map, none_clean()).size == 1 and count_strays(map, none_clean()) == 0
  map.cells[10][22] = spoiled
  expect high_spots(map, none_clean()).is_empty() and count_strays(map, none_clean()) == 1
}

test "a clean cell is never a stray, even beside one that is" {
  var map = flat_chart(), clean = none_clean()
  map.cells[10][20] = :known(60.0)
  map.cells[10][21] = :known(70.0)
  clean.cells[10][20] = true
  expect high_spots(map, clean).map(spot => spot.nanometers) == [60.0]
  expect count_strays(map, clean) == 1
}

test "the bottom is 6 o'clock from either side, and the center has no hour" {
  expect Spot { u: each(-0.01, 0.01), v: 0.5, nanometers: 50.0 }.place()
    == "at 6 o'clock, 50% of the way out"
  expect Spot { u: 0.02, v: -0.03, nanometers: 50.0 }.place() == "at the center"
}

test "any cell's place is as far out as the glass that's nearest to its middle" {
  for row in 0..rows {
    for column in 0..columns {
      spot = Spot { u: middle(column, columns), v: middle(row, rows), nanometers: 50.0 }
      place = spot.place()
      (_, some(distance)) = place.cut_text(" o'clock, ") else continue
      said = distance.strip_suffix("% of the way out")?.to_float() else panic("it's a percentage")
      out = 100.0 * spot.u.hypot(spot.v)
      expect said <= 100.0 and (said.is_near(out, 0.5) or (said == 100.0 and out > 100.0))
    }
  }
}
