import ./chart { Cell }

// A flat map with stray cells along one row, and perhaps a hill.
fn chart_with(strays: Int, has_hill: Bool) -> Chart {
  var cells = List.filled(32, List.filled(64, Cell.known(0.0)))
  for i in 0..strays { cells[4][3 * i] = :known(300.0) }
  if has_hill {
    for row in 15..18 { cells[row][10..15].fill(:known(30.0)) }
    cells[16][12] = :known(50.0)
  }

  Chart { cells }
}

test "a small picture gives no advice if it has many stray cells" {
  expect verdict(chart_with(16, true), 128)
    == "Polish here first:\n   50 nm high at 9 o'clock, 61% of the way out\n"
  expect verdict(chart_with(17, true), 128).starts_with("The map is too ragged to trust.")
  expect verdict(chart_with(17, true), 136) == verdict(chart_with(0, true), 128)
}

test "there's no advice if a spot is by a cliff and three unknown cells" {
  var map = chart_with(0, true)
  trusted = verdict(map, 128)
  map.cells[14][8..11].fill(:unknown)
  map.cells[18][16] = :known(-187.0)
  map.cells[18][17] = :known(-400.0)
  map.cells[19][16] = :known(-400.0)
  expect verdict(map, 128) == trusted
  map.cells[18][16] = :known(-188.0)
  expect verdict(map, 128).starts_with("The map is too ragged to trust.")
  map.cells[14][8] = :off_glass
  expect verdict(map, 128) == trusted
}

test "the glass is only called good if no known cell is too high" {
  expect verdict(chart_with(0, false), 128) == "None of the known glass is too high.\n"
  expect verdict(chart_with(1, false), 128).starts_with("The map is too ragged to trust.")
}

test "there's no advice once more cells are unknown than known" {
  var map = chart_with(0, true)
  for row in 0..32 { map.cells[row][32..].fill(:unknown) }
  expect verdict(map, 128).starts_with("Polish here first:")
  map.cells[0][0] = :off_glass
  expect verdict(map, 128).starts_with("Most of the map is unknown.")
}
