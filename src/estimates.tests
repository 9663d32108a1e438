// test/estimate_errors.stet measures the errors, and fringes.tests compares whole pictures.

test "where there's no light at all, every estimate is in doubt" {
  var estimator = Estimator.new()
  estimator.estimate(Exposures {})
  expect estimator.doubtful() == List.filled_by(tile_area, pixel => u16(pixel))
}

test "an estimate is in doubt only if it's near a half" {
  var tile = Exposures { swing: [1.0; tile_area] }, estimator = Estimator.new()
  tile.fringes[3] = 100.49 / 65_536.0
  tile.fringes[4] = 100.45 / 65_536.0
  tile.fringes[5] = -100.55 / 65_536.0
  estimator.estimate(tile)
  expect estimator.doubtful() == [3]
  expect u16.wrap(estimator.angles[4]) == 100 and u16.wrap(estimator.angles[5]) == 65_435
}
