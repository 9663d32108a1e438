import ./cuts { Cuts }
import ./disc { Point }
import ./samples { Sample, surface_of, surface_with }

type Slope = Int where -25_000 <= it <= 25_000

test "a bump is as high however the mirror is tilted" (across: Slope, down: Slope, lift: u16) {
  glass = surface_of(samples.picture(16, (x, y) => {
    lift + across * x + down * y + if 7 <= x <= 8 and 7 <= y <= 8 { 4096 } else { 0 }
  }))

  // The bump is a sixteenth of a fringe, and its 4 pixels of the 208 raise the plane a little.
  expect glass.known_area == 208
  expect glass.at(8, 7) is some(top) and top.is_near(19.775 * 204.0 / 208.0, 1e-6)
  expect glass.at(15, 6) is some(edge) and edge.is_near(-19.775 * 4.0 / 208.0, 1e-6)
  expect glass.tilt_in_fringes().is_near(F64(across).hypot(F64(down)) / 4096.0, 1e-6)
}

test "no lift or tilt is left in the known glass, whatever its shape" (sample: Sample) {
  glass = surface_of(sample.angles())
  var count = 0, lift = 0.0, across = 0.0, down = 0.0
  for y in 0..sample.side {
    for x in 0..sample.side {
      height = glass.at(x, y) else continue
      count += 1
      lift += height
      across += height * F64(x)
      down += height * F64(y)
    }
  }

  expect count == glass.known_area
  expect lift.abs() < 1e-4 and across.abs() < 1e-4 and down.abs() < 1e-4
}

test "a patch that's only one row or one column can be leveled" {
  measured = samples.picture(5, (x, y) => 900 * x + 400 * y)
  is_row = each(true, false)
  var walls = Cuts.new(measured.disc)
  for i in 1..5 {
    if is_row {
      walls.draw(Point { x: 0, y: i }, Point { x: 5, y: i })
    } else {
      walls.draw(Point { x: i, y: 0 }, Point { x: i, y: 5 })
    }
  }

  glass = surface_with(measured, walls)
  expect glass.known_area == 5
  expect (if is_row { glass.at(4, 1) } else { glass.at(1, 4) }) is some(end) and end.abs() < 1e-9
}

test "refocusing leaves no focus either, whatever the glass's shape" (sample: Sample) {
  glass = surface_of(sample.angles(), refocus: true)
  var leftovers = [0.0; 4]
  for y in 0..sample.side {
    for x in 0..sample.side {
      height = glass.at(x, y) else continue
      for i, term in [1, x, y, x * x + y * y] { leftovers[i] += height * F64(term) }
    }
  }

  expect leftovers.all(leftover => leftover.abs() < 1e-4)
}

type Depth = Int where -25 <= it <= 25

// The top of the mirror is cut off, so that the bowl has a slope of its own in what's left.
test "adding tilt and focus changes no refocused height" (
  across: Slope,
  down: Slope,
  depth: Depth,
) {
  still = samples.picture(24, (x, y) => x * y * y / 4)
  moved = samples.picture(24, (x, y) => {
    x * y * y / 4 + across * x + down * y + depth * ((2 * x - 23).pow(2) + (2 * y - 23).pow(2))
  })

  var cuts = Cuts.new(still.disc)
  cuts.draw(Point { x: 0, y: 3 }, Point { x: 24, y: 9 })
  before = surface_with(still, cuts, refocus: true)
  after = surface_with(moved, cuts, refocus: true)
  for y in 0..24 {
    for x in 0..24 {
      if before.at(x, y) is some(was) {
        expect after.at(x, y) is some(now) and now.is_near(was, 1e-6)
      }
    }
  }
}

test "the tilt is the slope at the center, and the focus is the bowl's size at the rim" {
  sign = each(1, -1)
  measured = samples.picture(64, (x, y) => {
    3072 * x + 4096 * y + sign * 24 * ((2 * x - 63).pow(2) + (2 * y - 63).pow(2))
  })

  var cuts = Cuts.new(measured.disc)
  cuts.draw(Point { x: 0, y: 20 }, Point { x: 64, y: 20 })
  glass = surface_with(measured, cuts, refocus: true)
  expect glass.tilt_in_fringes().is_near(5.0, 1e-9)
  expect glass.focus_in_fringes() is some(focus) and focus.is_near(1.5, 1e-9)
}

test "pixels on one circle can't settle the focus, but three in a line can" {
  (width, height) = each((1, 1), (2, 1), (1, 2), (2, 2), (3, 1), (1, 3))
  measured = samples.picture(8, (x, y) => 4096 * (x * x + y * y - 7 * x - 7 * y))
  var walls = Cuts.new(measured.disc)
  for x in 0..8 by width { walls.draw(Point { x, y: 0 }, Point { x, y: 8 }) }
  for y in 0..8 by height { walls.draw(Point { x: 0, y }, Point { x: 8, y }) }
  glass = surface_with(measured, walls, refocus: true)
  expect glass.known_area == width * height
  expect glass.focus_in_fringes() == if width * height == 3 { 1.0 } else { 0.0 }
}
