import ./angles { Angles }
import ./cuts { Cuts }
import ./disc { Point }
import ./joining
import ./residues
import ./samples { Sample }

type Slope = Int where -25_000 <= it <= 25_000

fn surface_of(measured: Angles) -> Surface {
  Surface.new(samples.unwrap(measured, joining.place_cuts(measured.disc, residues.find(measured))))
}

test "a bump is as high however the mirror is tilted" (across: Slope, down: Slope, lift: u16) {
  glass = surface_of(samples.picture(16, (x, y) => {
    lift + across * x + down * y + if 7 <= x <= 8 and 7 <= y <= 8 { 4096 } else { 0 }
  }))

  // The bump is a sixteenth of a fringe, and its 4 pixels of the 208 raise the plane a little.
  expect glass.known_area == 208
  expect glass.at(8, 7) is some(top) and top.is_near(19.775 * 204.0 / 208.0, 1e-6)
  expect glass.at(15, 6) is some(edge) and edge.is_near(-19.775 * 4.0 / 208.0, 1e-6)
  expect glass.tilt_in_fringes().is_near(F64(across).hypot(F64(down)) / 4096.0, 1e-6)
}

test "no lift or tilt is left in the known glass, whatever its shape" (sample: Sample) {
  glass = surface_of(sample.angles())
  var count = 0, lift = 0.0, across = 0.0, down = 0.0
  for y in 0..sample.side {
    for x in 0..sample.side {
      height = glass.at(x, y) else continue
      count += 1
      lift += height
      across += height * F64(x)
      down += height * F64(y)
    }
  }

  expect count == glass.known_area
  expect lift.abs() < 1e-4 and across.abs() < 1e-4 and down.abs() < 1e-4
}

test "a patch that's only one row or one column can be leveled" {
  measured = samples.picture(5, (x, y) => 900 * x + 400 * y)
  is_row = each(true, false)
  var walls = Cuts.new(measured.disc)
  for i in 1..5 {
    if is_row {
      walls.draw(Point { x: 0, y: i }, Point { x: 5, y: i })
    } else {
      walls.draw(Point { x: i, y: 0 }, Point { x: i, y: 5 })
    }
  }

  glass = Surface.new(samples.unwrap(measured, walls))
  expect glass.known_area == 5
  expect (if is_row { glass.at(4, 1) } else { glass.at(1, 4) }) is some(end) and end.abs() < 1e-9
}
