import ./samples { Shadows, WideSample, cuts_for, surface_with }

test "each pixel of both pictures is what the plain version paints" (wide: WideSample) {
  measured = wide.angles()
  cuts = cuts_for(measured)
  glass = surface_with(measured, cuts, refocus: each(false, true))
  var map = List.filled(wide.side, u8(99)), fringes = List.filled(wide.side, u8(99))
  for y in 0..wide.side {
    paint_map(glass, y, edit map)
    paint_fringes(measured, cuts, y, edit fringes)
    for x in 0..wide.side {
      if measured.disc.has(x, y) {
        is_cut = cuts.is_left_of(x, y) or cuts.is_above(x, y)
        expect Int(map[x]) == Int(Band.of(glass.at(x, y)))
        expect fringes[x] == if is_cut { 128 } else { measured.at(x, y) / 512 }
      } else {
        expect map[x] == 7 and fringes[x] == 129
      }
    }
  }
}

test "a dead pixel is unknown in the map, and blue with no wall in the fringes" (
  wide: WideSample,
  shadows: Shadows,
) {
  measured = shadows.over(wide.angles())
  cuts = cuts_for(measured)
  glass = surface_with(measured, cuts)
  var map = List.filled(wide.side, u8(99)), fringes = List.filled(wide.side, u8(99))
  for y in 0..wide.side {
    paint_map(glass, y, edit map)
    paint_fringes(measured, cuts, y, edit fringes)
    for x in 0..wide.side {
      is_cut = (cuts.is_left_of(x, y) and not measured.dead.has(x - 1, y))
        or (cuts.is_above(x, y) and not measured.dead.has(x, y - 1))
      if measured.get(x, y) is some(angle) {
        expect fringes[x] == if is_cut { 128 } else { angle / 512 }
      } else if measured.disc.has(x, y) {
        expect map[x] == 6 and fringes[x] == 130
      } else {
        expect map[x] == 7 and fringes[x] == 129
      }
    }
  }
}

// The stripes leave the plane alone, so each is within a unit of a boundary. The slope is steep
// enough to put that in doubt.
test "a height that's next to a boundary is in the right band" {
  lift = each(7249, 7250, 14_499, 14_500, 21_748, 21_749)
  measured = samples.picture(200, (x, y) => {
    9000 * x + if 50 <= x < 150 and 97 <= y < 103 { lift * [1, 0, -1, -1, 0, 1][y - 97] } else { 0 }
  })

  glass = surface_with(measured, Cuts.new(measured.disc))
  var map = List.filled(200, u8(99))
  for y in 97..103 {
    paint_map(glass, y, edit map)
    for x in 0..200 { expect Int(map[x]) == Int(Band.of(glass.at(x, y))) }
  }
}
