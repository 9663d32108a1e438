test "each flaw is where it says, and as high" {
  flat = Bump { u: 0.0, v: 0.0, radius: 0.1, height: 0.0 }
  glass = Mirror {
    zone: Zone { radius: 0.5, half_width: 0.1, height: 60.0 },
    bumps: [flat, flat, flat, Bump { u: 0.25, v: 0.0, radius: 0.1, height: 90.0 }],
    edge_drop: 100.0,
    astigmatism: (0.0, 0.0),
  }

  expect glass.height_at(0.0, 0.0) == 0.0 and glass.height_at(0.0, 0.25) == 0.0
  expect glass.height_at(0.25, 0.0) == 90.0
  expect glass.height_at(0.0, -0.5) == 60.0
  expect glass.height_at(-1.0, 0.0).is_near(-100.0, 0.01)
  expect Mirror { ..glass, astigmatism: (16.0, 0.0) }.height_at(0.0, 0.25) == -1.0
}

test "leaving out the flaws that miss an area changes no height" (seed: Int, ends: [i8; 4]) {
  var rng = random.new(seed)
  glass = Mirror.random(edit rng)
  (left, top) = (F32(ends[0]) / 128.0, F32(ends[1]) / 128.0)
  (width, height) = (F32(ends[2]).abs() / 512.0, F32(ends[3]).abs() / 512.0)
  flaws = glass.flaws_in(Area { left, right: left + width, top, bottom: top + height })
  var us = [F32(0); 25], vs = [F32(0); 25]
  for k in 0..25 {
    (us[k], vs[k]) = (left + width * F32(k % 5) / 4.0, top + height * F32(k / 5) / 4.0)
  }

  for k, found in glass.heights_at(flaws, us, vs) { expect found == glass.height_at(us[k], vs[k]) }
}
