test "each flaw is where it says, and as high" {
  flat = Bump { u: 0.0, v: 0.0, radius: 0.1, height: 0.0 }
  glass = Mirror {
    zone: Zone { radius: 0.5, half_width: 0.1, height: 60.0 },
    bumps: [flat, flat, flat, Bump { u: 0.25, v: 0.0, radius: 0.1, height: 90.0 }],
    edge_drop: 100.0,
    astigmatism: (0.0, 0.0),
  }

  expect glass.height_at(0.0, 0.0) == 0.0 and glass.height_at(0.0, 0.25) == 0.0
  expect glass.height_at(0.25, 0.0) == 90.0
  expect glass.height_at(0.0, -0.5) == 60.0
  expect glass.height_at(-1.0, 0.0).is_near(-100.0, 0.01)
  expect Mirror { ..glass, astigmatism: (16.0, 0.0) }.height_at(0.0, 0.25) == -1.0
}
