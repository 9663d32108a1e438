import ./samples { Sample, Shadows, WideSample, plain_step }

test "a smooth slope has no residues, however often it wraps" {
  expect find(samples.picture(20, (x, y) => 30_000 * x - 25_000 * y)).all.is_empty()
}

test "each whirl is a residue" {
  expect find(samples.whirls(20, [(12, 5, -1), (7, 11, 1)])).all
    == [Residue { x: 12, y: 5, charge: -1 }, Residue { x: 7, y: 11, charge: 1 }]
}

test "a whirl that's off the glass is ignored" {
  expect find(samples.whirls(20, [(2, 2, 1)])).all.is_empty()
}

fn plain_find(measured: Angles) -> List<Residue> {
  var expected = List<Residue>()
  for y in 1..measured.disc.side {
    for x in 1..measured.disc.side {
      pixels = [(x - 1, y - 1), (x, y - 1), (x, y), (x - 1, y)]
      if not pixels.all(((column, row)) => measured.get(column, row) is not none) { continue }
      ring = pixels.map(((column, row)) => measured.at(column, row))
      total = plain_step(ring[0], ring[1])
        + plain_step(ring[1], ring[2])
        - plain_step(ring[3], ring[2])
        - plain_step(ring[0], ring[3])
      if total != 0 {
        expected.push(Residue { x: u16(x), y: u16(y), charge: i8(total / 65_536) })
      }
    }
  }

  expected
}

test "the residues are the loops that a plain search finds" (sample: Sample) {
  expect find(sample.angles()).all == plain_find(sample.angles())
}

test "a plain search finds the same residues in rows that are long enough for vectors" (
  wide: WideSample,
) {
  expect find(wide.angles()).all == plain_find(wide.angles())
}

test "a loop with a dead pixel is no residue" (wide: WideSample, shadows: Shadows) {
  measured = shadows.over(wide.angles())
  expect find(measured).all == plain_find(measured)
}

test "the search for nearby residues misses none" (sample: Sample, x: u8, y: u8, far: u8) {
  found = find(sample.angles())
  from = Point { x: Int(x) % sample.side, y: Int(y) % sample.side }
  reach = Int(far) % 30
  var visited = List<(Int, Int)>(), expected = List<(Int, Int)>()
  found.each_near(from, reach, (index, distance) => visited.push((index, distance)))
  for index, residue in found.all {
    distance = (residue.x - from.x).abs() + (residue.y - from.y).abs()
    if distance <= reach { expected.push((index, distance)) }
  }

  expect visited == expected
}
