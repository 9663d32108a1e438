import math { tau }
import ./disc { min_picture_side }
import ./limits
import ./residues

test "with no noise, each angle is the true phase" {
  bench = Bench.new(each(1, 2), 0, 0)
  measured = bench.measure(Disc { side: 32 })
  for y in 0..32 {
    for x in measured.disc.row(y).start..measured.disc.row(y).end {
      truth = (bench.phase_at(place(32, x), place(32, y)) * 65_536.0).to_int() else panic("finite")
      expect angles.step(u16.wrap(truth), measured.at(x, y)).abs() <= 2
    }
  }
}

test "the smallest picture has enough pixels for any mirror's fringes" (seed: Int, line: u8) {
  bench = Bench.new(seed, 0, 0)
  glass = Disc { side: min_picture_side }.row(Int(line) % min_picture_side)
  v = place(min_picture_side, Int(line) % min_picture_side)
  for x in glass.start + 1..glass.end {
    (before, u) = (place(min_picture_side, x - 1), place(min_picture_side, x))
    expect (bench.phase_at(u, v) - bench.phase_at(before, v)).abs() < 0.3
    expect (bench.phase_at(v, u) - bench.phase_at(v, before)).abs() < 0.3
  }
}

test "the phase and the swing stay in the range that the estimates' limits are for" (
  seed: Int,
  x: u8,
  y: u8,
) {
  (u, v) = (place(256, x), place(256, y))
  expect Bench.new(seed, 0, 0).phase_at(u, v).abs() < F32(limits.max_fringes / 2.0)
  expect 0.0 < swing_at(u, v, 1.0) <= 1.0
}

test "noise makes residues, and so does dust" {
  (noise, specks) = each((60, 0), (0, 20))
  expect residues.find(Bench.new(1, u16(noise), u16(specks)).measure(Disc { side: 128 })).all.size
    > 20
}

test "a seed gives the same mirror in any light, and the same noise each time" {
  expect Bench.new(7, 0, 0).mirror == Bench.new(7, 50, 9).mirror
  expect Bench.new(7, 0, 0).mirror != Bench.new(8, 0, 0).mirror
  disc = Disc { side: 16 }
  expect Bench.new(7, 50, 9).measure(disc) == Bench.new(7, 50, 9).measure(disc)
}

// The plain version, which goes a pixel at a time and draws from each row's own generator.
fn plain_row(bench: Bench, disc: Disc, y: Int) -> List<Angle> {
  var rng = random.stream(bench.seed, y), row = List<Angle>()
  v = place(disc.side, y)
  for x in disc.row(y).start..disc.row(y).end {
    u = place(disc.side, x)
    var clearness = F32(1)
    for speck in bench.dust {
      first = column_at(disc.side, speck.u - speck.radius)
      last = column_at(disc.side, speck.u + speck.radius)
      if (v - speck.v).abs() >= speck.radius or not (first <= x <= last) { continue }
      distance = (u - speck.u).hypot(v - speck.v) / speck.radius
      clearness *= (4.0 * distance - 3.0).clamp(0.0, 1.0)
    }

    phase = bench.phase_at(u, v) * F32(tau)
    swing = clearness * (1.0 - 0.3 * (u * u + v * v))
    noise = bench.noise + speck_noise * (1.0 - clearness)
    (cosine, sine) = (swing * phase.cos(), swing * phase.sin())
    (a, b) = rng.normal32_pair()
    (c, d) = rng.normal32_pair()
    across = (1.0 + cosine + noise * a) - (1.0 - cosine + noise * c)
    up = (1.0 + sine + noise * d) - (1.0 - sine + noise * b)
    units = (up.atan2(across) * F32(65_536.0 / tau)).round()
    row.push(Angle.wrap(units.to_int() else panic("the frames are finite")))
  }

  row
}

test "every angle is the plain version's" (seed: Int, size: u8, noise: u16, specks: u8) {
  disc = Disc { side: 1 + Int(size) % 100 }
  bench = Bench.new(seed, noise % each(u16(100), 65_535), specks)
  measured = bench.measure(disc)
  for y in 0..disc.side { expect measured.row(y) == plain_row(bench, disc, y) }
}
