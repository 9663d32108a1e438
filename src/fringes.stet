// The simulated interferometer. It takes four noisy frames of the fringes, a quarter turn apart,
// and reduces them to one angle for each pixel. It does that a tile at a time, and keeps no frame.
import arrays
import math { tau }
import random { Rng }
import ./angles { Angle, Angles, turn }
import ./disc { Disc, Side }
import ./mirror { Mirror, between, polar }
import ./streams { Streams, lanes }
import ./tiles { Strip, tile_width }

// Half the wavelength of a helium-neon laser, since the light crosses each error twice.
pub const nanometers_per_fringe = 316.4

// With fewer pixels across, a steep flaw could change by half a fringe between neighbors, and that
// can't be told from a change the other way.
pub const min_side = 128

// A speck of dust hides the fringes, and scatters light of its own.
data Speck { u: F32, v: F32, radius: F32 }

const speck_noise: F32 = 0.2

pub data Bench {
  mirror: Mirror,
  tilt: (F32, F32),  // fringes from the center to the right, and to the bottom
  dust: List<Speck>,
  noise: F32,  // each frame's standard deviation, where the brightest fringes swing by 1
  seed: Int,
}

// The mirror depends only on the seed, so the same one can be measured in better or worse light.
pub fn Bench.new(seed: Int, noise_percent: u16, specks: u16) -> Bench {
  var rng = random.new(seed), dust = List<Speck>()
  glass = Mirror.random(edit rng)
  tilt = polar(between(edit rng, 4.0, 7.0), edit rng)
  for _ in 0..specks {
    (u, v) = polar(between(edit rng, 0.0, 1.0).sqrt(), edit rng)
    dust.push(Speck { u, v, radius: between(edit rng, 0.012, 0.04) })
  }

  Bench { mirror: glass, tilt, dust, noise: F32(noise_percent) / 100.0, seed }
}

// The u or v of a pixel's center.
pub inline fn place(side: Side, pixel: Int) -> F32 { F32(2 * pixel + 1 - side) / F32(side) }

// The true phase, in fringes.
pub inline fn Bench.phase_at(self, u: F32, v: F32) -> F32 {
  @mirror.height_at(u, v) / F32(nanometers_per_fringe) + @tilt.0 * u + @tilt.1 * v
}

pub fn Bench.measure(self, disc: Disc) -> Angles {
  Angles.by_bands(disc, lanes, (top, edit glass) => {
    @measure_strip(disc.side, Strip.new(disc, top), edit glass)
  })
}

simd fn Bench.measure_strip(self, side: Side, strip: Strip, edit glass: [Angle]) {
  // Each row has its own generator, so the noise doesn't depend on how the cores share the work. A
  // pixel takes two draws, and a row's first draw is for its first pixel of glass.
  delays = arrays.map(strip.rows, row => 2 * (row.start - strip.columns.start))
  var generators = Streams.new(@seed, strip.top, delays)
  vs: [F32; lanes] = arrays.filled_by(k => place(side, strip.top + k))
  dust = @dust.filter(speck => vs.any(v => speck.crosses_row(v)))
  var tile = [[u32(0); lanes]; tile_width], clearness = [[F32(1); lanes]; tile_width]
  for left in strip.columns.start..strip.columns.end by tile_width {
    find_clearness(dust, side, left, vs, edit clearness)
    for i in 0..tile_width {
      u = place(side, left + i)
      first = generators.next()
      second = generators.next()
      for k in 0..lanes {
        var rng = streams.replay(first[k], second[k])
        tile[i][k] = @angle_at(u, vs[k], clearness[i][k], edit rng)
      }
    }

    strip.store(left, tile, edit glass)
  }
}

// What the camera makes of one pixel.
inline fn Bench.angle_at(self, u: F32, v: F32, clearness: F32, edit rng: Rng) -> Angle {
  phase = @phase_at(u, v) * F32(tau)
  swing = clearness * (1.0 - 0.3 * (u * u + v * v))  // The beam is dimmer toward the rim.
  noise = @noise + speck_noise * (1.0 - clearness)
  (cosine, sine) = (swing * phase.cos(), swing * phase.sin())
  (a, b) = rng.normal32_pair()
  (c, d) = rng.normal32_pair()
  reduce([
    1.0 + cosine + noise * a,
    1.0 - sine + noise * b,
    1.0 - cosine + noise * c,
    1.0 + sine + noise * d,
  ])
}

inline fn Speck.crosses_row(self, v: F32) -> Bool { (v - @v).abs() < @radius }

// The share of the fringes that gets past the dust, at each pixel of a tile.
simd fn find_clearness(
  dust: [Speck],
  side: Side,
  left: Int,
  vs: [F32; lanes],
  edit shares: [[F32; lanes]; tile_width],
) {
  for i in 0..tile_width { shares[i] = [1.0; lanes] }
  for speck in dust {
    first = max(column_at(side, speck.u - speck.radius), left)
    last = min(column_at(side, speck.u + speck.radius), left + tile_width - 1)
    for x in first..=last {
      across = place(side, x) - speck.u
      edit column = shares[x - left]
      for k in 0..lanes {
        distance = across.hypot(vs[k] - speck.v) / speck.radius
        share = (4.0 * distance - 3.0).clamp(0.0, 1.0)  // Its outer quarter is a soft edge.
        column[k] *= if speck.crosses_row(vs[k]) { share } else { 1.0 }
      }
    }
  }
}

// A speck may hang over the picture's edge.
fn column_at(side: Side, u: F32) -> Int {
  ((u + 1.0) * F32(side) / 2.0).to_int_clamped(0, side - 1)
}

// The four-step formula. Taking differences cancels the background light, and their ratio cancels
// the fringes' strength.
inline fn reduce(frames: [F32; 4]) -> Angle {
  radians = (frames[3] - frames[1]).atan2(frames[0] - frames[2])
  Angle.wrap(
    (radians * F32(F64(turn) / tau)).round().to_int(-turn, turn) else panic("the frames are finite")
  )
}
