// The simulated interferometer. It takes four noisy frames of the fringes, a quarter turn apart,
// and reduces them to one angle for each pixel. It does that a row at a time, and keeps no frame.
import math { tau }
import random
import ./angles { Angle, Angles, turn }
import ./disc { Disc, Side }
import ./mirror { Mirror, between, polar }

// Half the wavelength of a helium-neon laser, since the light crosses each error twice.
pub const nanometers_per_fringe = 316.4

// With fewer pixels across, a steep flaw could change by half a fringe between neighbors, and that
// can't be told from a change the other way.
pub const min_side = 128

// A speck of dust hides the fringes, and scatters light of its own.
data Speck { u: F32, v: F32, radius: F32 }

const speck_noise: F32 = 0.2

pub data Bench {
  mirror: Mirror,
  tilt: (F32, F32),  // fringes from the center to the right, and to the bottom
  dust: List<Speck>,
  noise: F32,  // each frame's standard deviation, where the brightest fringes swing by 1
  seed: Int,
}

// The mirror depends only on the seed, so the same one can be measured in better or worse light.
pub fn Bench.new(seed: Int, noise_percent: u16, specks: u16) -> Bench {
  var rng = random.new(seed), dust = List<Speck>()
  glass = Mirror.random(edit rng)
  tilt = polar(between(edit rng, 4.0, 7.0), edit rng)
  for _ in 0..specks {
    (u, v) = polar(between(edit rng, 0.0, 1.0).sqrt(), edit rng)
    dust.push(Speck { u, v, radius: between(edit rng, 0.012, 0.04) })
  }

  Bench { mirror: glass, tilt, dust, noise: F32(noise_percent) / 100.0, seed }
}

// The u or v of a pixel's center.
pub inline fn place(side: Side, pixel: Int) -> F32 { F32(2 * pixel + 1 - side) / F32(side) }

// The true phase, in fringes.
pub inline fn Bench.phase_at(self, u: F32, v: F32) -> F32 {
  @mirror.height_at(u, v) / F32(nanometers_per_fringe) + @tilt.0 * u + @tilt.1 * v
}

pub fn Bench.measure(self, disc: Disc) -> Angles {
  var pixels = List.filled(disc.side * disc.side, Angle(0))
  pixels.parallel_chunks(disc.side, (start, edit row) => {
    @measure_row(disc, start / disc.side, edit row)
  })

  Angles { disc, pixels }
}

fn Bench.measure_row(self, disc: Disc, y: Int, edit row: [Angle]) {
  // Each row has its own generator, so the noise doesn't depend on how the cores share the work.
  var rng = random.stream(@seed, y)
  v = place(disc.side, y)
  glass = disc.row(y)
  clearness = @clearness(disc.side, v)
  for x in glass.start..glass.end {
    u = place(disc.side, x)
    phase = @phase_at(u, v) * F32(tau)
    swing = clearness[x] * (1.0 - 0.3 * (u * u + v * v))  // The beam is dimmer toward the rim.
    noise = @noise + speck_noise * (1.0 - clearness[x])
    (cosine, sine) = (swing * phase.cos(), swing * phase.sin())
    (a, b) = rng.normal32_pair()
    (c, d) = rng.normal32_pair()
    row[x] = reduce([
      1.0 + cosine + noise * a,
      1.0 - sine + noise * b,
      1.0 - cosine + noise * c,
      1.0 + sine + noise * d,
    ])
  }
}

// The share of the fringes that gets past the dust, at each pixel of a row.
fn Bench.clearness(self, side: Side, v: F32) -> List<F32> {
  var shares = List.filled(side, F32(1))
  for speck in @dust {
    if (v - speck.v).abs() >= speck.radius { continue }
    for x in column_at(side, speck.u - speck.radius)..=column_at(side, speck.u + speck.radius) {
      distance = (place(side, x) - speck.u).hypot(v - speck.v) / speck.radius
      shares[x] *= (4.0 * distance - 3.0).clamp(0.0, 1.0)  // Its outer quarter is a soft edge.
    }
  }

  shares
}

// A speck may hang over the picture's edge.
fn column_at(side: Side, u: F32) -> Int {
  ((u + 1.0) * F32(side) / 2.0).to_int_clamped(0, side - 1)
}

// The four-step formula. Taking differences cancels the background light, and their ratio cancels
// the fringes' strength.
inline fn reduce(frames: [F32; 4]) -> Angle {
  radians = (frames[3] - frames[1]).atan2(frames[0] - frames[2])
  Angle.wrap((radians * F32(F64(turn) / tau)).round().to_int() else panic("the frames are finite"))
}
