// An estimate is trusted if it's further from a half than its worst error. This measures the errors
// that the limits in src/estimates.stet are built from, and then tries the whole on many pixels.
import math { tau }
import parallel
import random
import /src/angles { Angle }
import /src/estimates { Estimator, Phase }
import /src/frames { Doubts, Exposures }
import /src/fringes
import /src/streams
import /src/tiles { tile_area }

// How many lengths the noise can have, and how many directions.
const values = 1 << 24

// The most that one rounding changes an F32, as a share of its size.
const rounding = 1.0 / F64(values)

fn worst(error_at: pure fn(Int) -> F64) -> F64 {
  parallel.fold(
    values,
    64,
    0.0,
    (edit most, i) => { most = max(most, error_at(i)) },
    (edit most, take part) => { most = max(most, part) },
  )
}

fn true_length(i: Int) -> F64 { (-2.0 * (1.0 - F64(i) * rounding).ln()).sqrt() }

// How far a vector is from where it should be, in roundings.
fn miss(vector: (F32, F32), length: F64, turns: F64) -> F64 {
  across = F64(vector.0) - length * (turns * tau).cos()
  down = F64(vector.1) - length * (turns * tau).sin()
  if across == 0.0 and down == 0.0 { 0.0 } else { across.hypot(down) / length / rounding }
}

fn library_length_error(i: Int) -> F64 {
  miss(streams.normals_from(u64(i) << 40), true_length(i), 0.0)
}

fn library_direction_error(i: Int) -> F64 {
  half: u64 = 1 << 63
  length = F64(streams.normals_from(half).0)
  miss(streams.normals_from(half | (u64(i) << 8)), length, F64(i) * rounding)
}

fn length_error(i: Int) -> F64 {
  miss((estimates.noise_length(u32(i) << 8), 0.0), true_length(i), 0.0)
}

fn turning_error(i: Int) -> F64 {
  var rng = random.stream(1, i)
  phase = F32(16.0 * rng.float() - 8.0)
  turned = estimates.turned_noise(1.0, u32(i) << 8, Phase.of(phase))
  miss(turned, 1.0, F64(i) * rounding + F64(phase * F32(tau)) / tau)
}

// This one is in the units of an angle.
fn direction_error(i: Int) -> F64 {
  var rng = random.stream(2, i)
  (length, radians) = (0.1 + rng.float(), (F64(i) * rounding - 0.5) * tau)
  (x, y) = (F32(length * radians.cos()), F32(length * radians.sin()))
  (F64(estimates.direction_of(x, y)) - F64(y).atan2(F64(x)) / tau * 65_536.0).abs()
}

// This covers every F32 from 1 up to 4. Any other height is one of those times a power of two,
// unless it's too small to change a frame.
fn quotient_error(i: Int) -> F64 {
  height = F32.from_bits(F32(1).bits() + u32(i))
  F64(fringes.in_fringes(height) - height / F32(fringes.nanometers_per_fringe)).abs()
}

// Of a tile's estimates, how many are trusted and right, and how many are trusted and wrong.
fn try_tile(seed: Int) -> (Int, Int) {
  var rng = random.stream(3, seed), tile = Exposures {}
  noise = F32([0.0, 0.01, 0.15, 0.4, 0.7, 1.5, 10.0, 655.0][seed % 8])
  for pixel in 0..tile_area {
    (tile.first[pixel], tile.second[pixel]) = (rng.next(), rng.next())
    tile.fringes[pixel] = F32(16.0 * rng.float() - 8.0)
    (tile.swing[pixel], tile.noise[pixel]) = (F32(min(1.5 * rng.float(), 1.0)), noise)
  }

  var estimator = Estimator.new(), all = Doubts.new(), expected = [Angle(0); tile_area]
  estimator.estimate(tile)
  for pixel in 0..tile_area { all.add(tile, pixel, pixel, edit expected) }
  all.settle(edit expected)
  var right = 0, wrong = 0
  for pixel in 0..tile_area {
    if estimator.doubtful().has(u16(pixel)) { continue }
    if Angle.wrap(estimator.angles[pixel]) == expected[pixel] { right += 1 } else { wrong += 1 }
  }

  (right, wrong)
}

fn main() -> u8 {
  errors = [
    ("the library's length", worst(i => library_length_error(i)), 4.0),
    ("the library's direction", worst(i => library_direction_error(i)), 3.5),
    ("the estimate's length", worst(i => length_error(i)), 3.0),
    ("the estimate's turning", worst(i => turning_error(i)), 5.0),
    ("the quotient", worst(i => quotient_error(i)), 0.0),
    ("the estimate's direction", worst(i => direction_error(i)), 0.003),
  ]
  for (name, error, limit) in errors { Console.print("{name}: {error}, of {limit}") }

  tiles = parallel.filled_by(40_000, seed => try_tile(seed))
  (right, wrong) = (tiles.sum(tile => tile.0), tiles.sum(tile => tile.1))
  Console.print("{right} trusted estimates were right, and {wrong} were wrong")
  is_sound = errors.all(((_, error, limit)) => error <= limit) and wrong == 0
  if is_sound and right > tiles.size * tile_area * 9 / 10 { 0 } else { 1 }
}
