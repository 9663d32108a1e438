// An estimate is trusted if it's further from a half than its worst error. This measures the errors
// that the limits in src/limits.stet are built from, and then tries the whole on many pixels.
import math { tau }
import parallel
import random { Rng }
import /src/angles { Angle }
import /src/estimates { Estimator, Phase }
import /src/camera { Doubts, Exposures }
import /src/fringes
import /src/laser { helium_neon_fringe }
import /src/limits { Part, max_fringes, rounding }
import /src/streams
import /src/tiles { tile_area }

// How many lengths the noise can have, and how many directions.
const values = 1 << 24

fn worst(error_at: pure fn(Int) -> F64) -> F64 {
  parallel.fold(
    values,
    64,
    0.0,
    (edit most, i) => { most = max(most, error_at(i)) },
    (edit most, take part) => { most = max(most, part) },
  )
}

fn true_length(i: Int) -> F64 { (-2.0 * (1.0 - F64(i) * rounding).ln()).sqrt() }

// How far a vector is from where it should be, in roundings.
fn miss(vector: (F32, F32), length: F64, turns: F64) -> F64 {
  across = F64(vector.0) - length * (turns * tau).cos()
  down = F64(vector.1) - length * (turns * tau).sin()
  if across == 0.0 and down == 0.0 { 0.0 } else { across.hypot(down) / length / rounding }
}

fn library_length_error(i: Int) -> F64 {
  miss(streams.normals_from(u64(i) << 40), true_length(i), 0.0)
}

fn library_direction_error(i: Int) -> F64 {
  half: u64 = 1 << 63
  length = F64(streams.normals_from(half).0)
  miss(streams.normals_from(half | (u64(i) << 8)), length, F64(i) * rounding)
}

fn length_error(i: Int) -> F64 {
  miss((estimates.noise_length(u32(i) << 8), 0.0), true_length(i), 0.0)
}

// Half of these are as small as a real mirror's, and the rest go up to the limit.
fn any_fringes(edit rng: Rng) -> F32 {
  F32((2.0 * rng.float() - 1.0) * if rng.below(2) == 0 { 9.0 } else { max_fringes - 0.001 })
}

// The phase that the frames see.
fn true_turns(fringes: F32) -> F64 { F64(fringes * F32(tau)) / tau }

fn turning_error(i: Int) -> F64 {
  var rng = random.stream(1, i)
  (phase, length) = (any_fringes(edit rng), F32(1.0 + rng.float()))
  turned = estimates.turned_noise(length, u32(i) << 8, Phase.of(phase))
  miss(turned, F64(length), F64(i) * rounding + true_turns(phase))
}

fn light_error(i: Int) -> F64 {
  var rng = random.stream(4, i)
  (phase, swing) = (any_fringes(edit rng), F32(rng.float().sqrt()))
  (cosine, sine) = camera.light_of(phase, swing)
  radians = F64(phase * F32(tau))
  across = F64(cosine) - F64(swing) * radians.cos()
  max(across.abs(), (F64(sine) - F64(swing) * radians.sin()).abs()) / rounding
}

fn phase_error(i: Int) -> F64 {
  var rng = random.stream(5, i)
  fringes = any_fringes(edit rng)
  phase = Phase.of(fringes)
  apart = F64(u16.wrap(phase.whole)) + F64(phase.fraction) - true_turns(fringes) * 65_536.0
  (apart - (apart / 65_536.0).round() * 65_536.0).abs()
}

fn direction_error(i: Int, direction_of: pure fn(F32, F32) -> F32) -> F64 {
  var rng = random.stream(2, i)
  (length, radians) = (0.1 + rng.float(), (F64(i) * rounding - 0.5) * tau)
  (x, y) = (F32(length * radians.cos()), F32(length * radians.sin()))
  (F64(direction_of(x, y)) - F64(y).atan2(F64(x)) / tau * 65_536.0).abs()
}

// A part can't be added to the limits without a way to measure it.
fn error_of(part: Part, i: Int) -> F64 {
  match part {
    :library_length => library_length_error(i)
    :library_turning => library_direction_error(i)
    :estimate_length => length_error(i)
    :estimate_turning => turning_error(i)
    :light => light_error(i)
    :frames_direction => direction_error(i, (x, y) => camera.direction_of(x, y))
    :estimate_direction => direction_error(i, (x, y) => estimates.direction_of(x, y))
    :estimate_phase => phase_error(i)
  }
}

// This covers every F32 from 1 up to 4. Any other height is one of those times a power of two,
// unless it's too small to change a frame.
fn quotient_error(i: Int) -> F64 {
  height = F32.from_bits(F32(1).bits() + u32(i))
  F64(fringes.in_fringes(height) - height / F32(helium_neon_fringe)).abs()
}

// An estimate that rounds the wrong way is at least as far out as it is from a half. This is that
// distance, as a share of the estimate's limit.
fn share_of_limit(tile: Exposures, pixel: Int) -> F64 {
  phase = Phase.of(tile.fringes[pixel])
  (first, second) = (tile.first[pixel], tile.second[pixel])
  first_length = tile.noise[pixel] * estimates.noise_length(u32(first >> 32))
  second_length = tile.noise[pixel] * estimates.noise_length(u32(second >> 32))
  (a, b) = estimates.turned_noise(first_length, u32.wrap(first), phase)
  (c, d) = estimates.turned_noise(second_length, u32.wrap(second), phase)
  (x, y) = estimates.vector_of(tile.swing[pixel], a, b, c, d)
  units = estimates.direction_of(x, y) + phase.fraction
  sideways = limits.fringe_error + limits.noise_error * (first_length + second_length)
  limit = limits.direction_error + sideways / max(x.abs(), y.abs())
  F64((0.5 - (units - units.round()).abs()) / limit)
}

// How many estimates are trusted and right, how many are trusted and wrong, and the most of its
// limit that any wrong one needed.
data Outcome { right: Int = 0, wrong: Int = 0, share: F64 = 0.0 }

// Each of the three limits is the largest in some of these.
fn try_tile(seed: Int) -> Outcome {
  var rng = random.stream(3, seed), tile = Exposures {}
  noise = F32([0.0, 0.01, 0.15, 0.4, 0.7, 1.5, 10.0, 655.0][seed % 8])
  for pixel in 0..tile_area {
    (tile.first[pixel], tile.second[pixel]) = (rng.next(), rng.next())
    tile.fringes[pixel] = any_fringes(edit rng)
    (tile.swing[pixel], tile.noise[pixel]) = (F32(min(1.5 * rng.float(), 1.0)), noise)
  }

  var estimator = Estimator.new(), all = Doubts.new(), expected = [Angle(0); tile_area]
  estimator.estimate(tile)
  for pixel in 0..tile_area { all.add(tile, pixel, pixel, edit expected) }
  all.settle(edit expected)
  var outcome = Outcome {}
  for pixel in 0..tile_area {
    is_right = Angle.wrap(estimator.angles[pixel]) == expected[pixel]
    if not is_right {
      outcome.share = max(outcome.share, share_of_limit(tile, pixel))
    }

    if estimator.doubtful().has(u16(pixel)) { continue }
    if is_right { outcome.right += 1 } else { outcome.wrong += 1 }
  }

  outcome
}

// The parts are seldom all at their worst, so an error that's near its limit means that one of them
// has been left out.
const max_share = 0.5

fn main() -> u8 {
  tiles = parallel.filled_by(40_000, seed => try_tile(seed))
  (right, wrong) = (tiles.sum(tile => tile.right), tiles.sum(tile => tile.wrong))
  Console.print("{right} trusted estimates were right, and {wrong} were wrong")

  var errors = Part.all.map(part => (part.name, worst(i => error_of(part, i)), part.limit))
  errors.push(("the quotient", worst(i => quotient_error(i)), 0.0))
  errors.push(("the whole", tiles.map(tile => tile.share).max() else 0.0, max_share))
  for (name, error, limit) in errors { Console.print("{name}: {error}, of {limit}") }
  is_sound = errors.all(((_, error, limit)) => error <= limit) and wrong == 0
  if is_sound and right > tiles.size * tile_area * 9 / 10 { 0 } else { 1 }
}
