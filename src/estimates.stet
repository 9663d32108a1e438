// A quick estimate of the angles that camera.stet measures, which says when it might be wrong.
//
// The four frames come down to one vector, whose direction is the angle. It's the sum of the
// fringes, which are two swings long and point along the true phase, and of two draws of noise.
// Turning all three back by the phase leaves only the noise's sines and cosines to work out, and
// short polynomials do for those. The estimate is then within about a fiftieth of a unit of what
// the frames give, so both round to the same angle unless it's that near to a half.
import masks
import math { tau }
import ./angles { turn }
import ./camera { Exposures }
import ./limits { direction_error, fringe_error, noise_error, rounding, vector_roundings }
import ./tiles { block, tile_area }
import ./vectors { bitmask_of_floats, integer_rounder }

// The stages' results for a tile.
pub type Estimator {
  first_lengths: [F32; tile_area] = [0.0; tile_area],
  second_lengths: [F32; tile_area] = [0.0; tile_area],
  xs: [F32; tile_area] = [0.0; tile_area],
  ys: [F32; tile_area] = [0.0; tile_area],
  fractions: [F32; tile_area] = [0.0; tile_area],
  pub readonly angles: [u32; tile_area] = [0; tile_area],  // each in the low half of a word
  doubts: [u16; tile_area + 8] = [0; tile_area + 8],
  doubt_count: Int = 0,
}

pub fn Estimator.new() -> Estimator { Estimator {} }

// The pixels whose estimates may be wrong.
pub inline fn Estimator.doubtful(self) -> [u16] { @doubts[..@doubt_count] }

pub fn Estimator.estimate(edit self, tile: Exposures) {
  find_lengths(tile.first, tile.noise, edit @first_lengths)
  find_lengths(tile.second, tile.noise, edit @second_lengths)
  @find_vectors(tile)
  @round_angles()
}

simd fn find_lengths(
  draws: [u64; tile_area],
  noise: [F32; tile_area],
  edit lengths: [F32; tile_area],
) {
  tiles.each_part(block, at => {
    var found = [F32(0); block]
    for k in 0..block {
      found[k] = noise[at + k] * noise_length(u32(draws[at + k] >> 32))
    }

    for k in 0..block { lengths[at + k] = found[k] }
  })
}

simd fn Estimator.find_vectors(edit self, tile: Exposures) {
  tiles.each_part(32, at => {
    var xs = [F32(0); 32], ys = [F32(0); 32], wholes = [u32(0); 32], fractions = [F32(0); 32]
    for k in 0..32 {
      phase = Phase.of(tile.fringes[at + k])
      (a, b) = turned_noise(@first_lengths[at + k], u32.wrap(tile.first[at + k]), phase)
      (c, d) = turned_noise(@second_lengths[at + k], u32.wrap(tile.second[at + k]), phase)
      (xs[k], ys[k]) = vector_of(tile.swing[at + k], a, b, c, d)
      (wholes[k], fractions[k]) = (phase.whole, phase.fraction)
    }

    for k in 0..32 {
      (@xs[at + k], @ys[at + k]) = (xs[k], ys[k])
      (@angles[at + k], @fractions[at + k]) = (wholes[k], fractions[k])
    }
  })
}

simd fn Estimator.round_angles(edit self) {
  var count = 0
  tiles.each_part(block, at => {
    var found = [u32(0); block], margins = [F32(0); block]
    for k in 0..block {
      noise = @first_lengths[at + k] + @second_lengths[at + k]
      phase = Phase { whole: @angles[at + k], fraction: @fractions[at + k] }
      (found[k], margins[k]) = round_angle(@xs[at + k], @ys[at + k], noise, phase)
    }

    for k in 0..block { @angles[at + k] = found[k] }

    // A vector of no length has a margin that's NaN. Few blocks have more than six doubts, so
    // listing six at a time, wanted or not, leaves no branch to guess.
    var doubts = bitmask_of_floats(k => not (margins[k] > 0.0))
    end = count + doubts.count_ones()
    loop {
      edit listed = @doubts[count..count + 6]
      for k in 0..6 {
        listed[k] = u16(at + masks.first_set_bit(doubts))
        doubts = masks.clear_first_set_bit(doubts)
      }

      count += 6
      if doubts == 0 { break }
    }

    count = end
  })

  @doubt_count = count
}

// Adding this rounds an F32 to a multiple of 1 / 65,536.
const unit_rounder: F32 = 192.0

// The bits of the F32 that's nearest to the root of a half, and of 2^24 times that.
const root_half: u32 = 0x3f35_04f3
const scaled_root_half: u32 = root_half + (24 << 23)

// A phase in the units of an angle. Only the low 16 bits of `whole` count.
pub data Phase { whole: u32, fraction: F32 }

// The frames see the phase as `fringes * F32(tau)` radians, so this follows that product's
// rounding. There have to be fewer than `limits.max_fringes` either way.
pub inline fn Phase.of(fringes: F32) -> Phase {
  rounded = fringes + unit_rounder
  lost_radians = fringes.mul_add(F32(tau), -(fringes * F32(tau)))
  gained = fringes * F32((F64(F32(tau)) / tau - 1.0) * F64(turn))
  drift = lost_radians.mul_add(F32(-F64(turn) / tau), gained)
  rest = fringes - (rounded - unit_rounder)
  Phase { whole: rounded.bits(), fraction: rest.mul_add(F32(turn), drift) }
}

// `Rng.normal32_pair` is the Box-Muller transform. Its vector is `sqrt(-2 ln(1 - u))` long, where u
// is the top 24 bits of the draw's high half.
pub inline fn noise_length(high_half: u32) -> F32 {
  // This splits 1 - u into a power of two, and a factor that's within a root of two from 1.
  bits = F32(i32.wrap((1 << 24) -% (high_half >> 8))).bits() -% scaled_root_half
  power = F32(i32.wrap(bits) >> 23)
  excess = F32.from_bits((bits & 0x7f_ffff) +% root_half) - 1.0
  series = polynomial(excess, [
    -1.99999988, 1.00000727, -0.666701138, 0.499398142,
    -0.398003668, 0.345017403, -0.324449092, 0.202132046,
  ])
  power.mul_add(-1.386294361, excess * series).sqrt()
}

// That vector's direction is the top 24 bits of the draw's low half, as a share of a turn. This
// returns the vector after it has been turned on by the phase.
pub inline fn turned_noise(length: F32, low_half: u32, phase: Phase) -> (F32, F32) {
  direction = (low_half & 0xffff_ff00) +% (phase.whole <<% 16)

  // The polynomials cover a quarter turn each way. The other half is the same, but backward.
  half_turns = F32(i32.wrap(direction <<% 1))
    .mul_add(1.0 / 4_294_967_296.0, phase.fraction * (2.0 / F32(turn)))
  signed = length * F32.from_bits(((direction +% 0x4000_0000) & 0x8000_0000) | 0x3f80_0000)
  squared = half_turns * half_turns
  cosine = polynomial(squared, [0.99999994, -4.934793, 4.05841208, -1.33188021, 0.21969679])
  sine = polynomial(squared, [3.1415925, -5.16770697, 2.55003142, -0.59804517, 0.077220127])
  (signed * cosine, signed * half_turns * sine)
}

// The fringes, plus the noise (-c, d), plus the noise (a, -b).
pub inline fn vector_of(swing: F32, a: F32, b: F32, c: F32, d: F32) -> (F32, F32) {
  spec is_in_range =
    swing.abs() <= 1.0 and a.abs() <= 1e4 and b.abs() <= 1e4 and c.abs() <= 1e4 and d.abs() <= 1e4
  spec share = 1.001 * vector_roundings * rounding
  claim if is_in_range {
    (F64(result.0) - (2.0 * F64(swing) + (F64(a) - F64(c)))).abs()
      <= share * (F64(a).abs() + F64(c).abs() + F64(result.0).abs()) + 1e-12
  }

  claim if is_in_range {
    (F64(result.1) - (F64(d) - F64(b))).abs() <= share * (F64(d).abs() + F64(b).abs()) + 1e-12
  }

  (swing.mul_add(2.0, a - c), d - b)
}

// A vector's direction, in the units of an angle.
pub inline fn direction_of(x: F32, y: F32) -> F32 {
  tangent = (y.abs() - x.abs()) / (y.abs() + x.abs())  // This is measured from the diagonal.
  series = polynomial(tangent * tangent, [
    10430.3711, -3476.43066, 2080.50195, -1450.7207,
    1005.71265, -583.180054, 228.034409, -42.2894554,
  ])
  in_quarter = tangent.mul_add(series, F32(turn / 8))
  in_half = if x < 0.0 { F32(turn / 2) - in_quarter } else { in_quarter }
  if y < 0.0 { -in_half } else { in_half }
}

// The angle, in the low 16 bits, and a margin that's positive only if that angle is certain. The
// vector (x, y) has been turned back by the phase, and its two draws of noise total `noise` long.
pub inline fn round_angle(x: F32, y: F32, noise: F32, phase: Phase) -> (u32, F32) {
  units = direction_of(x, y) + phase.fraction
  rounded = units + integer_rounder
  room = (0.5 - direction_error) - (units - (rounded - integer_rounder)).abs()
  length = if x.abs() > y.abs() { x.abs() } else { y.abs() }  // It's at least this long.
  (rounded.bits() +% phase.whole, room.mul_add(length, noise.mul_add(-noise_error, -fringe_error)))
}

// The lowest power comes first.
inline fn polynomial<n>(x: F32, coefficients: [F32; n]) -> F32 {
  var total = coefficients[n - 1]
  for i in reverse 0..n - 1 { total = total.mul_add(x, coefficients[i]) }
  total
}
