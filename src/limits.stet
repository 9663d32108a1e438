// How far an estimate of an angle can be from what the frames give. The limits are added up from
// their parts here, so a change to a part moves them too.
//
// test/estimate_errors.stet measures each part that's a table's row, and also the whole. The others
// are counts of roundings, and where a comment names a function, that's proved to keep to its
// count.
import math { tau }
import ./angles { turn }

// The most that one rounding changes an F32, as a share of its size.
pub const rounding = 1.0 / 16_777_216.0

// The most fringes that the true phase may be from zero.
pub const max_fringes = 64.0

pub table Part       | limit: F64 {
  // In roundings of a vector's length.
  library_length     | 4.0
  library_turning    | 3.5
  estimate_length    | 3.0
  estimate_turning   | 6.0
  // In roundings of 1, for the fringes' sine or cosine after it's been scaled by their swing.
  light              | 1.5
  // In the units of an angle.
  frames_direction   | 0.0048
  estimate_direction | 0.003
  estimate_phase     | 0.0001
}

// `camera.frame` has this many roundings of its light, and as many of its noise.
pub const frame_roundings = 2.0

// `estimates.vector_of` has this many roundings of its noise, and as many of its result.
pub const vector_roundings = 1.0

// How far a rounding can turn a vector, in the units of an angle. The extra hundredth is for errors
// in the errors, and for working out the margin itself.
const units_per_rounding = 1.01 * rounding * F64(turn) / tau

// This much doesn't depend on the vector's length. The frames round their differences once, and
// the estimate rounds the sum of its direction and its phase, which may be half a turn.
pub const direction_error = F32(
  Part.frames_direction.limit
    + Part.estimate_direction.limit
    + Part.estimate_phase.limit
    + (1.0 + vector_roundings) * units_per_rounding
    + 1.01 * rounding * F64(turn / 2)
)

// The other two are divided by that length. Each of the vector's two coordinates is the difference
// of two frames, whose light adds up to 2.
pub const fringe_error =
  F32(2.0.sqrt() * 2.0 * (Part.light.limit + frame_roundings) * units_per_rounding)

// The library scales a draw by its length, and the estimate by that and by the camera's noise.
const scaling_roundings = 3.0

// This is for each unit of noise.
pub const noise_error = F32(
  (
    Part.library_length.limit + Part.library_turning.limit + frame_roundings
      + Part.estimate_length.limit + Part.estimate_turning.limit + vector_roundings
      + scaling_roundings
  ) * units_per_rounding
)
