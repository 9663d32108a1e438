// A quick estimate of a pixel's band, which says when it might be wrong.
//
// Every band begins at a multiple of the tolerance, so this works out a pixel's level in those
// units. The estimate is only in doubt if that's too near a whole number to be sure.
part proofs/levels

import ./angles { turn }
import ./bands { Band, tolerance }
import ./disc { Point, max_side }
import ./laser { helium_neon_fringe }
import ./surface { Surface }
import ./vectors { integer_rounder }

const levels_per_unit = helium_neon_fringe / F64(turn) / tolerance

// The levels along a stretch, if its heights were all the same as its first.
pub type Ramp { first: F64, slope: F64, pub readonly size: Int }
  claim @first.abs() <= 5e6 and @slope.abs() <= 20.0 and 0 < @size <= max_side

// Whether a ramp starts at this pixel, which is this high.
pub spec fn Ramp.starts_at(self, glass: Surface, from: Point, height: Int) -> Bool {
  opaque

  glass.can_estimate_bands(height)
    and 0 <= from.x <= max_side
    and 0 <= from.y <= max_side
    and identical(@first, glass.above_fit(F64(height), F64(from.x), F64(from.y)) / tolerance)
    and identical(@slope, -glass.tilt_across() / tolerance)
}

pub inline fn Ramp.new(glass: Surface, from: Point, height: Int, size: Int) -> Ramp {
  proved require glass.can_estimate_bands(height), 0 < size <= max_side
  proved require 0 <= from.x <= max_side, 0 <= from.y <= max_side
  claim result.starts_at(glass, from, height) and result.size == size

  first = glass.above_fit(F64(height), F64(from.x), F64(from.y)) / tolerance
  Ramp { first, slope: -glass.tilt_across() / tolerance, size }
}

// Near any boundary, the numbers that an estimate rounds are no larger than this.
inline fn Ramp.largest(self) -> F64 { @first.abs() + @slope.abs() * F64(@size) + 4.0 }

// An estimate is certain if its miss is less than this.
pub inline fn Ramp.room(self) -> F32 { F32(0.5 - @largest() / 1_000_000.0) }

spec fn Ramp.level_at(self, offset: Int, rise: Int) -> F64 {
  @first + F64(rise) * levels_per_unit + @slope * F64(offset)
}

// Whether a level is clear of the boundaries round a floor. The floors count from level -3, and the
// first and the last have no limit.
spec fn is_on_floor(level: F64, floor: Int) -> Bool {
  0 <= floor <= 6
    and (floor == 0 or level >= F64(floor - 3) + 2e-7)
    and (floor == 6 or level <= F64(floor - 2) - 2e-7)
}

pub spec fn Ramp.has_floor(self, offset: Int, rise: Int, floor: Int) -> Bool {
  opaque

  is_on_floor(@level_at(offset, rise), floor)
}

// The floor and the miss of pixel k, in the block of 64 that starts at `at`.
pub inline fn Ramp.estimate(self, at: Int, k: Int, rise: i32) -> (i32, F32) {
  proved require 0 <= at <= @size - 64, 0 <= k < 64
  claim 0 <= result.0 <= 6
  claim if result.1 < @room() { @has_floor(at + k, rise, result.0) }

  // Rounding what's half a level lower gives the floor.
  start = @first - 0.5 + @slope * F64(at)
  ramp = along(start, @slope, k)
  lowered = raised(ramp, rise)
  spec exact = start + @slope * F64(k)
  prove (@slope * F64(at)).abs() + @slope.abs() * 64.0 <= @slope.abs() * F64(@size) + 1e-8
  prove start.abs() + @slope.abs() * 64.0 + 1.0 <= @largest()
  prove (F64(ramp) - exact).abs() <= @largest() * 2.1e-7
  prove exact.abs() <= @largest() - 0.5
  prove F64(ramp).abs() <= @largest() * 1.001
  prove (F64(rise) * levels_per_unit + exact + 0.5 - @level_at(at + k, rise)).abs() <= 2e-8
  prove F64(@room()) <= 0.5 - @largest() * 9.9e-7 + 5e-8
  spec level = @level_at(at + k, rise)
  proof errors_add_up(
    F64(lowered),
    F64(rise) * levels_per_unit,
    F64(ramp),
    exact,
    level,
    @largest(),
  )
  (floor, miss) = nearest(lowered)
  proof if miss < @room() {
    clears_boundaries(F64(lowered), level, @largest(), F64(miss), floor)
  }

  (floor, miss)
}

inline fn along(start: F64, slope: F64, k: Int) -> F32 {
  proved require start.abs() <= 6e6, slope.abs() <= 20.0, 0 <= k < 64
  claim (F64(result) - (start + slope * F64(k))).abs()
    <= (start.abs() + slope.abs() * 64.0 + 1.0) * 2e-7

  F32(k).mul_add(F32(slope), F32(start))
}

inline fn raised(ramp: F32, rise: i32) -> F32 {
  proved require ramp.abs() <= 7e6
  claim result.abs() <= 8e6
  claim (F64(result) - (F64(rise) * levels_per_unit + F64(ramp))).abs()
    <= (F64(result).abs() + F64(ramp).abs() + 1.0) * 2.5e-7

  F32(rise).mul_add(F32(levels_per_unit), ramp)
}

// The nearest whole number from -3 to 3, counted from -3, and the distance to the nearest of all.
inline fn nearest(value: F32) -> (i32, F32) {
  proved require value.abs() <= 8e6
  claim 0 <= result.0 <= 6 and result.1 >= 0.0
  claim if result.0 > 0 {
    F64(value) >= F64(result.0 - 3) - F64(result.1) * 1.0000002 - 2e-7
  }

  claim if result.0 < 6 {
    F64(value) <= F64(result.0 - 3) + F64(result.1) * 1.0000002 + 2e-7
  }

  rounded = value + integer_rounder
  floor = floor_of(rounded)
  whole = rounded - integer_rounder
  miss = (value - whole).abs()
  proof if floor > 0 { is_above(value, whole, floor - 3) }
  proof if floor < 6 { is_below(value, whole, floor - 3) }
  (floor, miss)
}

// An F32 near the rounder is a whole number, so each step in its bits is one floor.
inline fn floor_of(rounded: F32) -> i32 {
  proved require 4e6 <= rounded <= 3e7
  claim 0 <= result <= 6
  claim if result > 0 { F64(rounded) >= F64(integer_rounder) + F64(result - 3) }
  claim if result < 6 { F64(rounded) <= F64(integer_rounder) + F64(result - 3) }

  spec bits = rounded.bits()
  prove 0x4a00_0000 <= bits <= 0x4c00_0000
  prove if bits >= 0x4b3f_ffff { rounded >= 12_582_911.0 }
  prove if bits >= 0x4b40_0003 { rounded >= 12_582_915.0 }
  prove if bits <= 0x4b3f_fffd { rounded <= 12_582_909.0 }
  i32.wrap(rounded.bits() -% (integer_rounder - 3.0).bits()).clamp(0, 6)
}

// The index of each floor's band.
pub const bands_by_floor = find_bands_by_floor()

fn find_bands_by_floor() -> [u8; 8] {
  var indexes = [u8(0); 8]
  for i in 0..8 { indexes[i] = u8(Int(Band.of((F64(i) - 2.5) * tolerance))) }
  indexes
}

// A floor that's certain gives the same band as working the pixel out in full does.
pub proof fn floor_gives_band(
  ramp: Ramp,
  glass: Surface,
  from: Point,
  height: Int,
  offset: Int,
  rise: i32,
  floor: Int,
) {
  require ramp.starts_at(glass, from, height), 0 <= offset <= max_side
  require 0 <= floor <= 6, ramp.has_floor(offset, rise, floor)

  spec exact = glass.above_fit(F64(height + rise), F64(from.x + offset), F64(from.y))
  claim bands_by_floor[floor] == Int(Band.of(exact))

  prove (exact / tolerance - ramp.level_at(offset, rise)).abs() <= 1e-7
  prove floor == 0 or exact > F64(floor - 3) * tolerance by { cases floor }
  prove floor == 6 or exact < F64(floor - 2) * tolerance by { cases floor }
  cases floor
}
