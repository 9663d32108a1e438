// How the roundings of a level's estimate add up, one inequality at a time.
part of levels

proof fn errors_add_up(lowered: F64, climb: F64, ramp: F64, exact: F64, level: F64, largest: F64) {
  require lowered.abs() <= 8e6, climb.abs() <= 3e5, level.abs() <= 8e6, 4.0 <= largest <= 6e6
  require exact.abs() <= largest, ramp.abs() <= largest * 1.001
  require (ramp - exact).abs() <= largest * 2.1e-7
  require (lowered - (climb + ramp)).abs() <= (lowered.abs() + ramp.abs() + 1.0) * 2.5e-7
  require (climb + exact + 0.5 - level).abs() <= 2e-8
  claim (lowered + 0.5 - level).abs() <= largest * 4.7e-7 + lowered.abs() * 2.6e-7 + 3e-7
}

proof fn clears_boundaries(lowered: F64, level: F64, largest: F64, miss: F64, floor: Int) {
  require lowered.abs() <= 8e6, level.abs() <= 8e6, 4.0 <= largest <= 6e6, 0 <= floor <= 6
  require (lowered + 0.5 - level).abs() <= largest * 4.7e-7 + lowered.abs() * 2.6e-7 + 3e-7
  require 0.0 <= miss <= 0.5 - largest * 9.9e-7 + 5e-8
  require floor == 0 or lowered >= F64(floor - 3) - miss * 1.0000002 - 2e-7
  require floor == 6 or lowered <= F64(floor - 3) + miss * 1.0000002 + 2e-7
  claim is_on_floor(level, floor)
}

proof fn is_above(value: F32, whole: F32, level: Int) {
  require value.abs() <= 8e6, whole.abs() <= 3e7, -3 <= level <= 3
  require F64(whole) >= F64(level) - 1.9e-7
  claim F64(value) >= F64(level) - F64((value - whole).abs()) * 1.0000002 - 2e-7
}

proof fn is_below(value: F32, whole: F32, level: Int) {
  require value.abs() <= 8e6, whole.abs() <= 3e7, -3 <= level <= 3
  require F64(whole) <= F64(level) + 1.9e-7
  claim F64(value) <= F64(level) + F64((value - whole).abs()) * 1.0000002 + 2e-7
}
