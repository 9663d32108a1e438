// The levels that a map shows. They're the same for every mirror, so a good one looks flat.

// Glass that's this close to the plane everywhere meets Rayleigh's quarter-wave rule in green
// light.
pub const tolerance = 35.0

pub table Band | symbol: Str | meaning: Str {
  very_high    | "#"         | "over 105 nm high: polish most"
  high         | "*"         | "70 to 105 nm high: polish"
  bit_high     | "+"         | "35 to 70 nm high: polish lightly"
  good         | "."         | "within 35 nm: leave alone"
  low          | "-"         | "35 to 70 nm low: keep off"
  very_low     | "="         | "over 70 nm low: keep off"
  unknown      | "?"         | "unknown: measure again"
}

pub fn Band.of(nanometers: F64?) -> Band {
  claim (result is :unknown) == (nanometers is none)
  claim (result is :bit_high | :high | :very_high) == (nanometers is some(known) and known > 35.0)

  height = nanometers else return :unknown
  if height > 3.0 * tolerance { return :very_high }
  if height > 2.0 * tolerance { return :high }
  if height > tolerance { return :bit_high }
  if height >= -tolerance { return :good }
  if height >= -2.0 * tolerance { :low } else { :very_low }
}
