// The levels that a map shows. They're the same for every mirror, so a good one looks flat.
import ./png { Color }

// Glass that's this close to the plane everywhere meets Rayleigh's quarter-wave rule in green
// light.
pub const tolerance = 35.0

pub table Band | symbol: Str | color: Color | color_name: Str | heights: Str        | action: Str {
  very_high    | "#"         | 0xc4281c     | "red"           | "over 105 nm high"  | "polish most"
  high         | "*"         | 0xf58231     | "orange"        | "70 to 105 nm high" | "polish"
  bit_high     | "+"         | 0xfdd963     | "yellow"        | "35 to 70 nm high"  | "polish lightly"
  good         | "."         | 0xdcead8     | "pale green"    | "within 35 nm"      | "leave alone"
  low          | "-"         | 0x92c0de     | "light blue"    | "35 to 70 nm low"   | "keep off"
  very_low     | "="         | 0x3f76b5     | "dark blue"     | "over 70 nm low"    | "keep off"
  unknown      | "?"         | 0x000000     | "black"         | "unknown"           | "measure again"
}

pub inline fn Band.of(nanometers: F64?) -> Band {
  claim (result is :unknown) == (nanometers is none)
  claim (result is :bit_high | :high | :very_high) == (nanometers is some(known) and known > 35.0)

  height = nanometers else return :unknown
  Band.all[position_of(height)]
}

// The position of a known height's band in the table. It has no branches, which noise would make
// hard to guess.
inline fn position_of(height: F64) -> Int {
  above = Int(height > 3.0 * tolerance) + Int(height > 2.0 * tolerance) + Int(height > tolerance)
  5 - above - Int(height >= -tolerance) - Int(height >= -2.0 * tolerance)
}
