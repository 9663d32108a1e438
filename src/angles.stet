// The measured phase: one sixteen-bit angle for each pixel.
import ./disc { Disc }

// A whole turn, which is one fringe. Heights are in the same units, but they don't wrap.
pub const turn = 65_536

pub type Angle = u16

// The change from one angle to another, the short way round.
//
// Half a turn comes out negative in both directions. So a step between pixels is always measured
// rightward or downward, and subtracted by a route that goes the other way.
pub inline fn step(from: Angle, to: Angle) -> Int {
  claim -turn / 2 <= result < turn / 2
  claim (Int(from) + result - Int(to)) % turn == 0

  Int(i16.wrap(to -% from))
}

// The whole turns that are left over after going clockwise round four neighboring pixels.
pub inline fn charge(top_left: Angle, top_right: Angle, low_left: Angle, low_right: Angle) -> Int {
  claim -1 <= result <= 1
  claim result * turn
    == step(top_left, top_right)
      + step(top_right, low_right)
      - step(low_left, low_right)
      - step(top_left, low_left)

  by_the_top = step(top_left, top_right) + step(top_right, low_right)
  by_the_bottom = step(top_left, low_left) + step(low_left, low_right)
  (by_the_top - by_the_bottom) >> 16
}

// The angles are stored row by row. Those that are off the glass mean nothing.
pub data Angles { disc: Disc, pixels: List<Angle> } where pixels.size == disc.side * disc.side

pub inline fn Angles.at(self, x: Int, y: Int) -> Angle { @pixels[y * @disc.side + x] }

pub inline fn Angles.row(self, y: Int) -> [Angle] { @pixels[y * @disc.side..(y + 1) * @disc.side] }
