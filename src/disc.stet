// Which pixels of a square picture are on the mirror. The mirror touches all four sides, and y
// counts downward.

// With this limit, a coordinate fits in a u16, and a count of pixels fits in an i32.
pub const max_side = 32_768

pub type Side = Int where 1 <= it <= max_side

// With fewer pixels across, a simulated flaw could change by half a fringe between neighbors, and
// that can't be told from a change the other way. A real mirror's fringes can do so at any size.
pub const min_picture_side = 128

// The sizes that the command takes.
pub type PictureSide = Int where min_picture_side <= it <= max_side, "must be from 128 to 32768"

// A pixel, or else the corner at that pixel's top left, where it meets three others. A loop of
// steps goes round a corner, and a cut runs from corner to corner.
pub data Point { x: Int, y: Int }

// The columns from `start` up to, but not including, `end`.
pub data Span { start: Int, end: Int }

pub fn Span.size(self) -> Int { @end - @start }

pub data Disc { side: Side }

// Whether the pixel's center is inside the circle. Lengths are doubled, to keep them whole.
pub fn Disc.has(self, x: Int, y: Int) -> Bool {
  if not (0 <= x < @side and 0 <= y < @side) { return false }
  across = 2 * x + 1 - @side
  down = 2 * y + 1 - @side
  across * across + down * down <= @side * @side
}

// The square of twice a pixel's distance from the center, so it's the side's square at the rim.
pub inline fn Disc.bowl_at(self, x: Int, y: Int) -> Int {
  across = 2 * x + 1 - @side
  down = 2 * y + 1 - @side
  across * across + down * down
}

// The pixels of a row that are on the glass.
pub fn Disc.row(self, y: Int) -> Span {
  require 0 <= y < @side
  claim 0 <= result.start < result.end and result.start + result.end == @side
  claim every x in 0..@side { @has(x, y) == (result.start <= x < result.end) }

  down = 2 * y + 1 - @side
  start = (@side - (@side * @side - down * down).isqrt()) / 2
  Span { start, end: @side - start }
}

// The corners along the top of a row that have glass on all four sides. Any other corner counts as
// the rim. The disc is symmetric, so this also gives the inner corners down the left of a column.
pub fn Disc.inner_corners(self, y: Int) -> Span {
  require 1 <= y < @side

  start = max(@row(y - 1).start, @row(y).start)
  Span { start: start + 1, end: @side - start }
}

// How many pixels are on the glass.
pub fn Disc.area(self) -> Int {
  var area = 0
  for y in 0..@side { area += @row(y).size() }
  area
}
