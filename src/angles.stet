// The measured phase: one sixteen-bit angle for each pixel.
import parallel
import ./dead { Dead }
import ./disc { Disc, Span }

// A whole turn, which is one fringe. Heights are in the same units, but they don't wrap.
pub const turn = 65_536

pub type Angle = u16

// The change from one angle to another, the short way round.
//
// Half a turn comes out negative in both directions. So a step between pixels is always measured
// rightward or downward, and subtracted by a route that goes the other way.
pub inline fn step(from: Angle, to: Angle) -> Int {
  claim -turn / 2 <= result < turn / 2
  claim (Int(from) + result - Int(to)) % turn == 0

  Int(i16.wrap(to -% from))
}

// The whole turns that are left over after going clockwise round four neighboring pixels.
pub inline fn charge(top_left: Angle, top_right: Angle, low_left: Angle, low_right: Angle) -> Int {
  claim -1 <= result <= 1
  claim result * turn
    == step(top_left, top_right)
      + step(top_right, low_right)
      - step(low_left, low_right)
      - step(top_left, low_left)

  by_the_top = step(top_left, top_right) + step(top_right, low_right)
  by_the_bottom = step(top_left, low_left) + step(low_left, low_right)
  (by_the_top - by_the_bottom) >> 16
}

// A pass over the angles asks for the memory this many pixels before it needs it.
pub const read_ahead = 1024

// What the steps along a row add up to, from its first pixel to the one at `index`.
pub spec fn rise_at(row: [Angle], index: Int) -> Int {
  require 0 <= index < row.size
  claim -turn / 2 * index <= result <= (turn / 2 - 1) * index
  claim (row[0] + result - row[index]) % turn == 0

  if index == 0 { 0 } else { rise_at(row, index - 1) + step(row[index - 1], row[index]) }
}

// A part of a row rises as the whole row does there.
pub proof fn rises_add_up(row: [Angle], start: Int, end: Int, index: Int) {
  require 0 <= start, end <= row.size, 0 <= index < end - start
  claim rise_at(row, start) + rise_at(row[start..end], index) == rise_at(row, start + index)
}

pub simd fn rise_to(row: [Angle], index: Int) -> Int {
  require 0 <= index < row.size
  claim result == rise_at(row, index)

  var rise = 0
  for i in 0..index { rise += step(row[i], row[i + 1]) }

  rise
}

// The same for every pixel. A row has under 2^15 steps of at most 2^15, so no sum can wrap.
pub simd fn add_up(row: [Angle], edit rises: [i32]) {
  require rises.size == row.size, 0 < row.size <= disc.max_side
  claim every i in 0..row.size { rises[i] == rise_at(row, i) }

  rises[0] = 0
  var at = 1, before = [i32(0); 16]
  while at + 16 <= row.size {
    row.prefetch(at + read_ahead)
    sums = add_sixteen(row, at, edit before)
    for k in 0..16 { rises[at + k] = sums[k] }
    at += 16
  }

  for i in at..row.size {
    invariant every j in 0..i { rises[j] == rise_at(row, j) }

    rises[i] = rises[i - 1] + i32(step(row[i - 1], row[i]))
  }
}

// The sums at sixteen pixels, from the one at `at`. Every lane of `before` has the sum so far.
pub inline fn add_sixteen(row: [Angle], at: Int, edit before: [i32; 16]) -> [i32; 16] {
  require 1 <= at <= row.size - 16
  proved require row.size <= disc.max_side
  proved require every k in 0..16 { before[k] == rise_at(row, at - 1) }
  claim every k in 0..16 { result[k] == rise_at(row, at + k) }
  claim every k in 0..16 { before[k] == rise_at(row, at + 15) }

  var steps = [i32(0); 16], sums = [i32(0); 16]
  part = row[at - 1..at + 16]
  for k in 0..16 { steps[k] = i32(step(part[k], part[k + 1])) }

  // Each round doubles how many steps a lane has added up.
  prove covers(steps, row, at, 1)
  by_twos = add_earlier(steps, 1)
  prove covers(by_twos, row, at, 2)
  by_fours = add_earlier(by_twos, 2)
  prove covers(by_fours, row, at, 4)
  by_eights = add_earlier(by_fours, 4)
  prove covers(by_eights, row, at, 8)
  added = add_earlier(by_eights, 8)
  prove covers(added, row, at, 16)
  for k in 0..16 { sums[k] = before[k] +% added[k] }
  for k in 0..16 { before[k] = sums[k | 15] }
  sums
}

// Whether each lane has the sum of its last `width` steps, or of as many as there are.
spec fn covers(sums: [i32; 16], row: [Angle], at: Int, width: Int) -> Bool {
  require 1 <= at <= row.size - 16, width > 0

  every k in 0..16 {
    sums[k] == rise_at(row, at + k) - rise_at(row, at + max(k - width, -1))
  }
}

inline fn add_earlier(sums: [i32; 16], distance: Int) -> [i32; 16] {
  require distance > 0
  claim every k in 0..16 {
    result[k] == sums[k] +% if k >= distance { sums[k - distance] } else { 0 }
  }

  var earlier = [i32(0); 16], added = [i32(0); 16]
  for k in 0..16 {
    earlier[k] = if k >= distance { sums[k - distance] } else { 0 }
  }

  for k in 0..16 { added[k] = sums[k] +% earlier[k] }
  added
}

// Only the glass is stored, row after row. Row y runs from `row_starts[y]` to `row_starts[y + 1]`.
pub type Angles {
  pub readonly disc: Disc,
  pub readonly dead: Dead,
  row_starts: List<Int>,
  pixels: List<Angle>,
}
  // Each pixel of glass has one entry, and there are no others.
  claim @row_starts.size == @disc.side + 1
  claim @row_starts[0] == 0 and @row_starts[@disc.side] == @pixels.size
  claim every start in @row_starts { 0 <= start <= @pixels.size }
  claim every y in 0..@disc.side { @row_starts[y + 1] - @row_starts[y] == @disc.row(y).size() }

// A dead pixel has no angle. This is stored in its place, so that a row's steps can still be added
// up straight through it, as they are through a cut.
const stand_in: Angle = 0

// `pixels` has the glass of all the rows, end to end. What it has for a dead pixel is thrown away.
pub fn Angles.new(disc: Disc, take pixels: List<Angle>, take dead: Dead) -> Angles {
  row_starts = find_row_starts(disc)
  if pixels.size != row_starts[disc.side] { panic("there's an angle for each pixel of glass") }
  for y in 0..disc.side {
    origin = row_starts[y] - disc.row(y).start
    dead.each_in_row(y, x => { pixels[origin + x] = stand_in })
  }

  Angles { disc, dead, row_starts, pixels }
}

fn find_row_starts(disc: Disc) -> List<Int> {
  claim result.size == disc.side + 1 and result[0] == 0
  claim every start in result { 0 <= start <= result[disc.side] }
  claim every y in 0..disc.side { result[y + 1] - result[y] == disc.row(y).size() }

  var row_starts: List<Int> = [0]
  for y in 0..disc.side {
    invariant every start in row_starts { 0 <= start <= row_starts[y] }

    row_starts.push(row_starts[y] + disc.row(y).size())
  }

  row_starts
}

// Calls `fill` on all cores, once for each band of rows. It's given the band's first row, and the
// glass of all its rows, end to end.
pub inline fn Angles.by_bands(
  disc: Disc,
  band_height: Int,
  fill: pure fn(Int, edit [Angle]),
) -> Angles {
  row_starts = find_row_starts(disc)
  band_starts = List.filled_by(disc.side.ceil_div(band_height) + 1, band => {
    row_starts[min(band * band_height, disc.side)]
  })

  var pixels = List.filled(row_starts[disc.side], Angle(0))

  // allow(slow-guard): there's only one bound for each band.
  parallel.parts(edit pixels, band_starts, (band, edit glass) => {
    fill(band * band_height, edit glass)
  })

  Angles { disc, dead: Dead {}, row_starts, pixels }
}

// The same as `disc.row(y)`, but with no square root to take.
pub inline fn Angles.span(self, y: Int) -> Span {
  require 0 <= y < @disc.side
  claim result == @disc.row(y)

  start = (@disc.side - (@row_starts[y + 1] - @row_starts[y])) / 2
  Span { start, end: @disc.side - start }
}

// The angles of a row's glass, so the first is at `span(y).start`.
pub inline fn Angles.row(self, y: Int) -> [Angle] {
  require 0 <= y < @disc.side
  claim result.size == @span(y).size()

  @pixels[@row_starts[y]..@row_starts[y + 1]]
}

// The angle at a pixel, or none if it's dead or isn't on the glass.
pub fn Angles.get(self, x: Int, y: Int) -> Angle? {
  claim (result is not none) == (@disc.has(x, y) and not @dead.has(x, y))
  claim if result is some(angle) { angle == @row(y)[x - @span(y).start] }

  if @dead.has(x, y) { none } else { @stored(x, y) }
}

fn Angles.stored(self, x: Int, y: Int) -> Angle? {
  claim (result is not none) == @disc.has(x, y)
  claim if result is some(angle) { angle == @row(y)[x - @span(y).start] }

  first = try @row_starts.get(y)
  row = try @pixels.slice(first, try @row_starts.get(y + 1))
  margin = (@disc.side - row.size) / 2
  row.get(try x.checked_sub(margin))
}

// For a dead pixel, this is the stand-in.
pub fn Angles.at(self, x: Int, y: Int) -> Angle {
  @stored(x, y) else panic("the pixel is on the glass")
}

// The columns that have glass both in a row and in the one above it.
pub inline fn Angles.shared_span(self, y: Int) -> Span {
  start = max(@span(y - 1).start, @span(y).start)
  Span { start, end: @disc.side - start }
}

pub inline fn Angles.part_of_row(self, y: Int, columns: Span) -> [Angle] {
  @row(y)[columns.start - @span(y).start..][..columns.size()]
}
