// Finds the loops of four live pixels whose steps fail to cancel.
import masks
import parallel
import ./angles { Angle, Angles }
import ./dead { Dead }
import ./disc { Point, Span }

// The fields are narrow, since a third of all loops are residues in a picture of pure noise.
pub data Residue { x: u16, y: u16, charge: i8 }

pub fn Residue.corner(self) -> Point { Point { x: @x, y: @y } }

// The residues in reading order. Row y has those from `row_starts[y]` up to `row_starts[y + 1]`.
pub type Residues { pub readonly all: List<Residue>, row_starts: List<Int> }

const band_height = 32

pub fn find(measured: Angles) -> Residues {
  side = measured.disc.side
  bands = parallel.filled_by(side.ceil_div(band_height), band => {
    var found = List<Residue>()
    for y in max(band * band_height, 1)..min((band + 1) * band_height, side) {
      find_in_row(measured, y, edit found)
    }

    if not measured.dead.rows.is_empty() {
      found.retain(residue => is_live_loop(measured.dead, residue.x, residue.y))
    }

    found
  })

  var all = List<Residue>()
  all.reserve(bands.sum(band => band.size))
  for band in take bands { all.extend(band) }
  Residues.new(side, all)
}

// `all` has to be in reading order.
pub fn Residues.new(side: Int, take all: List<Residue>) -> Residues {
  row_starts = List.filled_by(side + 1, y => all.partition_point(residue => residue.y < y))
  Residues { all, row_starts }
}

fn is_live_loop(dead: Dead, x: Int, y: Int) -> Bool {
  not (dead.has(x - 1, y - 1) or dead.has(x, y - 1) or dead.has(x - 1, y) or dead.has(x, y))
}

simd fn find_in_row(measured: Angles, y: Int, edit found: List<Residue>) {
  shared = measured.shared_span(y)
  above = measured.part_of_row(y - 1, shared)
  below = measured.part_of_row(y, shared)
  loops = shared.size() - 1
  for at in 0..loops by 64 {
    below.prefetch(at + angles.read_ahead)
    below.prefetch(at + angles.read_ahead + 32)

    // The last block overlaps the one before it, and a row that's shorter than one has no shortcut.
    left = min(at, loops - 64)
    var suspects = if left >= 0 {
      charged_loops(above[left..left + 65], below[left..left + 65]) >> (at - left)
    } else {
      (u64(1) << loops) - 1
    }

    while suspects != 0 {
      i = at + masks.first_set_bit(suspects)
      suspects = masks.clear_first_set_bit(suspects)
      charge = angles.charge(above[i], above[i + 1], below[i], below[i + 1])
      if charge != 0 {
        found.push(Residue { x: u16(shared.start + i + 1), y: u16(y), charge: i8(charge) })
      }
    }
  }
}

// A bit for each of 64 loops. Quarters of the four steps can be added up in 16 bits. Their total is
// within 2 of nothing, or else of a quarter turn.
inline fn charged_loops(above: [Angle], below: [Angle]) -> u64 {
  require above.size == 65, below.size == 65

  var totals = [i16(0); 64]
  for k in 0..64 {
    by_the_top = quarter_step(above[k], above[k + 1]) + quarter_step(above[k + 1], below[k + 1])
    by_the_bottom = quarter_step(above[k], below[k]) + quarter_step(below[k], below[k + 1])
    totals[k] = by_the_top - by_the_bottom
  }

  masks.bitmask_x64(k => u16.wrap(totals[k]) +% 2 > 4)
}

inline fn quarter_step(from: Angle, to: Angle) -> i16 { i16.wrap(to -% from) >> 2 }

// `is_kept` is given each one's index.
pub fn Residues.retain(edit self, is_kept: fn(Int) -> Bool) {
  var count = 0
  for index in 0..@all.size {
    @all[count] = @all[index]
    count += Int(is_kept(index))
  }

  @all.truncate(count)
  self = Residues.new(@side(), replace(edit @all, []))
}

pub fn Residues.side(self) -> Int { @row_starts.size - 1 }

// The indexes of a row's residues.
pub inline fn Residues.in_row(self, y: Int) -> Span {
  Span { start: @row_starts[y], end: @row_starts[y + 1] }
}

// The indexes of a row's residues from column `left` to `right`, including both.
pub inline fn Residues.in_columns(self, y: Int, left: Int, right: Int) -> Span {
  row = @in_row(y)
  start = row.start + @all[row.start..row.end].partition_point(residue => residue.x < left)
  var end = start
  while end < row.end and @all[end].x <= right { end += 1 }
  Span { start, end }
}

pub fn Residues.index_of(self, x: Int, y: Int) -> Int? {
  if not (0 <= y < @side()) { return none }
  there = @in_columns(y, x, x)
  if there.size() > 0 { there.start } else { none }
}

// The rows that are at most `reach` from row y.
pub inline fn Residues.rows_near(self, y: Int, reach: Int) -> Span {
  Span { start: max(y - reach, 0), end: min(y + reach + 1, @row_starts.size - 1) }
}

// Visits each residue that's at most `reach` from a corner, with its index and its distance. A
// distance is counted along rows and columns, so it's the number of steps that a cut would sever.
pub inline fn Residues.each_near(self, from: Point, reach: Int, visit: fn(Int, Int)) {
  rows = @rows_near(from.y, reach)
  for y in rows.start..rows.end {
    rise = (y - from.y).abs()
    near = @in_columns(y, from.x - (reach - rise), from.x + (reach - rise))
    for index in near.start..near.end { visit(index, rise + (@all[index].x - from.x).abs()) }
  }
}
