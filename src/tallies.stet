// Adds up the known heights in one pass, both for the whole disc and for each cell of a grid. The
// sums are exact, so a large tilt can't round a small flaw away.
part proofs/tallies

import parallel
import ./angles { add_up, rise_at, turn }
import ./disc { Span, max_side }
import ./grid { columns, rows, xs_of, ys_of }
import ./heights { Heights }
import ./patches { turns_at }
import ./totals {
  Term, column_factors, column_total, joins_down, no_rows, row_factors, term_at, total,
}

// Sums over the known pixels of a cell or a zone, where h is the height.
pub data Tally {
  area: Int = 0,
  glass: Int = 0,
  count: Int = 0,
  x: Int = 0,
  y: Int = 0,
  h: i128 = 0,
  bowl: Int = 0,  // the total of `Disc.bowl_at`, which a cell only has if it's refocused
}

pub inline fn Tally.add(edit self, other: Tally) {
  @area += other.area
  @glass += other.glass
  @count += other.count
  @x += other.x
  @y += other.y
  @h += other.h
  @bowl += other.bowl
}

// Whether at least half of a cell's pixels are known. With fewer, there's too little to judge it
// by.
pub fn Tally.is_half_known(self) -> Bool { 2 * @count >= @area }

// Whether a tally has the totals of just this cell's pixels.
pub spec fn Tally.is_of(self, unwrapped: Heights, column: Int, row: Int) -> Bool {
  side = unwrapped.disc().side
  (left, right) = (column * side / columns, (column + 1) * side / columns)
  (top, bottom) = (row * side / rows, (row + 1) * side / rows)
  @area == (right - left) * (bottom - top) and @covers(unwrapped, left, right, top, bottom)
}

spec fn Tally.covers(
  self,
  unwrapped: Heights,
  left: Int,
  right: Int,
  top: Int,
  bottom: Int,
) -> Bool {
  @glass == total(unwrapped, :glass, left, right, top, bottom)
    and @count == total(unwrapped, :count, left, right, top, bottom)
    and @x == total(unwrapped, :x, left, right, top, bottom)
    and @y == total(unwrapped, :y, left, right, top, bottom)
    and @h == total(unwrapped, :h, left, right, top, bottom)
}

pub spec fn is_grid_of(grid: [List<Tally>], unwrapped: Heights) -> Bool {
  grid.size == rows and every row, cells in grid { is_row_of(cells, unwrapped, row) }
}

spec fn is_row_of(cells: [Tally], unwrapped: Heights, row: Int) -> Bool {
  cells.size == columns and every column, cell in cells { cell.is_of(unwrapped, column, row) }
}

// Sums over all the known pixels.
pub data Sums {
  count: i128 = 0,
  x: i128 = 0,
  y: i128 = 0,
  h: i128 = 0,
  xx: i128 = 0,
  xy: i128 = 0,
  yy: i128 = 0,
  xh: i128 = 0,
  yh: i128 = 0,
}

// Whether these are the totals of the rows from `top` up to `bottom`.
pub spec fn Sums.are_of(self, unwrapped: Heights, top: Int, bottom: Int) -> Bool {
  side = unwrapped.disc().side
  @have_columns(unwrapped, side, top, bottom)
    and @yy == total(unwrapped, :yy, 0, side, top, bottom)
    and @yh == total(unwrapped, :yh, 0, side, top, bottom)
}

// These are the sums that are added up by columns.
spec fn Sums.have_columns(self, unwrapped: Heights, right: Int, top: Int, bottom: Int) -> Bool {
  @count == total(unwrapped, :count, 0, right, top, bottom)
    and @x == total(unwrapped, :x, 0, right, top, bottom)
    and @y == total(unwrapped, :y, 0, right, top, bottom)
    and @h == total(unwrapped, :h, 0, right, top, bottom)
    and @xx == total(unwrapped, :xx, 0, right, top, bottom)
    and @xy == total(unwrapped, :xy, 0, right, top, bottom)
    and @xh == total(unwrapped, :xh, 0, right, top, bottom)
}

fn Sums.add(edit self, other: Sums) {
  @count += other.count
  @x += other.x
  @y += other.y
  @h += other.h
  @xx += other.xx
  @xy += other.xy
  @yy += other.yy
  @xh += other.xh
  @yh += other.yh
}

pub fn add_all(unwrapped: Heights) -> (Sums, List<List<Tally>>) {
  claim result.0.are_of(unwrapped, 0, unwrapped.disc().side)
  claim is_grid_of(result.1, unwrapped)

  spec side = unwrapped.disc().side
  parts = parallel.filled_by(rows, row => add_grid_row(unwrapped, row))
  var sums = Sums {}
  prove every term: Term { total(unwrapped, term, 0, side, 0, 0) == 0 } by {
    no_rows(unwrapped, term, side, 0)
  }

  for row, part in parts {
    invariant sums.are_of(unwrapped, 0, row * side / rows)

    spec top = row * side / rows
    spec bottom = (row + 1) * side / rows
    prove every term: Term {
      total(unwrapped, term, 0, side, 0, top) + total(unwrapped, term, 0, side, top, bottom)
        == total(unwrapped, term, 0, side, 0, bottom)
    } by {
      joins_down(unwrapped, term, side, 0, top, bottom)
    }

    sums.add(part.0)
  }

  (sums, parts.map(part => part.1))
}

// How much greater a column's sums are than those of the column before it.
data Change { glass: i32 = 0, count: i32 = 0, y: i32 = 0, lift: Int = 0 }

// Each column's sums, over some rows. Only the rises differ from pixel to pixel, so the rest are
// just noted at the ends of each stretch.
data Columns { changes: List<Change>, rises: List<Int> }

fn add_grid_row(unwrapped: Heights, row: Int) -> (Sums, List<Tally>) {
  require 0 <= row < rows
  spec size = unwrapped.disc().side
  claim result.0.are_of(unwrapped, row * size / rows, (row + 1) * size / rows)
  claim is_row_of(result.1, unwrapped, row)

  side = unwrapped.disc().side
  Span { start: top, end: bottom } = ys_of(side, row)
  var by_column = Columns { changes: List.filled(side + 1, Change {}), rises: List.filled(side, 0) }
  var sums = Sums {}, rises = List.filled(side, i32(0))
  proof no_rows(unwrapped, :yy, side, top)
  for y in top..bottom {
    invariant sums.yy == total(unwrapped, :yy, 0, side, top, y)
    invariant sums.yh == total(unwrapped, :yh, 0, side, top, y)

    (count, h) = by_column.add_row(unwrapped, top, y, edit rises)
    proof row_factors(unwrapped, side, y)
    proof joins_down(unwrapped, :yy, side, top, y, y + 1)
    proof joins_down(unwrapped, :yh, side, top, y, y + 1)
    sums.yy += y * y * count
    sums.yh += h * y
  }

  var cells = List<Tally>(), here = Change {}
  proof left_of_the_picture(unwrapped, top, bottom)
  for column in 0..columns {
    invariant cells.size == column and every i, cell in cells { cell.is_of(unwrapped, i, row) }

    Span { start: left, end: right } = xs_of(side, column)
    cells.push(
      by_column.add_cell(proof_only(unwrapped), left, right, top, bottom, edit here, edit sums)
    )
  }

  (sums, cells)
}

// Returns how many of the row's pixels are known, and their total height.
inline fn Columns.add_row(
  edit self,
  unwrapped: Heights,
  top: Int,
  y: Int,
  edit rises: [i32],
) -> (Int, i128) {
  spec side = unwrapped.disc().side
  require 0 <= top <= y < unwrapped.disc().side, rises.size == unwrapped.disc().side
  proved require @have_rows(unwrapped, top, y)
  claim @have_rows(unwrapped, top, y + 1)
  claim result.0 == total(unwrapped, :count, 0, side, y, y + 1)
  claim result.1 == total(unwrapped, :h, 0, side, y, y + 1)

  glass = unwrapped.measured.span(y)
  stretches = unwrapped.known.row(y)
  add_up(unwrapped.measured.row(y), edit rises[glass.start..glass.end])

  var count = 0, h = i128(0)
  spec var done = 0
  prove is_unknown(unwrapped, -1, y)
  for at, stretch in stretches {
    invariant done == if at == 0 { 0 } else { stretches[at - 1].end }
    invariant @have_gained(old self, unwrapped, y, done)
    invariant count == total(unwrapped, :count, 0, done, y, y + 1)
    invariant h == total(unwrapped, :h, 0, done, y, y + 1)

    (start, end, lift) = (Int(stretch.start), Int(stretch.end), unwrapped.lift(stretch, y))
    prove every x in done..start { is_unknown(unwrapped, x, y) } by {
      gap_is_unknown(unwrapped, x, y)
    }

    prove every x in start..end { is_known(unwrapped, x, y, lift, rises[x]) } by {
      stretch_is_known(unwrapped, x, y, at)
    }

    proof gap_adds_nothing(unwrapped, done, start, y)
    proof stretch_adds_up(unwrapped, start, end, y, lift, rises)
    @changes[start].add(1, y, lift)
    @changes[end].add(-1, y, lift)
    rise = add_to_columns(rises[start..end], edit @rises[start..end])

    count += end - start
    h += i128(lift) * (end - start) + rise
    spec done = end
  }

  prove every x in done..side { is_unknown(unwrapped, x, y) }
  proof gap_adds_nothing(unwrapped, done, side, y)
  prove @have_gained(old self, unwrapped, y, side)
  spec gained = self
  @changes[glass.start].glass += 1
  @changes[glass.end].glass -= 1
  prove every x in -1..side {
    term_at(unwrapped, :glass, x, y) == if glass.start <= x < glass.end { 1 } else { 0 }
  }

  prove every x in 0..side { has_column(@changes[x], @rises[x], unwrapped, x, top, y + 1) } by {
    prove has_column((old self).changes[x], (old self).rises[x], unwrapped, x, top, y)
    prove has_gained(gained.changes[x], (old self).changes[x], unwrapped, x, y, side)
  }

  (count, h)
}

// Tallies the next cell, and adds it to the sums. `here` has the sums of the last column so far.
inline fn Columns.add_cell(
  self,
  unwrapped: ProofOnly<Heights>,
  left: Int,
  right: Int,
  top: Int,
  bottom: Int,
  edit here: Change,
  edit sums: Sums,
) -> Tally {
  proved require 0 <= left <= right <= unwrapped.disc().side, @have_rows(unwrapped, top, bottom)
  proved require here.is_column(unwrapped, left - 1, top, bottom)
  proved require sums.have_columns(unwrapped, left, top, bottom)
  claim result.area == (right - left) * (bottom - top)
  claim result.covers(unwrapped, left, right, top, bottom)
  claim here.is_column(unwrapped, right - 1, top, bottom)
  claim sums.have_columns(unwrapped, right, top, bottom)
  claim sums.yy == old sums.yy and sums.yh == old sums.yh

  var cell = Tally { area: (right - left) * (bottom - top) }, xx = 0, xy = 0, xh = i128(0)
  for x in left..right {
    invariant here.is_column(unwrapped, x - 1, top, bottom)
    invariant cell.covers(unwrapped, left, x, top, bottom)
    invariant xx == total(unwrapped, :xx, left, x, top, bottom)
    invariant xy == total(unwrapped, :xy, left, x, top, bottom)
    invariant xh == total(unwrapped, :xh, left, x, top, bottom)

    prove has_column(@changes[x], @rises[x], unwrapped, x, top, bottom)
    proof column_factors(unwrapped, x, top, bottom)
    here.glass += @changes[x].glass
    here.count += @changes[x].count
    here.y += @changes[x].y
    here.lift += @changes[x].lift
    h = i128(here.lift + @rises[x])
    cell.glass += here.glass
    cell.count += here.count
    cell.x += x * here.count
    cell.y += here.y
    cell.h += h
    xx += x * x * here.count
    xy += x * here.y
    xh += h * x
  }

  prove every term: Term {
    total(unwrapped, term, 0, left, top, bottom) + total(unwrapped, term, left, right, top, bottom)
      == total(unwrapped, term, 0, right, top, bottom)
  }

  sums.add(Sums { count: cell.count, x: cell.x, y: cell.y, h: cell.h, xx, xy, xh })
  cell
}

inline fn Change.add(edit self, sign: Int, y: Int, lift: Int) {
  @count += i32(sign)
  @y += i32(sign * y)
  @lift += sign * lift
}

// Returns the total. No sum can wrap, since each has at most 2^15 numbers of 32 bits.
simd fn add_to_columns(rises: [i32], edit totals: [Int]) -> Int {
  require totals.size == rises.size
  proved require rises.size <= max_side, every each_total in totals { each_total.abs() <= 1 << 47 }
  claim every i in 0..rises.size { totals[i] == (old totals)[i] + rises[i] }
  claim result == rises.sum()

  var at = 0, lanes = [0; 16]
  while at + 16 <= rises.size {
    invariant 0 <= at <= rises.size and lanes.sum() == rises[..at].sum()
    invariant every k in 0..16 { lanes[k].abs() <= at << 31 }
    invariant every i in 0..rises.size {
      totals[i] == (old totals)[i] + if i < at { rises[i] } else { 0 }
    }

    for k in 0..16 {
      invariant lanes.sum() == rises[..at + k].sum()

      totals[at + k] = totals[at + k] +% Int(rises[at + k])
      lanes[k] = lanes[k] +% Int(rises[at + k])
    }

    at += 16
  }

  var sum = 0
  for k in 0..16 {
    invariant sum == lanes[..k].sum() and sum.abs() <= k << 46

    sum = sum +% lanes[k]
  }

  for i in at..rises.size {
    totals[i] += rises[i]
    sum += rises[i]
  }

  sum
}
