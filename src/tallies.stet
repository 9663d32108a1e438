// Adds up the known heights in one pass, both for the whole disc and for each cell of a grid. The
// sums are exact, so a large tilt can't round a small flaw away.
import parallel
import ./angles { add_up }
import ./heights { Heights }

// The grid is the printed map's. A character is about twice as tall as it's wide, so the disc looks
// round.
pub const columns = 64
pub const rows = 32

// Sums over a cell's known pixels, where h is the height.
pub data Tally {
  area: Int = 0,
  glass: Int = 0,
  count: Int = 0,
  x: Int = 0,
  y: Int = 0,
  h: i128 = 0,
}

// Sums over all the known pixels.
pub data Sums {
  count: i128 = 0,
  x: i128 = 0,
  y: i128 = 0,
  h: i128 = 0,
  xx: i128 = 0,
  xy: i128 = 0,
  yy: i128 = 0,
  xh: i128 = 0,
  yh: i128 = 0,
}

fn Sums.add(edit self, other: Sums) {
  @count += other.count
  @x += other.x
  @y += other.y
  @h += other.h
  @xx += other.xx
  @xy += other.xy
  @yy += other.yy
  @xh += other.xh
  @yh += other.yh
}

pub fn add_all(unwrapped: Heights) -> (Sums, List<List<Tally>>) {
  var total = Sums {}, grid = List<List<Tally>>()
  for (sums, cells) in take parallel.filled_by(rows, row => add_grid_row(unwrapped, row)) {
    total.add(sums)
    grid.push(cells)
  }

  (total, grid)
}

// How much greater a column's sums are than those of the column before it.
data Change { glass: i32 = 0, count: i32 = 0, y: i32 = 0, lift: Int = 0 }

// Only the rises differ from pixel to pixel, so the rest are just noted at the ends of each
// stretch.
fn add_grid_row(unwrapped: Heights, row: Int) -> (Sums, List<Tally>) {
  measured = unwrapped.measured
  side = measured.disc.side
  (top, bottom) = (row * side / rows, (row + 1) * side / rows)
  var sums = Sums {}, changes = List.filled(side + 1, Change {})
  var rises = List.filled(side, i32(0)), column_rises = List.filled(side, 0)
  for y in top..bottom {
    glass = measured.span(y)
    changes[glass.start].glass += 1
    changes[glass.end].glass -= 1
    add_up(measured.row(y), edit rises[glass.start..glass.end])
    for stretch in unwrapped.known.row(y) {
      (start, end, lift) = (Int(stretch.start), Int(stretch.end), unwrapped.lift(stretch, y))
      changes[start].add(1, y, lift)
      changes[end].add(-1, y, lift)
      rise = add_to_columns(rises[start..end], edit column_rises[start..end])
      sums.yh += (i128(lift) * (end - start) + rise) * y
      sums.yy += (end - start) * y * y
    }
  }

  var cells = List<Tally>(), here = Change {}
  for column in 0..columns {
    (left, right) = (column * side / columns, (column + 1) * side / columns)
    var cell = Tally { area: (right - left) * (bottom - top) }, xx = 0, xy = 0
    for x in left..right {
      here.glass += changes[x].glass
      here.count += changes[x].count
      here.y += changes[x].y
      here.lift += changes[x].lift
      h = i128(here.lift + column_rises[x])
      cell.glass += here.glass
      cell.count += here.count
      cell.x += x * here.count
      cell.y += here.y
      cell.h += h
      xx += x * x * here.count
      xy += x * here.y
      sums.xh += h * x
    }

    sums.add(Sums { count: cell.count, x: cell.x, y: cell.y, h: cell.h, xx, xy })
    cells.push(cell)
  }

  (sums, cells)
}

inline fn Change.add(edit self, sign: Int, y: Int, lift: Int) {
  @count += i32(sign)
  @y += i32(sign * y)
  @lift += sign * lift
}

// Returns the total. No sum can wrap, since each has at most 2^15 numbers of 32 bits.
simd fn add_to_columns(rises: [i32], edit totals: [Int]) -> Int {
  require totals.size == rises.size

  var at = 0, lanes = [0; 16]
  while at + 16 <= rises.size {
    for k in 0..16 {
      totals[at + k] = totals[at + k] +% Int(rises[at + k])
      lanes[k] = lanes[k] +% Int(rises[at + k])
    }

    at += 16
  }

  var total = 0
  for k in 0..16 { total = total +% lanes[k] }
  for i in at..rises.size {
    totals[i] += rises[i]
    total += rises[i]
  }

  total
}
