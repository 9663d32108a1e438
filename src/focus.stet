// A mirror that stands out of focus seems to have a bowl added to it. This finds how deep that is.
import big { Integer }
import parallel
import ./grid { columns, rows, xs_of, ys_of }
import ./heights { Heights }
import ./tallies { Sums, Tally }

// Sums over the known pixels, where h is the height and q is `Disc.bowl_at`.
pub data BowlSums { q: i128 = 0, xq: i128 = 0, yq: i128 = 0, qq: i128 = 0, qh: i128 = 0 }

fn BowlSums.add(edit self, other: BowlSums) {
  @q += other.q
  @xq += other.xq
  @yq += other.yq
  @qq += other.qq
  @qh += other.qh
}

// The best fit has the bowl times `depth`.
pub data Focus { depth: F64, sums: BowlSums }

// This also gives each cell of the grid its total of the bowl.
pub fn Focus.fit(unwrapped: Heights, sums: Sums, edit grid: [List<Tally>]) -> Focus {
  parts = parallel.filled_by(rows, row => add_grid_row(unwrapped, row))
  var bowl = BowlSums {}
  for row, edit cells in grid {
    bowl.add(parts[row].0)
    for column, edit cell in cells { cell.bowl = parts[row].1[column] }
  }

  Focus { depth: best_depth(sums, bowl), sums: bowl }
}

// The sums over one row of the printed map's cells, and each of those cells' total of the bowl.
fn add_grid_row(unwrapped: Heights, row: Int) -> (BowlSums, List<Int>) {
  disc = unwrapped.disc()
  side = disc.side
  var sums = BowlSums {}, by_column = List.filled(side, 0)
  ys = ys_of(side, row)
  for y in ys.start..ys.end {
    unwrapped.each_known(y, (x, height) => {
      q = disc.bowl_at(x, y)
      by_column[x] += q
      sums.add(BowlSums { q, xq: x * q, yq: y * q, qq: q * q, qh: i128(q) * height })
    })
  }

  cells = List.filled_by(columns, column => {
    xs = xs_of(side, column)
    by_column[xs.start..xs.end].sum()
  })

  (sums, cells)
}

// Solves the least-squares equations for the last of a + bx + cy + dq. It uses whole numbers, since
// rounding would hide whether the pixels settle that. Those that lie on one circle don't.
fn best_depth(sums: Sums, bowl: BowlSums) -> F64 {
  var equations = [
    [sums.count, sums.x, sums.y, bowl.q, sums.h],
    [sums.x, sums.xx, sums.xy, bowl.xq, sums.xh],
    [sums.y, sums.xy, sums.yy, bowl.yq, sums.yh],
    [bowl.q, bowl.xq, bowl.yq, bowl.qq, bowl.qh],
  ].map(equation => equation.map(term => Integer.from_i128(term)))

  for at in 0..3 {
    pivot = equations[at]

    // A patch that lies in one row or one column has no equation for the other slope.
    if pivot[at].is_zero() { continue }
    for edit equation in equations[at + 1..] {
      equation = List.filled_by(5, i => equation[i].mul(pivot[at]).sub(equation[at].mul(pivot[i])))
    }
  }

  if equations[3][3].is_zero() { return 0.0 }
  equations[3][4].divide_to_float(equations[3][3]) else panic("the depth is finite")
}
