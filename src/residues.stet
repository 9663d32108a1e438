// Finds the loops of four pixels whose steps fail to cancel.
import parallel
import ./angles { Angles }
import ./disc { Point }

// The fields are narrow, since a third of all loops are residues in a picture of pure noise.
pub data Residue { x: u16, y: u16, charge: i8 }

pub fn Residue.corner(self) -> Point { Point { x: @x, y: @y } }

// The residues in reading order. Row y has those from `row_starts[y]` up to `row_starts[y + 1]`.
pub type Residues { pub readonly all: List<Residue>, row_starts: List<Int> }

pub fn find(measured: Angles) -> Residues {
  rows = parallel.filled_by(measured.disc.side, y => find_in_row(measured, y))
  var all = List<Residue>(), row_starts: List<Int> = [0]
  all.reserve(rows.sum(row => row.size))
  for row in take rows {
    all.extend(row)
    row_starts.push(all.size)
  }

  Residues { all, row_starts }
}

fn find_in_row(measured: Angles, y: Int) -> List<Residue> {
  var found = List<Residue>()
  if y == 0 { return found }
  inner = measured.disc.inner_corners(y)
  above = measured.row(y - 1)[inner.start - 1 - measured.span(y - 1).start..]
  below = measured.row(y)[inner.start - 1 - measured.span(y).start..]
  for i in 0..inner.size() {
    charge = angles.charge(above[i], above[i + 1], below[i], below[i + 1])
    if charge != 0 {
      found.push(Residue { x: u16(inner.start + i), y: u16(y), charge: i8(charge) })
    }
  }

  found
}

// Visits each residue that's at most `reach` from a corner, with its index and its distance. A
// distance is counted along rows and columns, so it's the number of steps that a cut would sever.
pub inline fn Residues.each_near(self, from: Point, reach: Int, visit: fn(Int, Int)) {
  row_count = @row_starts.size - 1
  for y in max(from.y - reach, 0)..min(from.y + reach + 1, row_count) {
    rise = (y - from.y).abs()
    row_start = @row_starts[y]
    row = @all[row_start..@row_starts[y + 1]]
    var at = row.partition_point(residue => residue.x < from.x - (reach - rise))
    while at < row.size and row[at].x <= from.x + (reach - rise) {
      visit(row_start + at, rise + (row[at].x - from.x).abs())
      at += 1
    }
  }
}
