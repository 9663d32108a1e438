// Which cells of the printed map have no cut near them.
//
// Noise that's bad enough to put glass a fringe out nearly always leaves cuts round it. Where there
// are none, a narrow hill or a steep step is taken to be real, as it often is at the edge.
import parallel
import ./cuts { Cuts }
import ./dead { Dead }
import ./grid { columns, rows, xs_of, ys_of }

pub data Clean { cells: List<List<Bool>> }

// Whether a counted cut has a pixel in this cell.
spec fn is_touched(cuts: Cuts, dead: Dead, column: Int, row: Int) -> Bool {
  side = cuts.disc.side
  any x in column * side / 64..(column + 1) * side / 64 {
    any y in row * side / 32..(row + 1) * side / 32 { cuts.touches(dead, x, y) }
  }
}

// A cell is clean if no counted cut touches the five columns and three rows of cells round it.
pub fn Clean.new(cuts: Cuts, dead: Dead) -> Clean {
  claim result.cells.size == rows and every row, line in result.cells {
    line.size == columns and every column, is_clean in line {
      is_clean == not any y in max(row - 1, 0)..min(row + 2, 32) {
        any x in max(column - 2, 0)..min(column + 3, 64) { is_touched(cuts, dead, x, y) }
      }
    }
  }

  touched = parallel.filled_by(rows, row => touched_cells(cuts, dead, row))
  Clean {
    cells: List.filled_by(rows, row => List.filled_by(columns, column => {
      not touched[max(row - 1, 0)..min(row + 2, rows)].any(
        line => line[max(column - 2, 0)..min(column + 3, columns)].has(true)
      )
    })),
  }
}

// Whether the mirror has no counted cut at all.
pub fn Clean.is_everywhere(self) -> Bool { not @cells.any(line => line.has(false)) }

fn touched_cells(cuts: Cuts, dead: Dead, row: Int) -> List<Bool> {
  require 0 <= row < rows
  claim result.size == columns
    and every column in 0..columns { result[column] == is_touched(cuts, dead, column, row) }

  side = cuts.disc.side
  ys = ys_of(side, row)
  touched = cuts.touched_columns(dead, ys.start, ys.end)
  List.filled_by(columns, column => {
    xs = xs_of(side, column)
    touched[xs.start..xs.end].has(true)
  })
}
