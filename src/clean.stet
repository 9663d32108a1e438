// Which cells of the printed map have no cut near them.
//
// Noise that's bad enough to put glass a fringe out leaves cuts round it. Where there are none, a
// narrow hill or a steep step is in the glass itself, as it often is at the edge.
import parallel
import ./cuts { Cuts }
import ./dead { Dead }
import ./tallies { columns, rows }

pub data Clean { cells: List<List<Bool>> }

// A cell is clean if no counted cut touches the five columns and three rows of cells round it.
pub fn Clean.new(cuts: Cuts, dead: Dead) -> Clean {
  touched = parallel.filled_by(rows, row => touched_cells(cuts, dead, row))
  Clean {
    cells: List.filled_by(rows, row => List.filled_by(columns, column => {
      not touched[max(row - 1, 0)..min(row + 2, rows)].any(
        line => line[max(column - 2, 0)..min(column + 3, columns)].has(true)
      )
    })),
  }
}

fn touched_cells(cuts: Cuts, dead: Dead, row: Int) -> List<Bool> {
  side = cuts.disc.side
  touched = cuts.touched_columns(dead, row * side / rows, (row + 1) * side / rows)
  List.filled_by(columns, at => touched[at * side / columns..(at + 1) * side / columns].has(true))
}
