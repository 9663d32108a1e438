// A map that's small enough for a terminal. Each cell averages many pixels, which also takes out
// most of the noise.
import parallel
import ./bands { Band }
import ./surface { Surface }

// A character is about twice as tall as it's wide, so the disc looks round.
pub const columns = 64
pub const rows = 32

// A cell is unknown if more than one in this many of its pixels are sealed off. If any one pixel
// were enough, a noisy mirror that's 99% known would be all question marks.
const sealed_share = 20

pub type Cell = off_glass | unknown | known(nanometers: F64)

pub data Chart { cells: List<List<Cell>> }

pub fn Chart.new(glass: Surface) -> Chart {
  require glass.disc().side >= columns

  cells =
    parallel.filled_by(rows, row => List.filled_by(columns, column => cell(glass, column, row)))
  Chart { cells }
}

fn cell(glass: Surface, column: Int, row: Int) -> Cell {
  side = glass.disc().side
  (left, right) = (column * side / columns, (column + 1) * side / columns)
  (top, bottom) = (row * side / rows, (row + 1) * side / rows)
  var on_glass = 0, sealed = 0, total = 0.0
  for y in top..bottom {
    span = glass.disc().row(y)
    for x in max(left, span.start)..min(right, span.end) {
      on_glass += 1
      if glass.at(x, y) is some(height) { total += height } else { sealed += 1 }
    }
  }

  if 2 * on_glass < (right - left) * (bottom - top) { return :off_glass }
  if sealed * sealed_share > on_glass { return :unknown }
  :known(total / F64(on_glass - sealed))
}

fn Cell.symbol(self) -> Str {
  match self {
    :off_glass => " "
    :unknown => Band.unknown.symbol
    :known(height) => Band.of(height).symbol
  }
}

pub fn Chart.drawing(self) -> Text {
  var text = ""
  for row in @cells {
    line = row.map(each_cell => each_cell.symbol()).join("")
    text.add("{line.trim_end()}\n")
  }

  text
}
