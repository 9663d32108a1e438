// A map that's small enough for a terminal. Each cell averages many pixels, which also takes out
// most of the noise.
import ./bands { Band }
import ./grid { columns, rows }
import ./surface { Surface }
import ./tallies { Tally }

// A cell is unknown if more than one in this many of its pixels are sealed off. If any one pixel
// were enough, a noisy mirror that's 99% known would be all question marks.
const sealed_share = 20

pub type Cell = off_glass | unknown | known(nanometers: F64)

pub data Chart { cells: List<List<Cell>> }

pub fn Chart.new(glass: Surface) -> Chart {
  require glass.disc().side >= columns
  claim result.cells.size == rows and every row, line in result.cells {
    line.size == columns and every column, shown in line {
      spec tally = glass.grid[row][column]
      tally.is_of(glass.unwrapped, column, row) and shown.shows(glass, tally)
    }
  }

  Chart { cells: glass.grid.map(row => row.map(tally => cell(glass, tally))) }
}

// A cell only has a height if nineteen twentieths of its glass are known, and it's then their mean.
pub spec fn Cell.shows(self, glass: Surface, tally: Tally) -> Bool {
  match self {
    :off_glass => 2 * tally.glass < tally.area
    :unknown => 2 * tally.glass >= tally.area and 20 * tally.count < 19 * tally.glass
    :known(mean) => 2 * tally.glass >= tally.area
      and 20 * tally.count >= 19 * tally.glass
      and tally.count > 0
      and identical(mean, glass.mean_of(tally))
  }
}

fn cell(glass: Surface, tally: Tally) -> Cell {
  claim result.shows(glass, tally)

  if 2 * tally.glass < tally.area { return :off_glass }
  if (tally.glass - tally.count) * sealed_share > tally.glass { return :unknown }
  :known(glass.mean_of(tally))
}

fn Cell.symbol(self) -> Str {
  match self {
    :off_glass => " "
    :unknown => Band.unknown.symbol
    :known(height) => Band.of(height).symbol
  }
}

pub fn Chart.drawing(self) -> Text {
  var text = ""
  for row in @cells {
    line = row.map(each_cell => each_cell.symbol()).join("")
    text.add("{line.trim_end()}\n")
  }

  text
}
