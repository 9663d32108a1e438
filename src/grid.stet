// Which pixels are in each cell of the printed map. The spec functions and the tests' plain
// versions work this out for themselves, so that they can check it.
import ./disc { Side, Span }

// A character is about twice as tall as it's wide, so the disc looks round.
pub const columns = 64
pub const rows = 32

// The columns of pixels that are in a column of cells.
pub inline fn xs_of(side: Side, column: Int) -> Span {
  Span { start: column * side / columns, end: (column + 1) * side / columns }
}

// The rows of pixels that are in a row of cells.
pub inline fn ys_of(side: Side, row: Int) -> Span {
  Span { start: row * side / rows, end: (row + 1) * side / rows }
}

// The row of cells that a row of pixels is in.
pub fn row_at(side: Side, y: Int) -> Int {
  require 0 <= y < side
  claim 0 <= result < rows and ys_of(side, result).start <= y < ys_of(side, result).end

  ((y + 1) * rows - 1) / side
}

// Where the middle of a row or a column of cells is, from -1 to 1.
pub fn middle(index: Int, count: Int) -> F64 { F64(2 * index + 1 - count) / F64(count) }
