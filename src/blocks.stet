// Which group has each square of the picture to itself. A search for another group can pass over
// all of its own group's squares, however many members they hold. That stays so, since groups only
// grow.
import ./disc { Point, Span }
import ./groups { Groups }

type Owner = nobody | one(member: u32) | several

// The squares of one size, in reading order.
data Level { across: Int, owners: List<Owner> }

const smallest_width = 16

// The squares are twice as wide at each level, and the last level has just one.
pub type Blocks { levels: List<Level> }

pub fn Blocks.new(side: Int) -> Blocks {
  var levels = List<Level>(), across = side / smallest_width + 1
  loop {
    levels.push(Level { across, owners: List.filled(across * across, Owner.nobody) })
    if across == 1 { return Blocks { levels } }
    across = across.ceil_div(2)
  }
}

// Adds a corner that a search may find, with the root of its group.
pub inline fn Blocks.add(edit self, corner: Point, root: Int) {
  var column = corner.x / smallest_width, row = corner.y / smallest_width
  for edit level in @levels {
    edit owner = level.owners[row * level.across + column]
    if owner is :several or owner == :one(u32(root)) { return }
    owner = if owner is :nobody { :one(u32(root)) } else { :several }
    (column, row) = (column / 2, row / 2)
  }
}

pub data Square { columns: Span, rows: Span }

// No corner of this square is nearer than `distance`.
data Waiting { level: Int, column: Int, row: Int, distance: Int }

fn is_nearer(a: Waiting, b: Waiting) -> Bool { a.distance < b.distance }

// A search round one corner, for the squares where another group may be.
pub type Search { blocks: read Blocks, member: Int, from: Point, waiting: Heap<Waiting> }

pub fn Blocks.search(self, member: Int, from: Point) -> Search {
  var waiting = Heap<Waiting>()
  waiting.push(Waiting { level: @levels.size - 1, column: 0, row: 0, distance: 0 }, is_nearer)
  Search { blocks: self, member, from, waiting }
}

// The nearest of the smallest squares that are left, or none if they're all out of reach.
pub fn Search.next_square(edit self, edit groups: Groups, reach: Int) -> Square? {
  while @waiting.pop(is_nearer) is some(next) and next.distance <= reach {
    if next.level == 0 { return square_at(0, next.column, next.row) }
    level = next.level - 1
    Level { across, owners } = @blocks.levels[level]
    for row in 2 * next.row..min(2 * next.row + 2, across) {
      for column in 2 * next.column..min(2 * next.column + 2, across) {
        owner = owners[row * across + column]
        if owner is :nobody or (owner is :one(other) and groups.are_joined(@member, other)) {
          continue
        }

        square = square_at(level, column, row)
        distance = gap(@from.x, square.columns) + gap(@from.y, square.rows)
        @waiting.push(Waiting { level, column, row, distance }, is_nearer)
      }
    }
  }

  none
}

fn square_at(level: Int, column: Int, row: Int) -> Square {
  width = smallest_width << level
  Square {
    columns: Span { start: column * width, end: (column + 1) * width },
    rows: Span { start: row * width, end: (row + 1) * width },
  }
}

// How far it is to the nearest position in a span.
fn gap(from: Int, span: Span) -> Int {
  claim every at in span.start..span.end { result <= (at - from).abs() }

  max(max(span.start - from, from - (span.end - 1)), 0)
}
