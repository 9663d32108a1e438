test "a small disc is round" {
  disc = Disc { side: 7 }
  expect List.filled_by(7, y => disc.row(y).size()) == [3, 5, 7, 7, 7, 5, 3]
  expect disc.area() == 37
}

test "a row has just the pixels that are inside the circle" {
  disc = Disc { side: each(1..40) }
  for y in 0..disc.side {
    row = disc.row(y)
    for x in -1..=disc.side { expect disc.has(x, y) == (row.start <= x < row.end) }
  }
}

test "a row of any disc ends at the circle" (side: Side, line: u16) {
  disc = Disc { side }
  y = Int(line) % side
  row = disc.row(y)
  expect disc.has(row.start, y) and not disc.has(row.start - 1, y)
  expect disc.has(row.end - 1, y) and not disc.has(row.end, y)
}

test "an inner corner has glass all round it, in a row or in a column" {
  disc = Disc { side: each(1..40) }
  for y in 1..disc.side {
    inner = disc.inner_corners(y)
    for x in 0..=disc.side {
      is_inner = inner.start <= x < inner.end
      expect is_inner == is_surrounded(disc, x, y) and is_inner == is_surrounded(disc, y, x)
    }
  }
}

fn is_surrounded(disc: Disc, x: Int, y: Int) -> Bool {
  disc.has(x - 1, y - 1) and disc.has(x, y - 1) and disc.has(x - 1, y) and disc.has(x, y)
}
