type Coordinate = Int where 0 <= it < 12

test "a straight cut severs just the steps that cross it" {
  var cuts = Cuts.new(Disc { side: 8 })
  cuts.draw(Point { x: 2, y: 3 }, Point { x: 4, y: 3 })
  cuts.draw(Point { x: 5, y: 8 }, Point { x: 5, y: 7 })
  expect cuts.is_above(2, 3) and cuts.is_above(3, 3) and cuts.is_left_of(5, 7)
  expect cuts.length(Dead {}) == 3
}

test "a cut is as short as it can be, and has no gaps" (ends: [Coordinate; 4]) {
  from = Point { x: ends[0], y: ends[1] }
  to = Point { x: ends[2], y: ends[3] }
  var cuts = Cuts.new(Disc { side: 12 })
  cuts.draw(from, to)
  expect cuts.length(Dead {}) == (to.x - from.x).abs() + (to.y - from.y).abs()

  // An odd number of cut edges meet only at a loose end.
  for y in 0..12 {
    for x in 0..12 {
      edges = [
        cuts.is_above(x, y),
        cuts.is_left_of(x, y),
        x > 0 and cuts.is_above(x - 1, y),
        y > 0 and cuts.is_left_of(x, y - 1),
      ]
      corner = Point { x, y }
      expect (edges.count(is_cut => is_cut) % 2 == 1) == ((corner == from) != (corner == to))
    }
  }
}

test "a row's words have to be in order, and each at a multiple of the width" {
  expect is_sorted(words_at([0, 32, 96]))
  expect not is_sorted(words_at(each([0, 96, 32], [0, 32, 32], [0, 33, 96])))
}

fn words_at(starts: [u16]) -> List<Word> { starts.map(start => Word { start, left: 1, top: 0 }) }
