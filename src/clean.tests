import random
import ./disc { Disc, Point }
import ./samples { Shadows }

// The part that a pixel is in, of a side's equal parts.
fn part_of(pixel: Int, side: Int, parts: Int) -> Int {
  var part = 0
  while (part + 1) * side / parts <= pixel { part += 1 }
  part
}

test "a cut spoils the five columns and three rows round each of its pixels" {
  // Each cell is 4 pixels wide and 8 tall. The first step is inside one, and the others join two.
  (from, to, bottom, right) = each(
    (Point { x: 97, y: 81 }, Point { x: 98, y: 81 }, 11, 26),
    (Point { x: 97, y: 88 }, Point { x: 98, y: 88 }, 12, 26),
    (Point { x: 100, y: 81 }, Point { x: 100, y: 82 }, 11, 27),
  )
  var cuts = Cuts.new(Disc { side: 256 })
  cuts.draw(from, to)
  for row, line in Clean.new(cuts, Dead {}).cells {
    for column, is_clean in line {
      expect is_clean == not (9 <= row <= bottom and 22 <= column <= right)
    }
  }
}

test "the clean cells are those with no counted step near them" (seed: u32, shadows: Shadows) {
  var rng = random.new(seed)
  side = 128 + rng.below(100)
  dead = shadows.over(samples.picture(side, (_, _) => 0)).dead
  var cuts = Cuts.new(Disc { side })
  for _ in 0..rng.below(40) {
    (x, y) = (1 + rng.below(side - 4), 1 + rng.below(side - 4))
    cuts.draw(Point { x: x + rng.below(4), y }, Point { x, y: y + rng.below(4) })
  }

  cuts.add_walls(dead)
  var ends = List<(Int, Int)>()
  for y in 0..side {
    for x in 0..side {
      if dead.has(x, y) { continue }
      if cuts.is_left_of(x, y) and not dead.has(x - 1, y) { ends.extend([(x, y), (x - 1, y)]) }
      if cuts.is_above(x, y) and not dead.has(x, y - 1) { ends.extend([(x, y), (x, y - 1)]) }
    }
  }

  expect ends.size == 2 * cuts.length(dead)
  touched = ends.map(((x, y)) => (part_of(x, side, 64), part_of(y, side, 32)))
  for row, line in Clean.new(cuts, dead).cells {
    for column, is_clean in line {
      expect is_clean == touched.all(((x, y)) => (x - column).abs() > 2 or (y - row).abs() > 1)
    }
  }
}
