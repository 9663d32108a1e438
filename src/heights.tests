import random
import sim
import tasks
import ./disc { Point }
import ./joining
import ./residues
import ./samples { Sample, Shadows, WideSample, cuts_for, plain_step }

// The plain version goes a pixel at a time, and depth first, so it takes different routes from the
// real one. It also tries every step that isn't cut, and expects all the routes to agree.
fn plain_patch(measured: Angles, cuts: Cuts, start: Point) -> Map<Point, Int> {
  var patch = Map.of_pairs([(start, Int(measured.at(start.x, start.y)))])
  var waiting: List<Point> = [start]
  while waiting.pop() is some(here) {
    for (across, down) in [(1, 0), (0, 1), (-1, 0), (0, -1)] {
      next = Point { x: here.x + across, y: here.y + down }
      if measured.get(next.x, next.y) is none { continue }
      is_forward = across + down > 0
      (first, last) = if is_forward { (here, next) } else { (next, here) }
      is_cut = if down == 0 {
        cuts.is_left_of(last.x, last.y)
      } else {
        cuts.is_above(last.x, last.y)
      }

      if is_cut { continue }
      rise = plain_step(measured.at(first.x, first.y), measured.at(last.x, last.y))
      height = (patch.get(here) else panic("it was added")) + if is_forward { rise } else { -rise }
      if not patch.has(next) { waiting.push(next) }
      expect patch.get_or_insert(next, height) == height
    }
  }

  patch
}

fn plain_unwrap(measured: Angles, cuts: Cuts) -> Map<Point, Int> {
  var largest = Map<Point, Int>(), seen = Set<Point>()
  for y in 0..measured.disc.side {
    for x in 0..measured.disc.side {
      if measured.get(x, y) is none or seen.has(Point { x, y }) { continue }
      patch = plain_patch(measured, cuts, Point { x, y })
      seen.extend(patch.keys())
      if patch.size > largest.size { largest = patch }
    }
  }

  largest
}

fn compare_with_plain(measured: Angles) {
  cuts = cuts_for(measured)
  expected = plain_unwrap(measured, cuts)
  unwrapped = samples.unwrap(measured, cuts)
  for y in 0..measured.disc.side {
    for x in 0..measured.disc.side { expect unwrapped.at(x, y) == expected.get(Point { x, y }) }
  }
}

test "every route agrees, and only the largest patch is known" (sample: Sample) {
  compare_with_plain(sample.angles())
}

test "every route agrees across several words and bands" (wide: WideSample) {
  compare_with_plain(wide.angles())
}

test "every route round dead pixels agrees, and only the largest live patch is known" (
  sample: Sample,
  shadows: Shadows,
) {
  compare_with_plain(shadows.over(sample.angles()))
}

test "every route round dead pixels agrees across several words and bands" (
  wide: WideSample,
  shadows: Shadows,
) {
  compare_with_plain(shadows.over(wide.angles()))
}

test "clean fringes round dead pixels need no cut" (side: samples.WideSide, shadows: Shadows) {
  measured = shadows.over(samples.picture(side, (x, y) => 21_000 * x - 13_000 * y))
  found = residues.find(measured)
  expect found.all.is_empty() and joining.place_cuts(measured, found).length(measured.dead) == 0
  compare_with_plain(measured)
}

test "one live pixel is kept, however much dead glass comes before it" {
  measured = samples.with_dead(samples.picture(12, (_, _) => 500), (x, y) => (x, y) != (7, 9))
  unwrapped = samples.unwrap(measured, cuts_for(measured))
  expect unwrapped.known.stretches.size == 1 and unwrapped.at(7, 9) == 500
}

test "a steep slope comes back exactly" {
  measured = samples.picture(16, (x, y) => 32_767 * x - 32_768 * y)
  unwrapped = samples.unwrap(measured, Cuts.new(measured.disc))
  center = unwrapped.at(8, 8) else panic("nothing is sealed off")
  expect unwrapped.at(15, 8) == center + 7 * 32_767
  expect unwrapped.at(8, 0) == center + 8 * 32_768
  expect unwrapped.at(0, 0) is none
}

test "a patch in the middle that's sealed off is unknown" {
  measured = samples.picture(12, (_, _) => 500)
  var cuts = Cuts.new(measured.disc)
  samples.draw_box(edit cuts, 5, 5, 7, 7)
  unwrapped = samples.unwrap(measured, cuts)
  expect List.filled_by(4, i => unwrapped.at(4 + i, 6)) == [500, none, none, 500]
}

test "the smaller side of a cut is unknown, even if it's filled first" {
  measured = samples.picture(12, (_, _) => 500)
  var cuts = Cuts.new(measured.disc)
  cuts.draw(Point { x: 0, y: 3 }, Point { x: 12, y: 3 })
  unwrapped = samples.unwrap(measured, cuts)
  expect unwrapped.at(6, 2) is none and unwrapped.at(6, 3) == 500
}

// The cuts can only enclose residues, and part of the patch's border may have none by chance. Seed
// 3 leaves a corner open that's five pixels deep.
test "the inside of a patch of noise is sealed off, and the glass round it is exact" {
  var rng = random.new(each(1, 2, 3))
  measured = samples.picture(48, (x, y) => {
    if 14 <= x < 34 and 14 <= y < 34 { rng.below(turn) } else { 3000 * x }
  })

  unwrapped = samples.unwrap(measured, cuts_for(measured))
  left = unwrapped.at(0, 24) else panic("the rim is far from the noise")
  for y in 17..31 { expect unwrapped.at(40, y) == left + 40 * 3000 }
  for y in 19..29 {
    for x in 19..29 { expect unwrapped.at(x, y) is none }
  }
}

// Gives one pixel a stretch of its own that's some turns out, or else none. An unknown pixel
// becomes known.
fn spoil(edit unwrapped: Heights, x: Int, y: Int, error: Int?) {
  var stretches = List<Stretch>(), row_starts: List<Int> = [0]
  for row in 0..unwrapped.disc().side {
    glass = unwrapped.disc().row(row)
    for column in glass.start..glass.end {
      var turns =
        unwrapped.known.row(row).first_where(part => part.start <= column < part.end)?.turns
      if (column, row) == (x, y) { turns = error.map(by => (turns else 0) + i32(by)) }
      here = Stretch { start: u16(column), end: u16(column + 1), turns: turns else continue }
      if stretches.size > row_starts[row]
          and stretches.last() is some(last)
          and (last.end, last.turns) == (here.start, here.turns) {
        stretches[stretches.size - 1].end = here.end
      } else {
        stretches.push(here)
      }
    }

    row_starts.push(stretches.size)
  }

  unwrapped.known = Patch { stretches, row_starts }
}

test "the check notices any one pixel that's a turn out, or is wrongly unknown" {
  measured = samples.picture(5, (x, y) => 20_000 * x + 9000 * y)
  cuts = Cuts.new(measured.disc)
  var spoiled = samples.unwrap(measured, cuts)
  (x, y) = (each(0..5), each(0..5))
  spoil(edit spoiled, x, y, each(some(9), none))
  expect routes.every_step_agrees(spoiled, cuts) == not measured.disc.has(x, y)
  expect checking.do_all_steps_agree(spoiled, cuts) == not measured.disc.has(x, y)
}

test "the quick check says what the plain one does" (sample: Sample, x: u8, y: u8, error: i8?) {
  measured = sample.angles()
  cuts = cuts_for(measured)
  var spoiled = samples.unwrap(measured, cuts)
  spoil(
    edit spoiled,
    Int(x) % sample.side,
    Int(y) % sample.side,
    error.map(by => Int(by) << 16 | 1),
  )
  expect checking.do_all_steps_agree(spoiled, cuts) == routes.every_step_agrees(spoiled, cuts)
}

// The box is cut on three sides, so only one step can give its pixel away.
test "the quick check notices one wrong step, wherever it is in a long row or a band" {
  measured = samples.picture(140, (x, y) => 20_000 * x + 9000 * y)
  (x, y, open_side) = (each(30, 70, 135), each(63, 64), each(0..4))
  corners = [(x, y), (x + 1, y), (x + 1, y + 1), (x, y + 1)].map(((x_at, y_at)) => Point {
    x: x_at,
    y: y_at,
  })

  var cuts = Cuts.new(measured.disc)
  for i in 1..4 {
    cuts.draw(corners[(open_side + i) % 4], corners[(open_side + i + 1) % 4])
  }

  var spoiled = Heights {
    measured,
    known: patches.largest(measured, residues.find(measured), cuts),
  }

  expect checking.do_all_steps_agree(spoiled, cuts)
  spoil(edit spoiled, x, y, each(some(1), some(65_536), none))
  expect not checking.do_all_steps_agree(spoiled, cuts)
  cuts.draw(corners[open_side], corners[(open_side + 1) % 4])
  expect checking.do_all_steps_agree(spoiled, cuts)
}

test "a residue that has no cut stops the run, and gives no heights" {
  measured = samples.whirls(12, [(6, 6, 1)])
  no_cuts = Cuts.new(measured.disc)
  sim.allow_panics(1)
  expect tasks.isolated(() => samples.unwrap(measured, no_cuts).known) fails tasks.StopReport { .. }
}

// The flood once lost its place after such a cut, and never entered the row.
test "a cut that's off the glass, at the end of a word, seals nothing off" {
  measured = samples.picture(200, (_, _) => 500)
  var cuts = Cuts.new(measured.disc)
  cuts.draw(Point { x: 31, y: 1 }, Point { x: 32, y: 1 })
  expect samples.unwrap(measured, cuts).at(100, 0) == 500
}
