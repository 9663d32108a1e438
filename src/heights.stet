// Unwraps the angles into heights, by a flood fill that never crosses a cut.
import ./angles { Angle, Angles, step, turn }
import ./cuts { Cuts }
import ./disc { Disc }
import ./routes

// These stand in for a count of turns. A real count changes by at most one at each pixel of a
// route, so it can't get this low.
const unreached = i32.min_value()
const sealed = unreached + 1

// A height is kept as its measured angle and a count of whole turns, so it can't drift from what
// was measured, and the longest route can't overflow it.
pub type Heights { pub readonly measured: Angles, turns: List<i32> }
  where turns.size == measured.disc.side * measured.disc.side

pub inline fn Heights.disc(self) -> Disc { @measured.disc }

// The height at a pixel, or none if it's sealed off or isn't on the glass.
pub inline fn Heights.at(self, x: Int, y: Int) -> Int? {
  tested claim if result is some(height) { u16.wrap(height) == @measured.at(x, y) }

  turns = @turns[y * @measured.disc.side + x]
  if turns > sealed { height_of(turns, @measured.at(x, y)) } else { none }
}

inline fn height_of(turns: i32, angle: Angle) -> Int { Int(turns) * turn + angle }

inline fn turns_in(height: Int) -> i32 { i32(height >> 16) }

// Only the largest patch gets heights, since nothing says how high the others are beside it. Its
// first pixel, in reading order, is in turn 0.
pub fn unwrap(take measured: Angles, cuts: Cuts) -> Heights {
  require cuts.disc == measured.disc
  claim result.measured == old measured
  tested claim routes.every_step_agrees(result, cuts)

  side = measured.disc.side
  var turns = List.filled(side * side, unreached)
  var largest = Patch {}, patch = Patch {}
  for y in 0..side {
    glass = measured.disc.row(y)
    for x in glass.start..glass.end {
      if turns[y * side + x] != unreached { continue }
      patch.flood(edit turns, measured, cuts, x, y)
      if patch.area > largest.area { swap(edit patch, edit largest) }
      for run in patch.runs { turns[run.y * side..][run.start..run.end].fill(sealed) }
    }
  }

  unwrapped = Heights { measured, turns }
  if not routes.every_step_agrees(unwrapped, cuts) {
    panic("two routes that avoid the cuts disagree")
  }

  unwrapped
}

// Part of a row that has a cut or the rim at each end, and no cut inside it.
data Run { y: u16, start: u16, end: u16 }

// All the glass that can be reached from one pixel.
type Patch { runs: List<Run> = [], area: Int = 0 }

// Replaces this patch with the one round a pixel, and gives each of its pixels a count of turns. It
// goes a whole run at a time, and the list of runs doubles as the queue.
fn Patch.flood(edit self, edit turns: [i32], measured: Angles, cuts: Cuts, x: Int, y: Int) {
  side = measured.disc.side
  @runs.clear()
  @runs.push(fill_run(edit turns, measured, cuts, x, y, measured.at(x, y)))
  @area = 0
  var done = 0
  while done < @runs.size {
    run = @runs[done]
    done += 1
    @area += run.end - run.start
    if run.y > 0 {
      spread(edit @runs, edit turns, measured, cuts, run, run.y - 1)
    }

    if run.y < side - 1 {
      spread(edit @runs, edit turns, measured, cuts, run, run.y + 1)
    }
  }
}

// Fills each new run that can be entered from this one, in the row just above or below it.
fn spread(
  edit runs: List<Run>,
  edit turns: [i32],
  measured: Angles,
  cuts: Cuts,
  from: Run,
  y: Int,
) {
  side = measured.disc.side
  upper = min(y, from.y)
  glass = measured.disc.row(y)
  end = min(glass.end, from.end)
  var x = max(glass.start, from.start)
  while x < end {
    if turns[y * side + x] != unreached or cuts.is_above(x, upper + 1) {
      x += 1
      continue
    }

    here = height_of(turns[from.y * side + x], measured.at(x, from.y))
    down = step(measured.at(x, upper), measured.at(x, upper + 1))
    height = if y > from.y { here + down } else { here - down }
    run = fill_run(edit turns, measured, cuts, x, y, height)
    runs.push(run)
    x = run.end
  }
}

// Gives a pixel its height, and adds up the steps to each side of it as far as a cut or the rim.
fn fill_run(edit turns: [i32], measured: Angles, cuts: Cuts, x: Int, y: Int, height: Int) -> Run {
  side = measured.disc.side
  glass = measured.disc.row(y)
  row = measured.row(y)
  edit row_turns = turns[y * side..(y + 1) * side]
  row_turns[x] = turns_in(height)

  var start = x, left = height
  while start > glass.start and not cuts.is_left_of(start, y) {
    left -= step(row[start - 1 - glass.start], row[start - glass.start])
    start -= 1
    row_turns[start] = turns_in(left)
  }

  var end = x + 1, right = height
  while end < glass.end and not cuts.is_left_of(end, y) {
    right += step(row[end - 1 - glass.start], row[end - glass.start])
    row_turns[end] = turns_in(right)
    end += 1
  }

  Run { y: u16(y), start: u16(start), end: u16(end) }
}
