// The check that each run makes of its heights. It only passes if `routes.every_step_agrees` would,
// but it goes a row at a time and on all cores. It doesn't rely on the residues.
import masks
import parallel
import ./angles { Angle, Angles, add_up, rise_at, step }
import ./cuts { Cuts }
import ./heights { Heights }
import ./patches { Stretch, turns_at }
import ./routes { agrees_leftward, agrees_upward }

const band_height = 64

pub fn do_all_steps_agree(unwrapped: Heights, cuts: Cuts) -> Bool {
  require cuts.disc == unwrapped.disc()
  claim if result { routes.every_step_agrees(unwrapped, cuts) }

  side = unwrapped.disc().side
  bands = parallel.filled_by(side.ceil_div(band_height), band => {
    does_band_agree(unwrapped, cuts, band * band_height, min((band + 1) * band_height, side))
  })

  prove every y in 0..side {
    if bands[y / band_height] { row_agrees(unwrapped, cuts, y) }
  }

  bands.all(agrees => agrees)
}

spec fn row_agrees(unwrapped: Heights, cuts: Cuts, y: Int) -> Bool {
  require 0 <= y < unwrapped.disc().side

  glass = unwrapped.measured.span(y)
  every x in glass.start..glass.end {
    agrees_leftward(unwrapped, cuts, x, y) and agrees_upward(unwrapped, cuts, x, y)
  }
}

// Whether a list has the sums of row y, by column.
spec fn has_sums(sums: [i32], measured: Angles, y: Int) -> Bool {
  require 0 <= y < measured.disc.side

  glass = measured.span(y)
  sums.size == measured.disc.side
    and every x in glass.start..glass.end { sums[x] == rise_at(measured.row(y), x - glass.start) }
}

fn does_band_agree(unwrapped: Heights, cuts: Cuts, top: Int, bottom: Int) -> Bool {
  require cuts.disc == unwrapped.disc(), 0 <= top, bottom <= cuts.disc.side
  claim if result {
    every y in top..bottom { row_agrees(unwrapped, cuts, y) }
  }

  measured = unwrapped.measured
  side = measured.disc.side
  var upper = List.filled(side, i32(0)), lower = List.filled(side, i32(0))
  for y in max(top - 1, 0)..bottom {
    invariant if y > max(top - 1, 0) { has_sums(lower, measured, y - 1) }
    invariant every done in top..y { row_agrees(unwrapped, cuts, done) }

    swap(edit upper, edit lower)
    glass = measured.span(y)
    add_up(measured.row(y), edit lower[glass.start..glass.end])
    if y < top { continue }
    if not are_ends_cut(unwrapped, cuts, y) { return false }
    if y > 0 and not do_rows_agree(unwrapped, cuts, y, edit upper, lower) { return false }
  }

  true
}

// Whether each of a row's stretches has a cut or the rim at each end. That's enough for the steps
// along the row, since the heights within a stretch are just those steps added up.
fn are_ends_cut(unwrapped: Heights, cuts: Cuts, y: Int) -> Bool {
  require cuts.disc == unwrapped.disc(), 0 <= y < cuts.disc.side
  spec span = unwrapped.measured.span(y)
  claim if result {
    every x in span.start..span.end { agrees_leftward(unwrapped, cuts, x, y) }
  }

  (stretches, glass) = (unwrapped.known.row(y), unwrapped.measured.span(y))
  var done = glass.start
  for at, stretch in stretches {
    invariant done == if at == 0 { glass.start } else { stretches[at - 1].end }
    invariant every earlier in stretches[..at] {
      (earlier.start == glass.start or cuts.is_left_of(earlier.start, y))
        and (earlier.end == glass.end or cuts.is_left_of(earlier.end, y))
    }

    if stretch.start > done and not cuts.is_left_of(stretch.start, y) { return false }
    if stretch.end < glass.end and not cuts.is_left_of(stretch.end, y) { return false }
    done = stretch.end
  }

  prove every x in glass.start + 1..glass.end {
    cuts.is_left_of(x, y) or turns_at(stretches, x - 1) == turns_at(stretches, x)
  }

  true
}

// Whether each step down into row y is cut, or is between unknown pixels, or agrees with the
// heights. It's given both rows' sums by column, and uses up the upper row's.
simd fn do_rows_agree(
  unwrapped: Heights,
  cuts: Cuts,
  y: Int,
  edit upper: [i32],
  lower: [i32],
) -> Bool {
  require cuts.disc == unwrapped.disc(), 0 < y < cuts.disc.side
  proved require has_sums(upper, unwrapped.measured, y - 1), has_sums(lower, unwrapped.measured, y)
  spec span = unwrapped.measured.span(y)
  claim if result {
    every x in span.start..span.end { agrees_upward(unwrapped, cuts, x, y) }
  }

  measured = unwrapped.measured
  shared = measured.shared_span(y)
  find_gaps(
    measured.part_of_row(y - 1, shared),
    measured.part_of_row(y, shared),
    edit upper[shared.start..shared.end],
    lower[shared.start..shared.end],
  )

  var above = unwrapped.known.row(y - 1), below = unwrapped.known.row(y), x = shared.start
  while x < shared.end {
    invariant is_rest_of(above, unwrapped.known.row(y - 1), x)
    invariant is_rest_of(below, unwrapped.known.row(y), x)
    invariant every column in shared.start..x { agrees_upward(unwrapped, cuts, column, y) }

    above = from_column(above, x)
    below = from_column(below, x)
    (is_known_above, end_above) = part_at(above, x, shared.end)
    (is_known_below, end_below) = part_at(below, x, shared.end)
    end = min(end_above, end_below)
    prove every column in x..end {
      turns_at(unwrapped.known.row(y - 1), column)
          == (if is_known_above { some(above[0].turns) } else { none })
        and turns_at(unwrapped.known.row(y), column)
          == (if is_known_below { some(below[0].turns) } else { none })
    }

    if not is_known_above and not is_known_below {
      x = end
      continue
    }

    if is_known_above and is_known_below {
      // No gap is too large for an i32, so lifts that are further apart than that agree nowhere.
      if i32.of(unwrapped.lift(below[0], y) - unwrapped.lift(above[0], y - 1)) is some(needed) {
        prove every column in x..end {
          if upper[column] == needed { agrees_upward(unwrapped, cuts, column, y) }
        }

        x += count_equal(upper[x..end], needed)
        if x == end { continue }
      }
    }

    if not cuts.is_above(x, y) { return false }
    x += 1
  }

  true
}

// Replaces each upper sum with how much more lift the lower row needs than the upper one, there. A
// row has under 2^15 steps of at most 2^15, so that fits.
inline fn find_gaps(above: [Angle], below: [Angle], edit upper: [i32], lower: [i32]) {
  require below.size == above.size, upper.size == above.size, lower.size == above.size
  claim every i in 0..above.size {
    upper[i] == i32.wrap((old upper)[i] + step(above[i], below[i]) - lower[i])
  }

  for i in 0..above.size {
    upper[i] = upper[i] +% i32(step(above[i], below[i])) -% lower[i]
  }
}

// Whether `rest` is all of a row's stretches, but for some that end by column x.
spec fn is_rest_of(rest: [Stretch], all: [Stretch], x: Int) -> Bool {
  rest.size <= all.size
    and rest == all[all.size - rest.size..]
    and every i in 0..all.size - rest.size { all[i].end <= x }
}

// Leaves out the stretches that end by column x.
inline fn from_column(stretches: [Stretch], x: Int) -> [Stretch] {
  claim is_rest_of(result, stretches, x) and (result.size == 0 or result[0].end > x)

  var rest = stretches
  while rest.size > 0 and rest[0].end <= x { rest = rest[1..] }
  rest
}

// Whether column x is in the first of the stretches, and where that stops being so.
inline fn part_at(stretches: [Stretch], x: Int, limit: Int) -> (Bool, Int) {
  next = stretches.first() else return (false, limit)
  if next.start <= x { (true, min(next.end, limit)) } else { (false, min(next.start, limit)) }
}

// How many items at the start are equal to `value`.
inline fn count_equal(items: [i32], value: i32) -> Int {
  claim 0 <= result <= items.size and every i in 0..result { items[i] == value }

  var at = 0
  while at + 64 <= items.size {
    differing = masks.bitmask_x64(k => items[at + k] != value)
    if differing != 0 { return at + masks.first_set_bit(differing) }
    at += 64
  }

  at + (items[at..].find_where(item => item != value) else items.size - at)
}
