// The check that each run makes of its heights. It asks what `routes.every_step_agrees` does, but a
// row at a time and on all cores. It goes by the pixels, and so doesn't rely on the residues.
import masks
import parallel
import ./angles { Angle, add_up, step }
import ./cuts { Cuts }
import ./disc { Span }
import ./heights { Heights }
import ./patches { Stretch }

const band_height = 64

pub fn do_all_steps_agree(unwrapped: Heights, cuts: Cuts) -> Bool {
  side = unwrapped.disc().side
  bands = parallel.filled_by(side.ceil_div(band_height), band => {
    does_band_agree(unwrapped, cuts, band * band_height, min((band + 1) * band_height, side))
  })

  bands.all(agrees => agrees)
}

fn does_band_agree(unwrapped: Heights, cuts: Cuts, top: Int, bottom: Int) -> Bool {
  measured = unwrapped.measured
  side = measured.disc.side
  var upper = List.filled(side, i32(0)), lower = List.filled(side, i32(0))
  for y in max(top - 1, 0)..bottom {
    swap(edit upper, edit lower)
    glass = measured.span(y)
    add_up(measured.row(y), edit lower[glass.start..glass.end])
    if y < top { continue }
    if not are_sums_right(measured.row(y), lower[glass.start..glass.end]) { return false }
    if not are_ends_cut(unwrapped.known.row(y), glass, cuts, y) { return false }
    if y > 0 and not do_rows_agree(unwrapped, cuts, y, edit upper, lower) { return false }
  }

  true
}

// Whether every step along a row agrees with its sums, as it has to within a stretch.
simd fn are_sums_right(row: [Angle], rises: [i32]) -> Bool {
  require rises.size == row.size, row.size > 0

  var wrong = [rises[0]; 16], at = 1
  while at + 16 <= row.size {
    for k in 0..16 { wrong[k] |= misstep(row, rises, at + k) }
    at += 16
  }

  var any_wrong = i32(0)
  for k in 0..16 { any_wrong |= wrong[k] }
  for i in at..row.size { any_wrong |= misstep(row, rises, i) }
  any_wrong == 0
}

inline fn misstep(row: [Angle], rises: [i32], i: Int) -> i32 {
  (rises[i] -% rises[i - 1]) ^ i32(step(row[i - 1], row[i]))
}

// Whether each of a row's stretches has a cut or the rim at each end.
fn are_ends_cut(stretches: [Stretch], glass: Span, cuts: Cuts, y: Int) -> Bool {
  var done = glass.start
  for stretch in stretches {
    if stretch.start > done and not cuts.is_left_of(stretch.start, y) { return false }
    if stretch.end < glass.end and not cuts.is_left_of(stretch.end, y) { return false }
    done = stretch.end
  }

  true
}

// Whether each step down into row y is cut, or is between unknown pixels, or agrees with the
// heights. It's given both rows' sums by column, and uses up the upper row's.
simd fn do_rows_agree(
  unwrapped: Heights,
  cuts: Cuts,
  y: Int,
  edit upper: [i32],
  lower: [i32],
) -> Bool {
  measured = unwrapped.measured
  shared = measured.shared_span(y)
  find_gaps(
    measured.part_of_row(y - 1, shared),
    measured.part_of_row(y, shared),
    edit upper[shared.start..shared.end],
    lower[shared.start..shared.end],
  )

  var above = unwrapped.known.row(y - 1), below = unwrapped.known.row(y), x = shared.start
  while x < shared.end {
    while above.size > 0 and above[0].end <= x { above = above[1..] }
    while below.size > 0 and below[0].end <= x { below = below[1..] }
    (is_known_above, end_above) = part_at(above, x, shared.end)
    (is_known_below, end_below) = part_at(below, x, shared.end)
    end = min(end_above, end_below)
    if not is_known_above and not is_known_below {
      x = end
      continue
    }

    if is_known_above and is_known_below {
      // No gap is too large for an i32, so lifts that are further apart than that agree nowhere.
      if i32.of(unwrapped.lift(below[0], y) - unwrapped.lift(above[0], y - 1)) is some(needed) {
        x += count_equal(upper[x..end], needed)
        if x == end { continue }
      }
    }

    if not cuts.is_above(x, y) { return false }
    x += 1
  }

  true
}

// Replaces each upper sum with how much more lift the lower row needs than the upper one, there. A
// row has under 2^15 steps of at most 2^15, so that fits.
inline fn find_gaps(above: [Angle], below: [Angle], edit upper: [i32], lower: [i32]) {
  require below.size == above.size, upper.size == above.size, lower.size == above.size

  for i in 0..above.size {
    upper[i] = upper[i] +% i32(step(above[i], below[i])) -% lower[i]
  }
}

// Whether column x is in the first of the stretches, and where that stops being so.
inline fn part_at(stretches: [Stretch], x: Int, limit: Int) -> (Bool, Int) {
  next = stretches.first() else return (false, limit)
  if next.start <= x { (true, min(next.end, limit)) } else { (false, min(next.start, limit)) }
}

// How many items at the start are equal to `value`.
inline fn count_equal(items: [i32], value: i32) -> Int {
  var at = 0
  while at + 64 <= items.size {
    differing = masks.bitmask_x64(k => items[at + k] != value)
    if differing != 0 { return at + masks.first_set_bit(differing) }
    at += 64
  }

  at + (items[at..].find_where(item => item != value) else items.size - at)
}
