// The flood fill. It spreads a whole run at a time.
//
// The steps along each row are added up from its first pixel, straight through any cuts. That's
// right within a run, but may be some whole turns out, so the flood only has to find each run's
// turns. It needs no pixels for that: two rows' sums stay the same number of turns apart until a
// residue.
import masks
import ./angles { Angles, rise_to, step }
import ./cuts { Cuts, Word, word_width }
import ./disc { Span }
import ./residues { Residues }
import ./runs { find_bounds, first_runs, run_starts, within }

// Known glass in one row, and the turns to add to that row's sums there.
pub data Stretch { start: u16, end: u16, turns: i32 }

// Row y has the stretches from `row_starts[y]` up to `row_starts[y + 1]`, in order.
pub data Patch { stretches: List<Stretch>, row_starts: List<Int> }

pub inline fn Patch.row(self, y: Int) -> [Stretch] {
  @stretches[@row_starts[y]..@row_starts[y + 1]]
}

// Whether there's a list of stretches for each row, which gives no pixel two heights, and gives
// none to a pixel that's off the glass.
pub spec fn Patch.is_laid_out(self, measured: Angles) -> Bool {
  @row_starts.size == measured.disc.side + 1 and every y in 0..measured.disc.side {
    0 <= @row_starts[y] <= @row_starts[y + 1] <= @stretches.size
      and are_in_order(@row(y), measured.span(y))
  }
}

pub spec fn are_in_order(stretches: [Stretch], glass: Span) -> Bool {
  every j in 0..stretches.size {
    glass.start <= stretches[j].start < stretches[j].end <= glass.end
      and every i in 0..j { stretches[i].end <= stretches[j].start }
  }
}

// The turns at column x, or none if no stretch has it.
pub spec fn turns_at(stretches: [Stretch], x: Int) -> i32? {
  claim if result is some(turns) {
    any stretch in stretches { stretch.start <= x < stretch.end and stretch.turns == turns }
  } else {
    every stretch in stretches { not (stretch.start <= x < stretch.end) }
  }

  stretches.first_where(stretch => stretch.start <= x < stretch.end)?.turns
}

pub fn Patch.fits(self, measured: Angles) -> Bool {
  claim result == @is_laid_out(measured)

  if @row_starts.size != measured.disc.side + 1 { return false }
  for y in 0..measured.disc.side {
    if not (0 <= @row_starts[y] <= @row_starts[y + 1] <= @stretches.size) { return false }
    if not fit_in(@row(y), measured.span(y)) { return false }
  }

  true
}

fn fit_in(stretches: [Stretch], glass: Span) -> Bool {
  claim result == are_in_order(stretches, glass)

  var done = glass.start
  for at, stretch in stretches {
    invariant done == if at == 0 { glass.start } else { stretches[at - 1].end }
    invariant are_in_order(stretches[..at], glass)

    if not (done <= stretch.start < stretch.end <= glass.end) { return false }
    done = stretch.end
  }

  true
}

// Of two patches that are equally large, it's the first in reading order. Its first pixel is in
// turn 0.
pub simd fn largest(measured: Angles, found: Residues, cuts: Cuts) -> Patch {
  side = measured.disc.side
  firsts = first_runs(measured, cuts)
  var runs = List.filled_by(firsts[side], index => Run { parent: u32(index), turns: 0 })
  for y in 1..side { link_rows(edit runs, firsts, measured, found, cuts, y) }

  // Each run is pointed straight at its patch's first run, whose own turns give way to the area.
  var best = 0, best_area = 0, bounds = List<u16>()
  for y in 0..side {
    find_bounds(measured, cuts, y, edit bounds)
    for i in 0..bounds.size - 1 {
      (index, start, end) = (firsts[y] + i, Int(bounds[i]), Int(bounds[i + 1]))
      Run { parent, turns } = runs[index]
      root = Int(runs[parent].parent)
      if root != parent {
        runs[index] = Run { parent: u32(root), turns: turns + runs[parent].turns }
      }

      area = Int(runs[root].turns) + end - start
      runs[root].turns = i32(area)
      if area > best_area or (area == best_area and root < best) {
        (best, best_area) = (root, area)
      }
    }
  }

  runs[best].turns = 0
  var offset = i32(0)
  var stretches = List<Stretch>(), row_starts: List<Int> = [0]
  for y in 0..side {
    find_bounds(measured, cuts, y, edit bounds)
    for i in 0..bounds.size - 1 {
      (index, start, end) = (firsts[y] + i, Int(bounds[i]), Int(bounds[i + 1]))
      if runs[index].parent != best { continue }
      if index == best { offset = turns_before(measured, start, y) }
      turns = runs[index].turns - offset
      last = stretches.size - 1
      if last >= row_starts[y] and stretches[last].end == start and stretches[last].turns == turns {
        stretches[last].end = u16(end)
      } else {
        stretches.push(Stretch { start: u16(start), end: u16(end), turns })
      }
    }

    row_starts.push(stretches.size)
  }

  Patch { stretches, row_starts }
}

// The runs are numbered in reading order, and each has so many turns more than an earlier one of
// its patch. A count changes by at most one at each pixel of a route, so it fits. The first run of
// a patch is its own parent.
data Run { parent: u32, turns: i32 }

// Joins each run of row y to every run above that it can be entered from.
inline fn link_rows(
  edit runs: [Run],
  firsts: [Int],
  measured: Angles,
  found: Residues,
  cuts: Cuts,
  y: Int,
) {
  shared = measured.shared_span(y)
  var upper_words = Words { rest: cuts.row(y - 1) }, lower_words = Words { rest: cuts.row(y) }
  var upper_run = firsts[y - 1], lower_run = firsts[y]
  var turns = turns_between(measured, shared.start, y)
  var ahead = found.all[found.in_row(y).start..found.in_row(y).end]

  // A word in which neither row has a cut can be skipped, unless the rows first meet there, or a
  // cut has just ended.
  var opening = shared.start - shared.start % word_width
  loop {
    start = min(opening, min(upper_words.next_start(), lower_words.next_start()))
    if start >= shared.end { return }
    upper_starts = run_starts(upper_words.take_word(start), measured.span(y - 1))
    lower = lower_words.take_word(start)
    lower_starts = run_starts(lower, measured.span(y))
    open = ~lower.top & within(start, shared)
    var entries = u64(open & (upper_starts | lower_starts | ~(open <<% 1)))
    while entries != 0 {
      bit = masks.first_set_bit(entries)
      entries = masks.clear_first_set_bit(entries)
      while ahead.size > 0 and ahead[0].x <= start + bit {
        turns += ahead[0].charge
        ahead = ahead[1..]
      }

      passed = (u64(2) <<% bit) - 1
      upper_index = upper_run + (upper_starts & passed).count_ones()
      link(edit runs, upper_index, lower_run + (lower_starts & passed).count_ones(), turns)
    }

    upper_run += upper_starts.count_ones()
    lower_run += lower_starts.count_ones()
    if opening == start { opening = past_any_row }

    if lower.top >> (word_width - 1) == 1 { opening = min(opening, start + word_width) }
  }
}

const past_any_row = 2 * disc.max_side

// What's left of a row's cuts.
type Words { rest: [Word] }

inline fn Words.next_start(self) -> Int {
  if @rest.size > 0 { @rest[0].start } else { past_any_row }
}

// The word at a column, which can't be past the next one that has cuts.
inline fn Words.take_word(edit self, start: Int) -> Word {
  if @next_start() != start { return Word { start: u16(start), left: 0, top: 0 } }
  word = @rest[0]
  @rest = @rest[1..]
  word
}

// The whole turns that a row's sum has reached at column x.
fn turns_before(measured: Angles, x: Int, y: Int) -> i32 {
  i32((measured.row(y)[0] + rise_to(measured.row(y), x - measured.span(y).start)) >> 16)
}

// The turns that row y needs more than the row above, to be a step from it at column x.
fn turns_between(measured: Angles, x: Int, y: Int) -> Int {
  (above, below) = (measured.at(x, y - 1), measured.at(x, y))
  wraps = (above + step(above, below)) >> 16
  turns_before(measured, x, y - 1) + wraps - turns_before(measured, x, y)
}

// Records that `lower` has this many turns more than `upper`, unless they're already in one patch.
inline fn link(edit runs: [Run], upper: Int, lower: Int, turns: Int) {
  (upper_root, upper_turns) = root_of(edit runs, upper)
  (lower_root, lower_turns) = root_of(edit runs, lower)
  apart = upper_turns + turns - lower_turns
  if upper_root < lower_root {
    runs[lower_root] = Run { parent: u32(upper_root), turns: i32(apart) }
  } else if lower_root < upper_root {
    runs[upper_root] = Run { parent: u32(lower_root), turns: i32(-apart) }
  }
}

// A patch's first run, and how many turns this one has more than that. It shortens the way there.
inline fn root_of(edit runs: [Run], index: Int) -> (Int, Int) {
  var at = index, turns = 0
  while runs[at].parent != at {
    parent = runs[runs[at].parent]
    runs[at] = Run { parent: parent.parent, turns: runs[at].turns + parent.turns }
    turns += runs[at].turns
    at = parent.parent
  }

  (at, turns)
}
