// The flood fill. It spreads a whole run at a time.
//
// The steps along each row are added up from its first pixel, straight through any cuts. That's
// right within a run, but may be some whole turns out, so the flood only has to find each run's
// turns. It needs no pixels for that: two rows' sums stay the same number of turns apart until a
// residue, or the shore of a dead patch.
part proofs/flood

import masks
import ./angles { Angles, rise_to, step }
import ./cuts { Cuts, Word, word_width }
import ./disc { Point }
import ./residues { Residue, Residues }
import ./routes { are_joined, is_open }
import ./runs {
  are_firsts, count_bits, first_run, firsts_grow, is_start, low_bits, no_words, run_at,
  run_is_in_row, run_starts, starts_before, starts_grow, within, word_marks_starts,
}
import ./shores

// Each run has so many turns more than an earlier one of its patch. A count changes by at most one
// at each pixel of a route, so it fits. The first run of a patch is its root, and its own parent.
pub data Run { parent: u32, turns: i32 }

pub spec fn is_forest(runs: [Run]) -> Bool {
  every i, run in runs { run.parent < i or (run.parent == i and run.turns == 0) }
}

pub spec fn root(runs: [Run], i: Int) -> Int {
  decreases i
  claim if 0 <= i < runs.size { 0 <= result <= i and runs[result].parent >= result }

  if 0 <= i < runs.size and runs[i].parent < i { root(runs, runs[i].parent) } else { i }
}

pub spec fn root_at(runs: [Run], cuts: Cuts, pixel: Point) -> Int {
  root(runs, run_at(cuts, pixel.x, pixel.y))
}

// Two pixels have the same root exactly if there's a route between them that avoids the cuts.
pub spec fn are_patches(runs: [Run], cuts: Cuts) -> Bool {
  opaque

  every a: Point {
    every b: Point {
      if cuts.disc.has(a.x, a.y) and cuts.disc.has(b.x, b.y) {
        (root_at(runs, cuts, a) == root_at(runs, cuts, b)) == are_joined(cuts, a, b)
      }
    }
  }
}

pub inline fn link_runs(measured: Angles, found: Residues, cuts: Cuts, firsts: [Int]) -> List<Run> {
  require cuts.disc == measured.disc
  proved require are_firsts(firsts, cuts)
  claim result.size == first_run(cuts, cuts.disc.side) and is_forest(result)
  claim are_patches(result, cuts)

  side = measured.disc.side
  var runs = List.filled_by(firsts[side], index => Run { parent: u32(index), turns: 0 })
  proof starts_apart(runs, cuts)
  for y in 1..side {
    // Every open step above row y has been linked, and nothing else has.
    invariant has_reached(runs, cuts, 0, y)

    link_rows(edit runs, firsts, measured, found, cuts, y)
  }

  proof ends_in_patches(runs, cuts)
  runs
}

// Joins each run of row y to every run above that it can be entered from.
inline fn link_rows(
  edit runs: [Run],
  firsts: [Int],
  measured: Angles,
  found: Residues,
  cuts: Cuts,
  y: Int,
) {
  proved require cuts.disc == measured.disc, 0 < y < cuts.disc.side, are_firsts(firsts, cuts)
  proved require has_reached(runs, cuts, 0, y)
  claim has_reached(runs, cuts, 0, y + 1)

  shared = measured.shared_span(y)
  var upper_words = Words { rest: cuts.row(y - 1) }, lower_words = Words { rest: cuts.row(y) }
  var upper_run = firsts[y - 1], lower_run = firsts[y]
  var turns = turns_between(measured, shared.start, y)
  var ahead = Corners { rest: found.all[found.in_row(y).start..found.in_row(y).end] }
  shore = shores.in_row(measured, y)
  var shore_ahead = Corners { rest: shore }

  // A word in which neither row has a cut can be skipped, unless the rows first meet there, or a
  // cut has just ended.
  meeting = shared.start - shared.start % word_width
  var opening = meeting
  spec var done = 0
  prove every x in -1..past_any_row {
    can_enter(cuts, x, y) == (shared.start <= x < shared.end and not cuts.is_above(x, y))
  }

  loop {
    invariant 0 <= done < past_any_row
      and done % word_width == 0
      and has_reached(runs, cuts, done, y)
    invariant upper_words.are_from(cuts.row(y - 1), done)
      and lower_words.are_from(cuts.row(y), done)
    invariant upper_run == first_run(cuts, y - 1) + starts_before(cuts, done, y - 1)
    invariant lower_run == first_run(cuts, y) + starts_before(cuts, done, y)
    invariant opening
      == if done <= meeting {
        meeting
      } else if cuts.is_above(done - 1, y) {
        done
      } else {
        past_any_row
      }

    start = min(opening, min(upper_words.next_start(), lower_words.next_start()))
    proof no_words(cuts, y - 1, done, start)
    proof no_words(cuts, y, done, start)
    prove every x in done..start { not cuts.is_above(x, y) } by {
      prove cuts.word_at(x, y).top == 0
    }

    proof passes(runs, cuts, y, done, start)
    if start >= shared.end { return }

    upper = upper_words.take_word(start, proof_only(cuts), proof_only(y - 1))
    lower = lower_words.take_word(start, proof_only(cuts), proof_only(y))
    upper_starts = run_starts(upper, measured.span(y - 1))
    lower_starts = run_starts(lower, measured.span(y))
    proof word_marks_starts(cuts, start, y - 1)
    proof word_marks_starts(cuts, start, y)
    prove every k in 0..word_width { has_bit(lower.top, k) == cuts.is_above(start + k, y) } by {
      prove cuts.word_at(start + k, y) == lower
    }

    open = ~lower.top & within(start, shared)
    prove every k in 0..word_width { has_bit(open, k) == can_enter(cuts, start + k, y) }
    all = entries_in(open, upper_starts | lower_starts)
    prove every k in 0..word_width {
      if is_entry(cuts, start + k, y) { has_bit(all, k) }
    }

    var entries = u64(all)
    spec var from = 0
    while entries != 0 {
      invariant 0 <= from <= word_width and has_reached(runs, cuts, start + from, y)
      invariant every k in 0..64 { has_bit(entries, k) == (k >= from and has_bit(all, k)) }

      bit = masks.first_set_bit(entries)
      entries = masks.clear_first_set_bit(entries)
      turns += ahead.pass(start + bit) + shore_ahead.pass(start + bit)

      prove from <= bit < word_width and can_enter(cuts, start + bit, y)
      prove every x in start + from..start + bit { not is_entry(cuts, x, y) } by {
        prove not has_bit(all, x - start)
      }

      proof count_bits(cuts, y - 1, start, upper_starts, bit + 1)
      proof count_bits(cuts, y, start, lower_starts, bit + 1)
      upper_index = upper_run + count_through(upper_starts, bit)
      lower_index = lower_run + count_through(lower_starts, bit)
      proof can_link(runs, cuts, start + bit, y)
      spec before = runs
      link(edit runs, upper_index, lower_index, turns)
      proof enters(before, runs, cuts, start + bit, y)
      spec from = bit + 1
    }

    prove every x in start + from..start + word_width { not is_entry(cuts, x, y) }

    proof count_bits(cuts, y - 1, start, upper_starts, word_width)
    proof count_bits(cuts, y, start, lower_starts, word_width)
    upper_run += upper_starts.count_ones()
    lower_run += lower_starts.count_ones()

    if start >= meeting {
      opening = if lower.top >> (word_width - 1) == 1 { start + word_width } else { past_any_row }
    }

    spec done = start + word_width
  }
}

// What's left of a row's residues, or of its shores.
type Corners { rest: [Residue] }

// Drops the corners as far as column x, and returns their total charge.
inline fn Corners.pass(edit self, x: Int) -> Int {
  var total = 0
  while @rest.size > 0 and @rest[0].x <= x {
    total += @rest[0].charge
    @rest = @rest[1..]
  }

  total
}

// The open columns where a run starts in either row, or that follow one that isn't open.
inline fn entries_in(open: u32, starts: u32) -> u32 {
  claim every k in 0..word_width {
    has_bit(result, k) == (has_bit(open, k) and (has_bit(starts, k) or not has_bit(open, k - 1)))
  }

  open & (starts | ~(open <<% 1))
}

// How many bits are set, up to and including this one.
inline fn count_through(bits: u32, bit: Int) -> Int {
  proved require 0 <= bit < word_width
  claim result == low_bits(bits, bit + 1).count_ones()

  (bits & ((u64(2) <<% bit) - 1)).count_ones()
}

const past_any_row = 2 * disc.max_side

// What's left of a row's cuts.
type Words { rest: [Word] }

inline fn Words.next_start(self) -> Int {
  if @rest.size > 0 { @rest[0].start } else { past_any_row }
}

// The word at a column, which can't be past the next one that has cuts.
inline fn Words.take_word(edit self, start: Int, cuts: ProofOnly<Cuts>, y: ProofOnly<Int>) -> Word {
  proved require 0 <= y < cuts.disc.side, 0 <= start < past_any_row, start % word_width == 0
  proved require @are_from(cuts.row(y), start)
  claim result == cuts.word_at(start, y) and @are_from(cuts.row(y), start + word_width)

  if @next_start() != start { return Word { start: u16(start), left: 0, top: 0 } }
  word = @rest[0]
  @rest = @rest[1..]
  word
}

// The whole turns that a row's sum has reached at column x.
pub fn turns_before(measured: Angles, x: Int, y: Int) -> i32 {
  i32((measured.row(y)[0] + rise_to(measured.row(y), x - measured.span(y).start)) >> 16)
}

// The turns that row y needs more than the row above, to be a step from it at column x.
fn turns_between(measured: Angles, x: Int, y: Int) -> Int {
  (above, below) = (measured.at(x, y - 1), measured.at(x, y))
  wraps = (above + step(above, below)) >> 16
  turns_before(measured, x, y - 1) + wraps - turns_before(measured, x, y)
}

// Records that `lower` has this many turns more than `upper`, unless they're already in one patch.
inline fn link(edit runs: [Run], upper: Int, lower: Int, turns: Int) {
  proved require is_forest(runs), 0 <= upper < runs.size, 0 <= lower < runs.size
  claim is_forest(runs) and is_merged(old runs, runs, upper, lower)

  (upper_root, upper_turns) = root_of(edit runs, upper)
  (lower_root, lower_turns) = root_of(edit runs, lower)
  apart = upper_turns + turns - lower_turns
  spec before = runs
  if upper_root < lower_root {
    runs[lower_root] = Run { parent: u32(upper_root), turns: i32(apart) }
    proof repoints(before, runs, lower_root)
  } else if lower_root < upper_root {
    runs[upper_root] = Run { parent: u32(lower_root), turns: i32(-apart) }
    proof repoints(before, runs, upper_root)
  }
}

// A patch's first run, and how many turns this one has more than that. It shortens the way there.
inline fn root_of(edit runs: [Run], index: Int) -> (Int, Int) {
  proved require is_forest(runs), 0 <= index < runs.size
  claim is_forest(runs) and result.0 == root(old runs, index)
  claim every i in 0..runs.size { root(runs, i) == root(old runs, i) }

  var at = index, turns = 0
  while runs[at].parent != at {
    invariant is_forest(runs) and 0 <= at <= index and root(runs, at) == root(old runs, index)
    invariant every i in 0..runs.size { root(runs, i) == root(old runs, i) }

    spec before = runs
    parent = runs[runs[at].parent]
    runs[at] = Run { parent: parent.parent, turns: runs[at].turns + parent.turns }
    proof repoints(before, runs, at)
    turns += runs[at].turns
    at = parent.parent
  }

  (at, turns)
}
