// Splits each row into runs. A run has a cut or the rim at each end, and no cut inside it. They're
// numbered in reading order.
part proofs/runs

import masks
import ./angles { Angles }
import ./cuts { Cuts, Word, word_width }
import ./disc { Span }

// Whether a run starts at this pixel, other than a row's first.
pub spec fn is_start(cuts: Cuts, x: Int, y: Int) -> Bool {
  opaque

  0 <= y < cuts.disc.side
    and cuts.disc.row(y).start < x < cuts.disc.row(y).end
    and cuts.is_left_of(x, y)
}

pub spec fn starts_before(cuts: Cuts, x: Int, y: Int) -> Int {
  decreases x
  claim result >= 0

  if x <= 0 {
    0
  } else {
    starts_before(cuts, x - 1, y) + Int(is_start(cuts, x - 1, y))
  }
}

pub spec fn first_run(cuts: Cuts, y: Int) -> Int {
  decreases y
  claim result >= 0

  if y <= 0 {
    0
  } else {
    first_run(cuts, y - 1) + 1 + starts_before(cuts, cuts.disc.side, y - 1)
  }
}

pub spec fn run_at(cuts: Cuts, x: Int, y: Int) -> Int {
  first_run(cuts, y) + starts_before(cuts, x + 1, y)
}

// The number of each row's first run, and then how many there are in all.
pub inline fn first_runs(measured: Angles, cuts: Cuts) -> List<Int> {
  require cuts.disc == measured.disc
  claim are_firsts(result, cuts)

  var firsts: List<Int> = [0]
  for y in 0..measured.disc.side {
    firsts.push(firsts[y] + 1 + count_starts(cuts, y, measured.span(y)))
  }

  firsts
}

pub spec fn are_firsts(firsts: [Int], cuts: Cuts) -> Bool {
  firsts.size == cuts.disc.side + 1 and every y, first in firsts { first == first_run(cuts, y) }
}

inline fn count_starts(cuts: Cuts, y: Int, glass: Span) -> Int {
  proved require 0 <= y < cuts.disc.side, glass == cuts.disc.row(y)
  claim result == starts_before(cuts, cuts.disc.side, y)

  var count = 0
  spec var done = 0
  for at, word in cuts.row(y) {
    invariant count == starts_before(cuts, done, y)

    proof next_word(cuts, y, at, done)
    proof count_bits(cuts, y, word.start, run_starts(word, glass), word_width)
    count += run_starts(word, glass).count_ones()
    spec done = word.start + word_width
  }

  proof last_word(cuts, y, done)
  count
}

// Lists where each of a row's runs starts, and then where the last one ends.
pub inline fn find_bounds(measured: Angles, cuts: Cuts, y: Int, edit bounds: List<u16>) {
  require cuts.disc == measured.disc, 0 <= y < cuts.disc.side
  claim are_bounds(bounds, cuts, y)

  glass = measured.span(y)
  bounds.clear()
  bounds.push(u16(glass.start))
  spec var done = 0
  for at, word in cuts.row(y) {
    invariant done == if at == 0 { 0 } else { cuts.row(y)[at - 1].start + word_width }
    invariant has_starts(bounds, cuts, y, done)

    proof next_word(cuts, y, at, done)
    spec all = run_starts(word, glass)
    var starts = u64(run_starts(word, glass))
    spec var from = 0
    while starts != 0 {
      invariant 0 <= from <= word_width and has_starts(bounds, cuts, y, word.start + from)
      invariant every k in 0..64 { has_bit(starts, k) == (k >= from and has_bit(all, k)) }

      bit = masks.first_set_bit(starts)
      starts = masks.clear_first_set_bit(starts)
      prove from <= bit < word_width and is_start(cuts, word.start + bit, y)
      proof no_starts(cuts, y, word.start + from, word.start + bit)
      bounds.push(u16(word.start + bit))
      spec from = bit + 1
    }

    proof no_starts(cuts, y, word.start + from, word.start + word_width)
    spec done = word.start + word_width
  }

  proof last_word(cuts, y, done)
  proof all_starts(bounds, cuts, y)
  bounds.push(u16(glass.end))
}

pub spec fn are_bounds(bounds: [u16], cuts: Cuts, y: Int) -> Bool {
  require 0 <= y < cuts.disc.side

  bounds.size == first_run(cuts, y + 1) - first_run(cuts, y) + 1
    and bounds.size >= 2
    and bounds[0] == cuts.disc.row(y).start
    and bounds[bounds.size - 1] == cuts.disc.row(y).end
    and every i in 0..bounds.size - 1 { is_run(cuts, y, i, bounds[i], bounds[i + 1]) }
}

// Whether these pixels are all in one run, which has i others before it in its row.
pub spec fn is_run(cuts: Cuts, y: Int, i: Int, start: Int, end: Int) -> Bool {
  require 0 <= y < cuts.disc.side

  cuts.disc.row(y).start <= start < end <= cuts.disc.row(y).end
    and every x in start..end { run_at(cuts, x, y) == first_run(cuts, y) + i }
}

// A bit for each of the word's pixels that's in a span.
pub inline fn within(word_start: Int, columns: Span) -> u32 {
  claim every k in 0..word_width {
    has_bit(result, k) == (columns.start <= word_start + k < columns.end)
  }

  below_start = (u64(1) << (columns.start - word_start).clamp(0, word_width)) - 1
  below_end = (u64(1) << (columns.end - word_start).clamp(0, word_width)) - 1
  u32.wrap(below_end & ~below_start)
}

// Where the runs start, apart from a row's first.
pub inline fn run_starts(word: Word, glass: Span) -> u32 {
  claim every k in 0..word_width {
    has_bit(result, k) == (has_bit(word.left, k) and glass.start < word.start + k < glass.end)
  }

  word.left & within(word.start, Span { start: glass.start + 1, end: glass.end })
}
