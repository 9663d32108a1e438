// How the bits of the cuts' words give the runs' numbers.
part of runs

// Whether a word has a bit for each run that starts in the 32 columns from `start`.
pub spec fn marks_starts(bits: u32, cuts: Cuts, start: Int, y: Int) -> Bool {
  every k in 0..word_width { has_bit(bits, k) == is_start(cuts, start + k, y) }
}

pub proof fn word_marks_starts(cuts: Cuts, start: Int, y: Int) {
  require 0 <= y < cuts.disc.side, 0 <= start <= u16.max_value(), start % word_width == 0
  claim marks_starts(run_starts(cuts.word_at(start, y), cuts.disc.row(y)), cuts, start, y)
}

pub proof fn no_starts(cuts: Cuts, y: Int, start: Int, end: Int) {
  require 0 <= start <= end, every x in start..end { not is_start(cuts, x, y) }
  decreases end - start
  claim starts_before(cuts, end, y) == starts_before(cuts, start, y)

  if start < end { no_starts(cuts, y, start, end - 1) }
}

// No run starts in columns that have no word.
pub proof fn no_words(cuts: Cuts, y: Int, start: Int, end: Int) {
  require 0 <= y < cuts.disc.side, 0 <= start <= end
  require every word in cuts.row(y) { word.start + word_width <= start or end <= word.start }
  claim every x in start..end { not is_start(cuts, x, y) }
  claim starts_before(cuts, end, y) == starts_before(cuts, start, y)
}

proof fn next_word(cuts: Cuts, y: Int, at: Int, done: Int) {
  require 0 <= y < cuts.disc.side, 0 <= at < cuts.row(y).size
  require done == if at == 0 { 0 } else { cuts.row(y)[at - 1].start + word_width }

  spec word = cuts.row(y)[at]
  claim done <= word.start and starts_before(cuts, word.start, y) == starts_before(cuts, done, y)
  claim marks_starts(run_starts(word, cuts.disc.row(y)), cuts, word.start, y)

  no_words(cuts, y, done, word.start)
}

proof fn last_word(cuts: Cuts, y: Int, done: Int) {
  require 0 <= y < cuts.disc.side

  spec row = cuts.row(y)

  require done == if row.size == 0 { 0 } else { row[row.size - 1].start + word_width }

  claim starts_before(cuts, cuts.disc.side, y) == starts_before(cuts, done, y)

  if done <= cuts.disc.side { no_words(cuts, y, done, cuts.disc.side) }
}

pub spec fn low_bits(bits: u32, count: Int) -> u64 {
  require 0 <= count <= word_width

  u64(bits) & u64((1 << count) - 1)
}

proof fn one_more_bit(bits: u32, k: Int) {
  require 0 <= k < word_width
  claim low_bits(bits, k + 1).count_ones() == low_bits(bits, k).count_ones() + Int(has_bit(bits, k))
}

pub proof fn count_bits(cuts: Cuts, y: Int, start: Int, bits: u32, count: Int) {
  require 0 <= start, 0 <= count <= word_width, marks_starts(bits, cuts, start, y)
  decreases count
  claim starts_before(cuts, start + count, y)
    == starts_before(cuts, start, y) + low_bits(bits, count).count_ones()
  claim if count == word_width { low_bits(bits, count).count_ones() == bits.count_ones() }

  if count > 0 {
    count_bits(cuts, y, start, bits, count - 1)
    one_more_bit(bits, count - 1)
    prove has_bit(bits, count - 1) == is_start(cuts, start + (count - 1), y)
  }
}

pub proof fn starts_grow(cuts: Cuts, y: Int, start: Int, end: Int) {
  require start <= end
  decreases end - start
  claim starts_before(cuts, start, y) <= starts_before(cuts, end, y)

  if start < end { starts_grow(cuts, y, start, end - 1) }
}

pub proof fn firsts_grow(cuts: Cuts, top: Int, bottom: Int) {
  require top <= bottom
  decreases bottom - top
  claim first_run(cuts, top) <= first_run(cuts, bottom)

  if top < bottom { firsts_grow(cuts, top, bottom - 1) }
}

pub proof fn run_is_in_row(cuts: Cuts, x: Int, y: Int) {
  require cuts.disc.has(x, y)
  claim first_run(cuts, y) <= run_at(cuts, x, y) < first_run(cuts, y + 1)
  claim first_run(cuts, y + 1) <= first_run(cuts, cuts.disc.side)
}

// Whether the list has the row's first pixel, and then each start that's before column `done`.
spec fn has_starts(bounds: [u16], cuts: Cuts, y: Int, done: Int) -> Bool {
  require 0 <= y < cuts.disc.side

  bounds.size == 1 + starts_before(cuts, done, y)
    and bounds[0] == cuts.disc.row(y).start
    and every i in 1..bounds.size {
      is_start(cuts, bounds[i], y) and starts_before(cuts, bounds[i], y) == i - 1
    }
}

proof fn all_starts(starts: [u16], cuts: Cuts, y: Int) {
  require 0 <= y < cuts.disc.side, has_starts(starts, cuts, y, cuts.disc.side)

  spec glass = cuts.disc.row(y)
  spec bounds = starts + [u16(glass.end)]
  claim are_bounds(bounds, cuts, y)

  no_starts(cuts, y, glass.end, cuts.disc.side)
  prove every i in 0..starts.size { is_run(cuts, y, i, bounds[i], bounds[i + 1]) } by {
    prove starts_before(cuts, bounds[i + 1], y) == i and glass.start < bounds[i + 1] <= glass.end
    if bounds[i + 1] <= bounds[i] {} else { between_starts(cuts, y, bounds[i], bounds[i + 1]) }
  }
}

proof fn between_starts(cuts: Cuts, y: Int, start: Int, end: Int) {
  require starts_before(cuts, start + 1, y) == starts_before(cuts, end, y)
  claim every x in start..end { run_at(cuts, x, y) == run_at(cuts, start, y) }
}
