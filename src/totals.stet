// What the tallies have to come to, a pixel at a time. Only proofs use this.
import ./heights { Heights }

// What's added up, where h is the height. Apart from `glass`, only known pixels count.
pub type Term = glass | count | x | y | h | xx | xy | yy | xh | yh

pub spec fn term_at(unwrapped: Heights, term: Term, x: Int, y: Int) -> Int {
  opaque

  if not (0 <= x < unwrapped.disc().side and 0 <= y < unwrapped.disc().side) { return 0 }
  if term is :glass {
    return if unwrapped.disc().has(x, y) { 1 } else { 0 }
  }

  h = unwrapped.at(x, y) else return 0
  match term {
    :glass | :count => 1
    :x => x
    :y => y
    :h => h
    :xx => x * x
    :xy => x * y
    :yy => y * y
    :xh => x * h
    :yh => y * h
  }
}

// The pixels from `left` and `top` up to, but not including, `right` and `bottom`.
pub spec fn total(
  unwrapped: Heights,
  term: Term,
  left: Int,
  right: Int,
  top: Int,
  bottom: Int,
) -> Int {
  decreases right - left

  if right <= left { return 0 }
  total(unwrapped, term, left, right - 1, top, bottom)
    + column_total(unwrapped, term, right - 1, top, bottom)
}

pub spec fn column_total(unwrapped: Heights, term: Term, x: Int, top: Int, bottom: Int) -> Int {
  decreases bottom - top

  if bottom <= top { return 0 }
  column_total(unwrapped, term, x, top, bottom - 1) + term_at(unwrapped, term, x, bottom - 1)
}

pub proof fn joins_across(
  unwrapped: Heights,
  term: Term,
  left: Int,
  middle: Int,
  right: Int,
  top: Int,
  bottom: Int,
) {
  require left <= middle <= right
  decreases right - middle
  claim total(unwrapped, term, left, middle, top, bottom)
      + total(unwrapped, term, middle, right, top, bottom)
    == total(unwrapped, term, left, right, top, bottom)

  if middle < right {
    joins_across(unwrapped, term, left, middle, right - 1, top, bottom)
  }
}

pub proof fn joins_down(
  unwrapped: Heights,
  term: Term,
  right: Int,
  top: Int,
  middle: Int,
  bottom: Int,
) {
  require top <= middle <= bottom
  decreases right
  claim total(unwrapped, term, 0, right, top, middle)
      + total(unwrapped, term, 0, right, middle, bottom)
    == total(unwrapped, term, 0, right, top, bottom)

  if right > 0 { joins_down(unwrapped, term, right - 1, top, middle, bottom) }
}

pub proof fn no_rows(unwrapped: Heights, term: Term, right: Int, top: Int) {
  claim total(unwrapped, term, 0, right, top, top) == 0
}

// In one column, x is a common factor.
pub proof fn column_factors(unwrapped: Heights, x: Int, top: Int, bottom: Int) {
  decreases bottom - top

  spec count = column_total(unwrapped, :count, x, top, bottom)
  claim column_total(unwrapped, :x, x, top, bottom) == x * count
  claim column_total(unwrapped, :xx, x, top, bottom) == x * x * count
  claim column_total(unwrapped, :xy, x, top, bottom)
    == x * column_total(unwrapped, :y, x, top, bottom)
  claim column_total(unwrapped, :xh, x, top, bottom)
    == x * column_total(unwrapped, :h, x, top, bottom)

  if top < bottom {
    column_factors(unwrapped, x, top, bottom - 1)
    pixel_factors(unwrapped, x, bottom - 1)
  }
}

// In one row, so is y.
pub proof fn row_factors(unwrapped: Heights, right: Int, y: Int) {
  decreases right
  claim total(unwrapped, :yy, 0, right, y, y + 1)
    == y * y * total(unwrapped, :count, 0, right, y, y + 1)
  claim total(unwrapped, :yh, 0, right, y, y + 1) == y * total(unwrapped, :h, 0, right, y, y + 1)

  if right > 0 {
    row_factors(unwrapped, right - 1, y)
    prove every term: Term {
      column_total(unwrapped, term, right - 1, y, y + 1) == term_at(unwrapped, term, right - 1, y)
    }
  }
}

pub proof fn pixel_factors(unwrapped: Heights, x: Int, y: Int) {
  spec count = term_at(unwrapped, :count, x, y)
  spec h = term_at(unwrapped, :h, x, y)
  claim term_at(unwrapped, :x, x, y) == x * count and term_at(unwrapped, :y, x, y) == y * count
  claim term_at(unwrapped, :xx, x, y) == x * x * count
  claim term_at(unwrapped, :yy, x, y) == y * y * count
  claim term_at(unwrapped, :xy, x, y) == x * term_at(unwrapped, :y, x, y)
  claim term_at(unwrapped, :xh, x, y) == x * h and term_at(unwrapped, :yh, x, y) == y * h
}
