// The steps that a route may not take. A cut runs between pixels, so it uses up no glass itself.
//
// A step between a live pixel and a dead one is a wall. It's stored as a cut, since it stops a
// route in the same way, but it's never counted or shown.
part proofs/cuts

import ./dead { Dead }
import ./disc { Disc, Point }

pub const word_width = 32

// Part of a row, from a column that's a multiple of the width. Each pixel has a bit that says
// whether a cut runs down its left side, and one that says whether a cut runs along its top.
pub data Word { start: u16, left: u32, top: u32 }

// Each row has its words in order, and leaves out those that have no cuts.
pub type Cuts { pub readonly disc: Disc, rows: List<List<Word>> } where rows.size == disc.side
  claim every row in @rows { are_words_in_order(row) }

pub spec fn are_words_in_order(row: [Word]) -> Bool {
  every j in 0..row.size {
    row[j].start % word_width == 0 and every i in 0..j { row[i].start < row[j].start }
  }
}

pub fn Cuts.new(disc: Disc) -> Cuts { Cuts.of_rows(disc, List.filled(disc.side, List<Word>())) }

pub fn Cuts.of_rows(disc: Disc, take rows: List<List<Word>>) -> Cuts {
  claim result.disc == disc

  if not rows.all(row => is_sorted(row)) { panic("a row's words are out of order") }
  Cuts { disc, rows }
}

fn is_sorted(row: [Word]) -> Bool {
  claim result == are_words_in_order(row)

  for at, word in row {
    if word.start % word_width != 0 or (at > 0 and row[at - 1].start >= word.start) { return false }
  }

  true
}

pub inline fn Cuts.row(self, y: Int) -> [Word] {
  require 0 <= y < @disc.side
  claim are_words_in_order(result)

  @rows[y]
}

pub fn Cuts.is_left_of(self, x: Int, y: Int) -> Bool {
  require 0 <= x <= u16.max_value(), 0 <= y < @disc.side
  claim never panics
  claim result == has_bit(@word_at(x, y).left, x % word_width)

  @word_at(x, y).left & bit_for(x) != 0
}

pub fn Cuts.is_above(self, x: Int, y: Int) -> Bool {
  require 0 <= x <= u16.max_value(), 0 <= y < @disc.side
  claim never panics
  claim result == has_bit(@word_at(x, y).top, x % word_width)

  @word_at(x, y).top & bit_for(x) != 0
}

pub fn Cuts.word_at(self, x: Int, y: Int) -> Word {
  require 0 <= x <= u16.max_value(), 0 <= y < @disc.side
  claim result.start == x - x % word_width
  claim every word in @row(y) {
    if word.start == result.start { word == result }
  }

  claim @row(y).has(result) or (result.left == 0 and result.top == 0)

  start = u16(x - x % word_width)
  at = @rows[y].partition_point(word => word.start < start)
  if @rows[y].get(at) is some(word) and word.start == start {
    word
  } else {
    Word { start, left: 0, top: 0 }
  }
}

fn bit_for(x: Int) -> u32 { u32(1) << (x % word_width) }

// Just the cuts that are between two live pixels, for a word of row y.
pub inline fn Word.between_live(self, dead: Dead, y: Int) -> Word {
  at = Int(@start) / word_width
  Word {
    start: @start,
    left: @left & ~(dead.word(at, y) | dead.left_word(at, y)),
    top: @top & ~(dead.word(at, y) | dead.word(at, y - 1)),
  }
}

// How many steps between two live pixels are cut.
pub simd fn Cuts.length(self, dead: Dead) -> Int {
  var length = 0
  for y, row in @rows {
    for word in row {
      live = word.between_live(dead, y)
      length += live.left.count_ones() + live.top.count_ones()
    }
  }

  length
}

// Whether a pixel is at either end of a cut step between two live pixels.
pub spec fn Cuts.touches(self, dead: Dead, x: Int, y: Int) -> Bool {
  @counts_left(dead, x, y)
    or @counts_left(dead, x + 1, y)
    or @counts_top(dead, x, y)
    or @counts_top(dead, x, y + 1)
}

spec fn Cuts.counts_left(self, dead: Dead, x: Int, y: Int) -> Bool {
  0 <= x <= @disc.side
    and 0 <= y < @disc.side
    and @is_left_of(x, y)
    and not dead.has(x, y)
    and not dead.has(x - 1, y)
}

spec fn Cuts.counts_top(self, dead: Dead, x: Int, y: Int) -> Bool {
  0 <= x <= @disc.side
    and 0 <= y < @disc.side
    and @is_above(x, y)
    and not dead.has(x, y)
    and not dead.has(x, y - 1)
}

// For each column, whether a step that `length` counts has a pixel there, in the rows from `top` up
// to `bottom`.
pub fn Cuts.touched_columns(self, dead: Dead, top: Int, bottom: Int) -> List<Bool> {
  require 0 <= top < bottom <= @disc.side
  claim result.size == @disc.side and every x in 0..@disc.side {
    result[x] == any y in top..bottom { @touches(dead, x, y) }
  }

  var lefts = List.filled(@disc.side / word_width + 1, u32(0)), tops = copy lefts
  for y in top..min(bottom + 1, @disc.side) {
    invariant every x in 0..=@disc.side {
      has_column(tops, x) == any i in top..y { @counts_top(dead, x, i) }
    }

    invariant every x in 0..=@disc.side {
      has_column(lefts, x) == any i in top..min(y, bottom) { @counts_left(dead, x, i) }
    }

    spec old_tops = tops
    spec old_lefts = lefts
    for at, word in @rows[y] {
      invariant every i in 0..tops.size {
        spec counted = @word_at(i * word_width, y).between_live(dead, y)
        spec is_done = at > 0 and i * word_width <= @rows[y][at - 1].start
        tops[i] == (if is_done { old_tops[i] | counted.top } else { old_tops[i] })
          and lefts[i]
            == (if is_done and y < bottom { old_lefts[i] | counted.left } else { old_lefts[i] })
      }

      live = word.between_live(dead, y)
      tops[word.start / word_width] |= live.top
      if y < bottom { lefts[word.start / word_width] |= live.left }
    }

    prove every x in 0..=@disc.side {
      has_column(tops, x) == (has_column(old_tops, x) or @counts_top(dead, x, y))
        and has_column(lefts, x)
          == (has_column(old_lefts, x) or (y < bottom and @counts_left(dead, x, y)))
    } by {
      word_has_counted(self, dead, x, y)
    }
  }

  List.filled_by(
    @disc.side,
    x => has_column(tops, x) or has_column(lefts, x) or has_column(lefts, x + 1),
  )
}

fn has_column(bits: [u32], x: Int) -> Bool {
  require 0 <= x < bits.size * word_width
  claim never panics
  claim result == has_bit(bits[x / word_width], x % word_width)

  bits[x / word_width] & bit_for(x) != 0
}

// Whether every step between a live pixel and a dead one is barred.
pub spec fn Cuts.has_walls(self, dead: Dead) -> Bool {
  opaque

  every y in 0..@disc.side {
    every x in 0..@disc.side {
      (dead.has(x, y) == dead.has(x - 1, y) or @is_left_of(x, y))
        and (dead.has(x, y) == dead.has(x, y - 1) or @is_above(x, y))
    }
  }
}

pub fn Cuts.add_walls(edit self, dead: Dead) {
  claim @disc == old @disc and @has_walls(dead)
  claim every y in 0..@disc.side { @adds_just_walls(old self, dead, y) }

  if dead.rows.is_empty() { return }
  var rows = List<List<Word>>()
  for y in 0..@disc.side {
    invariant rows.size == y
      and every i, row in rows { are_words_in_order(row) and @is_walled_as(row, dead, i) }

    rows.push(@walled_row(dead, y))
  }

  spec before = self
  @rows = rows
  prove every y in 0..@disc.side { @adds_just_walls(before, dead, y) } by {
    row_has_walls(before, self, dead, y)
  }
}

// Whether a row's barred steps are just those that were cut before, and its walls.
pub spec fn Cuts.adds_just_walls(self, before: Cuts, dead: Dead, y: Int) -> Bool {
  @disc == before.disc and 0 <= y < @disc.side and every x in 0..@disc.side {
    @is_left_of(x, y) == (before.is_left_of(x, y) or dead.has(x, y) != dead.has(x - 1, y))
      and @is_above(x, y) == (before.is_above(x, y) or dead.has(x, y) != dead.has(x, y - 1))
  }
}

fn Cuts.walled_row(self, dead: Dead, y: Int) -> List<Word> {
  require 0 <= y < @disc.side
  claim are_words_in_order(result) and @is_walled_as(result, dead, y)

  var words = List<Word>()
  for at in 0..@disc.side.ceil_div(word_width) {
    invariant are_words_in_order(words) and @has_walled_words(words, dead, at, y)

    word = @walled_word(dead, at, y)
    if word.left != 0 or word.top != 0 { words.push(word) }
  }

  words
}

fn Cuts.walled_word(self, dead: Dead, at: Int, y: Int) -> Word {
  require 0 <= at < disc.max_side / word_width, 0 <= y < @disc.side
  claim never panics
  claim terminates
  claim result.start == at * word_width

  word = @word_at(at * word_width, y)
  Word {
    start: word.start,
    left: word.left | (dead.word(at, y) ^ dead.left_word(at, y)),
    top: word.top | (dead.word(at, y) ^ dead.word(at, y - 1)),
  }
}

pub fn Cuts.draw(edit self, from: Point, to: Point) {
  claim @disc == old @disc

  each_edge(from, to, (pixel, is_top) => @add_edge(pixel, is_top))
}

inline fn Cuts.add_edge(edit self, pixel: Point, is_top: Bool) {
  edit row = @rows[pixel.y]
  start = u16(pixel.x - pixel.x % word_width)
  at = row.partition_point(word => word.start < start)
  if at == row.size or row[at].start != start { row.insert(at, Word { start, left: 0, top: 0 }) }
  if is_top { row[at].top |= bit_for(pixel.x) } else { row[at].left |= bit_for(pixel.x) }
}

// A cut goes from one corner to another by the staircase that stays closest to a straight line.
// This visits each pixel that it runs along, and says whether that's along the top or down the left
// side.
pub fn each_edge(from: Point, to: Point, visit: fn(Point, Bool)) {
  width = (to.x - from.x).abs()
  height = (to.y - from.y).abs()
  var x = from.x, y = from.y
  while x != to.x or y != to.y {
    // Make whichever move the line reaches the middle of first.
    is_across_next = (2 * (x - from.x).abs() + 1) * height < (2 * (y - from.y).abs() + 1) * width
    if is_across_next {
      next = x + (to.x - x).sign()
      visit(Point { x: min(x, next), y }, true)
      x = next
    } else {
      next = y + (to.y - y).sign()
      visit(Point { x, y: min(y, next) }, false)
      y = next
    }
  }
}
