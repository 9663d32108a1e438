// Why adding walls a word at a time bars just the steps between live and dead pixels.
part of cuts

// Whether these are a row's first `count` words with their walls, but for those that are empty.
spec fn Cuts.has_walled_words(self, words: [Word], dead: Dead, count: Int, y: Int) -> Bool {
  0 <= y < @disc.side
    and count <= disc.max_side / word_width
    and (every word in words {
      word.start < count * word_width and word == @walled_word(dead, word.start / word_width, y)
    })
    and every at in 0..count {
      spec word = @walled_word(dead, at, y)
      words.has(word) or (word.left == 0 and word.top == 0)
    }
}

spec fn Cuts.is_walled_as(self, words: [Word], dead: Dead, y: Int) -> Bool {
  opaque

  @has_walled_words(words, dead, @disc.side.ceil_div(word_width), y)
}

proof fn word_has_walls(cuts: Cuts, dead: Dead, x: Int, y: Int) {
  require 0 <= x < cuts.disc.side, 0 <= y < cuts.disc.side

  spec word = cuts.walled_word(dead, x / word_width, y)
  claim has_bit(word.left, x % word_width)
    == (cuts.is_left_of(x, y) or dead.has(x, y) != dead.has(x - 1, y))
  claim has_bit(word.top, x % word_width)
    == (cuts.is_above(x, y) or dead.has(x, y) != dead.has(x, y - 1))

  prove cuts.word_at(x / word_width * word_width, y) == cuts.word_at(x, y)
}

proof fn row_has_walls(before: Cuts, after: Cuts, dead: Dead, y: Int) {
  require after.disc == before.disc, 0 <= y < after.disc.side
  require before.is_walled_as(after.row(y), dead, y)
  claim after.adds_just_walls(before, dead, y)

  prove every x in 0..after.disc.side {
    after.is_left_of(x, y) == (before.is_left_of(x, y) or dead.has(x, y) != dead.has(x - 1, y))
      and after.is_above(x, y) == (before.is_above(x, y) or dead.has(x, y) != dead.has(x, y - 1))
  } by {
    word_has_walls(before, dead, x, y)
  }
}

proof fn word_has_counted(cuts: Cuts, dead: Dead, x: Int, y: Int) {
  require 0 <= x <= cuts.disc.side, 0 <= y < cuts.disc.side

  spec word = cuts.word_at(x / word_width * word_width, y).between_live(dead, y)
  claim has_bit(word.left, x % word_width) == cuts.counts_left(dead, x, y)
  claim has_bit(word.top, x % word_width) == cuts.counts_top(dead, x, y)
}
