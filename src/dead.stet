// The pixels of glass that show no fringes.
import masks

// Each row has a bit for each pixel, 32 to a word. Any that are left off the end are live, so a
// simulated mirror has no rows at all.
pub data Dead { rows: List<List<u32>> = [] }

pub inline fn Dead.word_count(self, y: Int) -> Int {
  if 0 <= y < @rows.size { @rows[y].size } else { 0 }
}

// The bits for the pixels from column 32 times `at`.
pub inline fn Dead.word(self, at: Int, y: Int) -> u32 {
  if 0 <= y < @rows.size and 0 <= at < @rows[y].size { @rows[y][at] } else { 0 }
}

// The same, but for the pixel to the left of each.
pub inline fn Dead.left_word(self, at: Int, y: Int) -> u32 {
  require at >= 0
  claim every k in 0..32 {
    has_bit(result, k)
      == if k == 0 { has_bit(@word(at - 1, y), 31) } else { has_bit(@word(at, y), k - 1) }
  }

  (@word(at, y) <<% 1) | (@word(at - 1, y) >> 31)
}

pub inline fn Dead.has(self, x: Int, y: Int) -> Bool {
  claim never panics
  claim result == (x >= 0 and has_bit(@word(x / 32, y), x % 32))

  x >= 0 and @word(x / 32, y) & (u32(1) << (x % 32)) != 0
}

pub fn Dead.count(self) -> Int { @rows.sum(row => row.sum(word => word.count_ones())) }

// Visits the column of each dead pixel in a row.
pub inline fn Dead.each_in_row(self, y: Int, visit: fn(Int)) {
  for at in 0..@word_count(y) {
    var bits = u64(@word(at, y))
    while bits != 0 {
      visit(32 * at + masks.first_set_bit(bits))
      bits = masks.clear_first_set_bit(bits)
    }
  }
}
