// The simulation works on a column of sixteen rows at a time, since each row's noise has to be
// drawn in order. A tile gathers those columns, and turns them into rows.
import ./angles { Angle }
import ./disc { Disc, Span }
import ./streams { lanes }

pub const tile_width = 32

// A tile's pixels are numbered down each column in turn.
pub const tile_area = tile_width * lanes

// The work on a pixel is a long chain of steps that wait for each other. Taking this many pixels at
// once gives the processor several vectors to work on.
pub const block = 64

// Visits the start of each part of a tile. A `for` would be unrolled, and the simulation's loops
// would then no longer fit in the processor's cache of decoded instructions.
pub inline fn each_part(size: Int, visit: fn(Int)) {
  var at = 0
  while at + size <= tile_area {
    visit(at)
    at += size
  }
}

// Sixteen rows of the picture, whose glass is stored end to end. Rows that are below the picture
// have no glass.
pub type Strip {
  pub readonly top: Int,
  pub readonly rows: [Span; lanes],
  pub readonly columns: Span,  // those that have glass in any of the rows
  narrowest: Span,
  origins: [Int; lanes],  // where each row's column 0 would be stored
}

pub fn Strip.new(disc: Disc, top: Int) -> Strip {
  var rows = [Span { start: disc.side / 2, end: disc.side / 2 }; lanes]
  var origins = [0; lanes], stored = 0
  for k in 0..min(lanes, disc.side - top) {
    rows[k] = disc.row(top + k)
    origins[k] = stored - rows[k].start
    stored += rows[k].size()
  }

  columns = rows.max_by(row => row.size()) else panic("there are rows")
  narrowest = rows.min_by(row => row.size()) else panic("there are rows")
  Strip { top, rows, columns, narrowest, origins }
}

// Where a pixel is stored, or none if it isn't on the glass.
pub inline fn Strip.index_of(self, x: Int, lane: Int) -> Int? {
  if @rows[lane].start <= x < @rows[lane].end { @origins[lane] + x } else { none }
}

// Stores the part of a tile that's on the glass. Each angle is in the low half of a word.
pub simd fn Strip.store(self, left: Int, tile: [u32; tile_area], edit glass: [Angle]) {
  rows = transpose(tile)
  if @narrowest.start <= left and left + tile_width <= @narrowest.end {
    for k in 0..lanes {
      edit to = glass[@origins[k] + left..][..tile_width]
      for i in 0..tile_width { to[i] = rows[k][i] }
    }

    return
  }

  spilled = rows
  for k, row in @rows {
    (start, end) = (max(row.start, left), min(row.end, left + tile_width))
    if start < end {
      glass[@origins[k] + start..@origins[k] + end].copy_from(spilled[k][start - left..end - left])
    }
  }
}

// Neighbors are paired up, so that there's a square of words to turn over. Interleaving its upper
// half with its lower half four times does that.
inline fn transpose(tile: [u32; tile_area]) -> [[Angle; tile_width]; lanes] {
  var pairs = [[u32(0); lanes]; lanes], rows = [[Angle(0); tile_width]; lanes]
  for i in 0..lanes {
    for k in 0..lanes {
      pairs[i][k] = (tile[2 * i * lanes + k] & 0xffff) | (tile[(2 * i + 1) * lanes + k] <<% 16)
    }
  }

  turned = interleave(interleave(interleave(interleave(pairs))))
  for i in 0..lanes {
    for k in 0..lanes {
      rows[i][2 * k] = Angle.wrap(turned[i][k])
      rows[i][2 * k + 1] = Angle.wrap(turned[i][k] >> 16)
    }
  }

  rows
}

inline fn interleave(square: [[u32; lanes]; lanes]) -> [[u32; lanes]; lanes] {
  var mixed = [[u32(0); lanes]; lanes]
  for i in 0..lanes {
    for k in 0..lanes {
      mixed[i][k] = if k % 2 == 0 {
        square[i / 2][i % 2 * 8 + k / 2]
      } else {
        square[i / 2 + 8][i % 2 * 8 + k / 2]
      }
    }
  }

  mixed
}
