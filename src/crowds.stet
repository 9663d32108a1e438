// Joins every pair of residues that are close together. The order makes no difference, so each core
// takes a band of rows, and looks up all of a residue's cuts at once by where its neighbors are.
import masks
import parallel
import ./cuts { Cuts, Word, each_edge }
import ./disc { Disc, Point, Span }
import ./groups { Groups, join_members, join_roots, root_in }
import ./residues { Residues }

// Residues this close are joined even if both are balanced. They crowd together where the fringes
// are only noise, so the cuts form a mesh there, which seals the patch off. A reach of 2 lets
// the flood into about half of such a patch, and 4 keeps it out of nearly all.
pub const crowd_reach = 4

// A residue is joined to those that come before it. They and their cuts are all in a window that
// has a byte for each of five rows, with the residue at bit 4 of the last byte.
const window_rows = crowd_reach + 1
const center = Point { x: crowd_reach, y: crowd_reach }
const in_reach = bits_in_reach()

fn bits_in_reach() -> u64 {
  var bits: u64 = 0
  for bit in 0..8 * center.y + center.x {
    if (bit % 8 - center.x).abs() + center.y - bit / 8 <= crowd_reach { bits |= u64(1) << bit }
  }

  bits
}

// The cuts in a window.
data Stamp { left: u64 = 0, top: u64 = 0 }

// For each row of a window, and each byte of residues there, their cuts to its center.
const stamps = all_stamps()

fn all_stamps() -> [[Stamp; 256]; window_rows] {
  var all = [[Stamp {}; 256]; window_rows]
  for y in 0..window_rows {
    for byte in 0..256 {
      edit stamp = all[y][byte]
      for x in 0..8 {
        if (u64(byte) & (in_reach >> (8 * y))) >> x & 1 == 0 { continue }
        each_edge(Point { x, y }, center, (pixel, is_top) => {
          bit = u64(1) << (8 * pixel.y + pixel.x)
          if is_top { stamp.top |= bit } else { stamp.left |= bit }
        })
      }
    }
  }

  all
}

const band_height = 64

pub fn join_crowds(disc: Disc, found: Residues) -> (Cuts, Groups) {
  bounds = List.filled_by(disc.side.ceil_div(band_height) + 1, band => {
    if band * band_height < disc.side {
      found.in_row(band * band_height).start
    } else {
      found.all.size
    }
  })

  var parents = List.filled_by(found.all.size + 1, member => u32(member))

  // allow(slow-guard): there's only one bound for each band.
  bands = parallel.map_parts(edit parents, bounds, (band, edit members) => {
    join_band(disc.side, found, band * band_height, edit members)
  })

  var rows = List<List<Word>>()
  for band in take bands {
    Band { rows: band_rows, links } = take band
    rows.append(band_rows)
    for (a, b) in links { join_members(edit parents, a, b) }
  }

  (Cuts.of_rows(disc, rows), Groups.new(found, parents))
}

// The cuts in a band's rows, and the pairs that link its residues to those of the band above.
data Band { rows: List<List<Word>>, links: List<(u32, u32)> }

// A bit for each pixel of the last few rows, with a margin on each side.
type Bitmap { stride: Int, bytes: List<u8> }

const kept_rows = 8
const margin = 32

fn Bitmap.new(side: Int) -> Bitmap {
  stride = (side + 2 * margin).ceil_div(32) * 4
  Bitmap { stride, bytes: List.filled(kept_rows * stride, u8(0)) }
}

inline fn Bitmap.row(self, y: Int) -> edit [u8] {
  @bytes[(y & (kept_rows - 1)) * @stride..][..@stride]
}

// Eight bits of a row, from column x on.
inline fn Bitmap.byte_at(self, x: Int, y: Int) -> u8 {
  at = (y & (kept_rows - 1)) * @stride + ((x + margin) >> 3)
  u8.wrap(@bytes.load_le16(at) >> (x & 7))
}

inline fn Bitmap.add_byte(edit self, x: Int, y: Int, byte: u8) {
  at = (y & (kept_rows - 1)) * @stride + ((x + margin) >> 3)
  bits = u16(byte) << (x & 7)
  @bytes[at] |= u8.wrap(bits)
  @bytes[at + 1] |= u8(bits >> 8)
}

// `parents` has just this band's residues. Its cuts also come from the residues that are just below
// it, and go to those that are just above.
simd fn join_band(side: Int, found: Residues, top: Int, edit parents: [u32]) -> Band {
  bottom = min(top + band_height, side)
  first = found.in_row(top).start
  var band = Band { rows: [], links: [] }, words = List<Word>()
  var seen = Bitmap.new(side), lefts = Bitmap.new(side), tops = Bitmap.new(side)
  var indexes = List.filled(kept_rows * side, u32(0))
  for y in max(top - crowd_reach, 0)..bottom + crowd_reach {
    seen.row(y).fill(0)
    lefts.row(y).fill(0)
    tops.row(y).fill(0)
    row = if y < side { found.in_row(y) } else { Span { start: 0, end: 0 } }
    var recent: u64 = 0, last_x = 0
    for index in row.start..row.end {
      x = Int(found.all[index].x)
      (window_x, window_y) = (x - center.x, y - center.y)

      // This row's bits are kept in a register too, since reading them back so soon would stall.
      recent = (recent >> min(x - last_x, 8)) | (1 << center.x)
      last_x = x
      var near = recent << (8 * center.y), stamp = stamps[center.y][u8.wrap(recent)]
      for k in 0..center.y {
        byte = seen.byte_at(window_x, window_y + k)
        near |= u64(byte) << (8 * k)
        stamp.left |= stamps[k][byte].left
        stamp.top |= stamps[k][byte].top
      }

      seen.add_byte(x, y, 1)
      indexes[(y & (kept_rows - 1)) * side + x] = u32(index)
      for k in 0..center.y {
        lefts.add_byte(window_x, window_y + k, u8.wrap(stamp.left >> (8 * k)))
        tops.add_byte(window_x, window_y + k + 1, u8.wrap(stamp.top >> (8 * k + 8)))
      }

      if y < top or y >= bottom { continue }

      // Neighbors that are in reach of each other have been joined already, so one stands for all.
      var root = index
      near &= in_reach
      while near != 0 {
        bit = masks.first_set_bit(near)
        near &= out_of_reach[bit]
        other = indexes[((window_y + (bit >> 3)) & (kept_rows - 1)) * side + window_x + (bit & 7)]
        if other < first {
          band.links.push((u32(index), other))
        } else {
          root = join_roots(edit parents, first, root, root_in(edit parents, first, other))
        }
      }
    }

    // No later residue has a cut in this row.
    done = y - crowd_reach
    if done >= top {
      pack(lefts.row(done)[margin / 8..], tops.row(done)[margin / 8..], edit words)
      band.rows.push(copy words[..])
    }
  }

  band
}

// For each place in a window, the places that are out of its reach.
const out_of_reach = places_out_of_reach()

fn places_out_of_reach() -> [u64; 64] {
  var places = [u64(0); 64]
  for from in 0..64 {
    for to in 0..64 {
      distance = (from % 8 - to % 8).abs() + (from / 8 - to / 8).abs()
      if distance > crowd_reach { places[from] |= u64(1) << to }
    }
  }

  places
}

inline fn pack(lefts: [u8], tops: [u8], edit words: List<Word>) {
  words.clear()
  for column in 0..lefts.size / 4 {
    (left, top) = (lefts.load_le32(4 * column), tops.load_le32(4 * column))
    if left | top != 0 { words.push(Word { start: u16(32 * column), left, top }) }
  }
}
