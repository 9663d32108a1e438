// Writes a square PNG with a palette. It goes a batch of rows at a time, which all cores paint, so
// it needs no image-sized buffer. The pixels aren't compressed.
import crc
import parallel
import ./disc { Side }

// As 0xRRGGBB.
pub type Color = Int where 0 <= it <= 0xff_ffff

// About this many bytes are painted between writes.
const batch_size = 1 << 20

// A row's chunk has 4 bytes for its size, 4 for its kind, 5 that start a stored block and a 0,
// which means that the row isn't filtered. Then come the pixels, and 4 bytes of CRC.
const pixels_at = 14
const row_overhead = pixels_at + 4

// `paint` is given a row's number, and fills the row with indexes into the palette.
pub inline fn write<E>(
  side: Side,
  palette: [Color],
  add: fn([u8]) fails E,
  paint: pure fn(Int, edit [u8]),
) {
  require 1 <= palette.size <= 256

  add([0x89, 'P', 'N', 'G', '\r', '\n', 0x1a, '\n'])
  size = u32(side).be_bytes()
  add(chunk("IHDR", concat([size, size, [8, 3, 0, 0, 0]])))  // 8 bits, a palette, no interlacing
  add(chunk("PLTE", palette.flat_map(color => copy u32(color).be_bytes()[1..])))

  // The IDAT chunks together hold one zlib stream, which has a stored block for each row.
  add(chunk("IDAT", [0x78, 0x01]))
  stride = side + row_overhead
  batch_rows = min(batch_size / stride, side)
  var batch = List.filled(batch_rows * stride, u8(0)), checksum = Adler {}
  var row_sums = List.filled(batch_rows, RowSums { plain: 0, weighted: 0 })
  for top in 0..side by batch_rows {
    count = min(batch_rows, side - top)
    parallel.each_index(count, i => {
      edit row = batch.chunk(i, stride)
      paint(top + i, edit row[pixels_at..pixels_at + side])
      row_sums[i] = seal_row(edit row, top + i == side - 1)
    })

    for sums in row_sums[..count] { checksum.add(sums, side + 1) }
    add(batch[..count * stride])
  }

  add(chunk("IDAT", checksum.value().be_bytes()))
  add(chunk("IEND", []))
}

fn chunk(kind: Str, contents: [u8]) -> List<u8> {
  checksum = crc.crc32(crc.crc32(0, kind), contents)
  concat([u32(contents.size).be_bytes(), kind, contents, checksum.be_bytes()])
}

// Makes a chunk round a row's pixels, and returns the sums of the bytes in its block.
fn seal_row(edit row: [u8], is_last: Bool) -> RowSums {
  end = row.size - 4
  length = u16(end - pixels_at + 1)
  row.store_be32(0, u32(end - 8))
  row[4..8].copy_from("IDAT")
  row[8] = u8(Int(is_last))
  row.store_le16(9, length)
  row.store_le16(11, ~length)
  row.store_be32(end, crc.crc32(0, row[4..end]))
  RowSums.of(row[pixels_at - 1..end])
}

// The total of some bytes, and their total if the last is counted once, the one before it twice,
// and so on. That's all that Adler-32 needs to know of them.
data RowSums { plain: Int, weighted: Int }

// Each lane has Adler-32's two sums for its own bytes. They can't wrap, since a row has at most
// 2^10 bytes for each lane.
simd fn RowSums.of(bytes: [u8]) -> RowSums {
  require bytes.size <= disc.max_side + 1

  var lows = [u32(0); 32], highs = [u32(0); 32], at = 0
  while at + 32 <= bytes.size {
    for k in 0..32 {
      lows[k] = lows[k] +% u32(bytes[at + k])
      highs[k] = highs[k] +% lows[k]
    }

    at += 32
  }

  var plain = 0, weighted = 0
  for k in 0..32 {
    plain += lows[k]
    weighted += 32 * Int(highs[k]) - k * Int(lows[k])
  }

  for byte in bytes[at..] {
    plain += byte
    weighted += plain
  }

  RowSums { plain, weighted }
}

// zlib's checksum, Adler-32.
type Adler { low: Int = 1, high: Int = 0 }

fn Adler.add(edit self, sums: RowSums, count: Int) {
  @high = (@high + count * @low + sums.weighted) % 65_521
  @low = (@low + sums.plain) % 65_521
}

fn Adler.value(self) -> u32 { u32(@high << 16 | @low) }
