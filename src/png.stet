// Encodes a square PNG with a palette. It goes a batch of rows at a time, which all cores paint, so
// it needs no image-sized buffer. The pixels aren't compressed.
import crc
import parallel
import ./disc { Side }

// As 0xRRGGBB.
pub type Color = Int where 0 <= it <= 0xff_ffff

// A file is quickest to write in pieces of a round size.
const batch_size = 1 << 19

// A row's chunk has 4 bytes for its size, 4 for its kind, 5 that start a stored block and a 0,
// which means that the row isn't filtered. Then come the pixels, and 4 bytes of CRC.
const pixels_at = 14
const row_overhead = pixels_at + 4

// `top` is the next row to paint, and `carried` is what didn't fit in the last batch.
pub type Encoder { side: Side, top: Int, checksum: Adler, carried: List<u8> }

pub fn Encoder.new(side: Side, palette: [Color]) -> Encoder {
  require 1 <= palette.size <= 256

  size = u32(side).be_bytes()
  carried = concat([
    [0x89, 'P', 'N', 'G', '\r', '\n', 0x1a, '\n'],
    chunk("IHDR", concat([size, size, [8, 3, 0, 0, 0]])),  // 8 bits, a palette, no interlacing
    chunk("PLTE", palette.flat_map(color => copy u32(color).be_bytes()[1..])),
    // The IDAT chunks together hold one zlib stream, which has a stored block for each row.
    chunk("IDAT", [0x78, 0x01]),
  ])

  Encoder { side, top: 0, checksum: Adler {}, carried }
}

pub fn Encoder.is_done(self) -> Bool { @top == @side }

// Replaces `batch` with the file's next bytes. `paint` is given a row's number, and fills the row
// with indexes into the palette.
pub inline fn Encoder.fill(edit self, edit batch: List<u8>, paint: pure fn(Int, edit [u8])) {
  (side, top, start) = (@side, @top, @carried.size)
  stride = side + row_overhead
  count = min((batch_size - start).ceil_div(stride), side - top)
  end = start + count * stride
  batch.reserve(max(min(batch_size, end) + stride + 64 - batch.size, 0))
  batch.grow_to(end, 0)
  batch.truncate(end)
  batch[..start].copy_from(@carried)
  var row_sums = List.filled(count, RowSums { plain: 0, weighted: 0 })
  edit rows = batch[start..]
  parallel.each_index(count, i => {
    edit row = rows.chunk(i, stride)
    paint(top + i, edit row[pixels_at..pixels_at + side])
    row_sums[i] = seal_row(edit row, top + i == side - 1)
  })

  for sums in row_sums { @checksum.add(sums, side + 1) }
  @top += count
  if @is_done() {
    batch.append(chunk("IDAT", @checksum.value().be_bytes()) + chunk("IEND", []))
  } else {
    @carried = batch.split_off(batch_size)
  }
}

fn chunk(kind: Str, contents: [u8]) -> List<u8> {
  checksum = crc.crc32(crc.crc32(0, kind), contents)
  concat([u32(contents.size).be_bytes(), kind, contents, checksum.be_bytes()])
}

// Makes a chunk round a row's pixels, and returns the sums of the bytes in its block.
fn seal_row(edit row: [u8], is_last: Bool) -> RowSums {
  end = row.size - 4
  length = u16(end - pixels_at + 1)
  row.store_be32(0, u32(end - 8))
  row[4..8].copy_from("IDAT")
  row[8] = u8(Int(is_last))
  row.store_le16(9, length)
  row.store_le16(11, ~length)
  row[pixels_at - 1] = 0
  row.store_be32(end, crc.crc32(0, row[4..end]))
  RowSums.of(row[pixels_at - 1..end])
}

// The total of some bytes, and their total if the last is counted once, the one before it twice,
// and so on. That's all that Adler-32 needs to know of them.
data RowSums { plain: Int, weighted: Int }

// Each lane has Adler-32's two sums for its own bytes. They can't wrap, since a row has at most
// 2^10 bytes for each lane.
simd fn RowSums.of(bytes: [u8]) -> RowSums {
  require bytes.size <= disc.max_side + 1

  var lows = [u32(0); 32], highs = [u32(0); 32], at = 0
  while at + 32 <= bytes.size {
    for k in 0..32 {
      lows[k] = lows[k] +% u32(bytes[at + k])
      highs[k] = highs[k] +% lows[k]
    }

    at += 32
  }

  var plain = 0, weighted = 0
  for k in 0..32 {
    plain += lows[k]
    weighted += 32 * Int(highs[k]) - k * Int(lows[k])
  }

  for byte in bytes[at..] {
    plain += byte
    weighted += plain
  }

  RowSums { plain, weighted }
}

// zlib's checksum, Adler-32.
type Adler { low: Int = 1, high: Int = 0 }

fn Adler.add(edit self, sums: RowSums, count: Int) {
  @high = (@high + count * @low + sums.weighted) % 65_521
  @low = (@low + sums.plain) % 65_521
}

fn Adler.value(self) -> u32 { u32(@high << 16 | @low) }
