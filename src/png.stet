// Writes a square PNG with a palette. It goes a row at a time, so it needs no image-sized buffer.
// The pixels aren't compressed.
import crc
import ./disc { Side }

// As 0xRRGGBB.
pub type Color = Int where 0 <= it <= 0xff_ffff

// `paint` is given each row in turn, from the top, and fills it with indexes into the palette.
pub fn write<E>(side: Side, palette: [Color], add: fn([u8]) fails E, paint: fn(Int, edit [u8])) {
  require 1 <= palette.size <= 256

  add([0x89, 'P', 'N', 'G', '\r', '\n', 0x1a, '\n'])
  size = u32(side).be_bytes()
  add(chunk("IHDR", concat([size, size, [8, 3, 0, 0, 0]])))  // 8 bits, a palette, no interlacing
  add(chunk("PLTE", palette.flat_map(color => copy u32(color).be_bytes()[1..])))

  // The IDAT chunks together hold one zlib stream, which has a stored block for each row. A row's
  // first byte stays 0, which means that it isn't filtered.
  add(chunk("IDAT", [0x78, 0x01]))
  var row = List.filled(side + 1, u8(0)), checksum = Adler {}
  length = u16(row.size)
  for y in 0..side {
    paint(y, edit row[1..])
    checksum.add(row)
    is_last = u8(Int(y == side - 1))
    add(chunk("IDAT", concat([[is_last], length.le_bytes(), (~length).le_bytes(), row])))
  }

  add(chunk("IDAT", checksum.value().be_bytes()))
  add(chunk("IEND", []))
}

fn chunk(kind: Str, contents: [u8]) -> List<u8> {
  checksum = crc.crc32(crc.crc32(0, kind), contents)
  concat([u32(contents.size).be_bytes(), kind, contents, checksum.be_bytes()])
}

// zlib's checksum, Adler-32.
type Adler { low: Int = 1, high: Int = 0 }

// A row is too short to overflow an Int, so the sums are only reduced at its end.
fn Adler.add(edit self, row: [u8]) {
  var low = @low, high = @high
  for byte in row {
    low += byte
    high += low
  }

  @low = low % 65_521
  @high = high % 65_521
}

fn Adler.value(self) -> u32 { u32(@high << 16 | @low) }
