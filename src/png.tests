// test/pictures.py also reads whole pictures back, with Python's zlib.

import server/scenarios { write }

test "Adler-32 gives its published example, in any number of pieces" {
  var checksum = Adler {}
  at = each(0..9)
  checksum.add(RowSums.of("Wikipedia"[..at]), at)
  checksum.add(RowSums.of("Wikipedia"[at..]), 9 - at)
  expect checksum.value() == 0x11e6_0398
}

fn plain_sums(bytes: [u8]) -> RowSums {
  var plain = 0, weighted = 0
  for byte in bytes {
    plain += byte
    weighted += plain
  }

  RowSums { plain, weighted }
}

test "a row's sums are what a byte at a time gives" (bytes: List<u8>) {
  row = bytes + bytes + bytes
  expect RowSums.of(row) == plain_sums(row)
}

test "the longest and brightest row's sums are what a byte at a time gives" {
  row = List.filled(disc.max_side + 1, u8(255))
  expect RowSums.of(row) == plain_sums(row)
}

test "a small picture has its size, its palette, its rows and the usual ending" {
  var file = List<u8>(), encoder = Encoder.new(2, [0x102030, 0xffffff])
  encoder.fill(edit file, (y, edit row) => row.copy_from([1, u8(y)]))
  expect encoder.is_done()
  expect file.be32(16) == 2 and file.be32(20) == 2
  expect file.contains(concat(["PLTE", [0x10, 0x20, 0x30, 0xff, 0xff, 0xff]]))
  expect file.contains(concat(["IDAT", [0, 3, 0, 0xfc, 0xff, 0, 1, 0]]))
  expect file.contains(concat(["IDAT", [1, 3, 0, 0xfc, 0xff, 0, 1, 1]]))
  expect file.ends_with(concat(["IEND", [0xae, 0x42, 0x60, 0x82]]))
}

// At 715 the rows only just fit in one batch, and at 716 the last one doesn't.
test "the batches join up into whole rows" {
  side = each(715, 716, 1100)
  var file = List<u8>(), batch = List<u8>(), encoder = Encoder.new(side, [0])
  while not encoder.is_done() {
    encoder.fill(edit batch, (y, edit row) => row.fill(u8.wrap(y)))
    file.extend(batch)
  }

  var at = 8, pixels = List<u8>()
  while at < file.size {
    end = at + 8 + Int(file.load_be32(at))
    expect file.load_be32(end) == crc.crc32(0, file[at + 4..end])
    if end - at == side + pixels_at { pixels.push(file[end - 1]) }
    at = end + 4
  }

  expect at == file.size and pixels == List.filled_by(side, y => u8.wrap(y))
}
