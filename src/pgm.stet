// Reads a PGM picture, plain (P2) or raw (P5). It goes a piece at a time, so it needs no
// image-sized buffer, and a header can't make it set memory aside.
import io

pub table Problem | message: LogLine {
  not_pgm         | "it isn't a PGM picture (P2 or P5)"
  bad_header      | "its header needs a width, a height, and a maximum gray of 1 to 65535"
  not_a_number    | "it has something else where a number should be"
  cut_short       | "it's cut short"
  too_bright      | "it has a gray over its maximum"
  too_long        | "it goes on after its last pixel"
}

pub data Damaged { name: Text, problem: Problem }

pub data Shape { width: Int, height: Int, max_gray: u16 }

// `position` is how many grays have been read.
pub type Picture { input: io.Reader, is_raw: Bool, pub readonly shape: Shape, position: Int }

// The most grays that are read at once.
const piece_size = 32_768

pub fn Picture.open(path: Path) -> Picture {
  var input = io.reader(path)
  _ = input.fill(3)
  ['P', '2' | '5', next, ..] = input.buffered() else fail damage(input, :not_pgm)
  if not is_gap(next) { fail damage(input, :not_pgm) }
  is_raw = input.buffered()[1] == '5'
  input.skip(2)

  width = read_size(edit input, Int.max_value())
  height = read_size(edit input, Int.max_value() / width)
  max_gray = u16(read_size(edit input, u16.max_value()))

  // Just one blank ends the header, since a raw gray may look like another.
  skip_comment(edit input)
  if peek(edit input) is none { fail damage(input, :cut_short) }
  input.skip(1)
  Picture { input, is_raw, shape: Shape { width, height, max_gray }, position: 0 }
}

pub fn Picture.name(self) -> Text { @input.name }

// Fills `grays` from this pixel on. Any pixels that it passes on the way are checked too.
pub fn Picture.read_at(edit self, x: Int, y: Int, edit grays: [u16]) {
  require y * @shape.width + x >= @position

  @skip_to(y * @shape.width + x)
  @read_next(edit grays)
}

// Checks the rest of the file. The format lets a raw picture be followed by others.
pub fn Picture.check_rest(edit self) {
  @skip_to(@shape.width * @shape.height)
  skip_gap(edit @input)
  if @input.fill(2) > 0 and not (@is_raw and @input.buffered().starts_with("P5")) {
    fail damage(@input, :too_long)
  }
}

fn Picture.skip_to(edit self, position: Int) {
  var unused = List.filled(min(position - @position, piece_size), u16(0))
  while @position < position {
    @read_next(edit unused[..min(position - @position, piece_size)])
  }
}

fn Picture.read_next(edit self, edit grays: [u16]) {
  max_gray = @shape.max_gray
  if @is_raw {
    size = if max_gray < 256 { grays.size } else { 2 * grays.size }
    if @input.fill(size) < size { fail damage(@input, :cut_short) }
    if unpack(@input.buffered()[..size], edit grays) > max_gray { fail damage(@input, :too_bright) }
    @input.skip(size)
  } else {
    for edit gray in grays {
      gray = u16(read_number(edit @input, max_gray) else fail damage(@input, :too_bright))
    }
  }

  @position += grays.size
}

// A gray is one byte, or two with the high one first. This returns the brightest.
fn unpack(bytes: [u8], edit grays: [u16]) -> u16 {
  if bytes.size == grays.size {
    for i, edit gray in grays { gray = bytes[i] }
  } else {
    for i, edit gray in grays { gray = bytes.load_be16(2 * i) }
  }

  var brightest = u16(0)
  for gray in grays { brightest = max(brightest, gray) }
  brightest
}

fn read_size(edit input: io.Reader, limit: Int) -> Int {
  if read_number(edit input, limit) is some(size) and size > 0 { return size }
  fail damage(input, :bad_header)
}

// The next number, or none if it's over the limit.
fn read_number(edit input: io.Reader, limit: Int) -> Int? {
  claim if succeeds and result is some(found) { 0 <= found <= max(limit, 0) }

  skip_gap(edit input)
  if peek(edit input) is none { fail damage(input, :cut_short) }
  var number = 0
  while peek(edit input) is some(byte) and not is_gap(byte) {
    digit = byte.to_digit(10) else fail damage(input, :not_a_number)
    number = try (try number.checked_mul(10)).checked_add(digit)
    if number > limit { return none }
    input.skip(1)
  }

  number
}

inline fn is_gap(byte: u8) -> Bool { byte is ' ' | '\t'..='\r' | '#' }

inline fn skip_gap(edit input: io.Reader) {
  while peek(edit input) is some(byte) and is_gap(byte) {
    if byte == '#' { skip_comment(edit input) } else { input.skip(1) }
  }
}

// If a comment is next, this stops at the line break that ends it.
fn skip_comment(edit input: io.Reader) {
  if peek(edit input) is not some('#') { return }
  while peek(edit input) is some(byte) and byte is not ('\n' | '\r') { input.skip(1) }
}

inline fn peek(edit input: io.Reader) -> u8? {
  if input.fill(1) > 0 { input.buffered()[0] } else { none }
}

fn damage(input: io.Reader, problem: Problem) -> Damaged { Damaged { name: input.name, problem } }
