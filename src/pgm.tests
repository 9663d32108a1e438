import system { FakeDisk }

with Fs, Disk, FileInfo, FileControl = FakeDisk.new()

// The last two grays of a file's first row.
fn corner_of(file: [u8]) -> List<u16> {
  Fs.files["a.pgm"] = file
  var picture = Picture.open("a.pgm")
  var grays = List.filled(min(picture.shape.width, 2), u16(0))
  picture.read_at(picture.shape.width - grays.size, 0, edit grays)
  picture.check_rest()
  grays
}

fn problem_with(file: [u8]) -> Problem? {
  _ = corner_of(file) catch Damaged(e) {
    expect e.name == "a.pgm"
    return e.problem
  }

  none
}

test "a plain picture may have any blanks and comments" {
  file = each(
    "P2 3 2 9 1 2 3 4 5 6",
    "P2\r\n# 7 7\r\n3\t2\r\n9\r\n1 002 3\r\n4 5 6\r\n\r\n",
    "P2#a\n3#b\r2 #c\n#d\n9#e\n1 2#f\n3 4 5 6 #g",
  )
  expect corner_of(file) == [2, 3]
}

test "a raw gray may look like a blank or a comment" {
  expect corner_of(each("P5 2 1 255\n\n#", "P5 2 1 255#a\n\n#")) == ['\n', '#']
}

test "a raw gray has two bytes if the maximum is over 255" {
  expect corner_of(concat(["P5 3 1 256\n", [0, 9, 1, 0, 0, 1]])) == [256, 1]
  expect corner_of(concat(["P5 2 1 65535\n", [255, 255, 1, 2]])) == [65_535, 258]
}

test "only the first of several raw pictures is read" {
  expect corner_of("P5 2 1 255\nabP5 2 1 255\ncd") == ['a', 'b']
}

test "each kind of damage is found, even in pixels that aren't wanted" {
  expect problem_with(each("", "P", "P6 1 1 255\nabc", "P21 1 1 1", " P2 1 1 1 1")) == :not_pgm
  expect problem_with(each("P2 0 1 9 ", "P2 1 0 9 ", "P2 1 1 0 0", "P2 1 1 65536 0")) == :bad_header
  expect problem_with(each("P2 99999999999999999999 1 9 0", "P5 9999999999 9999999999 9 "))
    == :bad_header
  expect problem_with(each("P2 -1 1 9 0", "P2 1 1 9 1.0", "P2 1 2 9 1 x", "P5 1 1 255a"))
    == :not_a_number
  expect problem_with(each("P2 1 1", "P5 1 1 9", "P2 1 2 9 1 #2", "P5 1 1 256 a")) == :cut_short
  expect problem_with("P5 999999999999 2 255 abc") == :cut_short
  expect problem_with(each("P2 3 1 9 10 0 0", "P2 1 2 9 0 99999999999999999999")) == :too_bright
  expect problem_with(each("P5 3 1 97 baa", "P5 1 2 97 ab", "P5 1 1 300 aa")) == :too_bright
  expect problem_with(each("P2 1 1 9 1 2", "P5 1 1 255\r\na")) == :too_long
}

test "no damage stops the run" (at: u8, bytes: List<u8>, end: u8) {
  file = each("P2 3 2 99 1 2 3 4 5 6\n", "P5\n# a\n3 2\n30000\naabbccddeeff").bytes
  _ = problem_with(concat([
    file.first_items(at % 32),
    bytes.first_items(3),
    file.last_items(end % 32),
  ]))
}
