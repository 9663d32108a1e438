import ./samples

test "a step goes the short way round" {
  expect step(100, 130) == 30 and step(130, 100) == -30
  expect step(65_530, 4) == 10 and step(4, 65_530) == -10
}

test "a loop that winds once has a charge, whose sign is its direction" {
  expect charge(0, 16_384, 49_152, 32_768) == 1
  expect charge(0, 49_152, 16_384, 32_768) == -1
  expect charge(65_000, 200, 100, 900) == 0
}

test "half a turn cancels when a loop crosses it and comes back" {
  expect step(0, 32_768) == -32_768 and step(32_768, 0) == -32_768
  expect charge(0, 32_768, 0, 32_768) == 0
  expect charge(0, 0, 32_768, 32_768) == 0
}

test "each pixel of glass keeps its own angle" {
  measured = samples.picture(each(1..20), (x, y) => 100 * y + x)
  for y in 0..measured.disc.side {
    glass = measured.disc.row(y)
    expect measured.span(y) == glass
    expect measured.get(glass.start - 1, y) is none and measured.get(glass.end, y) is none
    for x in glass.start..glass.end { expect measured.at(x, y) == 100 * y + x }
  }
}

test "a row's sums are its steps, added one at a time" (first: u16, rest: List<u16>) {
  row = [first] + rest + rest + rest
  var rises = List.filled(row.size, i32(9))
  add_up(row, edit rises)
  for index, rise in rises { expect rise == rise_to(row, index) }
}
