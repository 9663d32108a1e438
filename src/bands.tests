test "a height on a boundary is in the band that's nearer the plane" {
  heights = [105.1, 105.0, 70.1, 70.0, 35.1, 35.0, -35.0, -35.1, -70.0, -70.1]
  expect heights.map(height => Band.of(height).symbol).join("") == "#**++..--="
}
