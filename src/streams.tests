test "each lane repeats its own stream, after its delay" (seed: Int, first: u16, waits: [u8; 16]) {
  var streams = Streams.new(seed, first, waits.map(wait => Int(wait)))
  var firsts = List.filled(130 * lanes, u64(0)), seconds = List.filled(130 * lanes, u64(0))
  streams.draw_pairs(edit firsts[..lanes], edit seconds[..lanes])
  streams.draw_pairs(edit firsts[lanes..], edit seconds[lanes..])
  for k in 0..lanes {
    var expected = random.stream(seed, first + k)
    for at in Int(waits[k])..260 {
      expect (if at % 2 == 0 { firsts[..] } else { seconds[..] })[at / 2 * lanes + k]
        == expected.next()
    }
  }
}

test "a draw gives the noise that its generator would have" (seed: Int) {
  var rng = random.new(seed), twin = random.new(seed)
  expect normals_from(rng.next()) == twin.normal32_pair()
}
