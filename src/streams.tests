import arrays

test "each lane repeats its own stream, after its delay" (seed: Int, first: u16, waits: [u8; 16]) {
  var streams = Streams.new(seed, first, arrays.map(waits, wait => Int(wait)))
  words = List.filled_by(260, _ => streams.next())
  for k in 0..lanes {
    var expected = random.stream(seed, first + k)
    for at in Int(waits[k])..Int(waits[k]) + 4 by 2 {
      var replayed = replay(words[at][k], words[at + 1][k])
      expect replayed.next() == expected.next()
      expect replayed.next() == expected.next()
    }
  }
}
