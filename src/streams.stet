// Sixteen of `random`'s generators side by side, one in each lane of a vector. They're
// xoshiro256**, whose state is four words, and whose next draw depends on the second word alone.
import random { Rng }

pub const lanes = 16

pub type Words = [u64; lanes]

pub type Streams { a: Words, b: Words, c: Words, d: Words }

// Lane k is `random.stream(seed, first + k)`, but that stream only begins after `delays[k]` draws.
pub fn Streams.new(seed: Int, first: Int, delays: [Int]) -> Streams {
  require delays.size == lanes

  var a = [u64(0); lanes], b = [u64(0); lanes], c = [u64(0); lanes], d = [u64(0); lanes]
  for k, delay in delays {
    (a[k], b[k], c[k], d[k]) = rewind(random.stream(seed, first + k).stand_in(), delay)
  }

  Streams { a, b, c, d }
}

// Undoes `draws` steps.
fn rewind(state: (u64, u64, u64, u64), draws: Int) -> (u64, u64, u64, u64) {
  var a = state.0, b = state.1, c = state.2, d = state.3
  for _ in 0..draws {
    d = d.rotate_left(19)
    a ^= d
    mixed = b ^ c
    earlier = mixed ^ (mixed <<% 17) ^ (mixed <<% 34) ^ (mixed <<% 51)
    (b, c, d) = (earlier, b ^ earlier ^ a, d ^ earlier)
  }

  (a, b, c, d)
}

// Takes pairs of draws from each lane, until it has filled both lists.
pub simd fn Streams.draw_pairs(edit self, edit firsts: [u64], edit seconds: [u64]) {
  require firsts.size == seconds.size, firsts.size % lanes == 0

  // The compiler keeps these in registers, as it wouldn't the fields.
  var a = @a, b = @b, c = @c, d = @d
  for i in 0..firsts.size / lanes {
    first = next(edit a, edit b, edit c, edit d)
    second = next(edit a, edit b, edit c, edit d)
    for k in 0..lanes { firsts[i * lanes + k] = first[k] }
    for k in 0..lanes { seconds[i * lanes + k] = second[k] }
  }

  self = Streams { a, b, c, d }
}

inline fn next(edit a: Words, edit b: Words, edit c: Words, edit d: Words) -> Words {
  var draws = [u64(0); lanes]
  for k in 0..lanes {
    draws[k] = (b[k] *% 5).rotate_left(7) *% 9
    shifted = b[k] <<% 17
    c[k] ^= a[k]
    d[k] ^= b[k]
    b[k] ^= c[k]
    a[k] ^= d[k]
    c[k] ^= shifted
    d[k] = d[k].rotate_left(45)
  }

  draws
}

// Multiplying by these undoes multiplying by 5 and by 9.
const fifth: u64 = 0xcccc_cccc_cccc_cccd
const ninth: u64 = 0x8e38_e38e_38e3_8e39

// What `Rng.normal32_pair` makes of a draw. It asks a generator that's about to give that draw.
pub inline fn normals_from(draw: u64) -> (F32, F32) {
  word = (draw *% ninth).rotate_left(57) *% fifth
  var rng = Rng.from_stand_in((1, word, 0, 0)) else panic("only a state of zeros is refused")
  rng.normal32_pair()
}
