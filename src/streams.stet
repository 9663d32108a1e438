// Sixteen of `random`'s generators side by side, one in each lane of a vector. They're
// xoshiro256**, whose state is four words, and whose next draw depends on the second word alone.
import arrays
import random { Rng }

pub const lanes = 16

pub type Words = [u64; lanes]

pub type Streams { a: Words, b: Words, c: Words, d: Words }

// Lane k is `random.stream(seed, first + k)`, but that stream only begins after `delays[k]` draws.
pub fn Streams.new(seed: Int, first: Int, delays: [Int; lanes]) -> Streams {
  states: [(u64, u64, u64, u64); lanes] =
    arrays.filled_by(k => rewind(random.stream(seed, first + k).stand_in(), delays[k]))
  Streams {
    a: arrays.map(states, state => state.0),
    b: arrays.map(states, state => state.1),
    c: arrays.map(states, state => state.2),
    d: arrays.map(states, state => state.3),
  }
}

// Undoes `draws` steps.
fn rewind(state: (u64, u64, u64, u64), draws: Int) -> (u64, u64, u64, u64) {
  var a = state.0, b = state.1, c = state.2, d = state.3
  for _ in 0..draws {
    d = d.rotate_left(19)
    a ^= d
    mixed = b ^ c
    earlier = mixed ^ (mixed <<% 17) ^ (mixed <<% 34) ^ (mixed <<% 51)
    (b, c, d) = (earlier, b ^ earlier ^ a, d ^ earlier)
  }

  (a, b, c, d)
}

// Takes a step, and returns the word that each lane's draw is made from.
pub inline fn Streams.next(edit self) -> Words {
  words = @b
  for k in 0..lanes {
    shifted = @b[k] <<% 17
    @c[k] ^= @a[k]
    @d[k] ^= @b[k]
    @b[k] ^= @c[k]
    @a[k] ^= @d[k]
    @c[k] ^= shifted
    @d[k] = @d[k].rotate_left(45)
  }

  words
}

// A generator whose next two draws are made from these words.
pub inline fn replay(first: u64, second: u64) -> Rng {
  Rng.from_stand_in((first ^ second, first, 0, 1)) else panic("only a state of zeros is refused")
}
