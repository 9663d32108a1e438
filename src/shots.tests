// Camera frames of glass whose true shape is known.
import math { tau }
import random
import ./fringes { place }

// The tilt is in fringes for each radius, rightward and downward. The noise is in grays, and so is
// the flicker, which is how much brighter each frame is.
pub data Shot {
  side: Int,
  seed: u32 = 1,
  tilt: (F64, F64) = (2.0, 1.5),
  noise: F64 = 2.0,
  flicker: [F64; 4] = [0.0; 4],
}

// `height_at` is given u and v, which run from -1 to 1, and the distance from the center. It
// returns the glass's height in fringes, or none where there are no fringes.
pub fn Shot.frames(self, height_at: fn(F64, F64, F64) -> F64?) -> List<List<u8>> {
  var rng = random.new(@seed), frames = List.filled(4, concat(["P5 {@side} {@side} 255\n"]))
  for y in 0..@side {
    for x in 0..@side {
      (u, v) = (F64(place(@side, x)), F64(place(@side, y)))
      phase = height_at(u, v, u.hypot(v)).map(height => height + @tilt.0 * u + @tilt.1 * v)
      for k, edit frame in frames {
        wave = phase.map(fringes => (tau * (fringes + F64(k) / 4.0)).cos()) else 0.0
        gray = 128.0 + @flicker[k] + 100.0 * wave + @noise * rng.normal()
        frame.push(u8(gray.round().to_int_clamped(0, 255)))
      }
    }
  }

  frames
}
