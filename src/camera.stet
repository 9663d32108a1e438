// The simulated camera. It takes four noisy frames of the fringes, a quarter turn apart, and
// reduces them to one angle for each pixel. This is what defines the angles, which estimates.stet
// has to match.
import math { tau }
import ./angles { Angle, turn }
import ./limits { frame_roundings, rounding }
import ./streams { lanes, normals_from }
import ./tiles { tile_area }

// All that the angles of a tile's worth of pixels depend on.
pub data Exposures {
  first: [u64; tile_area] = [0; tile_area],  // the draws that make the noise
  second: [u64; tile_area] = [0; tile_area],
  fringes: [F32; tile_area] = [0.0; tile_area],  // the true phase
  swing: [F32; tile_area] = [0.0; tile_area],    // the fringes' strength, which is at most 1
  noise: [F32; tile_area] = [0.0; tile_area],    // each frame's standard deviation
}

// Pixels that are waiting to be worked out in full, and where to store their angles. They're
// gathered up so that they fill whole vectors.
pub type Doubts {
  waiting: Exposures = Exposures {},
  places: [u32; batch] = [0; batch],
  count: Int = 0,
}

const batch = 128

pub fn Doubts.new() -> Doubts { Doubts {} }

pub inline fn Doubts.add(edit self, from: Exposures, pixel: Int, place: Int, edit glass: [Angle]) {
  at = @count
  @waiting.first[at] = from.first[pixel]
  @waiting.second[at] = from.second[pixel]
  @waiting.fringes[at] = from.fringes[pixel]
  @waiting.swing[at] = from.swing[pixel]
  @waiting.noise[at] = from.noise[pixel]
  @places[at] = u32(place)
  @count = at + 1
  if @count == batch { @settle(edit glass) }
}

pub simd fn Doubts.settle(edit self, edit glass: [Angle]) {
  for at in 0..@count by 32 {
    var a = [F32(0); 32], b = [F32(0); 32], c = [F32(0); 32], d = [F32(0); 32]
    var cosine = [F32(0); 32], sine = [F32(0); 32], units = [F32(0); 32]
    for k in 0..32 { (a[k], b[k]) = normals_from(@waiting.first[at + k]) }
    for k in 0..32 { (c[k], d[k]) = normals_from(@waiting.second[at + k]) }
    for k in 0..32 {
      (cosine[k], sine[k]) = light_of(@waiting.fringes[at + k], @waiting.swing[at + k])
    }

    for k in 0..32 {
      noise = @waiting.noise[at + k]
      units[k] = reduce([
        frame(cosine[k], noise, a[k]),
        frame(-sine[k], noise, b[k]),
        frame(-cosine[k], noise, c[k]),
        frame(sine[k], noise, d[k]),
      ])
    }

    for k, place in @places[at..min(at + 32, @count)] { glass[place] = wrap(units[k]) }
  }

  @count = 0
}

// What the fringes add to the first frame, and to the last.
pub inline fn light_of(fringes: F32, swing: F32) -> (F32, F32) {
  phase = fringes * F32(tau)
  (swing * phase.cos(), swing * phase.sin())
}

inline fn frame(light: F32, noise: F32, draw: F32) -> F32 {
  spec lit = 1.0 + F64(light)
  spec noisy = F64(noise) * F64(draw)
  claim if light.abs() <= 1.0 and 0.0 <= noise <= 1000.0 and draw.abs() <= 10.0 {
    (F64(result) - (lit + noisy)).abs()
      <= 1.002 * frame_roundings * rounding * (lit + noisy.abs()) + 1e-12
  }

  (bright, stray) = (1.0 + light, noise * draw)
  proof if light.abs() <= 1.0 and 0.0 <= noise <= 1000.0 and draw.abs() <= 10.0 {
    prove (F64(stray) - noisy).abs() <= 1.0001 * rounding * noisy.abs() + 1e-14 by {
      cases draw >= 0.0
    }
  }

  bright + stray
}

// The four-step formula. Taking differences cancels the background light, and their ratio cancels
// the fringes' strength. It returns a whole number of an angle's units, up to half a turn each way.
inline fn reduce(frames: [F32; 4]) -> F32 {
  direction_of(frames[0] - frames[2], frames[3] - frames[1]).round()
}

pub inline fn direction_of(x: F32, y: F32) -> F32 { y.atan2(x) * F32(F64(turn) / tau) }

inline fn wrap(units: F32) -> Angle {
  Angle.wrap(units.to_int() else panic("the frames are finite"))
}
