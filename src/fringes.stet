// The simulated interferometer. It lights a flawed mirror through specks of dust, and has the
// camera measure each pixel. It does that a tile at a time, and keeps no frame.
import math { tau }
import random { Rng }
import ./angles { Angle, Angles, turn }
import ./disc { Disc, Side }
import ./laser { helium_neon_fringe }
import ./mirror { Area, Mirror, between, polar }
import ./streams { Streams, lanes }
import ./estimates { Estimator }
import ./camera { Doubts, Exposures }
import ./tiles { Strip, block, tile_area, tile_width }

// A speck of dust hides the fringes, and scatters light of its own.
data Speck { u: F32, v: F32, radius: F32 }

const speck_noise: F32 = 0.2

pub data Bench {
  mirror: Mirror,
  tilt: (F32, F32),  // fringes from the center to the right, and to the bottom
  dust: List<Speck>,
  noise: F32,  // each frame's standard deviation, where the brightest fringes swing by 1
  seed: Int,
}

// The mirror depends only on the seed, so the same one can be measured in better or worse light.
pub fn Bench.new(seed: Int, noise_percent: u16, specks: u16) -> Bench {
  var rng = random.new(seed), dust = List<Speck>()
  glass = Mirror.random(edit rng)
  tilt = polar(between(edit rng, 4.0, 7.0), edit rng)
  for _ in 0..specks {
    (u, v) = polar(between(edit rng, 0.0, 1.0).sqrt(), edit rng)
    dust.push(Speck { u, v, radius: between(edit rng, 0.012, 0.04) })
  }

  Bench { mirror: glass, tilt, dust, noise: F32(noise_percent) / 100.0, seed }
}

// The u or v of a pixel's center.
pub inline fn place(side: Side, pixel: Int) -> F32 { F32(i32(2 * pixel + 1 - side)) / F32(side) }

// The true phase, in fringes.
pub inline fn Bench.phase_at(self, u: F32, v: F32) -> F32 {
  @phase_over(@mirror.height_at(u, v), u, v)
}

inline fn Bench.phase_over(self, height: F32, u: F32, v: F32) -> F32 {
  in_fringes(height) + @tilt.0 * u + @tilt.1 * v
}

// The same as dividing, to the last bit, but it leaves the processor's divider free. It multiplies
// by the reciprocal, and then corrects that by the remainder.
pub inline fn in_fringes(nanometers: F32) -> F32 {
  divisor = F32(helium_neon_fringe)
  rough = nanometers * (1.0 / divisor)
  rough.mul_add(-divisor, nanometers).mul_add(1.0 / divisor, rough)
}

// The beam is dimmer toward the rim.
inline fn swing_at(u: F32, v: F32, clearness: F32) -> F32 {
  clearness * (1.0 - 0.3 * (u * u + v * v))
}

inline fn Bench.noise_at(self, clearness: F32) -> F32 { @noise + speck_noise * (1.0 - clearness) }

pub fn Bench.measure(self, disc: Disc) -> Angles {
  Angles.by_bands(disc, lanes, (top, edit glass) => {
    @measure_strip(disc.side, Strip.new(disc, top), edit glass)
  })
}

// A tile's angles are estimated, and the few that are in doubt are then worked out in full.
fn Bench.measure_strip(self, side: Side, strip: Strip, edit glass: [Angle]) {
  // Each row has its own generator, so the noise doesn't depend on how the cores share the work. A
  // pixel takes two draws, and a row's first draw is for its first pixel of glass.
  delays = strip.rows.map(row => 2 * (row.start - strip.columns.start))
  var generators = Streams.new(@seed, strip.top, delays)
  var vs = [F32(0); lanes]
  for k in 0..lanes { vs[k] = place(side, strip.top + k) }
  dust =
    @dust.filter(speck => vs.any(v => speck.crosses_row(v))).map(speck => Shadow.of(speck, side))
  var tile = Exposures {}, estimator = Estimator.new(), doubts = Doubts.new()
  var clearness = [F32(1); tile_area], is_clear = true
  for left in strip.columns.start..strip.columns.end by tile_width {
    if not is_clear { clearness.fill(1.0) }
    is_clear = true
    for shadow in dust {
      if shadow.last >= left and shadow.first < left + tile_width {
        shadow.dim(side, left, vs, edit clearness)
        is_clear = false
      }
    }

    generators.draw_pairs(edit tile.first, edit tile.second)
    @expose(side, left, vs, clearness, edit tile)
    estimator.estimate(tile)
    strip.store(left, estimator.angles, edit glass)
    for pixel in estimator.doubtful() {
      at = strip.index_of(left + pixel / lanes, pixel % lanes) else continue
      doubts.add(tile, pixel, at, edit glass)
    }
  }

  doubts.settle(edit glass)
}

// Finds the light that falls on a tile.
simd fn Bench.expose(
  self,
  side: Side,
  left: Int,
  rows: [F32; lanes],
  clearness: [F32; tile_area],
  edit tile: Exposures,
) {
  require 0 <= left < side

  var columns = [F32(0); tile_width], vs = [F32(0); block]
  for i in 0..tile_width { columns[i] = place(side, left + i) }
  for k in 0..block { vs[k] = rows[k % lanes] }
  flaws = @mirror.flaws_in(Area {
    left: columns[0],
    right: columns[tile_width - 1],
    top: rows[0],
    bottom: rows[lanes - 1],
  })

  tiles.each_part(block, at => {
    var us = [F32(0); block]
    for i in 0..block / lanes {
      for k in 0..lanes { us[i * lanes + k] = columns[at / lanes + i] }
    }

    heights = @mirror.heights_at(flaws, us, vs)
    for k in 0..block {
      tile.fringes[at + k] = @phase_over(heights[k], us[k], vs[k])
      tile.swing[at + k] = swing_at(us[k], vs[k], clearness[at + k])
      tile.noise[at + k] = @noise_at(clearness[at + k])
    }
  })
}

inline fn Speck.crosses_row(self, v: F32) -> Bool { (v - @v).abs() < @radius }

// A speck, and the first and last columns that it covers.
data Shadow { speck: Speck, first: Int, last: Int }

fn Shadow.of(speck: Speck, side: Side) -> Shadow {
  first = column_at(side, speck.u - speck.radius)
  Shadow { speck, first, last: column_at(side, speck.u + speck.radius) }
}

// Lowers the share of the fringes that gets past the dust, at each pixel of a tile.
simd fn Shadow.dim(self, side: Side, left: Int, vs: [F32; lanes], edit shares: [F32; tile_area]) {
  speck = @speck
  for x in max(@first, left)..=min(@last, left + tile_width - 1) {
    across = place(side, x) - speck.u
    var passed = [F32(0); lanes]
    for k in 0..lanes {
      distance = across.hypot(vs[k] - speck.v) / speck.radius
      share = (4.0 * distance - 3.0).clamp(0.0, 1.0)  // Its outer quarter is a soft edge.
      passed[k] = if speck.crosses_row(vs[k]) { share } else { 1.0 }
    }

    edit column = shares[(x - left) * lanes..][..lanes]
    for k in 0..lanes { column[k] *= passed[k] }
  }
}

// A speck may hang over the picture's edge.
fn column_at(side: Side, u: F32) -> Int {
  ((u + 1.0) * F32(side) / 2.0).to_int_clamped(0, side - 1)
}
