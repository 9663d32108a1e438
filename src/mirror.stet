// The simulated glass. A place on it is given as u and v, which run from -1 to 1, rightward and
// downward. A height is in nanometers above the figure that the grinder wants.
import math { tau }
import random { Rng }

// A round patch that was polished too little, or too much.
pub data Bump { u: F32, v: F32, radius: F32, height: F32 }

// A ring that stands proud, as strokes that are all of one length leave it.
pub data Zone { radius: F32, half_width: F32, height: F32 }

pub data Mirror {
  zone: Zone,
  bumps: [Bump; 4],
  edge_drop: F32,           // how far the edge is turned down
  astigmatism: (F32, F32),  // a saddle along the axes, and one along the diagonals
}

const turned_edge_width: F32 = 0.15

// The first bump is a hill or a hole in the center. Of the others, two are high and one is low.
pub fn Mirror.random(edit rng: Rng) -> Mirror {
  center = Bump { u: 0.0, v: 0.0, radius: 0.3, height: between(edit rng, -90.0, 130.0) }
  Mirror {
    zone: Zone {
      radius: between(edit rng, 0.45, 0.7),
      half_width: between(edit rng, 0.14, 0.22),
      height: between(edit rng, 50.0, 90.0),
    },
    bumps: [center, bump(edit rng, 1.0), bump(edit rng, 1.0), bump(edit rng, -1.0)],
    edge_drop: between(edit rng, 40.0, 130.0),
    astigmatism: (between(edit rng, -40.0, 40.0), between(edit rng, -40.0, 40.0)),
  }
}

fn bump(edit rng: Rng, sign: F32) -> Bump {
  (u, v) = polar(between(edit rng, 0.3, 0.75), edit rng)
  Bump { u, v, radius: between(edit rng, 0.2, 0.35), height: sign * between(edit rng, 70.0, 130.0) }
}

pub inline fn Mirror.height_at(self, u: F32, v: F32) -> F32 {
  radius = (u * u + v * v).sqrt()
  off_zone = (radius - @zone.radius) / @zone.half_width
  into_edge = max(radius - (1.0 - turned_edge_width), 0.0) / turned_edge_width
  var height = @zone.height * hump(off_zone * off_zone) - @edge_drop * into_edge * into_edge
  height += @astigmatism.0 * (u * u - v * v) + @astigmatism.1 * 2.0 * u * v
  for i in 0..4 {
    Bump { u: center_u, v: center_v, radius: width, height: peak } = @bumps[i]
    squared = (u - center_u) * (u - center_u) + (v - center_v) * (v - center_v)
    height += peak * hump(squared / (width * width))
  }

  height
}

// Falls smoothly from 1 to 0 as a distance goes from 0 to 1. It takes the distance's square.
inline fn hump(squared: F32) -> F32 {
  rest = max(1.0 - squared, 0.0)
  rest * rest
}

pub fn between(edit rng: Rng, low: F64, high: F64) -> F32 { F32(low + (high - low) * rng.float()) }

// A vector of this length, in a random direction.
pub fn polar(length: F32, edit rng: Rng) -> (F32, F32) {
  direction = between(edit rng, 0.0, tau)
  (length * direction.cos(), length * direction.sin())
}
