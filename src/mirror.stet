// The simulated glass. A place on it is given as u and v, which run from -1 to 1, rightward and
// downward. A height is in nanometers above the figure that the grinder wants.
import math { tau }
import random { Rng }

// A round patch that was polished too little, or too much.
pub data Bump { u: F32, v: F32, radius: F32, height: F32 }

// A ring that stands proud, as strokes that are all of one length leave it.
pub data Zone { radius: F32, half_width: F32, height: F32 }

pub data Mirror {
  zone: Zone,
  bumps: [Bump; 4],
  edge_drop: F32,           // how far the edge is turned down
  astigmatism: (F32, F32),  // a saddle along the axes, and one along the diagonals
}

const turned_edge_width: F32 = 0.15

// The first bump is a hill or a hole in the center. Of the others, two are high and one is low.
pub fn Mirror.random(edit rng: Rng) -> Mirror {
  center = Bump { u: 0.0, v: 0.0, radius: 0.3, height: between(edit rng, -90.0, 130.0) }
  Mirror {
    zone: Zone {
      radius: between(edit rng, 0.45, 0.7),
      half_width: between(edit rng, 0.14, 0.22),
      height: between(edit rng, 50.0, 90.0),
    },
    bumps: [center, bump(edit rng, 1.0), bump(edit rng, 1.0), bump(edit rng, -1.0)],
    edge_drop: between(edit rng, 40.0, 130.0),
    astigmatism: (between(edit rng, -40.0, 40.0), between(edit rng, -40.0, 40.0)),
  }
}

fn bump(edit rng: Rng, sign: F32) -> Bump {
  (u, v) = polar(between(edit rng, 0.3, 0.75), edit rng)
  Bump { u, v, radius: between(edit rng, 0.2, 0.35), height: sign * between(edit rng, 70.0, 130.0) }
}

pub inline fn Mirror.height_at(self, u: F32, v: F32) -> F32 {
  radius = (u * u + v * v).sqrt()
  var height = @zone.height_at(radius) - @edge_drop_at(radius) + @saddle_at(u, v)
  for i in 0..4 { height += @bumps[i].height_at(u, v) }
  height
}

pub data Area { left: F32, right: F32, top: F32, bottom: F32 }

// Which flaws reach into an area. Most tiles are clear of most flaws, which add exactly nothing.
pub type Flaws { has_zone: Bool, has_edge: Bool, has_bump: [Bool; 4] }

pub inline fn Mirror.flaws_in(self, area: Area) -> Flaws {
  (inner, outer) = (area.nearest_to(0.0, 0.0), area.farthest_from_center())
  var has_bump = [false; 4]
  for i in 0..4 {
    has_bump[i] = area.nearest_to(@bumps[i].u, @bumps[i].v) < @bumps[i].radius
  }

  Flaws {
    has_zone: inner < @zone.radius + @zone.half_width and outer > @zone.radius - @zone.half_width,
    has_edge: outer > 1.0 - turned_edge_width,
    has_bump,
  }
}

// What `height_at` gives for many places, in an area that has these flaws.
pub inline fn Mirror.heights_at<n>(self, flaws: Flaws, us: [F32; n], vs: [F32; n]) -> [F32; n] {
  var heights = [F32(0); n], radii = [F32(0); n]
  if flaws.has_zone or flaws.has_edge {
    for k in 0..n { radii[k] = (us[k] * us[k] + vs[k] * vs[k]).sqrt() }
  }

  if flaws.has_zone {
    for k in 0..n { heights[k] = @zone.height_at(radii[k]) }
  }

  if flaws.has_edge {
    for k in 0..n { heights[k] -= @edge_drop_at(radii[k]) }
  }

  for k in 0..n { heights[k] += @saddle_at(us[k], vs[k]) }
  for i in 0..4 {
    if flaws.has_bump[i] {
      for k in 0..n { heights[k] += @bumps[i].height_at(us[k], vs[k]) }
    }
  }

  heights
}

// An area's distances err on the safe side by this much, which is far more than any rounding.
const leeway: F32 = 0.0001

inline fn Area.nearest_to(self, u: F32, v: F32) -> F32 {
  across = gap(u, @left, @right)
  down = gap(v, @top, @bottom)
  (across * across + down * down).sqrt() - leeway
}

inline fn gap(at: F32, low: F32, high: F32) -> F32 {
  if at < low { low - at } else if at > high { at - high } else { 0.0 }
}

inline fn Area.farthest_from_center(self) -> F32 {
  (across, down) = (max(-@left, @right), max(-@top, @bottom))
  (across * across + down * down).sqrt() + leeway
}

inline fn Zone.height_at(self, radius: F32) -> F32 {
  off_zone = (radius - @radius) / @half_width
  @height * hump(off_zone * off_zone)
}

inline fn Mirror.edge_drop_at(self, radius: F32) -> F32 {
  into_edge = max(radius - (1.0 - turned_edge_width), 0.0) / turned_edge_width
  @edge_drop * into_edge * into_edge
}

inline fn Mirror.saddle_at(self, u: F32, v: F32) -> F32 {
  @astigmatism.0 * (u * u - v * v) + @astigmatism.1 * 2.0 * u * v
}

inline fn Bump.height_at(self, u: F32, v: F32) -> F32 {
  squared = (u - @u) * (u - @u) + (v - @v) * (v - @v)
  @height * hump(squared / (@radius * @radius))
}

// Falls smoothly from 1 to 0 as a distance goes from 0 to 1. It takes the distance's square.
inline fn hump(squared: F32) -> F32 {
  rest = max(1.0 - squared, 0.0)
  rest * rest
}

pub fn between(edit rng: Rng, low: F64, high: F64) -> F32 { F32(low + (high - low) * rng.float()) }

// A vector of this length, in a random direction.
pub fn polar(length: F32, edit rng: Rng) -> (F32, F32) {
  direction = between(edit rng, 0.0, tau)
  (length * direction.cos(), length * direction.sin())
}
