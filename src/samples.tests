// Small pictures of angles for the tests, and the steps that take one to its surface.
import math { tau }
import random
import ./angles { Angles, turn }
import ./clean { Clean }
import ./cuts { Cuts }
import ./dead { Dead }
import ./disc { Disc, Point, Side }
import ./heights { Heights }
import ./joining
import ./laser { Wavelength }
import ./residues
import ./surface { Surface }

pub fn picture(side: Side, height_at: fn(Int, Int) -> Int) -> Angles {
  disc = Disc { side }
  rows = List.filled_by(side, y => { List.filled_by(side, x => u16.wrap(height_at(x, y))) })

  Angles.by_bands(disc, 1, (y, edit row) => {
    row.copy_from(rows[y][disc.row(y).start..disc.row(y).end])
  })
}

// The same picture, but with these pixels dead.
pub fn with_dead(measured: Angles, is_dead: fn(Int, Int) -> Bool) -> Angles {
  disc = measured.disc
  var pixels = List<u16>(), rows = List.filled(disc.side, List<u32>())
  for y in 0..disc.side {
    pixels.extend(measured.row(y))
    for x in disc.row(y).start..disc.row(y).end {
      if not is_dead(x, y) { continue }
      rows[y].grow_to(x / 32 + 1, 0)
      rows[y][x / 32] |= u32(1) << (x % 32)
    }
  }

  Angles.new(disc, pixels, Dead { rows })
}

// Dead pixels that are scattered, and in a few discs, rings and bars. One pixel is always spared,
// since the command refuses glass that's all dead.
pub data Shadows { scattered: Percent, seed: u32 }

pub fn Shadows.over(self, measured: Angles) -> Angles {
  side = measured.disc.side
  var rng = random.new(@seed)
  rings = List.filled_by(rng.below(4), _ => {
    (rng.below(side), rng.below(side), 1 + rng.below(side / 3 + 1), 1 + rng.below(side / 4 + 1))
  })

  bars = List.filled_by(rng.below(3), _ => (rng.below(side), rng.below(side), rng.below(3) - 1))
  with_dead(measured, (x, y) => {
    is_in_ring = rings.any(((column, row, radius, width)) => {
      radius - width <= ((x - column).pow(2) + (y - row).pow(2)).isqrt() < radius
    })

    is_in_bar = bars.any(((column, row, slope)) => x >= column and y - row == slope * (x - column))
    is_scattered = rng.below(1_000_000) < @scattered.pow(3)
    (is_in_ring or is_in_bar or is_scattered) and (x, y) != (side / 2, side - 1)
  })
}

// A picture that winds once round each of these corners, given as x, y and charge.
pub fn whirls(side: Side, centers: [(Int, Int, Int)]) -> Angles {
  picture(side, (x, y) => {
    var turns = 0.0
    for (center_x, center_y, charge) in centers {
      turns += F64(charge) * (F64(y - center_y) + 0.5).atan2(F64(x - center_x) + 0.5) / tau
    }

    (turns * F64(turn)).to_int() else panic("the sum is finite")
  })
}

pub type SmallSide = Int where 1 <= it <= 24
pub type Percent = Int where 0 <= it <= 100

// A steep slope in which some pixels are spoiled. If the sample is coarse, all of its angles are
// quarter turns, so many steps are exactly half a turn.
pub data Sample { side: SmallSide, spoiled: Percent, is_coarse: Bool, seed: u32 }

pub fn Sample.angles(self) -> Angles { spoiled_slope(@side, 10 * @spoiled, @is_coarse, @seed) }

pub type WideSide = Int where 64 <= it <= 150

// The same, but large enough for several vectors and bands. Few pixels are spoiled in most of them,
// except in a round patch, and a few whirls have to be joined from far apart.
pub data WideSample { side: WideSide, spoiled: Percent, is_coarse: Bool, seed: u32 }

pub fn WideSample.angles(self) -> Angles {
  var rng = random.new(@seed)
  slope = spoiled_slope(@side, @spoiled * @spoiled / 30, @is_coarse, @seed)
  (patch_x, patch_y, radius) = (rng.below(@side), rng.below(@side), rng.below(30))
  centers =
    List.filled_by(rng.below(5), _ => (rng.below(@side), rng.below(@side), 2 * rng.below(2) - 1))
  winding = whirls(@side, centers)
  picture(@side, (x, y) => {
    if not slope.disc.has(x, y) { return 0 }
    if (x - patch_x).pow(2) + (y - patch_y).pow(2) < radius * radius { return rng.below(turn) }
    Int(slope.at(x, y)) + winding.at(x, y)
  })
}

fn spoiled_slope(side: Side, per_thousand: Int, is_coarse: Bool, seed: u32) -> Angles {
  var rng = random.new(seed)
  picture(side, (x, y) => {
    height = if rng.below(1000) < per_thousand { rng.below(turn) } else { 11_000 * x - 7000 * y }
    if is_coarse { height.floor_div(turn / 4) * (turn / 4) } else { height }
  })
}

// The step between two angles, worked out without wrapping arithmetic.
pub fn plain_step(from: u16, to: u16) -> Int {
  rise = Int(to) - Int(from)
  if rise >= 32_768 { rise - 65_536 } else if rise < -32_768 { rise + 65_536 } else { rise }
}

// As if there were cuts all over the mirror.
pub fn none_clean() -> Clean { Clean { cells: List.filled(32, List.filled(64, false)) } }

// The cuts that the program would draw.
pub fn cuts_for(measured: Angles) -> Cuts { joining.place_cuts(measured, residues.find(measured)) }

// Seals off the pixels from `left` and `top` up to, but not including, `right` and `bottom`.
pub fn draw_box(edit cuts: Cuts, left: Int, top: Int, right: Int, bottom: Int) {
  corners =
    [(left, top), (right, top), (right, bottom), (left, bottom)].map(((x, y)) => Point { x, y })
  for i in 0..4 { cuts.draw(corners[i], corners[(i + 1) % 4]) }
}

pub fn unwrap(measured: Angles, cuts: Cuts) -> Heights {
  from measured

  heights.unwrap(measured, residues.find(measured), cuts)
}

pub fn surface_with(
  measured: Angles,
  cuts: Cuts,
  refocus: Bool = false,
  wavelength: Wavelength = 632.8,
) -> Surface {
  from measured

  Surface.new(unwrap(measured, cuts), refocus, wavelength)
}

// With the program's own cuts.
pub fn surface_of(
  measured: Angles,
  refocus: Bool = false,
  wavelength: Wavelength = 632.8,
) -> Surface {
  surface_with(measured, cuts_for(measured), refocus, wavelength)
}
