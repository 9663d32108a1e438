// Whole mirrors for the tests of the report, with flaws that are known.
import random
import ./angles { Angles, turn }
import ./cuts { Cuts }
import ./dead { Dead }
import ./disc { Disc, Point }
import ./fringes { Bench, place }
import ./samples { cuts_for }

// Up to this size, all of a cell's angles are sampled.
type FullySampledSide = Int where 128 <= it <= 256

// The noise goes from none to where next to nothing is known.
type Noise = Int where 0 <= it <= 160

// A simulated mirror, and how well it's seen.
pub data Simulation { seed: u16, side: FullySampledSide, noise: Noise, dust: u8 }

pub fn Simulation.angles(self) -> Angles {
  Bench.new(@seed, u16(@noise), @dust).measure(Disc { side: @side })
}

// A tilted mirror with no noise. It has an edge and a hill, which may each be narrower than a cell,
// and whose heights are in this range of nanometers.
pub fn flawed_mirror(seed: u32, lowest: Int, highest: Int) -> Angles {
  var rng = random.new(seed)
  across = 128 + rng.below(129)
  (edge, edge_width) = (F64(lowest + rng.below(highest - lowest)), 0.02 + 0.2 * rng.float())
  (hill, hill_width) = (F64(lowest + rng.below(highest - lowest)), 0.02 + 0.1 * rng.float())
  (hill_u, hill_v) = (rng.float() - 0.5, rng.float() - 0.5)
  samples.picture(across, (x, y) => {
    (u, v) = (F64(place(across, x)), F64(place(across, y)))
    height = edge * max(1.0 - (1.0 - u.hypot(v)) / edge_width, 0.0)
      + hill * max(1.0 - (u - hill_u).hypot(v - hill_v) / hill_width, 0.0)
    500 * x - 300 * y + ((height / 316.4 * F64(turn)).to_int() else panic("it's finite"))
  })
}

// The edge rises by 450 nm in its last four pixels, so its cells don't fit their angles.
pub fn steep_edge(across: Int) -> Angles {
  middle = F64(across - 1) / 2.0
  samples.picture(across, (x, y) => {
    into_edge = max((F64(x) - middle).hypot(F64(y) - middle) - F64(across / 2 - 4), 0.0) / 4.0
    (into_edge * 450.0 / 316.4 * F64(turn)).to_int() else panic("it's finite")
  })
}

// A box of glass that's cut off but for a neck, one pixel wide, in its top or bottom side. The neck
// gains or loses a fringe, as noise can make it, so the whole box is that far out.
pub data Piece { seed: u16, left: u8, top: u8, width: u8, height: u8, neck: u8, is_high: Bool }

const side = 128

// The mirror without the piece.
pub fn Piece.noiseless(self) -> Angles { Bench.new(@seed, 0, 0).measure(Disc { side }) }

// A small piece is no reason to give up on the rest of the mirror.
pub data Planted { measured: Angles, cuts: Cuts, is_small: Bool }

pub fn Piece.plant(self, has_dead_walls: Bool) -> Planted {
  noiseless = @noiseless()
  (measured, cuts) = @plant_in(noiseless)
  is_small = cuts.length(Dead {}) <= 24
  if not has_dead_walls { return Planted { measured, cuts, is_small } }
  walled = with_dead_walls(measured, noiseless, cuts)
  Planted { measured: walled, cuts: cuts_for(walled), is_small }
}

fn Piece.plant_in(self, noiseless: Angles) -> (Angles, Cuts) {
  (left, top) = (Int(@left) % (side - 1), 1 + Int(@top) % (side - 6))
  right = min(left + 1 + Int(@width) % 48, side - 1)
  bottom = min(top + 3 + Int(@height) % 48, side - 2)
  neck = left + Int(@neck) % (right - left)

  // It's on the side that's toward the center, so that it's nearly always on the glass.
  (open, closed) = if top + bottom > side { (top, bottom) } else { (bottom, top) }
  gain = if @is_high == (open == top) { turn / 3 } else { -turn / 3 }
  measured = samples.picture(side, (x, y) => {
    thirds = if x == neck and open - 1 <= y <= open { y - open + 2 } else { 0 }
    Int(noiseless.get(x, y) else 0) + thirds * gain
  })

  var cuts = Cuts.new(noiseless.disc)
  for x in [neck, neck + 1] {
    cuts.draw(Point { x, y: open - 1 }, Point { x, y: open + 1 })
  }

  walls = [
    (neck, open),
    (left, open),
    (left, closed),
    (right, closed),
    (right, open),
    (neck + 1, open),
  ].map(((x, y)) => Point { x, y })
  for i in 1..walls.size { cuts.draw(walls[i - 1], walls[i]) }
  (measured, cuts)
}

// The same piece, but with a dead pixel in place of each cut step. That leaves its cells clean.
fn with_dead_walls(measured: Angles, noiseless: Angles, cuts: Cuts) -> Angles {
  samples.with_dead(measured, (x, y) => {
    is_beside_neck = measured.get(x + 1, y) != noiseless.get(x + 1, y)
    measured.get(x, y) == noiseless.get(x, y)
      and (is_beside_neck or cuts.is_left_of(x, y) or cuts.is_above(x, y))
  })
}
