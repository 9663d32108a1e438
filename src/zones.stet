// The glass's mean height in rings, which is how a lap wears a turning mirror.
import parallel
import ./disc { Disc, Span }
import ./grid { columns, rows, xs_of, ys_of }
import ./heights { Heights }
import ./surface { Surface }
import ./tallies { Tally }

pub const zone_count = 10

// In radii.
pub const outer_zone_start = F64(zone_count - 1) / F64(zone_count)

// A zone is unknown if more than one in this many of its pixels are unknown or in doubt. If that
// many were a fringe out, they'd move its mean by 16 nm, which is about what a firm cell allows.
const unsure_share = 20

// `sure` counts the known pixels that aren't in doubt.
data Zone { tally: Tally = Tally {}, sure: Int = 0 }

// Each zone's height in nanometers, from the center out, or none if it's unknown. `doubted` has the
// rows of the printed map's cells.
pub fn mean_heights(glass: Surface, doubted: [List<Bool>]) -> List<F64?> {
  require doubted.size == rows

  parts = parallel.filled_by(rows, row => add_grid_row(glass.unwrapped, row, doubted[row]))
  List.filled_by(zone_count, zone => {
    var whole = Zone {}
    for part in parts {
      whole.tally.add(part[zone].tally)
      whole.sure += part[zone].sure
    }

    whole.mean_height(glass)
  })
}

fn Zone.mean_height(self, glass: Surface) -> F64? {
  claim (result is not none) == (@tally.count > 0 and 20 * @sure >= 19 * @tally.glass)
  claim if result is some(height) { identical(height, glass.mean_of(@tally)) }

  if @tally.count <= 0 or (@tally.glass - @sure) * unsure_share > @tally.glass { return none }
  glass.mean_of(@tally)
}

// A pixel on a boundary is in the outer zone.
inline fn zone_at(disc: Disc, x: Int, y: Int) -> Int {
  require disc.has(x, y)

  // In twentieths of a pixel, so that a zone is `side` wide.
  spec across = 20 * x + 10 - 10 * disc.side
  spec down = 20 * y + 10 - 10 * disc.side
  spec inner = result * disc.side
  spec outer = (result + 1) * disc.side
  claim 0 <= result < 10
  claim inner * inner <= across * across + down * down < outer * outer

  proof is_off_the_rim(disc, x, y)
  distance = (zone_count * zone_count * disc.bowl_at(x, y)).isqrt()
  zone = distance / disc.side
  proof squares_keep_order(distance + 1, (zone + 1) * disc.side)
  zone
}

proof fn squares_keep_order(low: Int, high: Int) {
  require 0 <= low <= high
  claim low * low <= high * high
}

// No pixel's center is exactly on the rim, since the two squares differ in their remainders by 4.
proof fn is_off_the_rim(disc: Disc, x: Int, y: Int) {
  require disc.has(x, y)
  claim disc.bowl_at(x, y) < disc.side * disc.side

  spec half = disc.side / 2
  if disc.side % 2 == 0 {
    prove disc.bowl_at(x, y) == 4 * ((x - half) * (x - half + 1) + (y - half) * (y - half + 1)) + 2
    prove disc.side * disc.side == 4 * (half * half)
  } else {
    prove disc.bowl_at(x, y) == 4 * ((x - half) * (x - half) + (y - half) * (y - half))
    prove disc.side * disc.side == 4 * (half * half + half) + 1
  }
}

// Counts of pixels. An unknown one is dead or sealed off.
pub data Coverage { glass: Int = 0, unknown: Int = 0 }

// For the outer five zones together. Every report needs this, so it doesn't visit each pixel.
pub fn outer_coverage(unwrapped: Heights) -> Coverage {
  var glass = 0, known = 0
  for y in 0..unwrapped.disc().side {
    inner = inner_span(unwrapped.disc(), y)
    glass += unwrapped.measured.span(y).size() - inner.size()
    for stretch in unwrapped.known.row(y) {
      (start, end) = (Int(stretch.start), Int(stretch.end))
      known += end - start - max(min(end, inner.end) - max(start, inner.start), 0)
    }
  }

  Coverage { glass, unknown: glass - known }
}

// The pixels of a row that are in the inner five zones.
fn inner_span(disc: Disc, y: Int) -> Span {
  require 0 <= y < disc.side
  claim result.start <= result.end
  claim every x in 0..disc.side {
    (result.start <= x < result.end) == (4 * disc.bowl_at(x, y) < disc.side * disc.side)
  }

  down = 2 * y + 1 - disc.side
  room = (disc.side * disc.side - 1) / 4 - down * down
  if room < 0 { return Span { start: 0, end: 0 } }
  start = (disc.side - room.isqrt()) / 2
  prove every x in 0..disc.side {
    spec across = 2 * x + 1 - disc.side
    (across.abs() <= room.isqrt()) == (across * across <= room)
  }

  Span { start, end: disc.side - start }
}

// Each zone's sums, over one row of the printed map's cells.
fn add_grid_row(unwrapped: Heights, row: Int, doubted: [Bool]) -> List<Zone> {
  disc = unwrapped.disc()
  side = disc.side
  var is_sure = List.filled(side, true)
  for column in 0..columns {
    xs = xs_of(side, column)
    is_sure[xs.start..xs.end].fill(not doubted[column])
  }

  var sums = List.filled(zone_count, Zone {}), zones = List.filled(side, 0)
  ys = ys_of(side, row)
  for y in ys.start..ys.end {
    glass = unwrapped.measured.span(y)
    for x in glass.start..glass.end {
      zones[x] = zone_at(disc, x, y)
      sums[zones[x]].tally.glass += 1
    }

    unwrapped.each_known(y, (x, height) => {
      edit zone = sums[zones[x]]
      zone.tally.add(Tally { count: 1, x, y, h: height, bowl: disc.bowl_at(x, y) })
      zone.sure += Int(is_sure[x])
    })
  }

  sums
}
