// Why every route that avoids the cuts gives the same height difference.
//
// Each run checks that every step that isn't cut agrees with the heights at its ends. The proof
// here shows that this is enough: along any route, those steps add up to the difference between its
// last height and its first. So the proof doesn't depend on how the cuts or the heights were found.
part proofs/routes

import ./angles { Angles, step }
import ./cuts { Cuts }
import ./dead { Dead }
import ./disc { Point }
import ./heights { Heights }

// Two neighbors are either both known, with the step as their difference, or both unknown.
inline fn agree(first: Int?, second: Int?, rise: Int) -> Bool {
  match (first, second) {
    (some(from), some(to)) => to - from == rise
    (none, none) => true
    else => false
  }
}

pub fn agrees_leftward(unwrapped: Heights, cuts: Cuts, x: Int, y: Int) -> Bool {
  require cuts.disc == unwrapped.disc(), cuts.disc.has(x, y)
  claim never panics
  claim terminates

  measured = unwrapped.measured
  not measured.disc.has(x - 1, y)
    or cuts.is_left_of(x, y)
    or agree(
      unwrapped.at(x - 1, y),
      unwrapped.at(x, y),
      step(measured.at(x - 1, y), measured.at(x, y)),
    )
}

pub fn agrees_upward(unwrapped: Heights, cuts: Cuts, x: Int, y: Int) -> Bool {
  require cuts.disc == unwrapped.disc(), cuts.disc.has(x, y)
  claim never panics
  claim terminates

  measured = unwrapped.measured
  not measured.disc.has(x, y - 1)
    or cuts.is_above(x, y)
    or agree(
      unwrapped.at(x, y - 1),
      unwrapped.at(x, y),
      step(measured.at(x, y - 1), measured.at(x, y)),
    )
}

pub fn every_step_agrees(unwrapped: Heights, cuts: Cuts) -> Bool {
  claim never panics

  disc = unwrapped.disc()
  cuts.disc == disc and every y in 0..disc.side {
    every x in 0..disc.side {
      not disc.has(x, y)
        or (agrees_leftward(unwrapped, cuts, x, y) and agrees_upward(unwrapped, cuts, x, y))
    }
  }
}

// Whether one can move between two pixels without leaving the glass or crossing a cut.
pub spec fn is_open(cuts: Cuts, from: Point, to: Point) -> Bool {
  if not cuts.disc.has(from.x, from.y) or not cuts.disc.has(to.x, to.y) { return false }
  match (to.x - from.x, to.y - from.y) {
    (1, 0) => not cuts.is_left_of(to.x, to.y)
    (-1, 0) => not cuts.is_left_of(from.x, from.y)
    (0, 1) => not cuts.is_above(to.x, to.y)
    (0, -1) => not cuts.is_above(from.x, from.y)
    else => false
  }
}

pub spec data Route { pixels: List<Point> }

pub spec fn Route.joins(self, cuts: Cuts, from: Point, to: Point) -> Bool {
  @pixels.size > 0
    and @pixels[0] == from
    and @pixels[@pixels.size - 1] == to
    and every i in 1..@pixels.size { is_open(cuts, @pixels[i - 1], @pixels[i]) }
}

// Whether two pixels are in one patch, because some route between them avoids the cuts.
pub spec fn are_joined(cuts: Cuts, from: Point, to: Point) -> Bool {
  opaque

  any route: Route { route.joins(cuts, from, to) }
}

// How many pixels of glass are in a pixel's patch.
pub spec fn patch_area(cuts: Cuts, pixel: Point) -> Int {
  range_list(0, cuts.disc.side).sum(y => {
    range_list(0, cuts.disc.side)
      .count(x => cuts.disc.has(x, y) and are_joined(cuts, pixel, Point { x, y }))
  })
}

// Whether a pixel is live glass, and no live patch is larger than its own.
pub spec fn is_in_largest(cuts: Cuts, dead: Dead, pixel: Point) -> Bool {
  cuts.disc.has(pixel.x, pixel.y) and not dead.has(pixel.x, pixel.y) and every other: Point {
    if cuts.disc.has(other.x, other.y) and not dead.has(other.x, other.y) {
      patch_area(cuts, other) <= patch_area(cuts, pixel)
    }
  }
}

// What the measured steps add up to, from `start` through each of the `moves`. It's none if the
// route isn't open.
spec fn climb(measured: Angles, cuts: Cuts, start: Point, moves: [Point]) -> Int? {
  if moves.size == 0 { return 0 }
  earlier = moves[..moves.size - 1]
  from = end_of(start, earlier)
  to = moves[moves.size - 1]
  if cuts.disc != measured.disc or not is_open(cuts, from, to) { return none }
  so_far = try climb(measured, cuts, start, earlier)
  (here, there) = (try measured.get(from.x, from.y), try measured.get(to.x, to.y))
  if to.x + to.y > from.x + from.y {
    so_far + step(here, there)
  } else {
    so_far - step(there, here)
  }
}

spec fn end_of(start: Point, moves: [Point]) -> Point {
  if moves.size == 0 { start } else { moves[moves.size - 1] }
}

// An open route from a known pixel ends at a known one, and its steps add up to the difference in
// their heights. That depends only on its ends, so all such routes give the same.
pub proof fn every_route_agrees(unwrapped: Heights, cuts: Cuts, start: Point, moves: [Point]) {
  require every_step_agrees(unwrapped, cuts), cuts.disc.has(start.x, start.y)

  spec end = end_of(start, moves)
  claim if unwrapped.at(start.x, start.y) is some(first)
      and climb(unwrapped.measured, cuts, start, moves) is some(total) {
    unwrapped.at(end.x, end.y) is some(last) and last - first == total
  }

  if moves.size > 0 {
    every_route_agrees(unwrapped, cuts, start, moves[..moves.size - 1])
    spec from = end_of(start, moves[..moves.size - 1])
    if is_open(cuts, from, end) { open_step_agrees(unwrapped, cuts, from, end) }
  }
}

proof fn open_step_agrees(unwrapped: Heights, cuts: Cuts, from: Point, to: Point) {
  require every_step_agrees(unwrapped, cuts), is_open(cuts, from, to)

  spec here = unwrapped.measured.at(from.x, from.y)
  spec there = unwrapped.measured.at(to.x, to.y)
  claim if unwrapped.at(from.x, from.y) is some(first) {
    unwrapped.at(to.x, to.y) is some(last)
      and last - first
        == if to.x + to.y > from.x + from.y { step(here, there) } else { -step(there, here) }
  }

  prove agrees_leftward(unwrapped, cuts, from.x, from.y)
    and agrees_upward(unwrapped, cuts, from.x, from.y)
  prove agrees_leftward(unwrapped, cuts, to.x, to.y) and agrees_upward(unwrapped, cuts, to.x, to.y)
}
