import math { tau }
import random
import ./angles { Angles, turn }
import ./chart { Chart }
import ./clean { Clean }
import ./cuts { Cuts }
import ./dead { Dead }
import ./disc { Disc, Point }
import ./flicker { Flicker }
import ./fringes { Bench, place }
import ./reading { count_unknown_cells, entry, map_in, pixels, spots_in, zones_in }
import ./residues
import ./samples { cuts_for, surface_of, surface_with }
import ./surface { Surface }
import ./zones { Coverage }

test "each verdict has its words" {
  hill = Spot { u: -39.0 / 64.0, v: 1.0 / 32.0, nanometers: 50.0 }
  expect advice_text(:trusted([Spot { ..hill, nanometers: 1827.6 }, hill])) == """
    Polish here first:
      1828 nm high at 9 o'clock, 61% of the way out
       50 nm high at 9 o'clock, 61% of the way out

    """
  expect advice_text(:trusted([])) == "None of the known glass is too high.\n"
  expect Warning.all.map(warning => advice_text(:refused(warning))) == [
    "Most of the map is unknown. Don't polish until you have cleaner fringes.\n",
    "The map is too ragged to trust. Don't polish until you have cleaner fringes.\n",
    "Too much of the outer glass is unknown. Don't polish until more of it shows.\n",
    "Too much of the edge is in doubt. Don't polish until its fringes are wider or cleaner.\n",
    "The light flickers, so a hole may pass for glass. Don't polish until it's steady.\n",
  ]
}

// A box of glass that's cut off but for a neck, one pixel wide, in its top or bottom side. The neck
// gains or loses a fringe, as noise can make it, so the whole box is that far out.
data Piece { seed: u16, left: u8, top: u8, width: u8, height: u8, neck: u8, is_high: Bool }

const side = 128

fn report_of(measured: Angles, cuts: Cuts, refocus: Bool = false, has_zones: Bool = false) -> Text {
  glass = surface_with(measured, cuts, refocus)
  text(Survey.new(glass, residues.find(measured), cuts, Flicker {}, has_zones))
}

fn Piece.plant_in(self, noiseless: Angles) -> (Angles, Cuts) {
  (left, top) = (Int(@left) % (side - 1), 1 + Int(@top) % (side - 6))
  right = min(left + 1 + Int(@width) % 48, side - 1)
  bottom = min(top + 3 + Int(@height) % 48, side - 2)
  neck = left + Int(@neck) % (right - left)

  // It's on the side that's toward the center, so that it's nearly always on the glass.
  (open, closed) = if top + bottom > side { (top, bottom) } else { (bottom, top) }
  gain = if @is_high == (open == top) { turn / 3 } else { -turn / 3 }
  measured = samples.picture(side, (x, y) => {
    thirds = if x == neck and open - 1 <= y <= open { y - open + 2 } else { 0 }
    Int(noiseless.get(x, y) else 0) + thirds * gain
  })

  var cuts = Cuts.new(noiseless.disc)
  for x in [neck, neck + 1] {
    cuts.draw(Point { x, y: open - 1 }, Point { x, y: open + 1 })
  }

  walls = [
    (neck, open),
    (left, open),
    (left, closed),
    (right, closed),
    (right, open),
    (neck + 1, open),
  ].map(((x, y)) => Point { x, y })
  for i in 1..walls.size { cuts.draw(walls[i - 1], walls[i]) }
  (measured, cuts)
}

// The same piece, but with a dead pixel in place of each cut step. That leaves its cells clean.
fn with_dead_walls(measured: Angles, noiseless: Angles, cuts: Cuts) -> Angles {
  samples.with_dead(measured, (x, y) => {
    is_beside_neck = measured.get(x + 1, y) != noiseless.get(x + 1, y)
    measured.get(x, y) == noiseless.get(x, y)
      and (is_beside_neck or cuts.is_left_of(x, y) or cuts.is_above(x, y))
  })
}

// The column, row and height of each known cell.
fn known_cells(glass: Surface) -> List<(Int, Int, F64)> {
  var cells = List<(Int, Int, F64)>()
  for row, line in Chart.new(glass).cells {
    for column, cell in line {
      if cell is :known(nanometers) { cells.push((column, row, nanometers)) }
    }
  }

  cells
}

// This waits for no rare noise. test/true_glass.stet shows that a noiseless picture's map is true.
test "wherever a piece is a fringe out, each spot to polish is really high" (piece: Piece) {
  noiseless = Bench.new(piece.seed, 0, 0).measure(Disc { side })
  truth = known_cells(surface_with(noiseless, Cuts.new(noiseless.disc)))
  (measured, cuts) = piece.plant_in(noiseless)
  walled = with_dead_walls(measured, noiseless, cuts)
  printed = if each(false, true) {
    report_of(walled, cuts_for(walled))
  } else {
    report_of(measured, cuts)
  }

  // A small piece is no reason to give up.
  if cuts.length(Dead {}) <= 24 { expect not spots_in(printed).is_empty() }
  for spot in spots_in(printed) {
    expect truth.any(((column, row, height)) => {
      height > 0.0 and height.is_near(spot.nanometers, 35.0) and spot.is_at(column, row)
    })
  }
}

// The mean of a cell that fits its angles or needn't, as NOTES.md puts it, a pixel at a time.
fn plain_level(glass: Surface, row: Int, column: Int, needs_fit: Bool) -> F64? {
  across = glass.disc().side
  var area = 0, known = List<F64>(), wrapped = List<F64>()
  for y in row * across / 32..(row + 1) * across / 32 {
    for x in column * across / 64..(column + 1) * across / 64 {
      area += 1
      angle = glass.unwrapped.measured.get(x, y) else continue
      wrapped.push(glass.above_fit(F64(angle), F64(x), F64(y)) / 316.4 * tau)
      if glass.at(x, y) is some(height) { known.push(height) }
    }
  }

  if 2 * known.size < area { return none }
  mean = known.sum() / F64(known.size)
  mean_angle = wrapped.sum(angle => angle.sin()).atan2(wrapped.sum(angle => angle.cos()))
  turns = mean / 316.4 - mean_angle / tau
  if not needs_fit or (turns - turns.round()).abs() * 316.4 <= 17.5 { mean } else { none }
}

// Whether a cell has no unknown glass.
fn is_all_known(glass: Surface, row: Int, column: Int) -> Bool {
  across = glass.disc().side
  for y in row * across / 32..(row + 1) * across / 32 {
    for x in column * across / 64..(column + 1) * across / 64 {
      if glass.disc().has(x, y) and glass.at(x, y) is none { return false }
    }
  }

  true
}

// The rows and columns of the largest body, found by spreading out from each cell in turn.
// clean.tests checks which cells are clean.
fn plain_firm_cells(glass: Surface, clean: Clean, has_cut: Bool) -> Set<(Int, Int)> {
  var levels = List.filled_by(32, row => List.filled_by(64, column => {
    is_excused = clean.cells[row][column]
      and is_all_known(glass, row, column)
      and (glass.disc().side >= 256 or not has_cut)
    plain_level(glass, row, column, needs_fit: not is_excused)
  }))

  var largest = Set<(Int, Int)>()
  for at in 0..32 * 64 {
    first = levels[at / 64][at % 64].take() else continue
    var body = Set<(Int, Int)>(), waiting: List<(Int, Int, F64)> = [(at / 64, at % 64, first)]
    while waiting.pop() is some((row, column, here)) {
      body.add((row, column))
      for (y, x) in [(row - 1, column), (row + 1, column), (row, column - 1), (row, column + 1)] {
        if not (0 <= y < 32 and 0 <= x < 64) { continue }
        there = levels[y][x] else continue
        if (here - there).abs() <= 316.4 / 4.0
            or [(row, column), (y, x)].all(
              ((r, c)) => clean.cells[r][c] and is_all_known(glass, r, c)
            ) {
          levels[y][x] = none
          waiting.push((y, x, there))
        }
      }
    }

    if body.size > largest.size { largest = body }
  }

  largest
}

fn expect_just_firm_heights(measured: Angles, cuts: Cuts, refocus: Bool = false) {
  glass = surface_with(measured, cuts, refocus)
  lines = map_in(report_of(measured, cuts, refocus))
  firm = plain_firm_cells(glass, Clean.new(cuts, measured.dead), cuts.length(measured.dead) > 0)
  for row, line in Chart.new(glass).cells {
    for column, cell in line {
      expect lines[row][column..column + 1] == match cell {
        :off_glass => " "
        :known(height) if firm.has((row, column)) => Band.of(height).symbol
        else => "?"
      }
    }
  }
}

// Up to this size, all of a cell's angles are sampled.
type FullySampledSide = Int where 128 <= it <= 256

// The noise goes from none to where next to nothing is known.
type Noise = Int where 0 <= it <= 160

// A simulated mirror, and how well it's seen.
data Simulation { seed: u16, side: FullySampledSide, noise: Noise, dust: u8 }

fn Simulation.angles(self) -> Angles {
  Bench.new(@seed, u16(@noise), @dust).measure(Disc { side: @side })
}

test "in any light, the printed map has heights for just the firm cells" (simulation: Simulation) {
  measured = simulation.angles()
  expect_just_firm_heights(measured, cuts_for(measured))
}

test "and so it does once it's refocused" (simulation: Simulation) {
  measured = simulation.angles()
  expect_just_firm_heights(measured, cuts_for(measured), refocus: true)
}

test "and so it does with dead pixels" (simulation: Simulation, shadows: samples.Shadows) {
  measured = shadows.over(simulation.angles())
  expect_just_firm_heights(measured, cuts_for(measured))
}

test "and so it does wherever a piece is a fringe out" (piece: Piece) {
  (measured, cuts) = piece.plant_in(Bench.new(piece.seed, 0, 0).measure(Disc { side }))
  expect_just_firm_heights(measured, cuts)
}

test "there's a tilt just if half is known, and any advice has a true one" (
  simulation: Simulation,
) {
  measured = simulation.angles()
  printed = report_of(measured, cuts_for(measured))
  tilt = entry(printed, "Tilt")
  if 2 * pixels(printed, "Unknown") > pixels(printed, "Glass") {
    expect tilt == "unknown"
    return
  }

  said = tilt.strip_suffix(" fringes removed")?.to_float() else panic("it's a tilt")
  if not printed.contains("Don't polish") {
    noiseless = Simulation { ..simulation, noise: 0, dust: 0 }.angles()
    expect said.is_near(surface_of(noiseless).tilt_in_fringes(), 0.5)
  }
}

test "the tilt is still given if exactly half of the glass is unknown" {
  measured = samples.picture(side, (x, _) => x * turn / 16)
  var cuts = Cuts.new(measured.disc)
  cuts.draw(Point { x: 0, y: 64 }, Point { x: side, y: 64 })
  expect report_of(measured, cuts)
    .contains("Unknown   6,446 pixels\nTilt      8.0 fringes removed\n")

  // One more pixel is sealed off in each half.
  for top in [30, 90] { samples.draw_box(edit cuts, 60, top, 61, top + 1) }
  printed = report_of(measured, cuts)
  expect pixels(printed, "Glass") == 12_892 and pixels(printed, "Unknown") == 6447
  expect entry(printed, "Tilt") == "unknown"
}

// A tilted mirror with no noise. It has an edge and a hill, which may each be narrower than a cell,
// and whose heights are in this range of nanometers.
fn flawed_mirror(seed: u32, lowest: Int, highest: Int) -> Angles {
  var rng = random.new(seed)
  across = 128 + rng.below(129)
  (edge, edge_width) = (F64(lowest + rng.below(highest - lowest)), 0.02 + 0.2 * rng.float())
  (hill, hill_width) = (F64(lowest + rng.below(highest - lowest)), 0.02 + 0.1 * rng.float())
  (hill_u, hill_v) = (rng.float() - 0.5, rng.float() - 0.5)
  samples.picture(across, (x, y) => {
    (u, v) = (F64(place(across, x)), F64(place(across, y)))
    height = edge * max(1.0 - (1.0 - u.hypot(v)) / edge_width, 0.0)
      + hill * max(1.0 - (u - hill_u).hypot(v - hill_v) / hill_width, 0.0)
    500 * x - 300 * y + ((height / 316.4 * F64(turn)).to_int() else panic("it's finite"))
  })
}

// With no cut and no unknown pixel, the owner has to get a whole map and true advice.
fn expect_full_advice(measured: Angles) {
  expect residues.find(measured).all.is_empty()
  printed = report_of(measured, cuts_for(measured))
  expect count_unknown_cells(printed) == 0
  (column, row, top) =
    known_cells(surface_of(measured)).max_by(cell => cell.2) else panic("there are cells")
  if top > 35.0 {
    first = spots_in(printed)[0]
    expect first.nanometers.to_fixed(0) == top.to_fixed(0) and first.is_at(column, row)
  } else {
    expect printed.ends_with("None of the known glass is too high.\n")
  }
}

test "in noiseless fringes the highest cell comes first, however narrow its hill" (seed: u32) {
  expect_full_advice(flawed_mirror(seed, 30, 75))
}

test "and the map is whole, however steep a hill, a hole or the edge" (seed: u32) {
  expect_full_advice(flawed_mirror(seed, -180, 180))
}

// A shape across plus a shape down has no residue, whatever their steps are.
test "and however rough the glass is, at any size" (seed: u32) {
  var rng = random.new(seed)
  (across, roughness) = (128 + rng.below(300), 1 + rng.below(turn / 2))
  shapes = List.filled_by(2, _ => List.filled_by(across, _ => rng.below(2 * roughness)))
  expect_full_advice(samples.picture(across, (x, y) => shapes[0][x] + shapes[1][y]))
}

test "where a steep flaw has cuts or dead pixels near it, the map has just the firm cells" (
  seed: u32,
  shadows: samples.Shadows,
) {
  measured = shadows.over(flawed_mirror(seed, -300, 300))
  expect_just_firm_heights(measured, cuts_for(measured))
}

test "a zone's words are chosen before rounding, and its height takes the room that it needs" {
  heights: List<F64?> = [-0.4, -0.5, 0.5, 35.0, 35.4, 70.1, 105.3, -35.2, -12_345.6, none]
  expect zone_table(heights) == """
    Zones, from the center out:
        0-10%     0 nm  leave alone
       10-20%    -1 nm  leave alone
       20-30%     1 nm  leave alone
       30-40%    35 nm  leave alone
       40-50%    35 nm  polish lightly
       50-60%    70 nm  polish
       60-70%   105 nm  polish most
       70-80%   -35 nm  keep off
       80-90% -12346 nm  keep off
      90-100%  unknown  measure again

    """
}

// The zones' heights as they're printed, or none for each that's unknown.
fn printed_zones(measured: Angles, cuts: Cuts) -> List<Int?> {
  zones_in(report_of(measured, cuts, has_zones: true))
}

// A zone may be 16 nm out for its own glass, and as much again for the plane.
fn expect_true_zones(piece: Piece, has_dead_walls: Bool) {
  noiseless = Bench.new(piece.seed, 0, 0).measure(Disc { side })
  truth = printed_zones(noiseless, cuts_for(noiseless))
  (measured, cuts) = piece.plant_in(noiseless)
  walled = with_dead_walls(measured, noiseless, cuts)
  shown = if has_dead_walls {
    printed_zones(walled, cuts_for(walled))
  } else {
    printed_zones(measured, cuts)
  }

  for zone, height in shown {
    if height is some(said) {
      expect truth[zone] is some(real) and (said - real).abs() <= 32
    }
  }

  // A small piece is no reason to give up.
  if cuts.length(Dead {}) <= 24 { expect shown.count(height => height is none) <= 2 }
}

test "wherever a piece is a fringe out, each zone that has a height is true" (piece: Piece) {
  expect_true_zones(piece, each(false, true))
}

test "a piece at the center that's too small to stop the advice still spoils its zone" {
  piece = Piece { seed: 1, left: 60, top: 59, width: 7, height: 5, neck: 3, is_high: true }
  (measured, cuts) = piece.plant_in(Bench.new(1, 0, 0).measure(Disc { side }))
  expect report_of(measured, cuts).contains("Polish here first:")
  expect printed_zones(measured, cuts).map(height => height is none)
    == List.filled_by(10, zone => zone == 0)
  expect_true_zones(piece, each(false, true))
}

test "if the report says not to polish, no zone says otherwise" (simulation: Simulation) {
  measured = simulation.angles()
  cuts = cuts_for(measured)
  if report_of(measured, cuts).contains("Don't polish") {
    expect printed_zones(measured, cuts).all(height => height is none)
  }
}

test "with no cut and no unknown pixel, every zone has its height" (seed: u32) {
  measured = flawed_mirror(seed, -180, 180)
  expect not printed_zones(measured, cuts_for(measured)).has(none)
}

// The ridge's cells don't fit their angles.
test "and so it has if a steep ridge runs right across the mirror" {
  measured = samples.picture(side, (_, y) => 31_000 * max(4 - (y - 41).abs(), 0))
  cuts = cuts_for(measured)
  expect report_of(measured, cuts).contains("Polish here first:")
  expect not printed_zones(measured, cuts).has(none)
}

// The edge rises by 450 nm in its last four pixels, so its cells don't fit their angles.
fn steep_edge(across: Int) -> Angles {
  middle = F64(across - 1) / 2.0
  samples.picture(across, (x, y) => {
    into_edge = max((F64(x) - middle).hypot(F64(y) - middle) - F64(across / 2 - 4), 0.0) / 4.0
    (into_edge * 450.0 / 316.4 * F64(turn)).to_int() else panic("it's finite")
  })
}

test "a dead pixel or a cut elsewhere doesn't hide a steep edge from the zones" {
  has_cut = each(false, true)
  whole = steep_edge(side)
  measured = samples.with_dead(whole, (x, y) => (x, y) == (40, 40))
  var cuts = cuts_for(measured)
  if has_cut { cuts.draw(Point { x: 70, y: 70 }, Point { x: 71, y: 70 }) }
  expect (report_of(measured, cuts).count("?") > 50) == has_cut
  shown = printed_zones(measured, cuts)
  expect shown[9] is not none and shown == printed_zones(whole, cuts_for(whole))
}

test "a cut elsewhere only hides it from the map if the mirror is under 256 across" {
  (across, has_cut) = (each(255, 256), each(false, true))
  measured = steep_edge(across)
  var cuts = cuts_for(measured)
  if has_cut { cuts.draw(Point { x: 70, y: 70 }, Point { x: 71, y: 70 }) }
  expect (count_unknown_cells(report_of(measured, cuts)) > 0) == (across == 255 and has_cut)
  expect_just_firm_heights(measured, cuts)
}

test "a central hole only hides the zones that it's in" {
  flat = samples.picture(200, (x, _) => x * turn / 16)
  hidden = each(1..6)
  measured = samples.with_dead(flat, (x, y) => {
    (2 * x - 199).pow(2) + (2 * y - 199).pow(2) < (20 * hidden).pow(2)
  })

  expect printed_zones(measured, cuts_for(measured))
    == List.filled_by(10, zone => if zone < hidden { none } else { some(0) })
}

// How many pixels are at least half a radius out, and how many of those have no height.
fn plain_outer_counts(glass: Surface) -> (Int, Int) {
  across = glass.disc().side
  var outer = 0, unknown = 0
  for y in 0..across {
    for x in 0..across {
      (right, down) = (4 * x + 2 - 2 * across, 4 * y + 2 - 2 * across)
      if glass.disc().has(x, y) and right * right + down * down >= across * across {
        outer += 1
        if glass.at(x, y) is none { unknown += 1 }
      }
    }
  }

  (outer, unknown)
}

fn expect_no_advice_without_the_outer_glass(measured: Angles) {
  (outer, unknown) = plain_outer_counts(surface_of(measured))
  expect zones.outer_coverage(surface_of(measured).unwrapped) == Coverage { glass: outer, unknown }
  printed = report_of(measured, cuts_for(measured))
  if printed.ends_with("Don't polish until you have cleaner fringes.\n") { return }
  expect printed.ends_with(
    "\n\nToo much of the outer glass is unknown. Don't polish until more of it shows.\n"
  ) == (8 * unknown > outer)
}

test "whatever hides over an eighth of the outer glass, there's no advice" (
  simulation: Simulation,
  shadows: samples.Shadows,
) {
  expect_no_advice_without_the_outer_glass(shadows.over(simulation.angles()))
}

// The glass that's beyond the wire is live, but cut off.
test "and so it is wherever a wire lies across noiseless fringes" (seed: u32) {
  var rng = random.new(seed)
  (whole, heading) = (flawed_mirror(seed, -100, 100), tau * rng.float())
  (across, offset) = (whole.disc.side, rng.float())
  expect_no_advice_without_the_outer_glass(samples.with_dead(whole, (x, y) => {
    out = F64(place(across, x)) * heading.cos() + F64(place(across, y)) * heading.sin()
    offset < out < offset + 0.03
  }))
}
