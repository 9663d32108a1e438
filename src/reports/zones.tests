// A zone that has a height is true, and a zone is only unknown for good reason.
import /src/angles { Angles, turn }
import /src/cuts { Cuts }
import /src/disc { Point }
import /src/reading { zones_in }
import /src/report { report_of }
import /src/samples { cuts_for }
import /src/specimens { Piece, Planted, Simulation, flawed_mirror, steep_edge }

// The zones' heights as they're printed, or none for each that's unknown.
fn printed_zones(measured: Angles, cuts: Cuts) -> List<Int?> {
  zones_in(report_of(measured, cuts, has_zones: true))
}

// A zone may be 16 nm out for its own glass, and as much again for the plane.
fn expect_true_zones(piece: Piece, has_dead_walls: Bool) {
  noiseless = piece.noiseless()
  truth = printed_zones(noiseless, cuts_for(noiseless))
  Planted { measured, cuts, is_small } = piece.plant(has_dead_walls)
  shown = printed_zones(measured, cuts)
  for zone, height in shown {
    if height is some(said) {
      expect truth[zone] is some(real) and (said - real).abs() <= 32
    }
  }

  if is_small { expect shown.count(height => height is none) <= 2 }
}

test "wherever a piece is a fringe out, each zone that has a height is true" (piece: Piece) {
  expect_true_zones(piece, each(false, true))
}

test "a piece at the center that's too small to stop the advice still spoils its zone" {
  piece = Piece { seed: 1, left: 60, top: 59, width: 7, height: 5, neck: 3, is_high: true }
  Planted { measured, cuts, .. } = piece.plant(has_dead_walls: false)
  expect report_of(measured, cuts).contains("Polish here first:")
  expect printed_zones(measured, cuts).map(height => height is none)
    == List.filled_by(10, zone => zone == 0)
  expect_true_zones(piece, each(false, true))
}

test "if the report says not to polish, no zone says otherwise" (simulation: Simulation) {
  measured = simulation.angles()
  cuts = cuts_for(measured)
  if report_of(measured, cuts).contains("Don't polish") {
    expect printed_zones(measured, cuts).all(height => height is none)
  }
}

test "with no cut and no unknown pixel, every zone has its height" (seed: u32) {
  measured = flawed_mirror(seed, -180, 180)
  expect not printed_zones(measured, cuts_for(measured)).has(none)
}

// The ridge's cells don't fit their angles.
test "every zone has its height, even if a steep ridge runs right across the mirror" {
  measured = samples.picture(128, (_, y) => 31_000 * max(4 - (y - 41).abs(), 0))
  cuts = cuts_for(measured)
  expect report_of(measured, cuts).contains("Polish here first:")
  expect not printed_zones(measured, cuts).has(none)
}

test "a dead pixel or a cut elsewhere doesn't hide a steep edge from the zones" {
  has_cut = each(false, true)
  whole = steep_edge(128)
  measured = samples.with_dead(whole, (x, y) => (x, y) == (40, 40))
  var cuts = cuts_for(measured)
  if has_cut { cuts.draw(Point { x: 70, y: 70 }, Point { x: 71, y: 70 }) }
  expect (report_of(measured, cuts).count("?") > 50) == has_cut
  shown = printed_zones(measured, cuts)
  expect shown[9] is not none and shown == printed_zones(whole, cuts_for(whole))
}

test "a central hole only hides the zones that it's in" {
  flat = samples.picture(200, (x, _) => x * turn / 16)
  hidden = each(1..6)
  measured = samples.with_dead(flat, (x, y) => {
    (2 * x - 199).pow(2) + (2 * y - 199).pow(2) < (20 * hidden).pow(2)
  })

  expect printed_zones(measured, cuts_for(measured))
    == List.filled_by(10, zone => if zone < hidden { none } else { some(0) })
}
