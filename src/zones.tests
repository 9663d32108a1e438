import random
import ./angles { Angles, turn }
import ./fringes { Bench }
import ./laser { Wavelength }
import ./samples { Shadows, WideSample, surface_of }

const no_doubts = List.filled(32, List.filled(64, false))

// How many of the nine boundaries a pixel's center has reached. Boundary k is k twentieths of the
// side from the center.
fn plain_zone(side: Int, x: Int, y: Int) -> Int {
  (across, down) = (20 * x + 10 - 10 * side, 20 * y + 10 - 10 * side)
  [1, 2, 3, 4, 5, 6, 7, 8, 9].count(k => across * across + down * down >= (k * side).pow(2))
}

// The zones as NOTES.md puts them, a pixel at a time.
fn plain_heights(glass: Surface, doubted: [List<Bool>]) -> List<F64?> {
  side = glass.disc().side
  var areas = [0; 10], unsure = [0; 10], known = List.filled(10, List<F64>())
  for at in 0..32 * 64 {
    (row, column) = (at / 64, at % 64)
    for y in row * side / 32..(row + 1) * side / 32 {
      for x in column * side / 64..(column + 1) * side / 64 {
        if not glass.disc().has(x, y) { continue }
        (zone, height) = (plain_zone(side, x, y), glass.at(x, y))
        areas[zone] += 1
        if doubted[row][column] or height is none { unsure[zone] += 1 }
        if height is some(nanometers) { known[zone].push(nanometers) }
      }
    }
  }

  List.filled_by(10, zone => {
    if 20 * unsure[zone] > areas[zone] { return none }
    some(known[zone].sum() / F64(known[zone].size))
  })
}

fn expect_alike(found: [F64?], expected: [F64?]) {
  expect found.size == 10
  for zone, height in found {
    expect (height is none) == (expected[zone] is none)
    if (height, expected[zone]) is (some(a), some(b)) { expect a.is_near(b, 1e-6) }
  }
}

test "a pixel that's exactly on a boundary is in the outer zone" {
  // The center is pixel 67 of 135, and the fourth boundary is 27 pixels from it.
  disc = Disc { side: 135 }
  expect [0, 40, 41, 67, 93, 94, 134].map(x => zone_at(disc, x, 67)) == [9, 4, 3, 0, 3, 4, 9]
}

test "a zone's height is the mean of its known pixels" (
  sample: WideSample,
  shadows: Shadows,
  refocus: Bool,
  wavelength: Wavelength,
) {
  measured = if each(false, true) { shadows.over(sample.angles()) } else { sample.angles() }
  glass = surface_of(measured, refocus, wavelength)
  var rng = random.new(shadows.seed)
  per_thousand = rng.below(60)
  doubted = List.filled_by(32, _ => List.filled_by(64, _ => rng.below(1000) < per_thousand))
  expect_alike(mean_heights(glass, doubted), plain_heights(glass, doubted))
}

test "a zone is unknown once more than a twentieth of it is" {
  // The first zone has 140 pixels.
  dead_count = each(7, 8)
  flat = samples.picture(132, (x, _) => x * turn / 16)
  glass = surface_of(samples.with_dead(flat, (x, y) => y == 67 and 63 <= x < 63 + dead_count))
  expect mean_heights(glass, no_doubts).map(height => height is none)
    == List.filled_by(10, zone => zone == 0 and dead_count == 8)
}

type Slope = Int where -20_000 <= it <= 20_000

test "adding tilt to clean fringes changes no zone" (
  seed: u16,
  across: Slope,
  down: Slope,
  lift: u16,
  refocus: Bool,
) {
  side = 128 + Int(seed) % 16
  still = Bench.new(seed, 0, 0).measure(Disc { side })
  tilted =
    samples.picture(side, (x, y) => Int(still.get(x, y) else 0) + lift + across * x + down * y)
  before = mean_heights(surface_of(still, refocus), no_doubts)
  expect not before.has(none)
  expect_alike(mean_heights(surface_of(tilted, refocus), no_doubts), before)
}
