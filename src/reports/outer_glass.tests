// There's no advice without the outer glass, as a plain version counts it.
import math { tau }
import random
import /src/angles { Angles }
import /src/fringes { place }
import /src/report { report_of }
import /src/samples { Shadows, cuts_for, surface_of }
import /src/specimens { Simulation, flawed_mirror }
import /src/surface { Surface }
import /src/zones { Coverage }

// How many pixels are at least half a radius out, and how many of those have no height.
fn plain_outer_counts(glass: Surface) -> (Int, Int) {
  across = glass.disc().side
  var outer = 0, unknown = 0
  for y in 0..across {
    for x in 0..across {
      (right, down) = (4 * x + 2 - 2 * across, 4 * y + 2 - 2 * across)
      if glass.disc().has(x, y) and right * right + down * down >= across * across {
        outer += 1
        if glass.at(x, y) is none { unknown += 1 }
      }
    }
  }

  (outer, unknown)
}

fn expect_no_advice_without_the_outer_glass(measured: Angles) {
  (outer, unknown) = plain_outer_counts(surface_of(measured))
  expect zones.outer_coverage(surface_of(measured).unwrapped) == Coverage { glass: outer, unknown }
  printed = report_of(measured, cuts_for(measured))
  if printed.ends_with("Don't polish until you have cleaner fringes.\n") { return }
  expect printed.ends_with(
    "\n\nToo much of the outer glass is unknown. Don't polish until more of it shows.\n"
  ) == (8 * unknown > outer)
}

test "whatever hides over an eighth of the outer glass, there's no advice" (
  simulation: Simulation,
  shadows: Shadows,
) {
  expect_no_advice_without_the_outer_glass(shadows.over(simulation.angles()))
}

// The glass that's beyond the wire is live, but cut off.
test "there's no advice if a wire cuts off over an eighth of the outer glass" (seed: u32) {
  var rng = random.new(seed)
  (whole, heading) = (flawed_mirror(seed, -100, 100), tau * rng.float())
  (across, offset) = (whole.disc.side, rng.float())
  expect_no_advice_without_the_outer_glass(samples.with_dead(whole, (x, y) => {
    out = F64(place(across, x)) * heading.cos() + F64(place(across, y)) * heading.sin()
    offset < out < offset + 0.03
  }))
}
