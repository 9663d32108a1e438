// The reports on frames of steep, shadowed and flickering mirrors, whose true shapes are known.
import math { tau }
import random
import server/scenarios { run_command, write_file }
import /src/main { with_tool }
import /src/reading { spots_in, zones_in }
import /src/shots { Shot }

// The report on these frames, with its zones.
fn report_on(frames: [List<u8>], options: Str = "") -> Text {
  var printed = ""
  with_tool(() => {
    for k, name in ["a", "b", "c", "d"] { write_file(name, frames[k]) }
    result = run_command("a b c d --zones {options}".trim())
    expect result.exit_code == 0 and result.stderr == ""
    printed = result.stdout
  })

  printed
}

test "perfect fringes of a mirror that's far out of focus get advice" with scenarios {
  printed = report_on(Shot { side: 512, noise: 0.0 }.frames((_, _, r) => 12.0 * r * r))
  expect printed.contains("Polish here first:\n  1828 nm high at ")
}

test "an edge that rises three fringes is the first spot, at its full height" with scenarios {
  edge = Shot { side: 256, noise: 0.0 }.frames((_, _, r) => 3.0 * max(10.0 * r - 9.0, 0.0).powi(2))
  expect report_on(edge).contains("Polish here first:\n  727 nm high at ")
}

test "there's no advice if a wire's shadow cuts off much of the mirror" with scenarios {
  frames = Shot { side: 512 }.frames((u, v, _) => {
    if 0.14 < u < 0.15 { none } else { 0.8 * (u * u - v * v) }
  })

  printed = report_on(frames, each("", "--refocus"))
  expect printed.contains(
    "\n\nToo much of the outer glass is unknown. Don't polish until more of it shows.\n\n"
  )
  expect printed.count("%  unknown  measure again\n") == 10
}

// For a mirror that's the same all the way round, and only rises or only falls toward the rim.
// `height_at` gives its fringes at a distance from the center.
fn expect_truth_or_a_warning(printed: Str, height_at: fn(F64) -> F64) {
  if printed.contains("Don't polish") { return }

  // A thousand rings of equal area, in nanometers. The first is the center's.
  rings = List.filled_by(1000, i => 316.4 * height_at(((F64(i) + 0.5) / 1000.0).sqrt()))
  fit = rings.sum() / 1000.0
  for zone, height in zones_in(printed) {
    said = F64(height else continue)
    glass = rings[10 * zone * zone..10 * (zone + 1) * (zone + 1)]
    expect said.is_near(glass.sum() / F64(glass.size) - fit, 35.0)
  }

  for spot in spots_in(printed) {
    // A cell reaches this far from its middle.
    out = spot.percent_out() / 100.0
    ends = [-0.04, 0.04].map(by => 316.4 * height_at(min(out + by, 1.0)) - fit)
    expect min(ends[0], ends[1]) - 35.0 <= spot.nanometers <= max(ends[0], ends[1]) + 35.0
  }
}

// An edge that rises by so many fringes over this much of the radius.
fn edge_at(r: F64, rise: F64, width: F64) -> F64 {
  rise * max(1.0 - (1.0 - r) / width, 0.0).powi(2)
}

test "a steep turned-down edge doesn't make one side of level glass look high" with scenarios {
  (side, rise) = each((512, -5.0), (256, -2.5))
  printed = report_on(Shot { side }.frames((_, _, r) => edge_at(r, rise, 0.05)))
  expect_truth_or_a_warning(printed, r => edge_at(r, rise, 0.05))
}

// At the rim, the steps go from well under half a fringe to well over it.
test "however steep the edge is, up or down, the advice is true or there's none" with scenarios {
  seed = each(0..40)
  var rng = random.new(seed)
  (side, width) = (256 + rng.below(100), 0.03 + 0.07 * rng.float())
  rise = (0.15 + 0.65 * rng.float()) * width * F64(side) / if seed % 4 == 0 { 4.0 } else { -4.0 }
  shot = Shot { side, seed: u32(seed), tilt: (3.0 * rng.normal(), 3.0 * rng.normal()) }
  printed = report_on(shot.frames((_, _, r) => edge_at(r, rise, width)))
  expect_truth_or_a_warning(printed, r => edge_at(r, rise, width))
  if printed.contains("\nCuts      0 steps\n") { expect not printed.contains("Don't polish") }
}

// The report on a perfect mirror with a hole of this radius.
fn report_with_hole(shot: Shot, radius: F64, options: Str = "") -> Text {
  report_on(shot.frames((_, _, r) => if r < radius { none } else { 0.0 }), options)
}

fn expect_nothing_to_polish(printed: Str) {
  expect not printed.contains("Polish here first:")
  expect not printed.lines().last_items(10).any(line => line.contains("polish"))
}

test "a hole and one brighter frame don't make a perfect mirror look high" with scenarios {
  shot = each(
    Shot { side: 512, tilt: (5.5, -19.0), flicker: [12.0, 0.0, 0.0, 0.0] },
    Shot { side: 512, noise: 1.0, flicker: [14.0, 0.0, 0.0, 0.0] },
  )
  expect_nothing_to_polish(report_with_hole(shot, 0.3, each("", "--refocus")))
}

test "whichever frame flickers, by however much, a perfect mirror isn't polished" with scenarios {
  seed = each(0..40)
  var rng = random.new(seed)
  (fringes, heading) = (2.5 + 17.5 * rng.float(), tau * rng.float())
  var shot = Shot {
    side: 256 + rng.below(100),
    seed: u32(seed),
    tilt: (fringes * heading.cos(), fringes * heading.sin()),
    noise: 1.0 + 3.0 * rng.float(),
  }

  shot.flicker[rng.below(4)] = 60.0 * rng.float() - 30.0
  expect_nothing_to_polish(report_with_hole(shot, 0.1 + 0.35 * rng.float()))
}

const all_clear = "\n\nNone of the known glass is too high.\n\n"

test "a hole in steady light keeps its advice, however noisy it is" with scenarios {
  shot = Shot { side: 256, noise: each(0.0, 2.0, 4.0, 6.0, 10.0, 20.0) }
  expect report_with_hole(shot, 0.3).contains(all_clear)
}

test "flickering light keeps its advice, if there's no hole or --faint keeps it dead"
    with scenarios {
  (radius, options) = each((0.0, ""), (0.01, ""), (0.3, "--faint 5"))
  shot = Shot { side: 256, flicker: [14.0, 0.0, 0.0, 0.0] }
  expect report_with_hole(shot, radius, options).contains(all_clear)
}

// With so little tilt, the hole's edge leaves no residue.
test "with no cut and no unknown pixel, even a flickering hole gets no warning" with scenarios {
  shot = Shot { side: 256, tilt: (0.1, 0.0), noise: 0.0, flicker: [14.0, 0.0, 0.0, 0.0] }
  printed = report_with_hole(shot, 0.3)
  expect printed.contains("Cuts      0 steps\nUnknown   0 pixels\n") and printed.contains(all_clear)
}
