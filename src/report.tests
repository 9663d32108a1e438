import ./angles { Angles, turn }
import ./cuts { Cuts }
import ./disc { Point }
import ./flicker { Flicker }
import ./reading { entry, pixels }
import ./residues
import ./samples { cuts_for, surface_of, surface_with }
import ./specimens { Simulation }

// In steady light. The tests in reports/ use this too.
pub fn report_of(
  measured: Angles,
  cuts: Cuts,
  refocus: Bool = false,
  has_zones: Bool = false,
) -> Text {
  glass = surface_with(measured, cuts, refocus)
  text(Survey.new(glass, residues.find(measured), cuts, Flicker {}, has_zones))
}

test "each verdict has its words" {
  hill = Spot { u: -39.0 / 64.0, v: 1.0 / 32.0, nanometers: 50.0 }
  expect advice_text(:trusted([Spot { ..hill, nanometers: 1827.6 }, hill])) == """
    Polish here first:
      1828 nm high at 9 o'clock, 61% of the way out
       50 nm high at 9 o'clock, 61% of the way out

    """
  expect advice_text(:trusted([])) == "None of the known glass is too high.\n"
  expect Warning.all.map(warning => advice_text(:refused(warning))) == [
    "Most of the map is unknown. Don't polish until you have cleaner fringes.\n",
    "The map is too ragged to trust. Don't polish until you have cleaner fringes.\n",
    "Too much of the outer glass is unknown. Don't polish until more of it shows.\n",
    "Too much of the edge is in doubt. Don't polish until its fringes are wider or cleaner.\n",
    "The light flickers, so a hole may pass for glass. Don't polish until it's steady.\n",
  ]
}

test "there's a tilt just if half is known, and any advice has a true one" (
  simulation: Simulation,
) {
  measured = simulation.angles()
  printed = report_of(measured, cuts_for(measured))
  tilt = entry(printed, "Tilt")
  if 2 * pixels(printed, "Unknown") > pixels(printed, "Glass") {
    expect tilt == "unknown"
    return
  }

  said = tilt.strip_suffix(" fringes removed")?.to_float() else panic("it's a tilt")
  if not printed.contains("Don't polish") {
    noiseless = Simulation { ..simulation, noise: 0, dust: 0 }.angles()
    expect said.is_near(surface_of(noiseless).tilt_in_fringes(), 0.5)
  }
}

test "the tilt is still given if exactly half of the glass is unknown" {
  measured = samples.picture(128, (x, _) => x * turn / 16)
  var cuts = Cuts.new(measured.disc)
  cuts.draw(Point { x: 0, y: 64 }, Point { x: 128, y: 64 })
  expect report_of(measured, cuts)
    .contains("Unknown   6,446 pixels\nTilt      8.0 fringes removed\n")

  // One more pixel is sealed off in each half.
  for top in [30, 90] { samples.draw_box(edit cuts, 60, top, 61, top + 1) }
  printed = report_of(measured, cuts)
  expect pixels(printed, "Glass") == 12_892 and pixels(printed, "Unknown") == 6447
  expect entry(printed, "Tilt") == "unknown"
}

test "a zone's words are chosen before rounding, and its height takes the room that it needs" {
  heights: List<F64?> = [-0.4, -0.5, 0.5, 35.0, 35.4, 70.1, 105.3, -35.2, -12_345.6, none]
  expect zone_table(heights) == """
    Zones, from the center out:
        0-10%     0 nm  leave alone
       10-20%    -1 nm  leave alone
       20-30%     1 nm  leave alone
       30-40%    35 nm  leave alone
       40-50%    35 nm  polish lightly
       50-60%    70 nm  polish
       60-70%   105 nm  polish most
       70-80%   -35 nm  keep off
       80-90% -12346 nm  keep off
      90-100%  unknown  measure again

    """
}
