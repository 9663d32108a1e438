// These tests run the real main on a simulated machine.
import math { tau }
import random
import server/scenarios { main_host, read_file_bytes, run_command, write_file }
import ./bands { Band }
import ./fringes { place }
import ./reading { count_unknown_cells, map_in, spots_in, zones_in }
import ./shots { Shot }

fn with_tool(scene: fn()) { scenarios.run(main, autostart: false, scene) }

test "clean fringes need no cuts, and leave nothing unknown" with scenarios {
  with_tool(() => {
    result = run_command("--size 128 --noise 0 --dust 0")
    expect result.exit_code == 0 and result.stderr == ""
    expect result.stdout.contains(
      "Glass     12,892 pixels\nResidues  0\nCuts      0 steps\nUnknown   0 pixels\n"
    )
    expect count_unknown_cells(result.stdout) == 0
  })
}

test "a number that's out of range is refused" with scenarios {
  with_tool(() => {
    for arguments in ["--size 127", "--size 32769", "--noise -1", "--dust 65536", "--seed x"] {
      result = run_command(arguments)
      expect result.exit_code == 2 and result.stdout == ""
      expect result.stderr.contains(arguments.cut(' ').0)
    }
  })
}

// The mirror's own heights at the middle of each cell of the printed map. It was never tilted, but
// its flaws have a best plane of their own, which is removed here. The cells are symmetric about
// the center, so each of the plane's terms can be fitted by itself.
fn true_heights(seed: Int) -> List<(Int, Int, F32)> {
  glass = Bench.new(seed, 0, 0).mirror
  var cells = List<(Int, Int, F32, F32)>()
  for row in 0..32 {
    for column in 0..64 {
      (u, v) = (place(64, column), place(32, row))
      if u.hypot(v) < 1.0 { cells.push((row, column, u, v)) }
    }
  }

  var lift = F32(0), uh = F32(0), uu = F32(0), vh = F32(0), vv = F32(0)
  for (_, _, u, v) in cells {
    height = glass.height_at(u, v)
    lift += height / F32(cells.size)
    (uh, uu, vh, vv) = (uh + u * height, uu + u * u, vh + v * height, vv + v * v)
  }

  cells.map(((row, column, u, v)) => {
    (row, column, glass.height_at(u, v) - lift - u * uh / uu - v * vh / vv)
  })
}

test "through noise, dust and tilt, the map shows the glass that's really there" with scenarios {
  seed = each(1, 2, 3)
  with_tool(() => {
    lines = map_in(run_command("--size 256 --seed {seed}").stdout)
    var known = 0
    for (row, column, height) in true_heights(seed) {
      symbol = lines[row][column..column + 1]
      if symbol == "?" or symbol == " " { continue }
      known += 1

      // A cell is an average of 32 noisy pixels, so one near a boundary may fall on either side.
      expect [-10.0, 10.0].any(error => Band.of(F64(height) + error).symbol == symbol)
    }

    expect known > 1500
  })
}

test "the printed map doesn't say to polish a turned edge" with scenarios {
  (seed, options) = each(
    (1, "--size 512 --noise 90"),
    (54, "--size 1024 --noise 80"),
    (4204, "--size 128 --noise 0 --dust 100"),
  )
  with_tool(() => {
    lines = map_in(run_command("--seed {seed} {options}").stdout)
    for (row, column, height) in true_heights(seed) {
      if lines[row][column] is '#' | '*' { expect height > 0.0 }
    }
  })
}

test "the first spot to polish is the mirror's highest" with scenarios {
  (row, column, height) = true_heights(1).max_by(cell => cell.2) else panic("there are cells")
  with_tool(() => {
    first = spots_in(run_command("--size 128 --noise 0 --dust 0").stdout)[0]
    expect first.nanometers.is_near(height, 3.0) and first.is_at(column, row)
  })
}

// In each of these, a large piece of the rim hangs on by a thin neck, and comes out a fringe high.
test "a false hill at the rim isn't a spot to polish" with scenarios {
  seed = each(2909, 3609, 6804)
  with_tool(() => {
    expect run_command("--seed {seed} --size 256 --noise 90").stdout.contains("too ragged to trust")
  })
}

// Each spot has to be glass that's really too high, and within `error` of what it's said to be.
fn expect_true_advice(seed: Int, options: Str, error: F64) {
  spots = spots_in(run_command("--seed {seed} {options}").stdout)
  expect not spots.is_empty()
  for spot in spots {
    expect true_heights(seed).any(((row, column, height)) => {
      spot.is_at(column, row) and height > 35.0 and F64(height).is_near(spot.nanometers, error)
    })
  }
}

// Each of these once listed glass that was really low.
test "a few pixels that are a fringe out don't make a spot to polish" with scenarios {
  (seed, size) = each((1556, 128), (582, 256))
  with_tool(() => expect_true_advice(seed, "--size {size}", 10.0))
}

// So did this one, and its first two spots are true. The third is glass that's only 24 nm high,
// under a speck that raises five pixels by less than half a fringe. A real bump would give the same
// angles, so NOTES.md has this as an exception to its rules.
test "a speck of dust that leaves no cut passes for a narrow hill" with scenarios {
  with_tool(() => {
    expect run_command("--seed 438 --size 128").stdout.ends_with("""
      Polish here first:
        134 nm high at 3 o'clock, 49% of the way out
        134 nm high at 11 o'clock, 44% of the way out
         86 nm high at 9 o'clock, 43% of the way out

      """)
  })
}

// In the last of these, a speck of dust raises the top of a real hill. The others have a false
// hill.
test "glass that noise has raised isn't a spot to polish" with scenarios {
  (seed, options) = each(
    (4204, "--size 128 --noise 0 --dust 100"),
    (8122, "--size 128 --dust 50"),
    (21512, "--size 128 --noise 60"),
    (2663, "--size 256 --noise 90"),
    (7054, "--size 256 --noise 90"),
    (117087, "--size 160 --noise 75"),
    (56094, "--size 256 --noise 70 --dust 100"),
    (861, "--size 128"),
  )
  with_tool(() => expect_true_advice(seed, options, 35.0))
}

// This once listed a spot that was 1,177 nm high.
test "a small and noisy picture gives no advice" with scenarios {
  with_tool(() => {
    expect run_command("--seed 426 --size 128 --noise 80").stdout
      .ends_with("The map is too ragged to trust. Don't polish until you have cleaner fringes.\n")
  })
}

test "fringes that are only noise give no advice" with scenarios {
  with_tool(() => {
    printed = run_command("--size 128 --noise 10000").stdout
    expect printed.ends_with("Don't polish until you have cleaner fringes.\n")
    expect count_unknown_cells(printed) > 1550
  })
}

test "fringes that are only noise give no tilt" with scenarios {
  with_tool(() => {
    lines = run_command("--size 128 --noise 10000").stdout.lines()
    expect lines.filter(line => line.starts_with("Tilt")) == ["Tilt      unknown"]
  })
}

test "the focus follows the tilt, and is unknown when that is" with scenarios {
  with_tool(() => {
    expect not run_command("--size 128").stdout.contains("Focus")
    expect run_command("--size 128 --refocus").stdout
      .contains(" fringes removed\nFocus     0.2 fringes removed\n\n")
    expect run_command("--size 128 --noise 10000 --refocus").stdout
      .contains("Tilt      unknown\nFocus     unknown\n\n")
  })
}

test "a picture that can't be saved is an error" with scenarios {
  with_tool(() => {
    expect run_command("--size 128 --map map.png").exit_code == 0
    expect read_file_bytes("map.png") is some(file) and file[1..4] == "PNG".bytes
    result = run_command("--size 128 --map missing/map.png")
    expect result.exit_code == 1 and result.stderr.contains("no such file or folder")
  })
}

test "the map isn't replaced if the fringes can't be saved" with scenarios {
  with_tool(() => {
    write_file("map.png", "old")
    result = run_command("--size 128 --map map.png --fringes missing/fringes.png")
    expect result.exit_code == 1 and result.stdout == "" and result.stderr.contains("fringes.png")
    expect read_file_bytes("map.png") is some(file) and file == "old".bytes
  })
}

test "the fringes are saved even if the map can't be" with scenarios {
  with_tool(() => {
    expect run_command("--size 128 --fringes alone.png").exit_code == 0
    result = run_command("--size 128 --map missing/map.png --fringes fringes.png")
    expect result.exit_code == 1 and result.stdout == "" and result.stderr.contains("map.png")
    expect read_file_bytes("fringes.png") == read_file_bytes("alone.png")
  })
}

test "and so they are if the map's folder is really a file" with scenarios {
  with_tool(() => {
    write_file("notes", "")
    expect run_command("--size 128 --fringes alone.png").exit_code == 0
    result = run_command("--size 128 --map notes/map.png --fringes fringes.png")
    expect result.exit_code == 1 and result.stdout == "" and result.stderr.contains("map.png")
    expect read_file_bytes("fringes.png") == read_file_bytes("alone.png")
  })
}

test "one picture can't overwrite the other" with scenarios {
  with_tool(() => {
    result = run_command("--size 128 --map a.png --fringes ./a.png")
    expect result.exit_code == 2 and result.stdout == "" and result.stderr.contains("the same file")
    expect read_file_bytes("a.png") is none
  })
}

test "nor can it on a disk that ignores case" with scenarios {
  with_tool(() => {
    main_host().edit_disk(disk => { disk.ignores_case = true })
    expect run_command("--size 128 --fringes alone.png").exit_code == 0
    result = run_command("--size 128 --map A.png --fringes a.png")
    expect result.exit_code == 2 and result.stderr.contains("the same file")
    expect read_file_bytes("a.png") == read_file_bytes("alone.png")
  })
}

// Frame k of a flat mirror that's tilted by one fringe in 16 pixels.
fn flat_frame(k: Int, width: Int = 130, height: Int = 128, max_gray: Int = 255) -> List<u8> {
  row = List.filled_by(width, x => {
    u8((120.0 + 100.0 * (tau * F64(x + 4 * k) / 16.0).cos()).to_int_clamped(0, 255))
  })

  concat(["P5 {width} {height} {max_gray}\n", List.filled(height, row).flat_map(line => line)])
}

fn with_frames(scene: fn()) {
  with_tool(() => {
    for k, name in ["a", "b", "c", "d"] { write_file(name, flat_frame(k)) }
    write_file("map.png", "old")
    scene()
  })
}

fn expect_refusal(arguments: Str, exit_code: Int, message: Str) {
  result = run_command("--map map.png --fringes fringes.png {arguments}")
  expect result.exit_code == exit_code and result.stdout == "" and result.stderr.contains(message)
  expect read_file_bytes("map.png") is some(file) and file == "old".bytes
  expect read_file_bytes("fringes.png") is none
}

test "four frames make a report" with scenarios {
  with_frames(() => {
    result = run_command(
      each(
        "a b c d",
        "a b --circle 2,0,128 c d --faint 38",
        "a b c d --wavelength 400",
        "a b c d --wavelength 1100.0",
      )
    )
    expect result.exit_code == 0 and result.stderr == ""
    expect result.stdout.ends_with(
      "Tilt      8.0 fringes removed\n\nNone of the known glass is too high.\n"
    )
  })
}

test "a wrong command line for frames touches nothing" with scenarios {
  with_frames(() => {
    for frames in ["a", "a b c", "a b c d a"] { expect_refusal(frames, 2, "four frames") }
    for option in ["--circle 0,0,128", "--wavelength 632.8", "--faint 2"] {
      expect_refusal(option, 2, "need frames")
    }

    for option in [
      "--seed 1",
      "--size 2048",
      "--noise 15",
      "--dust 12",
      "--faint 51",
      "--faint -1",
      "--faint 1.5",
      "--wavelength 399.9",
      "--wavelength 1100.1",
      "--wavelength nan",
    ] {
      expect_refusal("a b c d {option}", 2, option.cut(' ').0)
    }

    for circle in [
      "3,0,128", "0,1,128", "0,0,129", "0,0,127", "-1,0,128", "0,128", "0,0,128,",
      "9223372036854775807,0,128",
    ] {
      expect_refusal("a b c d --circle {circle}", 2, "--circle")
    }
  })
}

test "a picture can't replace a frame" with scenarios {
  with_frames(() => {
    main_host().edit_disk(disk => { disk.ignores_case = true })
    for option in ["--map a", "--map ./d", "--fringes b", "--fringes C"] {
      expect_refusal("a b c d {option}", 2, "replace a frame")
    }

    for k, name in ["a", "b", "c", "d"] { expect read_file_bytes(name) == flat_frame(k) }
  })
}

test "a bad frame is named, and no picture is touched" with scenarios {
  with_frames(() => {
    expect_refusal("a b bad.pgm d", 1, "bad.pgm")
    whole = flat_frame(3)
    for file in [
      copy whole[1..],
      copy whole[..whole.size - 1],
      flat_frame(3, width: 131),
      flat_frame(3, height: 129),
      flat_frame(3, max_gray: 254),
    ] {
      write_file("bad.pgm", file)
      expect_refusal("a b c bad.pgm", 1, "bad.pgm")
    }

    for file in [flat_frame(3, width: 127), flat_frame(3, max_gray: 200)] {
      write_file("bad.pgm", file)
      expect_refusal("bad.pgm bad.pgm bad.pgm bad.pgm", 1, "bad.pgm")
    }
  })
}

test "frames with no fringes touch no picture" with scenarios {
  with_frames(() => expect_refusal(each("a a a a", "a b c d --faint 50"), 1, "no fringes"))
}

test "--zones takes no value, and is in the help" with scenarios {
  with_frames(() => {
    expect_refusal("--zones=5", 2, "value")
    expect run_command("--help").stdout.contains("--zones")
  })
}

test "asking for zones changes nothing else in the report, or in the pictures" with scenarios {
  options = each(
    "a b c d",
    "a b c d --refocus --wavelength 532 --circle 1,0,128",
    "--size 200",
    "--size 128 --refocus --dust 100",
    "--size 128 --noise 80",
    "--size 128 --noise 10000",
  )
  with_frames(() => {
    plain = run_command("{options} --map 1.png --fringes 2.png")
    zoned = run_command("--zones {options} --map 3.png --fringes 4.png")
    expect plain.exit_code == 0 and zoned.exit_code == 0 and zoned.stderr == ""
    (before, some(rest)) =
      zoned.stdout.cut_text("\nZones, from the center out:\n") else panic("there are no zones")
    expect before == plain.stdout and rest.count("\n") == 10
    expect read_file_bytes("1.png") is some(map) and read_file_bytes("3.png") == map
    expect read_file_bytes("2.png") is some(fringes) and read_file_bytes("4.png") == fringes
  })
}

test "a report that says not to polish has no zone's height" with scenarios {
  options = each("--seed 426 --size 128 --noise 80", "--size 128 --noise 10000")
  with_tool(() => {
    printed = run_command("{options} --zones").stdout
    expect printed.contains("Don't polish")
    expect printed.count("%  unknown  measure again\n") == 10
  })
}

// The report on these frames, with its zones.
fn report_on(frames: [List<u8>], options: Str = "") -> Text {
  var printed = ""
  with_tool(() => {
    for k, name in ["a", "b", "c", "d"] { write_file(name, frames[k]) }
    result = run_command("a b c d --zones {options}".trim())
    expect result.exit_code == 0 and result.stderr == ""
    printed = result.stdout
  })

  printed
}

test "perfect fringes of a mirror that's far out of focus get advice" with scenarios {
  printed = report_on(Shot { side: 512, noise: 0.0 }.frames((_, _, r) => 12.0 * r * r))
  expect printed.contains("Polish here first:\n  1828 nm high at ")
}

test "an edge that rises three fringes is the first spot, at its full height" with scenarios {
  edge = Shot { side: 256, noise: 0.0 }.frames((_, _, r) => 3.0 * max(10.0 * r - 9.0, 0.0).powi(2))
  expect report_on(edge).contains("Polish here first:\n  727 nm high at ")
}

test "there's no advice if a wire's shadow cuts off much of the mirror" with scenarios {
  frames = Shot { side: 512 }.frames((u, v, _) => {
    if 0.14 < u < 0.15 { none } else { 0.8 * (u * u - v * v) }
  })

  printed = report_on(frames, each("", "--refocus"))
  expect printed.contains(
    "\n\nToo much of the outer glass is unknown. Don't polish until more of it shows.\n\n"
  )
  expect printed.count("%  unknown  measure again\n") == 10
}

// For a mirror that's the same all the way round, and only rises or only falls toward the rim.
// `height_at` gives its fringes at a distance from the center.
fn expect_truth_or_a_warning(printed: Str, height_at: fn(F64) -> F64) {
  if printed.contains("Don't polish") { return }

  // A thousand rings of equal area, in nanometers. The first is the center's.
  rings = List.filled_by(1000, i => 316.4 * height_at(((F64(i) + 0.5) / 1000.0).sqrt()))
  fit = rings.sum() / 1000.0
  for zone, height in zones_in(printed) {
    said = F64(height else continue)
    glass = rings[10 * zone * zone..10 * (zone + 1) * (zone + 1)]
    expect said.is_near(glass.sum() / F64(glass.size) - fit, 35.0)
  }

  for spot in spots_in(printed) {
    // A cell reaches this far from its middle.
    out = spot.percent_out() / 100.0
    ends = [-0.04, 0.04].map(by => 316.4 * height_at(min(out + by, 1.0)) - fit)
    expect min(ends[0], ends[1]) - 35.0 <= spot.nanometers <= max(ends[0], ends[1]) + 35.0
  }
}

// An edge that rises by so many fringes over this much of the radius.
fn edge_at(r: F64, rise: F64, width: F64) -> F64 {
  rise * max(1.0 - (1.0 - r) / width, 0.0).powi(2)
}

test "a steep turned-down edge doesn't make one side of level glass look high" with scenarios {
  (side, rise) = each((512, -5.0), (256, -2.5))
  printed = report_on(Shot { side }.frames((_, _, r) => edge_at(r, rise, 0.05)))
  expect_truth_or_a_warning(printed, r => edge_at(r, rise, 0.05))
}

// At the rim, the steps go from well under half a fringe to well over it.
test "however steep the edge is, up or down, the advice is true or there's none" with scenarios {
  seed = each(0..40)
  var rng = random.new(seed)
  (side, width) = (256 + rng.below(100), 0.03 + 0.07 * rng.float())
  rise = (0.15 + 0.65 * rng.float()) * width * F64(side) / if seed % 4 == 0 { 4.0 } else { -4.0 }
  shot = Shot { side, seed: u32(seed), tilt: (3.0 * rng.normal(), 3.0 * rng.normal()) }
  printed = report_on(shot.frames((_, _, r) => edge_at(r, rise, width)))
  expect_truth_or_a_warning(printed, r => edge_at(r, rise, width))
  if printed.contains("\nCuts      0 steps\n") { expect not printed.contains("Don't polish") }
}

// The report on a perfect mirror with a hole of this radius.
fn report_with_hole(shot: Shot, radius: F64, options: Str = "") -> Text {
  report_on(shot.frames((_, _, r) => if r < radius { none } else { 0.0 }), options)
}

fn expect_nothing_to_polish(printed: Str) {
  expect not printed.contains("Polish here first:")
  expect not printed.lines().last_items(10).any(line => line.contains("polish"))
}

test "a hole and one brighter frame don't make a perfect mirror look high" with scenarios {
  shot = each(
    Shot { side: 512, tilt: (5.5, -19.0), flicker: [12.0, 0.0, 0.0, 0.0] },
    Shot { side: 512, noise: 1.0, flicker: [14.0, 0.0, 0.0, 0.0] },
  )
  expect_nothing_to_polish(report_with_hole(shot, 0.3, each("", "--refocus")))
}

test "whichever frame flickers, by however much, a perfect mirror isn't polished" with scenarios {
  seed = each(0..40)
  var rng = random.new(seed)
  (fringes, heading) = (2.5 + 17.5 * rng.float(), tau * rng.float())
  var shot = Shot {
    side: 256 + rng.below(100),
    seed: u32(seed),
    tilt: (fringes * heading.cos(), fringes * heading.sin()),
    noise: 1.0 + 3.0 * rng.float(),
  }

  shot.flicker[rng.below(4)] = 60.0 * rng.float() - 30.0
  expect_nothing_to_polish(report_with_hole(shot, 0.1 + 0.35 * rng.float()))
}

const all_clear = "\n\nNone of the known glass is too high.\n\n"

test "a hole in steady light keeps its advice, however noisy it is" with scenarios {
  shot = Shot { side: 256, noise: each(0.0, 2.0, 4.0, 6.0, 10.0, 20.0) }
  expect report_with_hole(shot, 0.3).contains(all_clear)
}

test "and so does flicker, if there's no hole or --faint keeps it dead" with scenarios {
  (radius, options) = each((0.0, ""), (0.01, ""), (0.3, "--faint 5"))
  shot = Shot { side: 256, flicker: [14.0, 0.0, 0.0, 0.0] }
  expect report_with_hole(shot, radius, options).contains(all_clear)
}

// With so little tilt, the hole's edge leaves no residue.
test "with no cut and no unknown pixel, even a flickering hole gets no warning" with scenarios {
  shot = Shot { side: 256, tilt: (0.1, 0.0), noise: 0.0, flicker: [14.0, 0.0, 0.0, 0.0] }
  printed = report_with_hole(shot, 0.3)
  expect printed.contains("Cuts      0 steps\nUnknown   0 pixels\n") and printed.contains(all_clear)
}
