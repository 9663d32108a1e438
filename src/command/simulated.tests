// The reports on simulated mirrors, compared with the glass that's really there.
import server/scenarios { run_command }
import /src/bands { Band }
import /src/fringes { Bench, place }
import /src/main { with_tool }
import /src/reading { count_unknown_cells, map_in, spots_in }

test "clean fringes need no cuts, and leave nothing unknown" with scenarios {
  with_tool(() => {
    result = run_command("--size 128 --noise 0 --dust 0")
    expect result.exit_code == 0 and result.stderr == ""
    expect result.stdout.contains(
      "Glass     12,892 pixels\nResidues  0\nCuts      0 steps\nUnknown   0 pixels\n"
    )
    expect count_unknown_cells(result.stdout) == 0
  })
}

// The mirror's own heights at the middle of each cell of the printed map. It was never tilted, but
// its flaws have a best plane of their own, which is removed here. The cells are symmetric about
// the center, so each of the plane's terms can be fitted by itself.
fn true_heights(seed: Int) -> List<(Int, Int, F32)> {
  glass = Bench.new(seed, 0, 0).mirror
  var cells = List<(Int, Int, F32, F32)>()
  for row in 0..32 {
    for column in 0..64 {
      (u, v) = (place(64, column), place(32, row))
      if u.hypot(v) < 1.0 { cells.push((row, column, u, v)) }
    }
  }

  var lift = F32(0), uh = F32(0), uu = F32(0), vh = F32(0), vv = F32(0)
  for (_, _, u, v) in cells {
    height = glass.height_at(u, v)
    lift += height / F32(cells.size)
    (uh, uu, vh, vv) = (uh + u * height, uu + u * u, vh + v * height, vv + v * v)
  }

  cells.map(((row, column, u, v)) => {
    (row, column, glass.height_at(u, v) - lift - u * uh / uu - v * vh / vv)
  })
}

test "through noise, dust and tilt, the map shows the glass that's really there" with scenarios {
  seed = each(1, 2, 3)
  with_tool(() => {
    lines = map_in(run_command("--size 256 --seed {seed}").stdout)
    var known = 0
    for (row, column, height) in true_heights(seed) {
      symbol = lines[row][column..column + 1]
      if symbol == "?" or symbol == " " { continue }
      known += 1

      // A cell is an average of 32 noisy pixels, so one near a boundary may fall on either side.
      expect [-10.0, 10.0].any(error => Band.of(F64(height) + error).symbol == symbol)
    }

    expect known > 1500
  })
}

test "the printed map doesn't say to polish a turned edge" with scenarios {
  (seed, options) = each(
    (1, "--size 512 --noise 90"),
    (54, "--size 1024 --noise 80"),
    (4204, "--size 128 --noise 0 --dust 100"),
  )
  with_tool(() => {
    lines = map_in(run_command("--seed {seed} {options}").stdout)
    for (row, column, height) in true_heights(seed) {
      if lines[row][column] is '#' | '*' { expect height > 0.0 }
    }
  })
}

test "the first spot to polish is the mirror's highest" with scenarios {
  (row, column, height) = true_heights(1).max_by(cell => cell.2) else panic("there are cells")
  with_tool(() => {
    first = spots_in(run_command("--size 128 --noise 0 --dust 0").stdout)[0]
    expect first.nanometers.is_near(height, 3.0) and first.is_at(column, row)
  })
}

// In each of these, a large piece of the rim hangs on by a thin neck, and comes out a fringe high.
test "a false hill at the rim isn't a spot to polish" with scenarios {
  seed = each(2909, 3609, 6804)
  with_tool(() => {
    expect run_command("--seed {seed} --size 256 --noise 90").stdout.contains("too ragged to trust")
  })
}

// Each spot has to be glass that's really too high, and within `error` of what it's said to be.
fn expect_true_advice(seed: Int, options: Str, error: F64) {
  spots = spots_in(run_command("--seed {seed} {options}").stdout)
  expect not spots.is_empty()
  for spot in spots {
    expect true_heights(seed).any(((row, column, height)) => {
      spot.is_at(column, row) and height > 35.0 and F64(height).is_near(spot.nanometers, error)
    })
  }
}

// Each of these once listed glass that was really low.
test "a few pixels that are a fringe out don't make a spot to polish" with scenarios {
  (seed, size) = each((1556, 128), (582, 256))
  with_tool(() => expect_true_advice(seed, "--size {size}", 10.0))
}

// This mirror's first two spots are true. The third is glass that's only 24 nm high,
// under a speck that raises five pixels by less than half a fringe. A real bump would give the same
// angles, so NOTES.md has this as an exception to its rules.
test "a speck of dust that leaves no cut passes for a narrow hill" with scenarios {
  with_tool(() => {
    expect run_command("--seed 438 --size 128").stdout.ends_with("""
      Polish here first:
        134 nm high at 3 o'clock, 49% of the way out
        134 nm high at 11 o'clock, 44% of the way out
         86 nm high at 9 o'clock, 43% of the way out

      """)
  })
}

// In the last of these, a speck of dust raises the top of a real hill. The others have a false
// hill.
test "glass that noise has raised isn't a spot to polish" with scenarios {
  (seed, options) = each(
    (4204, "--size 128 --noise 0 --dust 100"),
    (8122, "--size 128 --dust 50"),
    (21512, "--size 128 --noise 60"),
    (2663, "--size 256 --noise 90"),
    (7054, "--size 256 --noise 90"),
    (117087, "--size 160 --noise 75"),
    (56094, "--size 256 --noise 70 --dust 100"),
    (861, "--size 128"),
  )
  with_tool(() => expect_true_advice(seed, options, 35.0))
}

// This once listed a spot that was 1,177 nm high.
test "a small and noisy picture gives no advice" with scenarios {
  with_tool(() => {
    expect run_command("--seed 426 --size 128 --noise 80").stdout
      .ends_with("The map is too ragged to trust. Don't polish until you have cleaner fringes.\n")
  })
}

test "fringes that are only noise give no advice" with scenarios {
  with_tool(() => {
    printed = run_command("--size 128 --noise 10000").stdout
    expect printed.ends_with("Don't polish until you have cleaner fringes.\n")
    expect count_unknown_cells(printed) > 1550
  })
}

test "fringes that are only noise give no tilt" with scenarios {
  with_tool(() => {
    lines = run_command("--size 128 --noise 10000").stdout.lines()
    expect lines.filter(line => line.starts_with("Tilt")) == ["Tilt      unknown"]
  })
}

test "the focus follows the tilt, and is unknown when that is" with scenarios {
  with_tool(() => {
    expect not run_command("--size 128").stdout.contains("Focus")
    expect run_command("--size 128 --refocus").stdout
      .contains(" fringes removed\nFocus     0.2 fringes removed\n\n")
    expect run_command("--size 128 --noise 10000 --refocus").stdout
      .contains("Tilt      unknown\nFocus     unknown\n\n")
  })
}

test "a report that says not to polish has no zone's height" with scenarios {
  options = each("--seed 426 --size 128 --noise 80", "--size 128 --noise 10000")
  with_tool(() => {
    printed = run_command("{options} --zones").stdout
    expect printed.contains("Don't polish")
    expect printed.count("%  unknown  measure again\n") == 10
  })
}
