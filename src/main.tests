// These tests run the real main on a simulated machine. They're about its command line, and those
// in command/ are about what it prints and saves.
import math { tau }
import server/scenarios { read_file_bytes, run_command, write_file }

pub fn with_tool(scene: fn()) { scenarios.run(main, autostart: false, scene) }

// Frame k of a flat mirror that's tilted by one fringe in 16 pixels.
pub fn flat_frame(k: Int, width: Int = 130, height: Int = 128, max_gray: Int = 255) -> List<u8> {
  row = List.filled_by(width, x => {
    u8((120.0 + 100.0 * (tau * F64(x + 4 * k) / 16.0).cos()).to_int_clamped(0, 255))
  })

  concat(["P5 {width} {height} {max_gray}\n", List.filled(height, row).flat_map(line => line)])
}

pub fn with_frames(scene: fn()) {
  with_tool(() => {
    for k, name in ["a", "b", "c", "d"] { write_file(name, flat_frame(k)) }
    write_file("map.png", "old")
    scene()
  })
}

pub fn expect_refusal(arguments: Str, exit_code: Int, message: Str) {
  result = run_command("--map map.png --fringes fringes.png {arguments}")
  expect result.exit_code == exit_code and result.stdout == "" and result.stderr.contains(message)
  expect read_file_bytes("map.png") is some(file) and file == "old".bytes
  expect read_file_bytes("fringes.png") is none
}

test "a number that's out of range is refused" with scenarios {
  with_tool(() => {
    for arguments in ["--size 127", "--size 32769", "--noise -1", "--dust 65536", "--seed x"] {
      result = run_command(arguments)
      expect result.exit_code == 2 and result.stdout == ""
      expect result.stderr.contains(arguments.cut(' ').0)
    }
  })
}

test "four frames make a report" with scenarios {
  with_frames(() => {
    result = run_command(
      each(
        "a b c d",
        "a b --circle 2,0,128 c d --faint 38",
        "a b c d --wavelength 400",
        "a b c d --wavelength 1100.0",
      )
    )
    expect result.exit_code == 0 and result.stderr == ""
    expect result.stdout.ends_with(
      "Tilt      8.0 fringes removed\n\nNone of the known glass is too high.\n"
    )
  })
}

test "a wrong command line for frames touches nothing" with scenarios {
  with_frames(() => {
    for frames in ["a", "a b c", "a b c d a"] { expect_refusal(frames, 2, "four frames") }
    for option in ["--circle 0,0,128", "--wavelength 632.8", "--faint 2"] {
      expect_refusal(option, 2, "need frames")
    }

    for option in [
      "--seed 1",
      "--size 2048",
      "--noise 15",
      "--dust 12",
      "--faint 51",
      "--faint -1",
      "--faint 1.5",
      "--wavelength 399.9",
      "--wavelength 1100.1",
      "--wavelength nan",
    ] {
      expect_refusal("a b c d {option}", 2, option.cut(' ').0)
    }

    for circle in [
      "3,0,128", "0,1,128", "0,0,129", "0,0,127", "-1,0,128", "0,128", "0,0,128,",
      "9223372036854775807,0,128",
    ] {
      expect_refusal("a b c d --circle {circle}", 2, "--circle")
    }
  })
}

test "a bad frame is named, and no picture is touched" with scenarios {
  with_frames(() => {
    expect_refusal("a b bad.pgm d", 1, "bad.pgm")
    whole = flat_frame(3)
    for file in [
      copy whole[1..],
      copy whole[..whole.size - 1],
      flat_frame(3, width: 131),
      flat_frame(3, height: 129),
      flat_frame(3, max_gray: 254),
    ] {
      write_file("bad.pgm", file)
      expect_refusal("a b c bad.pgm", 1, "bad.pgm")
    }

    for file in [flat_frame(3, width: 127), flat_frame(3, max_gray: 200)] {
      write_file("bad.pgm", file)
      expect_refusal("bad.pgm bad.pgm bad.pgm bad.pgm", 1, "bad.pgm")
    }
  })
}

test "frames with no fringes touch no picture" with scenarios {
  with_frames(() => expect_refusal(each("a a a a", "a b c d --faint 50"), 1, "no fringes"))
}

test "--zones takes no value, and is in the help" with scenarios {
  with_frames(() => {
    expect_refusal("--zones=5", 2, "value")
    expect run_command("--help").stdout.contains("--zones")
  })
}

test "asking for zones changes nothing else in the report, or in the pictures" with scenarios {
  options = each(
    "a b c d",
    "a b c d --refocus --wavelength 532 --circle 1,0,128",
    "--size 200",
    "--size 128 --refocus --dust 100",
    "--size 128 --noise 80",
    "--size 128 --noise 10000",
  )
  with_frames(() => {
    plain = run_command("{options} --map 1.png --fringes 2.png")
    zoned = run_command("--zones {options} --map 3.png --fringes 4.png")
    expect plain.exit_code == 0 and zoned.exit_code == 0 and zoned.stderr == ""
    (before, some(rest)) =
      zoned.stdout.cut_text("\nZones, from the center out:\n") else panic("there are no zones")
    expect before == plain.stdout and rest.count("\n") == 10
    expect read_file_bytes("1.png") is some(map) and read_file_bytes("3.png") == map
    expect read_file_bytes("2.png") is some(fringes) and read_file_bytes("4.png") == fringes
  })
}
