import random
import system { FakeDisk }

with Fs, Disk, FileInfo, FileControl = FakeDisk.new()

// `gray` is given a frame's number, a column and a row.
fn write_frames(shape: Shape, gray: fn(Int, Int, Int) -> Int) {
  for k, name in ["a", "b", "c", "d"] {
    var file = concat(["P5 {shape.width} {shape.height} {shape.max_gray}\n"])
    for y in 0..shape.height {
      for x in 0..shape.width {
        if shape.max_gray > 255 {
          file.put_be16(u16(gray(k, x, y)))
        } else {
          file.push(u8(gray(k, x, y)))
        }
      }
    }

    Fs.files[name] = file
  }
}

fn measure_frames(circle: Circle?, faint: Faint) -> Angles {
  measure(["a", "b", "c", "d"], circle, faint).0
}

test "an angle is the nearest to its direction" {
  expect [(5, 0), (0, 5), (-5, 0), (0, -5), (7, -7), (3, 4), (65_535, -3), (65_535, -4)].map(
    ((cosine, sine)) => angle_of(cosine, sine)
  ) == [0, 16_384, 32_768, 49_152, 57_344, 9672, 0, 65_535]
}

test "a pixel that's exactly as strong as the limit is dead" {
  expect is_dead(6, -8, 5, 100) and not is_dead(6, -8, 5, 99) and not is_dead(10, 1, 5, 100)
  expect is_dead(65_535, 0, 50, 65_535) and not is_dead(65_535, 1, 50, 65_535)
  expect is_dead(0, 0, 0, 1) and not is_dead(0, 1, 0, 65_535)
}

test "the default circle is the largest centered one, with its corner rounded down" {
  expect [(141, 136), (128, 131), (32_768, 40_000), (127, 500), (32_769, 32_769)].map(
    ((width, height)) => Circle.centered_in(Shape { width, height, max_gray: 9 })
  ) == ["2,0,136", "0,1,128", "0,3616,32768", "", ""].map(text => Circle.read(text))
}

type MaxGray = u16 where it > 0

test "each pixel of glass has the angle of its own four grays, or is dead" (
  seed: u32,
  max_gray: MaxGray,
  faint: Faint,
) {
  var rng = random.new(seed)
  grays = List.filled_by(4, _ => List.filled_by(135 * 133, _ => rng.below(Int(max_gray) + 1)))
  write_frames(Shape { width: 135, height: 133, max_gray }, (k, x, y) => grays[k][135 * y + x])
  (left, top) = (rng.below(6), rng.below(4))
  measured = measure_frames(Circle { left, top, across: 130 }, faint)
  for y in 0..130 {
    for x in measured.span(y).start..measured.span(y).end {
      at = 135 * (top + y) + left + x
      (across, up) = (F64(grays[0][at] - grays[2][at]), F64(grays[3][at] - grays[1][at]))
      strength = (across * across + up * up).sqrt() / 2.0
      expect (measured.get(x, y) is none) == (100.0 * strength <= F64(faint * max_gray))
      angle = measured.get(x, y) else continue
      miss = F64(angle) / 65_536.0 - up.atan2(across) / tau
      expect (miss - miss.round()).abs() <= 0.5 / 65_536.0
    }
  }
}

test "a cell's light is that of just its own live pixels" (seed: u32, faint: Faint) {
  var rng = random.new(seed)
  side = 128 + rng.below(64)
  grays = List.filled_by(4, _ => List.filled_by(side * side, _ => rng.below(256)))
  write_frames(
    Shape { width: side, height: side, max_gray: 255 },
    (k, x, y) => grays[k][side * y + x],
  )
  (measured, flicker) = measure(["a", "b", "c", "d"], none, faint)
  for row, line in flicker.cells {
    for column, cell in line {
      var live = List<List<Int>>()
      for y in row * side / 32..(row + 1) * side / 32 {
        for x in column * side / 64..(column + 1) * side / 64 {
          if measured.get(x, y) is not none { live.push(grays.map(frame => frame[side * y + x])) }
        }
      }

      expect cell == Light {
        live: live.size,
        power: live.sum(four => (four[0] - four[2]).pow(2) + (four[3] - four[1]).pow(2)),
        imbalance: live.sum(four => four[0] - four[1] + four[2] - four[3]),
      }
    }
  }
}

// All that's printed or drawn comes from the angles and the light.
test "the grays outside the circle, or of a dead pixel, leave no trace" {
  both = [1, 2].map(seed => {
    var rng = random.new(seed)
    write_frames(Shape { width: 132, height: 128, max_gray: 255 }, (k, x, y) => {
      if not Disc { side: 128 }.has(x - 2, y) { return rng.below(256) }
      if x * y % 7 == 0 { 90 * seed + rng.below(7) } else { (9 * x + 64 * k) % 256 }
    })

    measure(["a", "b", "c", "d"], none, 2)
  })

  expect both[0] == both[1] and both[0].0.dead.count() > 3000
}

test "glass that's all dead is refused, but one live pixel is enough" {
  shape = Shape { width: 128, height: 128, max_gray: 1 }
  write_frames(shape, (k, x, y) => Int((k, x, y) == (0, 0, 0)))
  expect measure_frames(none, 0) fails Refusal.no_fringes
  write_frames(shape, (k, x, y) => Int((k, x, y) == (0, 64, 127)))
  expect measure_frames(none, 0).get(64, 127) == 0
}
