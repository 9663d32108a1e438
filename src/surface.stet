// The glass's errors in nanometers, with the tilt of its stand removed.
import parallel
import ./angles { turn }
import ./disc { Disc }
import ./fringes { nanometers_per_fringe }
import ./heights { Heights }

// In the units of a height, with slopes for each pixel.
data Plane { at_origin: F64, across: F64, down: F64 }

pub type Surface { unwrapped: Heights, tilt: Plane, pub readonly known_area: Int }

// Fits a plane to the known pixels by least squares, so that unknown ones have no say in it.
pub fn Surface.new(take unwrapped: Heights) -> Surface {
  sums = parallel.fold(
    unwrapped.disc().side,
    64,
    Sums {},
    (edit total, y) => total.add(row_sums(unwrapped, y)),
    (edit total, take part) => total.add(part),
  )

  Surface { unwrapped, tilt: sums.best_plane(), known_area: Int(sums.count) }
}

pub inline fn Surface.disc(self) -> Disc { @unwrapped.disc() }

// How far a pixel is above the plane, or none if it's sealed off or isn't on the glass.
pub inline fn Surface.at(self, x: Int, y: Int) -> F64? {
  claim (result is none) == (@unwrapped.at(x, y) is none)

  height = try @unwrapped.at(x, y)
  plane = @tilt.at_origin + @tilt.across * F64(x) + @tilt.down * F64(y)
  (F64(height) - plane) * (nanometers_per_fringe / F64(turn))
}

// The tilt that was removed, in fringes across the whole disc.
pub fn Surface.tilt_in_fringes(self) -> F64 {
  @tilt.across.hypot(@tilt.down) * F64(@disc().side) / F64(turn)
}

// Sums over the known pixels, where h is the height. They're exact, so a large tilt can't round a
// small flaw away.
data Sums {
  count: i128 = 0,
  x: i128 = 0,
  y: i128 = 0,
  h: i128 = 0,
  xx: i128 = 0,
  xy: i128 = 0,
  yy: i128 = 0,
  xh: i128 = 0,
  yh: i128 = 0,
}

fn row_sums(unwrapped: Heights, y: Int) -> Sums {
  var count = 0, sum_x = 0, sum_xx = 0, h: i128 = 0, xh: i128 = 0
  glass = unwrapped.disc().row(y)
  for x in glass.start..glass.end {
    height = unwrapped.at(x, y) else continue
    count += 1
    sum_x += x
    sum_xx += x * x
    h += height
    xh += x * height
  }

  Sums {
    count,
    x: sum_x,
    y: count * y,
    h,
    xx: sum_xx,
    xy: sum_x * y,
    yy: count * y * y,
    xh,
    yh: h * y,
  }
}

fn Sums.add(edit self, other: Sums) {
  @count += other.count
  @x += other.x
  @y += other.y
  @h += other.h
  @xx += other.xx
  @xy += other.xy
  @yy += other.yy
  @xh += other.xh
  @yh += other.yh
}

fn Sums.best_plane(self) -> Plane {
  require @count > 0  // Every disc has a largest patch.

  // These are the variances and covariances, times the count squared.
  xx = F64(@count * @xx - @x * @x)
  xy = F64(@count * @xy - @x * @y)
  yy = F64(@count * @yy - @y * @y)
  xh = F64(@count * @xh - @x * @h)
  yh = F64(@count * @yh - @y * @h)

  // A patch that lies in one row or one column shows no slope in the other direction.
  (across, down) = if xx == 0.0 or yy == 0.0 {
    (if xx == 0.0 { 0.0 } else { xh / xx }, if yy == 0.0 { 0.0 } else { yh / yy })
  } else {
    determinant = xx * yy - xy * xy
    ((xh * yy - yh * xy) / determinant, (yh * xx - xh * xy) / determinant)
  }

  Plane { at_origin: (F64(@h) - across * F64(@x) - down * F64(@y)) / F64(@count), across, down }
}
