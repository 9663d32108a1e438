// The glass's errors in nanometers, with the tilt of its stand removed, and perhaps its focus too.
import ./angles { turn }
import ./disc { Disc }
import ./focus { Focus }
import ./heights { Heights }
import ./laser { Wavelength, fringe_of, helium_neon_fringe }
import ./tallies { Sums, Tally, is_grid_of }
import ./totals { total }

// In the units of a height, with slopes for each pixel.
data Plane { at_origin: F64, across: F64, down: F64 }

pub type Surface {
  pub readonly unwrapped: Heights,
  tilt: Plane,
  focus: Focus?,
  pub readonly fringe: F64,  // in nanometers
  pub readonly known_area: Int,
  pub readonly grid: List<List<Tally>>,
}
  claim @known_area
    == total(@unwrapped, :count, 0, @unwrapped.disc().side, 0, @unwrapped.disc().side)
  claim is_grid_of(@grid, @unwrapped)

// Fits a plane to the known pixels by least squares, so that unknown ones have no say in it. To
// refocus, it fits a plane and a bowl together.
pub fn Surface.new(take unwrapped: Heights, refocus: Bool, wavelength: Wavelength) -> Surface {
  claim identical(result.unwrapped, unwrapped)
  claim any sums: Sums {
    sums.are_of(unwrapped, 0, unwrapped.disc().side)
      and sums.count > 0
      and identical(result.tilt, best_tilt(sums, result.focus))
  }

  claim (result.focus is not none) == refocus

  (sums, tallied) = tallies.add_all(unwrapped)
  var grid = tallied
  focus = if refocus { some(Focus.fit(unwrapped, sums, edit grid)) } else { none }
  Surface {
    unwrapped,
    tilt: best_tilt(sums, focus),
    focus,
    fringe: fringe_of(wavelength),
    known_area: Int(sums.count),
    grid,
  }
}

pub inline fn Surface.disc(self) -> Disc { @unwrapped.disc() }

// How far a pixel is above the fit, or none if it's sealed off or isn't on the glass.
pub inline fn Surface.at(self, x: Int, y: Int) -> F64? {
  claim (result is none) == (@unwrapped.at(x, y) is none)

  @above_fit(F64(try @unwrapped.at(x, y)), F64(x), F64(y))
}

// In nanometers.
pub inline fn Surface.above_fit(self, height: F64, x: F64, y: F64) -> F64 {
  (across, down) = (2.0 * x + F64(1 - @disc().side), 2.0 * y + F64(1 - @disc().side))
  @above_terms(height, x, y, across * across + down * down)
}

inline fn Surface.above_terms(self, height: F64, x: F64, y: F64, bowl: F64) -> F64 {
  plane = @tilt.at_origin + @tilt.across * x + @tilt.down * y
  fit = if @focus is some(focus) { plane + focus.depth * bowl } else { plane }
  (height - fit) * (@fringe / F64(turn))
}

// Whether levels.stet can estimate bands from this height on. It only knows a plane, and the usual
// laser. The height and the plane also have to be small enough for `above_fit` to lose next to
// nothing in rounding. That's 150,000 fringes, so any real mirror's are.
pub inline fn Surface.can_estimate_bands(self, height: Int) -> Bool {
  @focus is none
    and @fringe == helium_neon_fringe
    and -10_000_000_000 <= height <= 10_000_000_000
    and @tilt.at_origin.abs() <= 1e10
    and @tilt.across.abs() <= 1e5
    and @tilt.down.abs() <= 1e5
}

// The mean of a cell's known pixels, which comes from the mean of each term.
pub fn Surface.mean_of(self, cell: Tally) -> F64 {
  require cell.count > 0

  count = F64(cell.count)
  @above_terms(
    F64(cell.h) / count,
    F64(cell.x) / count,
    F64(cell.y) / count,
    F64(cell.bowl) / count,
  )
}

// How much the plane rises from each pixel to the next in a row, in nanometers.
pub fn Surface.tilt_across(self) -> F64 { @tilt.across * (@fringe / F64(turn)) }

// The tilt that was removed, in fringes across the whole disc.
pub fn Surface.tilt_in_fringes(self) -> F64 {
  @tilt.across.hypot(@tilt.down) * F64(@disc().side) / F64(turn)
}

// How many fringes of focus were removed at the rim, or none if it wasn't refocused.
pub fn Surface.focus_in_fringes(self) -> F64? {
  (try @focus).depth.abs() * F64(@disc().side * @disc().side) / F64(turn)
}

// The plane that best fits what's left once any bowl has been taken from the heights.
fn best_tilt(sums: Sums, focus: Focus?) -> Plane {
  require sums.count > 0

  whole = best_plane(sums)
  removed = focus else return whole
  bowl = best_plane(Sums { ..sums, h: removed.sums.q, xh: removed.sums.xq, yh: removed.sums.yq })
  Plane {
    at_origin: whole.at_origin - removed.depth * bowl.at_origin,
    across: whole.across - removed.depth * bowl.across,
    down: whole.down - removed.depth * bowl.down,
  }
}

fn best_plane(sums: Sums) -> Plane {
  require sums.count > 0  // Every disc has a largest patch.

  // These are the variances and covariances, times the count squared.
  xx = F64(sums.count * sums.xx - sums.x * sums.x)
  xy = F64(sums.count * sums.xy - sums.x * sums.y)
  yy = F64(sums.count * sums.yy - sums.y * sums.y)
  xh = F64(sums.count * sums.xh - sums.x * sums.h)
  yh = F64(sums.count * sums.yh - sums.y * sums.h)

  // A patch that lies in one row or one column shows no slope in the other direction.
  (across, down) = if xx == 0.0 or yy == 0.0 {
    (if xx == 0.0 { 0.0 } else { xh / xx }, if yy == 0.0 { 0.0 } else { yh / yy })
  } else {
    determinant = xx * yy - xy * xy
    ((xh * yy - yh * xy) / determinant, (yh * xx - xh * xy) / determinant)
  }

  Plane {
    at_origin: (F64(sums.h) - across * F64(sums.x) - down * F64(sums.y)) / F64(sums.count),
    across,
    down,
  }
}
