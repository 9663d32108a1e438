// The full-size pictures, which have one pixel for each of the camera's.
import io
import masks
import math { tau }
import ./angles {
  Angle, Angles, add_sixteen, rises_add_up, read_ahead, rise_at, rise_to, step, turn,
}
import ./bands { Band }
import ./cuts { Cuts }
import ./disc { Point, Span }
import ./levels { Ramp, bands_by_floor }
import ./patches { turns_at }
import ./png { Color, Encoder }
import ./saving
import ./surface { Surface }
import ./vectors { bitmask_of_floats }

const background: Color = 0xffffff
const cut_color: Color = 0xff2020
const dead_color: Color = 0x0000ff

// Each shade of gray stands for this many angles.
const angles_per_shade = 512

// Each palette ends with the background, unless it needs a color for dead pixels too.
const map_background = u8(Band.all.size)
const shades = turn / angles_per_shade
const on_cut = u8(shades)
const fringes_background = on_cut + 1
const on_dead = fringes_background + 1

// Each pixel has the color of its band.
pub fn save_map<E>(glass: Surface, path: Path, wait_for_turn: fn() fails E | io.Error) {
  palette = Band.all.map(band => band.color) + [background]
  saving.save(path, Encoder.new(glass.disc().side, palette), wait_for_turn, (y, edit row) => {
    paint_map(glass, y, edit row)
  })
}

fn paint_map(glass: Surface, y: Int, edit row: [u8]) {
  require 0 <= y < glass.disc().side, row.size == glass.disc().side
  claim every x in 0..row.size {
    row[x]
      == if glass.disc().has(x, y) { index_of(Band.of(glass.at(x, y))) } else { map_background }
  }

  span = glass.unwrapped.measured.span(y)
  fill_outside(span, map_background, edit row)
  paint_glass(glass, y, edit row[span.start..span.end])
}

// Whether the first `count` pixels of a row's glass show the bands that `Surface.at` gives.
spec fn is_painted(glass: Surface, y: Int, pixels: [u8], count: Int) -> Bool {
  require 0 <= y < glass.disc().side, count <= pixels.size <= disc.max_side

  every i in 0..count {
    pixels[i] == shown_at(glass, glass.unwrapped.measured.span(y).start + i, y)
  }
}

spec fn shown_at(glass: Surface, x: Int, y: Int) -> u8 {
  opaque

  require 0 <= y < glass.disc().side, 0 <= x <= 2 * disc.max_side

  index_of(Band.of(glass.at(x, y)))
}

fn paint_glass(glass: Surface, y: Int, edit pixels: [u8]) {
  require 0 <= y < glass.disc().side, pixels.size == glass.unwrapped.measured.span(y).size()
  claim is_painted(glass, y, pixels, pixels.size)

  unwrapped = glass.unwrapped
  span = unwrapped.measured.span(y)
  angles = unwrapped.measured.row(y)
  stretches = unwrapped.known.row(y)

  // The steps have been added up as far as `last`, and the pixels are painted up to `done`.
  var last = 0, rise = 0, done = 0
  for at, stretch in stretches {
    invariant done == if at == 0 { 0 } else { stretches[at - 1].end - span.start }
    invariant last == max(done - 1, 0) and rise == rise_at(angles, last)
    invariant is_painted(glass, y, pixels, done)

    (start, end) = (stretch.start - span.start, stretch.end - span.start)
    pixels[done..start].fill(index_of(:unknown))
    prove every i in done..start { shown_at(glass, span.start + i, y) == index_of(:unknown) } by {
      prove turns_at(stretches, span.start + i) is none
    }

    proof rises_add_up(angles, last, angles.size, start - last)
    rise += rise_to(angles[last..], start - last)
    from = Point { x: stretch.start, y }
    height = unwrapped.lift(stretch, y) + rise
    prove every i in 0..end - start {
      shown_at(glass, from.x + i, y) == band_along(glass, from, height, angles[start..end], i)
    } by {
      rises_add_up(angles, start, end, i)
      prove turns_at(stretches, from.x + i) == stretch.turns
      prove unwrapped.at(from.x + i, y) is some(found)
        and found == height + rise_at(angles[start..end], i)
    }

    proof rises_add_up(angles, start, end, end - start - 1)
    rise += paint_bands(glass, from, height, angles[start..end], edit pixels[start..end])
    (last, done) = (end - 1, end)
  }

  prove every i in done..pixels.size {
    shown_at(glass, span.start + i, y) == index_of(:unknown)
  } by {
    prove turns_at(stretches, span.start + i) is none
  }

  pixels[done..].fill(index_of(:unknown))
}

// The band of a stretch's pixel, given where its first is and how high.
spec fn band_along(glass: Surface, from: Point, height: Int, angles: [Angle], i: Int) -> u8 {
  opaque

  require 0 <= i < angles.size

  rise = rise_at(angles, i)
  index_of(Band.of(glass.above_fit(F64(height + rise), F64(from.x + i), F64(from.y))))
}

// Paints known glass, given where its first pixel is and how high, and returns the rise to its
// last. It only works a pixel out in full if its estimate is in doubt.
simd fn paint_bands(
  glass: Surface,
  from: Point,
  height: Int,
  angles: [Angle],
  edit pixels: [u8],
) -> Int {
  require pixels.size == angles.size, 0 < angles.size <= disc.max_side
  proved require 0 <= from.x <= disc.max_side, 0 <= from.y <= disc.max_side
  claim result == rise_at(angles, angles.size - 1)
  claim every i in 0..angles.size { pixels[i] == band_along(glass, from, height, angles, i) }

  if angles.size <= 64 or not glass.can_estimate_bands(height) {
    return paint_exactly(glass, from, height, angles, edit pixels)
  }

  ramp = Ramp.new(glass, from, height, angles.size)
  room = ramp.room()
  var at = 1, before = [i32(0); 16]
  pixels[0] = exact_band(glass, from, height, 0)
  while at < angles.size {
    invariant every k in 0..16 { before[k] == rise_at(angles, at - 1) }
    invariant every i in 0..at { pixels[i] == band_along(glass, from, height, angles, i) }

    if at + 64 > angles.size {
      // The last block overlaps the one before it.
      last = angles.size - 64
      proof rises_add_up(angles, last - 1, angles.size, at - last)
      before = [before[0] - i32(rise_to(angles[last - 1..], at - last)); 16]
      at = last
    }

    angles.prefetch(at + read_ahead)
    angles.prefetch(at + read_ahead + 32)
    first_rise = before[0]
    rises = add_sixty_four(angles, at, edit before)
    var floors = [i32(0); 64], misses = [F32(0); 64]
    for k in 0..64 { (floors[k], misses[k]) = ramp.estimate(at, k, rises[k]) }

    prove every k in 0..64 {
      if misses[k] < room {
        bands_by_floor[floors[k]] == band_along(glass, from, height, angles, at + k)
      }
    } by {
      levels.floor_gives_band(ramp, glass, from, height, at + k, rises[k], floors[k])
    }

    for k in 0..64 { pixels[at + k] = bands_by_floor[u8(floors[k])] }

    var doubts = bitmask_of_floats(k => not (misses[k] < room))
    while doubts != 0 {
      invariant every i in 0..at + 64 {
        has_bit(doubts, i - at) or pixels[i] == band_along(glass, from, height, angles, i)
      }

      k = masks.first_set_bit(doubts)
      doubts = masks.clear_first_set_bit(doubts)
      proof rises_add_up(angles, at - 1, angles.size, k + 1)
      rise = first_rise + rise_to(angles[at - 1..], k + 1)
      pixels[at + k] = exact_band(glass, from, height + rise, at + k)
    }

    at += 64
  }

  before[0]
}

inline fn add_sixty_four(row: [Angle], at: Int, edit before: [i32; 16]) -> [i32; 64] {
  require 1 <= at <= row.size - 64
  proved require row.size <= disc.max_side
  proved require every k in 0..16 { before[k] == rise_at(row, at - 1) }
  claim every k in 0..64 { result[k] == rise_at(row, at + k) }
  claim every k in 0..16 { before[k] == rise_at(row, at + 63) }

  var rises = [i32(0); 64]
  for i in 0..4 {
    sums = add_sixteen(row, at + 16 * i, edit before)
    for k in 0..16 { rises[16 * i + k] = sums[k] }
  }

  rises
}

fn paint_exactly(
  glass: Surface,
  from: Point,
  height: Int,
  angles: [Angle],
  edit pixels: [u8],
) -> Int {
  require pixels.size == angles.size, 0 < angles.size <= disc.max_side
  claim result == rise_at(angles, angles.size - 1)
  claim every i in 0..angles.size { pixels[i] == band_along(glass, from, height, angles, i) }

  var rise = 0
  for i in 0..angles.size {
    invariant rise == rise_at(angles, max(i - 1, 0))
    invariant every j in 0..i { pixels[j] == band_along(glass, from, height, angles, j) }

    if i > 0 { rise += step(angles[i - 1], angles[i]) }
    pixels[i] = exact_band(glass, from, height + rise, i)
  }

  rise
}

inline fn exact_band(glass: Surface, from: Point, height: Int, offset: Int) -> u8 {
  index_of(Band.of(glass.above_fit(F64(height), F64(from.x + offset), F64(from.y))))
}

inline fn index_of(band: Band) -> u8 { u8(Int(band)) }

// The fringes as the measured angles give them. A cut has no width, so the pixel that's below it or
// to its right shows it.
pub fn save_fringes(measured: Angles, cuts: Cuts, path: Path) {
  var palette =
    List.filled_by(shades, shade => gray(shade * angles_per_shade)) + [cut_color, background]
  if measured.dead.count() > 0 { palette.push(dead_color) }
  saving.save(
    path,
    Encoder.new(measured.disc.side, palette),
    () => {},
    (y, edit row) => { paint_fringes(measured, cuts, y, edit row) },
  )
}

simd fn paint_fringes(measured: Angles, cuts: Cuts, y: Int, edit row: [u8]) {
  span = measured.span(y)
  edit pixels = row[span.start..span.end]
  angles = measured.row(y)[..pixels.size]
  var at = 0
  while at + 64 <= angles.size {
    angles.prefetch(at + read_ahead)
    angles.prefetch(at + read_ahead + 32)
    var block = [u8(0); 64]
    for k in 0..64 { block[k] = u8(angles[at + k] / angles_per_shade) }
    for k in 0..64 { pixels[at + k] = block[k] }
    at += 64
  }

  for i in at..angles.size { pixels[i] = u8(angles[i] / angles_per_shade) }
  for word in cuts.row(y) {
    live = word.between_live(measured.dead, y)
    var marks = u64(live.left | live.top)
    while marks != 0 {
      row[word.start + masks.first_set_bit(marks)] = on_cut
      marks = masks.clear_first_set_bit(marks)
    }
  }

  measured.dead.each_in_row(y, x => { row[x] = on_dead })
  fill_outside(span, fringes_background, edit row)
}

inline fn fill_outside(span: Span, index: u8, edit row: [u8]) {
  row[..span.start].fill(index)
  row[span.end..].fill(index)
}

// The brightest is short of white, so that the rim shows against the background.
fn gray(angle: Int) -> Color {
  brightness = 120.0 + 105.0 * (F64(angle) / F64(turn) * tau).cos()
  0x010101 * brightness.to_int_clamped(0, 255)
}
