// The full-size pictures, which have one pixel for each of the camera's.
import io
import masks
import math { tau }
import ./angles {
  Angle, Angles, add_sixteen, rises_add_up, read_ahead, rise_at, rise_to, step, turn,
}
import ./bands { Band, tolerance }
import ./cuts { Cuts }
import ./disc { Point, Span }
import ./fringes { nanometers_per_fringe }
import ./png { Color, Encoder }
import ./saving
import ./surface { Surface }
import ./vectors { bitmask_of_floats, integer_rounder }

const background: Color = 0xffffff
const cut_color: Color = 0xff2020

// Each shade of gray stands for this many angles.
const angles_per_shade = 512

// Each palette ends with the background.
const map_background = u8(Band.all.size)
const shades = turn / angles_per_shade
const on_cut = u8(shades)
const fringes_background = on_cut + 1

// Each pixel has the color of its band.
pub fn save_map(glass: Surface, path: Path, wait_for_turn: fn() fails io.Error) {
  palette = Band.all.map(band => band.color) + [background]
  saving.save(path, Encoder.new(glass.disc().side, palette), wait_for_turn, (y, edit row) => {
    paint_map(glass, y, edit row)
  })
}

fn paint_map(glass: Surface, y: Int, edit row: [u8]) {
  unwrapped = glass.unwrapped
  span = unwrapped.measured.span(y)
  fill_outside(span, map_background, edit row)
  angles = unwrapped.measured.row(y)
  edit pixels = row[span.start..span.end]

  // The steps have been added up as far as `last`, and the pixels are painted up to `done`.
  var last = 0, rise = 0, done = 0
  for stretch in unwrapped.known.row(y) {
    (start, end) = (stretch.start - span.start, stretch.end - span.start)
    pixels[done..start].fill(index_of(:unknown))
    rise += rise_to(angles[last..], start - last)
    from = Point { x: stretch.start, y }
    height = unwrapped.lift(stretch, y) + rise
    rise += paint_bands(glass, from, height, angles[start..end], edit pixels[start..end])
    (last, done) = (end - 1, end)
  }

  pixels[done..].fill(index_of(:unknown))
}

// Paints known glass, given where its first pixel is and how high, and returns the rise to its
// last.
//
// Every band begins at a multiple of the tolerance, so this estimates the pixels' levels in those
// units. It only works a pixel out in full if its level is too near a whole number to be sure.
simd fn paint_bands(
  glass: Surface,
  from: Point,
  height: Int,
  angles: [Angle],
  edit pixels: [u8],
) -> Int {
  require pixels.size == angles.size, 0 < angles.size <= disc.max_side

  first_level = glass.above_plane(F64(height), F64(from.x), F64(from.y)) / tolerance
  slope = -glass.tilt_across() / tolerance

  // The estimate has six roundings, of numbers that are no larger than this near any boundary.
  largest = first_level.abs() + slope.abs() * F64(angles.size) + 4.0
  room = F32(0.5 - largest / 1_000_000.0)
  if angles.size <= 64 {
    return paint_exactly(glass, from, height, angles, edit pixels)
  }

  var at = 1, before = [i32(0); 16], offsets = [F32(0); 64]
  for k in 0..64 { offsets[k] = F32(k) }
  pixels[0] = exact_band(glass, from, height, 0)
  while at < angles.size {
    invariant 1 <= at <= angles.size
    invariant every k in 0..16 { before[k] == rise_at(angles, at - 1) }

    if at + 64 > angles.size {
      // The last block overlaps the one before it.
      last = angles.size - 64
      proof rises_add_up(angles, last - 1, angles.size, at - last)
      before = [before[0] - i32(rise_to(angles[last - 1..], at - last)); 16]
      at = last
    }

    angles.prefetch(at + read_ahead)
    angles.prefetch(at + read_ahead + 32)
    first_rise = before[0]
    var rises = [i32(0); 64], floors = [i32(0); 64], misses = [F32(0); 64]
    for i in 0..4 {
      invariant every k in 0..16 { before[k] == rise_at(angles, at + 16 * i - 1) }

      sums = add_sixteen(angles, at + 16 * i, edit before)
      for k in 0..16 { rises[16 * i + k] = sums[k] }
    }

    // Rounding what's half a level lower gives the floor.
    ramp_start = F32(first_level - 0.5 + slope * F64(at))
    for k in 0..64 {
      ramp = offsets[k].mul_add(F32(slope), ramp_start)
      lowered = F32(rises[k]).mul_add(F32(levels_per_unit), ramp)
      rounded = lowered + integer_rounder
      misses[k] = (lowered - (rounded - integer_rounder)).abs()
      floors[k] = i32.wrap(rounded.bits() -% (integer_rounder - 3.0).bits()).clamp(0, 6)
    }

    for k in 0..64 { pixels[at + k] = bands_by_level[u8(floors[k])] }
    var doubts = bitmask_of_floats(k => not (misses[k] < room))
    while doubts != 0 {
      k = masks.first_set_bit(doubts)
      doubts = masks.clear_first_set_bit(doubts)
      rise = first_rise + rise_to(angles[at - 1..], k + 1)
      pixels[at + k] = exact_band(glass, from, height + rise, at + k)
    }

    at += 64
  }

  before[0]
}

fn paint_exactly(
  glass: Surface,
  from: Point,
  height: Int,
  angles: [Angle],
  edit pixels: [u8],
) -> Int {
  var rise = 0
  for i in 0..angles.size {
    if i > 0 { rise += step(angles[i - 1], angles[i]) }
    pixels[i] = exact_band(glass, from, height + rise, i)
  }

  rise
}

const levels_per_unit = nanometers_per_fringe / F64(turn) / tolerance

// The bands from level -3 up.
const bands_by_level = find_bands_by_level()

fn find_bands_by_level() -> [u8; 8] {
  var indexes = [u8(0); 8]
  for i in 0..8 { indexes[i] = index_of(Band.of((F64(i) - 2.5) * tolerance)) }
  indexes
}

inline fn exact_band(glass: Surface, from: Point, height: Int, offset: Int) -> u8 {
  index_of(Band.of(glass.above_plane(F64(height), F64(from.x + offset), F64(from.y))))
}

inline fn index_of(band: Band) -> u8 { u8(Int(band)) }

// The fringes as the measured angles give them. A cut has no width, so the pixel that's below it or
// to its right shows it.
pub fn save_fringes(measured: Angles, cuts: Cuts, path: Path) {
  palette =
    List.filled_by(shades, shade => gray(shade * angles_per_shade)) + [cut_color, background]
  saving.save(
    path,
    Encoder.new(measured.disc.side, palette),
    () => {},
    (y, edit row) => { paint_fringes(measured, cuts, y, edit row) },
  )
}

simd fn paint_fringes(measured: Angles, cuts: Cuts, y: Int, edit row: [u8]) {
  span = measured.span(y)
  edit pixels = row[span.start..span.end]
  angles = measured.row(y)[..pixels.size]
  var at = 0
  while at + 64 <= angles.size {
    angles.prefetch(at + read_ahead)
    angles.prefetch(at + read_ahead + 32)
    var block = [u8(0); 64]
    for k in 0..64 { block[k] = u8(angles[at + k] / angles_per_shade) }
    for k in 0..64 { pixels[at + k] = block[k] }
    at += 64
  }

  for i in at..angles.size { pixels[i] = u8(angles[i] / angles_per_shade) }
  for word in cuts.row(y) {
    var marks = u64(word.left | word.top)
    while marks != 0 {
      row[word.start + masks.first_set_bit(marks)] = on_cut
      marks = masks.clear_first_set_bit(marks)
    }
  }

  fill_outside(span, fringes_background, edit row)
}

inline fn fill_outside(span: Span, index: u8, edit row: [u8]) {
  row[..span.start].fill(index)
  row[span.end..].fill(index)
}

// The brightest is short of white, so that the rim shows against the background.
fn gray(angle: Int) -> Color {
  brightness = 120.0 + 105.0 * (F64(angle) / F64(turn) * tau).cos()
  0x010101 * brightness.to_int_clamped(0, 255)
}
