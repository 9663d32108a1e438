// The full-size pictures, which have one pixel for each of the camera's.
import masks
import math { tau }
import ./angles { Angles, turn }
import ./bands { Band }
import ./cuts { Cuts }
import ./disc { Span }
import ./png { Color }
import ./surface { Surface }

const background: Color = 0xffffff
const cut_color: Color = 0xff2020

// Each shade of gray stands for this many angles.
const angles_per_shade = 512

// Each palette ends with the background.
const map_background = u8(Band.all.size)
const shades = turn / angles_per_shade
const on_cut = u8(shades)
const fringes_background = on_cut + 1

// Each pixel has the color of its band.
pub fn draw_map<E>(glass: Surface, add: fn([u8]) fails E) {
  palette = Band.all.map(band => band.color) + [background]
  png.write(glass.disc().side, palette, add, (y, edit row) => paint_map(glass, y, edit row))
}

fn paint_map(glass: Surface, y: Int, edit row: [u8]) {
  unwrapped = glass.unwrapped
  span = unwrapped.measured.span(y)
  fill_outside(span, map_background, edit row)
  var rises = List.filled(span.end, i32(0)), done = span.start
  angles.add_up(unwrapped.measured.row(y), edit rises[span.start..])
  for stretch in unwrapped.known.row(y) {
    (start, end) = (Int(stretch.start), Int(stretch.end))
    row[done..start].fill(index_of(:unknown))
    paint_bands(
      glass,
      start,
      y,
      unwrapped.lift(stretch, y),
      rises[start..end],
      edit row[start..end],
    )
    done = end
  }

  row[done..span.end].fill(index_of(:unknown))
}

// Paints known glass from (x, y) on. A lift and a rise are whole numbers that are far below 2^53,
// so they add up exactly.
simd fn paint_bands(glass: Surface, x: Int, y: Int, lift: Int, rises: [i32], edit pixels: [u8]) {
  require pixels.size == rises.size

  if pixels.size < 32 {
    for i, rise in rises {
      pixels[i] = index_of(Band.of(glass.above_plane(F64(lift) + F64(rise), F64(x + i), F64(y))))
    }

    return
  }

  var offsets = [0.0; 32]
  for k in 0..32 { offsets[k] = F64(k) }
  for next in 0..pixels.size by 32 {
    at = min(next, pixels.size - 32)  // The last block overlaps the one before it.
    var heights = [0.0; 32], positions = [0; 32]
    left = F64(x + at)
    for k in 0..32 {
      heights[k] = glass.above_plane(F64(lift) + F64(rises[at + k]), left + offsets[k], F64(y))
    }

    for k in 0..32 { positions[k] = bands.position_of(heights[k]) }
    for k in 0..32 { pixels[at + k] = u8(positions[k]) }
  }
}

inline fn index_of(band: Band) -> u8 { u8(Int(band)) }

// The fringes as the measured angles give them. A cut has no width, so the pixel that's below it or
// to its right shows it.
pub fn draw_fringes<E>(measured: Angles, cuts: Cuts, add: fn([u8]) fails E) {
  grays = List.filled_by(shades, shade => gray(shade * angles_per_shade))
  png.write(measured.disc.side, grays + [cut_color, background], add, (y, edit row) => {
    paint_fringes(measured, cuts, y, edit row)
  })
}

simd fn paint_fringes(measured: Angles, cuts: Cuts, y: Int, edit row: [u8]) {
  span = measured.span(y)
  edit pixels = row[span.start..span.end]
  for i, angle in measured.row(y)[..pixels.size] { pixels[i] = u8(angle / angles_per_shade) }
  for word in cuts.row(y) {
    var marks = u64(word.left | word.top)
    while marks != 0 {
      row[word.start + masks.first_set_bit(marks)] = on_cut
      marks = masks.clear_first_set_bit(marks)
    }
  }

  fill_outside(span, fringes_background, edit row)
}

inline fn fill_outside(span: Span, index: u8, edit row: [u8]) {
  row[..span.start].fill(index)
  row[span.end..].fill(index)
}

// The brightest is short of white, so that the rim shows against the background.
fn gray(angle: Int) -> Color {
  brightness = 120.0 + 105.0 * (F64(angle) / F64(turn) * tau).cos()
  0x010101 * brightness.to_int_clamped(0, 255)
}
