// The full-size pictures, which have one pixel for each of the camera's.
import math { tau }
import ./angles { Angles, turn }
import ./bands { Band }
import ./cuts { Cuts }
import ./png { Color }
import ./surface { Surface }

const background: Color = 0xffffff
const cut_color: Color = 0xff2020

// Each shade of gray stands for this many angles.
const angles_per_shade = 512

// Each pixel has the color of its band.
pub fn draw_map<E>(glass: Surface, add: fn([u8]) fails E) {
  var palette = Band.all.map(band => band.color)
  off_glass = u8(palette.size)
  palette.push(background)
  var rises = List.filled(glass.disc().side, i32(0))
  png.write(glass.disc().side, palette, add, (y, edit row) => {
    row.fill(off_glass)
    span = glass.disc().row(y)
    row[span.start..span.end].fill(u8(Int(Band.unknown)))
    angles.add_up(glass.unwrapped.measured.row(y), edit rises[span.start..span.end])
    for stretch in glass.unwrapped.known.row(y) {
      lift = glass.unwrapped.lift(stretch, y)
      for x in Int(stretch.start)..Int(stretch.end) {
        row[x] = u8(Int(Band.of(glass.above_plane(F64(lift + rises[x]), F64(x), F64(y)))))
      }
    }
  })
}

// The fringes as the measured angles give them. A cut has no width, so the pixel that's below it or
// to its right shows it.
pub fn draw_fringes<E>(measured: Angles, cuts: Cuts, add: fn([u8]) fails E) {
  var palette = List.filled_by(turn / angles_per_shade, shade => gray(shade * angles_per_shade))
  (on_cut, off_glass) = (u8(palette.size), u8(palette.size + 1))
  palette.extend([cut_color, background])
  png.write(measured.disc.side, palette, add, (y, edit row) => {
    row.fill(off_glass)
    span = measured.disc.row(y)
    for x in span.start..span.end {
      is_cut = cuts.is_left_of(x, y) or cuts.is_above(x, y)
      row[x] = if is_cut { on_cut } else { u8(measured.at(x, y) / angles_per_shade) }
    }
  })
}

// The brightest is short of white, so that the rim shows against the background.
fn gray(angle: Int) -> Color {
  brightness = 120.0 + 105.0 * (F64(angle) / F64(turn) * tau).cos()
  0x010101 * brightness.to_int_clamped(0, 255)
}
