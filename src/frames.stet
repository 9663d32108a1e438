// Reduces a user's four frames, each a quarter turn on from the last, to an angle for each live
// pixel. They're read side by side, a band of rows at a time, so none of them is ever held whole.
import math { tau }
import parallel
import ./angles { Angle, Angles, turn }
import ./dead { Dead }
import ./disc { Disc, PictureSide, Span }
import ./flicker { Flicker, Light }
import ./grid { columns, xs_of }
import ./pgm { Picture, Shape }

// A percentage of the maximum gray.
pub type Faint = Int where 0 <= it <= 50, "must be from 0 to 50"

// The square that the mirror fills.
pub data Circle { left: Size, top: Size, across: PictureSide }

pub Circle is Shown {
  fn text(self) -> Text { "{@left},{@top},{@across}" }
}

pub Circle is FromText {
  misfit = "must be LEFT,TOP,ACROSS, with ACROSS from 128 to 32768"

  fn read(text: Str) -> Circle? {
    [some(left), some(top), some(across)] =
      text.split(',').map(part => part.to_int()) else return none
    Circle { left: try Size.of(left), top: try Size.of(top), across: try PictureSide.of(across) }
  }
}

// The largest centered square, or none if that's too small or too large for a mirror.
fn Circle.centered_in(shape: Shape) -> Circle? {
  claim if result is some(circle) { circle.fits(shape) }

  across = try PictureSide.of(min(shape.width, shape.height))
  Circle {
    left: try Size.of((shape.width - across) / 2),
    top: try Size.of((shape.height - across) / 2),
    across,
  }
}

fn Circle.fits(self, shape: Shape) -> Bool {
  @left + @across <= shape.width and @top + @across <= shape.height
}

pub type Refusal =
  | unlike_first(name: Text, first: Text)
  | wrong_size(name: Text)
  | circle_outside
  | no_fringes

pub Refusal is Shown {
  fn text(self) -> LogLine {
    match self {
      :unlike_first(name, first) =>
        "{name}: its width, height or maximum gray isn't that of {first}"
      :wrong_size(name) => "{name}: with no --circle, its shorter side must be from 128 to 32768"
      :circle_outside => "--circle doesn't fit the frames"
      :no_fringes => "the frames show no fringes on the glass"
    }
  }
}

pub fn measure(paths: [Path], chosen: Circle?, faint: Faint) -> (Angles, Flicker) {
  require paths.size == 4

  var frames = paths.map(path => Picture.open(path))
  shape = frames[0].shape
  if frames.first_where(frame => frame.shape != shape) is some(odd) {
    fail Refusal.unlike_first(odd.name(), frames[0].name())
  }

  circle = chosen else Circle.centered_in(shape) else fail Refusal.wrong_size(frames[0].name())
  if not circle.fits(shape) { fail Refusal.circle_outside }

  (measured, flicker) = read_glass(edit frames, circle, faint)
  for edit frame in frames { frame.check_rest() }
  if measured.dead.count() == measured.disc.area() { fail Refusal.no_fringes }
  (measured, flicker)
}

const band_height = 32

fn read_glass(edit frames: [Picture], circle: Circle, faint: Faint) -> (Angles, Flicker) {
  disc = Disc { side: circle.across }
  max_gray = frames[0].shape.max_gray
  var pixels = List<Angle>(), dead = Dead {}, flicker = Flicker {}
  var band = List.filled(band_height, List.filled(4, List.filled(disc.side, u16(0))))
  for top in 0..disc.side by band_height {
    count = min(band_height, disc.side - top)
    for k, edit frame in frames {
      for i in 0..count {
        glass = disc.row(top + i)
        frame.read_at(
          circle.left + glass.start,
          circle.top + top + i,
          edit band[i][k][glass.start..glass.end],
        )
      }
    }

    rows = parallel.filled_by(count, i => reduce_row(band[i], disc.row(top + i), faint, max_gray))
    for i, (row, dead_bits, parts) in rows {
      pixels.extend(row)
      dead.rows.push(dead_bits)
      flicker.add_row(disc.side, top + i, parts)
    }
  }

  (Angles.new(disc, pixels, dead), flicker)
}

// It's given each frame's grays by column, and returns the glass's angles, the row's dead bits and
// the light in each cell's part of it.
fn reduce_row(
  grays: [List<u16>],
  glass: Span,
  faint: Faint,
  max_gray: u16,
) -> (List<Angle>, List<u32>, List<Light>) {
  var row = List.filled(glass.size(), Angle(0)), dead_bits = List<u32>()
  var parts = List<Light>()
  side = grays[0].size
  for column in 0..columns {
    xs = xs_of(side, column)
    var part = Light {}
    for x in max(xs.start, glass.start)..min(xs.end, glass.end) {
      (a, b, c, d) = (Int(grays[0][x]), Int(grays[1][x]), Int(grays[2][x]), Int(grays[3][x]))
      (cosine, sine) = (a - c, d - b)
      if is_dead(cosine, sine, faint, max_gray) {
        dead_bits.grow_to(x / 32 + 1, 0)
        dead_bits[x / 32] |= u32(1) << (x % 32)
      } else {
        row[x - glass.start] = angle_of(cosine, sine)
        part.add(Light { live: 1, power: cosine * cosine + sine * sine, imbalance: a + c - b - d })
      }
    }

    parts.push(part)
  }

  (row, dead_bits, parts)
}

// Whether half of the vector's length is at most `faint` percent of the maximum. Both sides are
// multiplied by 100 and squared, so nothing is rounded.
inline fn is_dead(cosine: Int, sine: Int, faint: Faint, max_gray: u16) -> Bool {
  // A pixel that has no direction is always dead, and one that goes from black to white in both
  // pairs of frames never is.
  claim if cosine == 0 and sine == 0 { result }
  claim if max_gray > 0 and cosine.abs() == max_gray and sine.abs() == max_gray { not result }

  limit = faint * max_gray
  2500 * (cosine * cosine + sine * sine) <= limit * limit
}

// The simulated camera's F32s wouldn't always give the nearest angle.
inline fn angle_of(cosine: Int, sine: Int) -> Angle {
  units = F64(sine).atan2(F64(cosine)) * (F64(turn) / tau)
  Angle.wrap(units.round().to_int() else panic("an angle is finite"))
}
