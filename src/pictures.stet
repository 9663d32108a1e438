// The full-size pictures, which have one pixel for each of the camera's.
import ./bands { Band }
import ./png { Color }
import ./surface { Surface }

const background: Color = 0xffffff

// Each pixel has the color of its band.
pub fn draw_map<E>(glass: Surface, add: fn([u8]) fails E) {
  var palette = Band.all.map(band => band.color)
  off_glass = u8(palette.size)
  palette.push(background)
  png.write(glass.disc().side, palette, add, (y, edit row) => {
    row.fill(off_glass)
    span = glass.disc().row(y)
    for x in span.start..span.end { row[x] = u8(Int(Band.of(glass.at(x, y)))) }
  })
}
