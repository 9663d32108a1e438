import ./angles { Angles, turn }
import ./chart { Cell }
import ./cuts { Cuts }
import ./disc { Disc, Point }
import ./fringes { Bench, place }
import ./samples

// A flat map with stray cells along one row, and perhaps a hill.
fn chart_with(strays: Int, has_hill: Bool) -> Chart {
  var cells = List.filled(32, List.filled(64, Cell.known(0.0)))
  for i in 0..strays { cells[4][3 * i] = :known(300.0) }
  if has_hill {
    for row in 15..18 { cells[row][10..15].fill(:known(30.0)) }
    cells[16][12] = :known(50.0)
  }

  Chart { cells }
}

fn firm_verdict(map: Chart, size: Int) -> Text {
  verdict(map, Trust { firm: map, adrift: 0 }, size)
}

test "a small picture gives no advice if it has many stray cells" {
  expect firm_verdict(chart_with(16, true), 128)
    == "Polish here first:\n   50 nm high at 9 o'clock, 61% of the way out\n"
  expect firm_verdict(chart_with(17, true), 128).starts_with("The map is too ragged to trust.")
  expect firm_verdict(chart_with(17, true), 136) == firm_verdict(chart_with(0, true), 128)
}

test "there's no advice if more than sixteen cells are adrift" {
  map = chart_with(0, true)
  expect verdict(map, Trust { firm: map, adrift: 16 }, 128) == firm_verdict(map, 128)
  expect verdict(map, Trust { firm: map, adrift: 17 }, 128)
    .starts_with("The map is too ragged to trust.")
}

test "a hill that's in doubt is neither listed nor called good" {
  expect verdict(chart_with(0, true), Trust { firm: chart_with(0, false), adrift: 0 }, 128)
    .starts_with("The map is too ragged to trust.")
}

test "the glass is only called good if no known cell is too high" {
  expect firm_verdict(chart_with(0, false), 128) == "None of the known glass is too high.\n"
  expect firm_verdict(chart_with(1, false), 128).starts_with("The map is too ragged to trust.")
}

test "there's no advice once more cells are unknown than known" {
  var map = chart_with(0, true)
  for row in 0..32 { map.cells[row][32..].fill(:unknown) }
  expect firm_verdict(map, 128).starts_with("Polish here first:")
  map.cells[0][0] = :off_glass
  expect firm_verdict(map, 128).starts_with("Most of the map is unknown.")
}

// A box of glass that's cut off but for a neck, one pixel wide, in its top or bottom side. The neck
// gains or loses a fringe, as noise can make it, so the whole box is that far out.
data Piece { seed: u16, left: u8, top: u8, width: u8, height: u8, neck: u8, is_high: Bool }

const side = 128

fn Piece.plant_in(self, clean: Angles) -> (Angles, Cuts) {
  (left, top) = (Int(@left) % (side - 1), 1 + Int(@top) % (side - 6))
  right = min(left + 1 + Int(@width) % 48, side - 1)
  bottom = min(top + 3 + Int(@height) % 48, side - 2)
  neck = left + Int(@neck) % (right - left)

  // It's on the side that's toward the center, so that it's nearly always on the glass.
  (open, closed) = if top + bottom > side { (top, bottom) } else { (bottom, top) }
  gain = if @is_high == (open == top) { turn / 3 } else { -turn / 3 }
  measured = samples.picture(side, (x, y) => {
    thirds = if x == neck and open - 1 <= y <= open { y - open + 2 } else { 0 }
    Int(clean.get(x, y) else 0) + thirds * gain
  })

  var cuts = Cuts.new(clean.disc)
  for x in [neck, neck + 1] {
    cuts.draw(Point { x, y: open - 1 }, Point { x, y: open + 1 })
  }

  walls = [
    (neck, open),
    (left, open),
    (left, closed),
    (right, closed),
    (right, open),
    (neck + 1, open),
  ].map(((x, y)) => Point { x, y })
  for i in 1..walls.size { cuts.draw(walls[i - 1], walls[i]) }
  (measured, cuts)
}

fn has_spot(map: Chart, place_said: Str, said: F64) -> Bool {
  for row, line in map.cells {
    for column, cell in line {
      :known(nanometers) = cell else continue
      spot = advice.Spot { u: F64(place(64, column)), v: F64(place(32, row)), nanometers }
      if nanometers > 0.0 and nanometers.is_near(said, 35.0) and spot.place() == place_said {
        return true
      }
    }
  }

  false
}

// This waits for no rare noise. test/true_glass.stet shows that a clean picture's map is true.
test "wherever a piece is a fringe out, each spot to polish is really high" (piece: Piece) {
  clean = Bench.new(piece.seed, 0, 0).measure(Disc { side })
  truth = Chart.new(Surface.new(samples.unwrap(clean, Cuts.new(clean.disc))))
  (measured, cuts) = piece.plant_in(clean)
  (_, some(spots)) = text(0, 0, Surface.new(samples.unwrap(measured, cuts)))
      .cut_text("first:\n") else {
    // A small piece is no reason to give up.
    expect cuts.length() > 24
    return
  }

  for line in spots.lines() {
    (number, some(place_said)) = line.trim().cut_text(" nm high ") else panic("it's a spot")
    expect number.to_float() is some(said) and has_spot(truth, place_said, said)
  }
}
