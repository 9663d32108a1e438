import ./cuts { Cuts }
import ./samples { WideSample, surface_of, surface_with }

// A flat mirror with a box cut round these pixels. Each cell is 4 pixels wide and 8 tall.
fn chart_with_sealed_box(left: Int, top: Int, right: Int, bottom: Int) -> Chart {
  measured = samples.picture(256, (_, _) => 0)
  var walls = Cuts.new(measured.disc)
  samples.draw_box(edit walls, left, top, right, bottom)
  Chart.new(surface_with(measured, walls))
}

test "a hill is drawn where it is" {
  measured = samples.picture(64, (x, y) => if 40 <= x < 43 and 10 <= y < 12 { 30_000 } else { 0 })
  lines = Chart.new(surface_with(measured, Cuts.new(measured.disc))).drawing()
  expect lines.lines().size == 32 and lines.count("#") == 3

  // The cell at each end of this line is exactly half on the glass, which is enough to be drawn.
  expect lines.lines()[5] == " ".repeat(7) + ".".repeat(33) + "###" + ".".repeat(14)
}

test "two sealed pixels of a cell's 32 make it unknown, and one doesn't" {
  chart = chart_with_sealed_box(103, 80, 106, 81)
  expect chart.cells[10][25..28] == [:known(0.0), :unknown, :known(0.0)]
  expect chart.drawing().count("?") == 1
}

// The plain version goes a pixel at a time, so its means are rounded at each one.
fn plain_cell(glass: Surface, column: Int, row: Int) -> Cell {
  side = glass.disc().side
  (left, right) = (column * side / columns, (column + 1) * side / columns)
  (top, bottom) = (row * side / rows, (row + 1) * side / rows)
  var on_glass = 0, sealed = 0, total = 0.0
  for y in top..bottom {
    span = glass.disc().row(y)
    for x in max(left, span.start)..min(right, span.end) {
      on_glass += 1
      if glass.at(x, y) is some(height) { total += height } else { sealed += 1 }
    }
  }

  if 2 * on_glass < (right - left) * (bottom - top) { return :off_glass }
  if sealed * sealed_share > on_glass { return :unknown }
  :known(total / F64(on_glass - sealed))
}

test "each cell is the plain version's" (wide: WideSample) {
  measured = wide.angles()
  glass = surface_of(measured, refocus: each(false, true))
  for row, line in Chart.new(glass).cells {
    for column, found in line {
      match (found, plain_cell(glass, column, row)) {
        (:known(mean), :known(expected)) => expect mean.is_near(expected, 1e-9)
        (_, expected) => expect found == expected
      }
    }
  }
}
