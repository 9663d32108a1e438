import ./chart { Cell }
import ./samples { none_clean }

// A flat map with stray cells along one row, and perhaps a hill.
fn chart_with(strays: Int, has_hill: Bool) -> Chart {
  var cells = List.filled(32, List.filled(64, Cell.known(0.0)))
  for i in 0..strays { cells[4][3 * i] = :known(300.0) }
  if has_hill {
    for row in 15..18 { cells[row][10..15].fill(:known(30.0)) }
    cells[16][12] = :known(50.0)
  }

  Chart { cells }
}

// A mirror that's 128 across, and has nothing against it but its map.
fn evidence_of(map: Chart) -> Evidence {
  Evidence {
    side: 128,
    map,
    firm: map,
    clean: none_clean(),
    unknown_pixels: 0,
    outer: Coverage {},
    adrift: 0,
    broken_edge: 0,
    has_weak_cell: false,
  }
}

// The hill is in column 12 and row 16.
const polish_the_hill = Verdict.trusted([Spot { u: -39.0 / 64.0, v: 1.0 / 32.0, nanometers: 50.0 }])

test "a small picture gives no advice if it has many stray cells" {
  expect Verdict.of(evidence_of(chart_with(each(0, 16), true))) == polish_the_hill
  many = evidence_of(chart_with(17, true))
  expect Verdict.of(many) == :refused(:ragged)
  expect Verdict.of(Evidence { ..many, side: 136 }) == polish_the_hill
}

test "there's no advice if more than sixteen cells are adrift" {
  hill = evidence_of(chart_with(0, true))
  expect Verdict.of(Evidence { ..hill, adrift: 16 }) == polish_the_hill
  expect Verdict.of(Evidence { ..hill, adrift: 17 }) == :refused(:ragged)
}

test "a hill that's in doubt is neither listed nor called good" {
  hill = evidence_of(chart_with(0, true))
  expect Verdict.of(Evidence { ..hill, firm: chart_with(0, false) }) == :refused(:ragged)
}

test "the glass is only called good if no known cell is too high" {
  expect Verdict.of(evidence_of(chart_with(0, false))) == :trusted([])
  expect Verdict.of(evidence_of(chart_with(1, false))) == :refused(:ragged)
}

test "there's no advice once more cells are unknown than known" {
  var map = chart_with(0, true)
  for row in 0..32 { map.cells[row][32..].fill(:unknown) }
  expect Verdict.of(evidence_of(map)) == polish_the_hill
  map.cells[0][0] = :off_glass
  expect Verdict.of(evidence_of(map)) == :refused(:mostly_unknown)
}

test "exactly an eighth of the outer glass may be unknown, and the other warnings come first" {
  (allowed, too_much) =
    (Coverage { glass: 800, unknown: 100 }, Coverage { glass: 799, unknown: 100 })
  var map = chart_with(0, each(false, true))
  expect Verdict.of(Evidence { ..evidence_of(map), outer: allowed }) == Verdict.of(evidence_of(map))
  expect Verdict.of(Evidence { ..evidence_of(map), outer: too_much }) == :refused(:outer_unknown)
  expect Verdict.of(Evidence { ..evidence_of(chart_with(17, true)), outer: too_much })
    == :refused(:ragged)
  for row in 0..32 { map.cells[row][30..].fill(:unknown) }
  expect Verdict.of(Evidence { ..evidence_of(map), outer: too_much }) == :refused(:mostly_unknown)
}

test "there's no advice if more than 64 cells of the edge are broken" {
  edge = Evidence { ..evidence_of(chart_with(0, true)), broken_edge: each(64, 65) }
  expect Verdict.of(edge)
    == if edge.broken_edge == 65 { Verdict.refused(:broken_edge) } else { polish_the_hill }
  expect Verdict.of(Evidence { ..edge, outer: Coverage { glass: 7, unknown: 1 } })
    == :refused(:outer_unknown)
}

test "the warning about flicker comes last, and needs a cut or an unknown pixel" {
  (has_cut, unknown_pixels) = (each(false, true), each(0, 1))
  var clean = Clean { cells: List.filled(32, List.filled(64, true)) }
  clean.cells[9][40] = not has_cut
  weak = Evidence { ..evidence_of(chart_with(0, true)), clean, unknown_pixels, has_weak_cell: true }

  expect Verdict.of(weak)
    == if has_cut or unknown_pixels > 0 { Verdict.refused(:flicker) } else { polish_the_hill }
  expect Verdict.of(Evidence { ..weak, broken_edge: 65 }) == :refused(:broken_edge)
}
