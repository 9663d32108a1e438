// Chooses the largest live patch, and lists its glass row by row.
part proofs/patches

import ./angles { Angles }
import ./cuts { Cuts }
import ./dead { Dead }
import ./disc { Point, Span }
import ./flood { Run, are_patches, is_forest, link_runs, root, root_at, turns_before }
import ./residues { Residues }
import ./routes { are_joined, is_in_largest, patch_area }
import ./runs { are_firsts, find_bounds, first_run, first_runs, run_is_in_row }

// Known glass in one row, and the turns to add to that row's sums there.
pub data Stretch { start: u16, end: u16, turns: i32 }

// Row y has the stretches from `row_starts[y]` up to `row_starts[y + 1]`, in order.
pub data Patch { stretches: List<Stretch>, row_starts: List<Int> }

pub inline fn Patch.row(self, y: Int) -> [Stretch] {
  @stretches[@row_starts[y]..@row_starts[y + 1]]
}

// Whether there's a list of stretches for each row, which gives no pixel two heights, and gives
// none to a pixel that's off the glass.
pub spec fn Patch.is_laid_out(self, measured: Angles) -> Bool {
  @row_starts.size == measured.disc.side + 1 and every y in 0..measured.disc.side {
    0 <= @row_starts[y] <= @row_starts[y + 1] <= @stretches.size
      and are_in_order(@row(y), measured.span(y))
  }
}

// Whether no stretch has a dead pixel.
pub spec fn Patch.is_live(self, measured: Angles) -> Bool {
  opaque

  @row_starts.size == measured.disc.side + 1 and every y in 0..measured.disc.side {
    0 <= @row_starts[y] <= @row_starts[y + 1] <= @stretches.size
      and every x in 0..measured.disc.side {
        if has_column(@row(y), x) { not measured.dead.has(x, y) }
      }
  }
}

pub spec fn are_in_order(stretches: [Stretch], glass: Span) -> Bool {
  every j in 0..stretches.size {
    glass.start <= stretches[j].start < stretches[j].end <= glass.end
      and every i in 0..j { stretches[i].end <= stretches[j].start }
  }
}

// The turns at column x, or none if no stretch has it.
pub spec fn turns_at(stretches: [Stretch], x: Int) -> i32? {
  claim if result is some(turns) {
    any stretch in stretches { stretch.start <= x < stretch.end and stretch.turns == turns }
  } else {
    every stretch in stretches { not (stretch.start <= x < stretch.end) }
  }

  stretches.first_where(stretch => stretch.start <= x < stretch.end)?.turns
}

// Of two patches that are equally large, it's the first in reading order. Its first pixel is in
// turn 0.
pub simd fn largest(measured: Angles, found: Residues, cuts: Cuts) -> Patch {
  require cuts.disc == measured.disc
  proved require cuts.has_walls(measured.dead)
  claim result.is_laid_out(measured) and result.is_live(measured)
  claim any pixel: Point {
    is_in_largest(cuts, measured.dead, pixel) and result.is_patch_of(cuts, pixel)
  }

  side = measured.disc.side
  firsts = first_runs(measured, cuts)
  var runs = link_runs(measured, found, cuts, firsts)
  spec linked = runs
  (best, pixel) = find_largest(edit runs, firsts, measured, cuts)
  proof most_is_largest(linked, cuts, measured.dead, pixel)
  runs[best].turns = 0
  var patch = Patch { stretches: [], row_starts: [0] }, offset = i32(0)
  var bounds = List<u16>(), row = List<Stretch>()
  for y in 0..side {
    find_bounds(measured, cuts, y, edit bounds)
    row.clear()
    for i in 0..bounds.size - 1 {
      (index, start, end) = (firsts[y] + i, bounds[i], bounds[i + 1])
      spec before = row
      if runs[index].parent == best {
        if index == best { offset = turns_before(measured, start, y) }
        add_stretch(
          edit row,
          Stretch { start, end, turns: runs[index].turns - offset },
          proof_only(measured.span(y)),
        )
      }

      proof lists_run(before, row, linked, cuts, best, y, start, end, root(linked, index))
    }

    spec earlier = patch
    patch.stretches.extend(row)
    patch.row_starts.push(patch.stretches.size)
    proof adds_row(earlier, patch, row, linked, cuts, best, y)
  }

  proof lists_patch(patch, linked, measured, cuts, pixel)
  proof lists_no_dead(patch, measured, cuts, pixel)
  patch
}

// Whether this has just the glass that routes from a pixel can reach.
pub spec fn Patch.is_patch_of(self, cuts: Cuts, pixel: Point) -> Bool {
  @row_starts.size == cuts.disc.side + 1 and every y in 0..cuts.disc.side {
    0 <= @row_starts[y] <= @row_starts[y + 1] <= @stretches.size and every x in 0..cuts.disc.side {
      has_column(@row(y), x) == (cuts.disc.has(x, y) and are_joined(cuts, pixel, Point { x, y }))
    }
  }
}

pub spec fn has_column(stretches: [Stretch], x: Int) -> Bool {
  any stretch in stretches { stretch.start <= x < stretch.end }
}

// Returns the root of the largest live patch, and for proofs, one of its pixels. Each run is
// pointed straight at its root, whose own turns give way to the area.
inline fn find_largest(
  edit runs: [Run],
  firsts: [Int],
  measured: Angles,
  cuts: Cuts,
) -> (Int, ProofOnly<Point>) {
  spec linked = old runs
  spec side = cuts.disc.side
  proved require cuts.disc == measured.disc, are_firsts(firsts, cuts)
  proved require runs.size == first_run(cuts, side), is_forest(runs)
  proved require are_patches(runs, cuts), cuts.has_walls(measured.dead)
  claim every i, run in runs { run.parent == root(linked, i) }
  claim cuts.disc.has(result.1.x, result.1.y) and root_at(linked, cuts, result.1) == result.0
  claim not measured.dead.has(result.1.x, result.1.y)
  claim every i in 0..runs.size {
    if linked[i].parent == i and is_live_root(linked, cuts, measured.dead, i) {
      area_above(linked, cuts, i, side) <= area_above(linked, cuts, result.0, side)
    }
  }

  var best = 0, best_area = 0, bounds = List<u16>()
  var pixel: ProofOnly<Point> = proof_only(Point { x: 0, y: 0 })
  for y in 0..measured.disc.side {
    // Every patch is counted, but only a live one can take the lead.
    invariant leads(runs, linked, cuts, measured.dead, best, best_area)
    invariant best_area == 0
      or (cuts.disc.has(pixel.x, pixel.y)
        and not measured.dead.has(pixel.x, pixel.y)
        and root_at(linked, cuts, pixel) == best)

    find_bounds(measured, cuts, y, edit bounds)
    proof skips_margin(runs, linked, cuts, first_run(cuts, y), y, 0, bounds[0])
    for i in 0..bounds.size - 1 {
      invariant is_counted(runs, linked, cuts, first_run(cuts, y) + i, bounds[i], y)
      invariant leads(runs, linked, cuts, measured.dead, best, best_area)

      (index, start, end) = (firsts[y] + i, Int(bounds[i]), Int(bounds[i + 1]))
      spec before = runs
      Run { parent, turns } = runs[index]
      first = Int(runs[parent].parent)
      if first != parent {
        runs[index] = Run { parent: u32(first), turns: turns + runs[parent].turns }
      }

      area = Int(runs[first].turns) + end - start
      runs[first].turns = i32(area)
      proof counts_run(before, runs, linked, cuts, index, y, start, end)
      proof shows_if_live(linked, cuts, measured.dead, Point { x: start, y })
      is_better = area > best_area or (area == best_area and first < best)
      if is_better and not measured.dead.has(start, y) {
        (best, best_area, pixel) = (first, area, proof_only(Point { x: start, y }))
      }
    }

    proof skips_margin(runs, linked, cuts, first_run(cuts, y + 1), y, bounds[bounds.size - 1], side)
  }

  if best_area == 0 { panic("some of the glass is live") }
  (best, pixel)
}

// A stretch that carries on from the last one is joined to it.
inline fn add_stretch(edit row: List<Stretch>, stretch: Stretch, glass: ProofOnly<Span>) {
  proved require glass.start <= stretch.start < stretch.end
  proved require are_in_order(row, Span { start: glass.start, end: stretch.start })
  claim are_in_order(row, Span { start: glass.start, end: stretch.end })
  claim every x in 0..disc.max_side {
    has_column(row, x) == (has_column(old row, x) or stretch.start <= x < stretch.end)
  }

  last = row.size - 1
  if last >= 0 and row[last].end == stretch.start and row[last].turns == stretch.turns {
    row[last].end = stretch.end
  } else {
    row.push(stretch)
  }
}
