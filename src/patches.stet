// Chooses the largest patch, and lists its glass row by row.
import ./angles { Angles, rise_to, step }
import ./cuts { Cuts, Word, word_width }
import ./disc { Span }
import ./flood { Run, link_runs, turns_before }
import ./residues { Residues }
import ./runs { find_bounds, first_runs, run_starts, within }

// Known glass in one row, and the turns to add to that row's sums there.
pub data Stretch { start: u16, end: u16, turns: i32 }

// Row y has the stretches from `row_starts[y]` up to `row_starts[y + 1]`, in order.
pub data Patch { stretches: List<Stretch>, row_starts: List<Int> }

pub inline fn Patch.row(self, y: Int) -> [Stretch] {
  @stretches[@row_starts[y]..@row_starts[y + 1]]
}

// Whether there's a list of stretches for each row, which gives no pixel two heights, and gives
// none to a pixel that's off the glass.
pub spec fn Patch.is_laid_out(self, measured: Angles) -> Bool {
  @row_starts.size == measured.disc.side + 1 and every y in 0..measured.disc.side {
    0 <= @row_starts[y] <= @row_starts[y + 1] <= @stretches.size
      and are_in_order(@row(y), measured.span(y))
  }
}

pub spec fn are_in_order(stretches: [Stretch], glass: Span) -> Bool {
  every j in 0..stretches.size {
    glass.start <= stretches[j].start < stretches[j].end <= glass.end
      and every i in 0..j { stretches[i].end <= stretches[j].start }
  }
}

// The turns at column x, or none if no stretch has it.
pub spec fn turns_at(stretches: [Stretch], x: Int) -> i32? {
  claim if result is some(turns) {
    any stretch in stretches { stretch.start <= x < stretch.end and stretch.turns == turns }
  } else {
    every stretch in stretches { not (stretch.start <= x < stretch.end) }
  }

  stretches.first_where(stretch => stretch.start <= x < stretch.end)?.turns
}

pub fn Patch.fits(self, measured: Angles) -> Bool {
  claim result == @is_laid_out(measured)

  if @row_starts.size != measured.disc.side + 1 { return false }
  for y in 0..measured.disc.side {
    if not (0 <= @row_starts[y] <= @row_starts[y + 1] <= @stretches.size) { return false }
    if not fit_in(@row(y), measured.span(y)) { return false }
  }

  true
}

fn fit_in(stretches: [Stretch], glass: Span) -> Bool {
  claim result == are_in_order(stretches, glass)

  var done = glass.start
  for at, stretch in stretches {
    invariant done == if at == 0 { glass.start } else { stretches[at - 1].end }
    invariant are_in_order(stretches[..at], glass)

    if not (done <= stretch.start < stretch.end <= glass.end) { return false }
    done = stretch.end
  }

  true
}

// Of two patches that are equally large, it's the first in reading order. Its first pixel is in
// turn 0.
pub simd fn largest(measured: Angles, found: Residues, cuts: Cuts) -> Patch {
  require cuts.disc == measured.disc

  side = measured.disc.side
  firsts = first_runs(measured, cuts)
  var runs = link_runs(measured, found, cuts, firsts)

  // Each run is pointed straight at its patch's first run, whose own turns give way to the area.
  var best = 0, best_area = 0, bounds = List<u16>()
  for y in 0..side {
    find_bounds(measured, cuts, y, edit bounds)
    for i in 0..bounds.size - 1 {
      (index, start, end) = (firsts[y] + i, Int(bounds[i]), Int(bounds[i + 1]))
      Run { parent, turns } = runs[index]
      root = Int(runs[parent].parent)
      if root != parent {
        runs[index] = Run { parent: u32(root), turns: turns + runs[parent].turns }
      }

      area = Int(runs[root].turns) + end - start
      runs[root].turns = i32(area)
      if area > best_area or (area == best_area and root < best) {
        (best, best_area) = (root, area)
      }
    }
  }

  runs[best].turns = 0
  var offset = i32(0)
  var stretches = List<Stretch>(), row_starts: List<Int> = [0]
  for y in 0..side {
    find_bounds(measured, cuts, y, edit bounds)
    for i in 0..bounds.size - 1 {
      (index, start, end) = (firsts[y] + i, Int(bounds[i]), Int(bounds[i + 1]))
      if runs[index].parent != best { continue }
      if index == best { offset = turns_before(measured, start, y) }
      turns = runs[index].turns - offset
      last = stretches.size - 1
      if last >= row_starts[y] and stretches[last].end == start and stretches[last].turns == turns {
        stretches[last].end = u16(end)
      } else {
        stretches.push(Stretch { start: u16(start), end: u16(end), turns })
      }
    }

    row_starts.push(stretches.size)
  }

  Patch { stretches, row_starts }
}
