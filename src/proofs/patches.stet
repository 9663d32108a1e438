// Why counting by runs gives each patch's area, and listing by runs gives its pixels. In all of
// this, `linked` is what the flood returned.
part of patches

spec fn has_root(linked: [Run], cuts: Cuts, first: Int, x: Int, y: Int) -> Bool {
  opaque

  0 <= x < cuts.disc.side
    and 0 <= y < cuts.disc.side
    and cuts.disc.has(x, y)
    and root_at(linked, cuts, Point { x, y }) == first
}

spec fn area_in_row(linked: [Run], cuts: Cuts, first: Int, end: Int, y: Int) -> Int {
  decreases end
  claim result == range_list(0, end).count(x => has_root(linked, cuts, first, x, y))

  if end <= 0 { return 0 }
  area_in_row(linked, cuts, first, end - 1, y) + Int(has_root(linked, cuts, first, end - 1, y))
}

spec fn area_above(linked: [Run], cuts: Cuts, first: Int, bottom: Int) -> Int {
  decreases bottom
  claim result
    == range_list(0, bottom).sum(y => area_in_row(linked, cuts, first, cuts.disc.side, y))

  if bottom <= 0 { return 0 }
  area_above(linked, cuts, first, bottom - 1)
    + area_in_row(linked, cuts, first, cuts.disc.side, bottom - 1)
}

// Whether the first `done` runs point at their roots, which have their areas up to this pixel.
spec fn is_counted(runs: [Run], linked: [Run], cuts: Cuts, done: Int, x: Int, y: Int) -> Bool {
  runs.size == linked.size
    and (every i, run in runs {
      run.parent == if i < done { root(linked, i) } else { linked[i].parent }
    })
    and every i, run in runs {
      if linked[i].parent == i {
        run.turns >= 0
          and run.turns == area_above(linked, cuts, i, y) + area_in_row(linked, cuts, i, x, y)
      }
    }
}

spec fn is_live_root(linked: [Run], cuts: Cuts, dead: Dead, first: Int) -> Bool {
  opaque

  any pixel: Point {
    cuts.disc.has(pixel.x, pixel.y)
      and not dead.has(pixel.x, pixel.y)
      and root_at(linked, cuts, pixel) == first
  }
}

// A patch is all live or all dead, so any of its pixels shows which.
proof fn shows_if_live(linked: [Run], cuts: Cuts, dead: Dead, pixel: Point) {
  require are_patches(linked, cuts), cuts.has_walls(dead), cuts.disc.has(pixel.x, pixel.y)
  claim is_live_root(linked, cuts, dead, root_at(linked, cuts, pixel))
    == not dead.has(pixel.x, pixel.y)

  prove every other: Point {
    if cuts.disc.has(other.x, other.y)
        and root_at(linked, cuts, other) == root_at(linked, cuts, pixel) {
      dead.has(other.x, other.y) == dead.has(pixel.x, pixel.y)
    }
  } by {
    routes.stays_live(cuts, dead, pixel, other)
  }
}

// Whether no live root has a larger area so far than `best`.
spec fn leads(runs: [Run], linked: [Run], cuts: Cuts, dead: Dead, best: Int, area: Int) -> Bool {
  runs.size == linked.size
    and area >= 0
    and (area == 0
      or (0 <= best < runs.size and linked[best].parent == best and runs[best].turns == area))
    and every i, run in runs {
      if linked[i].parent == i and is_live_root(linked, cuts, dead, i) { run.turns <= area }
    }
}

spec fn is_all_root(linked: [Run], cuts: Cuts, y: Int, start: Int, end: Int, first: Int) -> Bool {
  0 <= y < cuts.disc.side
    and cuts.disc.row(y).start <= start < end <= cuts.disc.row(y).end
    and every x in start..end { root_at(linked, cuts, Point { x, y }) == first }
}

proof fn adds_pixels(
  linked: [Run],
  cuts: Cuts,
  first: Int,
  y: Int,
  start: Int,
  end: Int,
  is_in: Bool,
) {
  require 0 <= start <= end, every x in start..end { has_root(linked, cuts, first, x, y) == is_in }
  decreases end - start
  claim area_in_row(linked, cuts, first, end, y)
    == area_in_row(linked, cuts, first, start, y) + if is_in { end - start } else { 0 }

  if start < end { adds_pixels(linked, cuts, first, y, start, end - 1, is_in) }
}

proof fn skips_margin(
  runs: [Run],
  linked: [Run],
  cuts: Cuts,
  done: Int,
  y: Int,
  start: Int,
  end: Int,
) {
  require 0 <= y < cuts.disc.side, 0 <= start <= end, is_counted(runs, linked, cuts, done, start, y)
  require end <= cuts.disc.row(y).start or cuts.disc.row(y).end <= start
  claim is_counted(runs, linked, cuts, done, end, y)
}

proof fn counts_run(
  before: [Run],
  after: [Run],
  linked: [Run],
  cuts: Cuts,
  index: Int,
  y: Int,
  start: Int,
  end: Int,
) {
  spec first = root(linked, index)

  require 0 <= index < linked.size, is_counted(before, linked, cuts, index, start, y)
  require is_all_root(linked, cuts, y, start, end, first), after.size == before.size
  require every i, run in after {
    run.parent == if i == index { first } else { before[i].parent }
  }

  require every i, run in after {
    if linked[i].parent == i {
      run.turns == before[i].turns + if i == first { end - start } else { 0 }
    }
  }

  claim is_counted(after, linked, cuts, index + 1, end, y)

  prove every i in 0..after.size {
    area_in_row(linked, cuts, i, end, y)
      == area_in_row(linked, cuts, i, start, y) + if i == first { end - start } else { 0 }
  } by {
    adds_pixels(linked, cuts, i, y, start, end, i == first)
  }
}

proof fn root_is_patch(linked: [Run], cuts: Cuts, pixel: Point, x: Int, y: Int) {
  require are_patches(linked, cuts), cuts.disc.has(pixel.x, pixel.y)
  require 0 <= x < cuts.disc.side, 0 <= y < cuts.disc.side
  claim has_root(linked, cuts, root_at(linked, cuts, pixel), x, y)
    == (cuts.disc.has(x, y) and are_joined(cuts, pixel, Point { x, y }))
}

proof fn area_is_patch(linked: [Run], cuts: Cuts, pixel: Point) {
  require are_patches(linked, cuts), cuts.disc.has(pixel.x, pixel.y)

  spec first = root_at(linked, cuts, pixel)
  spec side = cuts.disc.side
  claim patch_area(cuts, pixel) == area_above(linked, cuts, first, side)

  prove every y in 0..side {
    area_in_row(linked, cuts, first, side, y) == range_list(0, side)
      .count(x => cuts.disc.has(x, y) and are_joined(cuts, pixel, Point { x, y }))
  } by {
    prove every x in 0..side {
      has_root(linked, cuts, first, x, y)
        == (cuts.disc.has(x, y) and are_joined(cuts, pixel, Point { x, y }))
    }
  }
}

proof fn most_is_largest(linked: [Run], cuts: Cuts, dead: Dead, pixel: Point) {
  spec side = cuts.disc.side

  require are_patches(linked, cuts), is_forest(linked), linked.size == first_run(cuts, side)
  require cuts.disc.has(pixel.x, pixel.y), not dead.has(pixel.x, pixel.y)
  require every i in 0..linked.size {
    if linked[i].parent == i and is_live_root(linked, cuts, dead, i) {
      area_above(linked, cuts, i, side)
        <= area_above(linked, cuts, root_at(linked, cuts, pixel), side)
    }
  }

  claim is_in_largest(cuts, dead, pixel)

  area_is_patch(linked, cuts, pixel)
  prove every other: Point {
    if cuts.disc.has(other.x, other.y) and not dead.has(other.x, other.y) {
      patch_area(cuts, other) <= patch_area(cuts, pixel)
    }
  } by {
    run_is_in_row(cuts, other.x, other.y)
    prove is_live_root(linked, cuts, dead, root_at(linked, cuts, other))
  }
}

// Whether these stretches are in order, and have just a root's pixels that are left of `end`.
spec fn lists_root(
  row: [Stretch],
  linked: [Run],
  cuts: Cuts,
  first: Int,
  y: Int,
  end: Int,
) -> Bool {
  0 <= y < cuts.disc.side
    and 0 <= end <= cuts.disc.side
    and are_in_order(row, Span { start: cuts.disc.row(y).start, end })
    and every x in 0..cuts.disc.side {
      has_column(row, x) == (x < end and has_root(linked, cuts, first, x, y))
    }
}

proof fn lists_run(
  before: [Stretch],
  after: [Stretch],
  linked: [Run],
  cuts: Cuts,
  best: Int,
  y: Int,
  start: Int,
  end: Int,
  first: Int,
) {
  require lists_root(before, linked, cuts, best, y, start),
    is_all_root(linked, cuts, y, start, end, first)
  require are_in_order(after, Span { start: cuts.disc.row(y).start, end })
  require every x in 0..cuts.disc.side {
    has_column(after, x) == (has_column(before, x) or (first == best and start <= x < end))
  }

  claim lists_root(after, linked, cuts, best, y, end)
}

spec fn Patch.has_rows(self, linked: [Run], cuts: Cuts, first: Int, count: Int) -> Bool {
  0 <= count <= cuts.disc.side
    and @row_starts.size == count + 1
    and @row_starts[count] == @stretches.size
    and every y in 0..count { @has_row(linked, cuts, first, y) }
}

spec fn Patch.has_row(self, linked: [Run], cuts: Cuts, first: Int, y: Int) -> Bool {
  require 0 <= y < cuts.disc.side, y + 1 < @row_starts.size

  0 <= @row_starts[y] <= @row_starts[y + 1] <= @stretches.size
    and lists_root(
      @stretches[@row_starts[y]..@row_starts[y + 1]],
      linked,
      cuts,
      first,
      y,
      cuts.disc.row(y).end,
    )
}

proof fn adds_row(
  before: Patch,
  after: Patch,
  row: [Stretch],
  linked: [Run],
  cuts: Cuts,
  first: Int,
  count: Int,
) {
  require before.has_rows(linked, cuts, first, count), count < cuts.disc.side
  require lists_root(row, linked, cuts, first, count, cuts.disc.row(count).end)
  require after.stretches == before.stretches + row
  require after.row_starts == before.row_starts + [after.stretches.size]
  claim after.has_rows(linked, cuts, first, count + 1)
}

proof fn lists_patch(patch: Patch, linked: [Run], measured: Angles, cuts: Cuts, pixel: Point) {
  spec first = root_at(linked, cuts, pixel)
  spec side = cuts.disc.side

  require cuts.disc == measured.disc, are_patches(linked, cuts), cuts.disc.has(pixel.x, pixel.y)
  require patch.has_rows(linked, cuts, first, side)

  claim patch.is_laid_out(measured) and patch.is_patch_of(cuts, pixel)

  prove every y in 0..side {
    every x in 0..side {
      has_column(patch.row(y), x)
        == (cuts.disc.has(x, y) and are_joined(cuts, pixel, Point { x, y }))
    }
  } by {
    root_is_patch(linked, cuts, pixel, x, y)
  }
}

proof fn lists_no_dead(patch: Patch, measured: Angles, cuts: Cuts, pixel: Point) {
  require cuts.disc == measured.disc, cuts.has_walls(measured.dead)
  require patch.is_patch_of(cuts, pixel), not measured.dead.has(pixel.x, pixel.y)
  claim patch.is_live(measured)

  prove every y in 0..cuts.disc.side {
    every x in 0..cuts.disc.side {
      if has_column(patch.row(y), x) { not measured.dead.has(x, y) }
    }
  } by {
    routes.stays_live(cuts, measured.dead, pixel, Point { x, y })
  }
}
