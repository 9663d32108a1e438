// Why the flood links just the runs that routes join. Each link is an open step, and each open step
// is linked, or else is between the same two runs as the step to its left.
part of flood

// Whether the step down into this pixel is open.
spec fn can_enter(cuts: Cuts, x: Int, y: Int) -> Bool {
  opaque

  0 < y < cuts.disc.side
    and 0 <= x < cuts.disc.side
    and cuts.disc.has(x, y - 1)
    and cuts.disc.has(x, y)
    and not cuts.is_above(x, y)
}

spec fn is_entry(cuts: Cuts, x: Int, y: Int) -> Bool {
  can_enter(cuts, x, y)
    and (is_start(cuts, x, y - 1) or is_start(cuts, x, y) or not can_enter(cuts, x - 1, y))
}

spec fn is_linked(runs: [Run], cuts: Cuts, x: Int, y: Int) -> Bool {
  not can_enter(cuts, x, y) or root(runs, run_at(cuts, x, y - 1)) == root(runs, run_at(cuts, x, y))
}

// Whether the flood has linked every step that comes before this pixel, and nothing that it
// shouldn't have.
spec fn has_reached(runs: [Run], cuts: Cuts, column: Int, row: Int) -> Bool {
  opaque

  runs.size == first_run(cuts, cuts.disc.side)
    and is_forest(runs)
    and is_sound(runs, cuts)
    and every y in 0..row + 1 {
      every x in 0..cuts.disc.side {
        if y < row or x < column { is_linked(runs, cuts, x, y) }
      }
    }
}

spec fn is_sound(runs: [Run], cuts: Cuts) -> Bool {
  opaque

  every a: Point {
    every b: Point {
      if cuts.disc.has(a.x, a.y)
          and cuts.disc.has(b.x, b.y)
          and root_at(runs, cuts, a) == root_at(runs, cuts, b) {
        are_joined(cuts, a, b)
      }
    }
  }
}

// Whether two runs' patches have become one, and no others have changed.
spec fn is_merged(before: [Run], after: [Run], a: Int, b: Int) -> Bool {
  (low, high) = (min(root(before, a), root(before, b)), max(root(before, a), root(before, b)))
  after.size == before.size and every i in 0..before.size {
    root(after, i) == if root(before, i) == high { low } else { root(before, i) }
  }
}

// Whether these are a row's words from column `start` on.
spec fn Words.are_from(self, row: [Word], start: Int) -> Bool {
  @rest.size <= row.size
    and @rest == row[row.size - @rest.size..]
    and every i, word in row { (word.start >= start) == (i >= row.size - @rest.size) }
}

// One run gets an earlier parent. Either it was a root, or it stays in its patch.
proof fn repoints(before: [Run], after: [Run], at: Int) {
  require after.size == before.size, 0 <= at < before.size, after[at].parent < at
  require every i in 0..before.size { i == at or after[i] == before[i] }

  spec target = root(before, after[at].parent)

  require before[at].parent >= at or target == root(before, at)

  claim every i in 0..before.size {
    root(after, i) == if root(before, i) == root(before, at) { target } else { root(before, i) }
  }
}

proof fn run_joins(cuts: Cuts, a: Point, b: Point) {
  require cuts.disc.has(a.x, a.y), cuts.disc.has(b.x, b.y), a.y == b.y, a.x <= b.x
  require run_at(cuts, a.x, a.y) == run_at(cuts, b.x, b.y)
  decreases b.x - a.x
  claim are_joined(cuts, a, b)

  if a.x == b.x {
    routes.joins_itself(cuts, a)
  } else {
    spec left = Point { x: b.x - 1, y: b.y }
    starts_grow(cuts, a.y, a.x + 1, b.x)
    prove not is_start(cuts, b.x, b.y) and cuts.disc.has(left.x, left.y)
    run_joins(cuts, a, left)
    routes.step_joins(cuts, left, b)
    routes.joins_through(cuts, a, left, b)
  }
}

proof fn same_run_joins(cuts: Cuts, a: Point, b: Point) {
  require cuts.disc.has(a.x, a.y), cuts.disc.has(b.x, b.y)
  require run_at(cuts, a.x, a.y) == run_at(cuts, b.x, b.y)
  claim are_joined(cuts, a, b)

  run_is_in_row(cuts, a.x, a.y)
  run_is_in_row(cuts, b.x, b.y)
  if a.y < b.y { firsts_grow(cuts, a.y + 1, b.y) }
  if b.y < a.y { firsts_grow(cuts, b.y + 1, a.y) }
  if a.x <= b.x { run_joins(cuts, a, b) } else { routes.joins_back(cuts, b, a) }
}

proof fn starts_apart(runs: [Run], cuts: Cuts) {
  require runs.size == first_run(cuts, cuts.disc.side)
  require every i, run in runs { run.parent == i and run.turns == 0 }
  claim has_reached(runs, cuts, 0, 1)

  prove every a: Point {
    every b: Point {
      if cuts.disc.has(a.x, a.y)
          and cuts.disc.has(b.x, b.y)
          and root_at(runs, cuts, a) == root_at(runs, cuts, b) {
        are_joined(cuts, a, b)
      }
    }
  } by {
    same_run_joins(cuts, a, b)
  }
}

proof fn passes(runs: [Run], cuts: Cuts, y: Int, start: Int, end: Int) {
  require has_reached(runs, cuts, start, y), 0 <= y, start <= end
  require every x in start..end { not is_entry(cuts, x, y) }
  decreases end - start
  claim has_reached(runs, cuts, end, y)

  if start < end {
    passes(runs, cuts, y, start, end - 1)
    if can_enter(cuts, end - 1, y) { prove is_linked(runs, cuts, end - 2, y) }
  }
}

proof fn can_link(runs: [Run], cuts: Cuts, x: Int, y: Int) {
  require has_reached(runs, cuts, x, y), can_enter(cuts, x, y)
  claim is_forest(runs)
    and 0 <= run_at(cuts, x, y - 1) < runs.size
    and 0 <= run_at(cuts, x, y) < runs.size

  run_is_in_row(cuts, x, y - 1)
  run_is_in_row(cuts, x, y)
}

proof fn enters(before: [Run], after: [Run], cuts: Cuts, column: Int, row: Int) {
  require has_reached(before, cuts, column, row), can_enter(cuts, column, row), is_forest(after)
  require is_merged(before, after, run_at(cuts, column, row - 1), run_at(cuts, column, row))
  claim has_reached(after, cuts, column + 1, row)

  prove every a: Point {
    every b: Point {
      if cuts.disc.has(a.x, a.y)
          and cuts.disc.has(b.x, b.y)
          and root_at(after, cuts, a) == root_at(after, cuts, b) {
        are_joined(cuts, a, b)
      }
    }
  } by {
    merge_joins(
      before,
      after,
      cuts,
      Point { x: column, y: row - 1 },
      Point { x: column, y: row },
      a,
      b,
    )
  }

  prove every y in 0..row + 1 {
    every x in 0..cuts.disc.side {
      if y < row or x < column + 1 { is_linked(after, cuts, x, y) }
    }
  } by {
    if can_enter(cuts, x, y) {
      run_is_in_row(cuts, x, y - 1)
      run_is_in_row(cuts, x, y)
    }
  }
}

proof fn sound_joins(runs: [Run], cuts: Cuts, a: Point, b: Point) {
  require is_sound(runs, cuts), cuts.disc.has(a.x, a.y), cuts.disc.has(b.x, b.y)
  require root_at(runs, cuts, a) == root_at(runs, cuts, b)
  claim are_joined(cuts, a, b)
}

proof fn merge_joins(
  before: [Run],
  after: [Run],
  cuts: Cuts,
  from: Point,
  to: Point,
  a: Point,
  b: Point,
) {
  require is_sound(before, cuts),
    before.size == first_run(cuts, cuts.disc.side),
    is_open(cuts, from, to)
  require is_merged(before, after, run_at(cuts, from.x, from.y), run_at(cuts, to.x, to.y))
  require cuts.disc.has(a.x, a.y), cuts.disc.has(b.x, b.y)
  require root_at(after, cuts, a) == root_at(after, cuts, b)
  claim are_joined(cuts, a, b)

  run_is_in_row(cuts, a.x, a.y)
  run_is_in_row(cuts, b.x, b.y)
  routes.step_joins(cuts, from, to)
  routes.joins_back(cuts, from, to)
  if root_at(before, cuts, a) == root_at(before, cuts, b) {} else {
    spec (near, far) = if root_at(before, cuts, a) == root_at(before, cuts, from) {
      (from, to)
    } else {
      (to, from)
    }

    sound_joins(before, cuts, a, near)
    routes.joins_through(cuts, a, near, far)
  }
}

proof fn step_keeps_root(runs: [Run], cuts: Cuts, from: Point, to: Point) {
  require has_reached(runs, cuts, 0, cuts.disc.side), is_open(cuts, from, to)
  claim root_at(runs, cuts, from) == root_at(runs, cuts, to)

  if from.y == to.y {} else { prove is_linked(runs, cuts, to.x, max(from.y, to.y)) }
}

proof fn route_keeps_root(runs: [Run], cuts: Cuts, pixels: [Point], at: Int) {
  require has_reached(runs, cuts, 0, cuts.disc.side), 0 <= at < pixels.size
  require every i in 1..pixels.size { is_open(cuts, pixels[i - 1], pixels[i]) }
  decreases at
  claim root_at(runs, cuts, pixels[at]) == root_at(runs, cuts, pixels[0])

  if at > 0 {
    route_keeps_root(runs, cuts, pixels, at - 1)
    step_keeps_root(runs, cuts, pixels[at - 1], pixels[at])
  }
}

proof fn joined_share_root(runs: [Run], cuts: Cuts, a: Point, b: Point) {
  require has_reached(runs, cuts, 0, cuts.disc.side), are_joined(cuts, a, b)
  claim root_at(runs, cuts, a) == root_at(runs, cuts, b)

  prove every route: routes.Route {
    if route.joins(cuts, a, b) { root_at(runs, cuts, a) == root_at(runs, cuts, b) }
  } by {
    route_keeps_root(runs, cuts, route.pixels, route.pixels.size - 1)
  }
}

proof fn ends_in_patches(runs: [Run], cuts: Cuts) {
  require has_reached(runs, cuts, 0, cuts.disc.side)
  claim runs.size == first_run(cuts, cuts.disc.side) and is_forest(runs) and are_patches(runs, cuts)

  prove every a: Point {
    every b: Point {
      if cuts.disc.has(a.x, a.y) and cuts.disc.has(b.x, b.y) {
        (root_at(runs, cuts, a) == root_at(runs, cuts, b)) == are_joined(cuts, a, b)
      }
    }
  } by {
    if are_joined(cuts, a, b) { joined_share_root(runs, cuts, a, b) }
  }
}
