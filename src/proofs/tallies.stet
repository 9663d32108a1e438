// What the lists of changes and rises hold, part of the way through a row of the grid.
part of tallies

// A pixel's height without its rise, or 0 if it's unknown.
spec fn lift_at(unwrapped: Heights, x: Int, y: Int) -> Int {
  opaque

  if not (0 <= y < unwrapped.disc().side) { return 0 }
  turns = turns_at(unwrapped.known.row(y), x) else return 0
  turns * turn + unwrapped.measured.row(y)[0]
}

spec fn column_lift(unwrapped: Heights, x: Int, top: Int, bottom: Int) -> Int {
  decreases bottom - top

  if bottom <= top { return 0 }
  column_lift(unwrapped, x, top, bottom - 1) + lift_at(unwrapped, x, bottom - 1)
}

// Whether a column's sums are those of the rows from `top` up to `bottom`.
spec fn Change.is_column(self, unwrapped: Heights, x: Int, top: Int, bottom: Int) -> Bool {
  @glass == column_total(unwrapped, :glass, x, top, bottom)
    and @count == column_total(unwrapped, :count, x, top, bottom)
    and @y == column_total(unwrapped, :y, x, top, bottom)
    and @lift == column_lift(unwrapped, x, top, bottom)
}

// Whether column x has been given the rows from `top` up to `bottom`.
spec fn has_column(
  change: Change,
  rise: Int,
  unwrapped: Heights,
  x: Int,
  top: Int,
  bottom: Int,
) -> Bool {
  change.glass
      == column_total(unwrapped, :glass, x, top, bottom)
        - column_total(unwrapped, :glass, x - 1, top, bottom)
    and change.count
      == column_total(unwrapped, :count, x, top, bottom)
        - column_total(unwrapped, :count, x - 1, top, bottom)
    and change.y
      == column_total(unwrapped, :y, x, top, bottom)
        - column_total(unwrapped, :y, x - 1, top, bottom)
    and change.lift
      == column_lift(unwrapped, x, top, bottom) - column_lift(unwrapped, x - 1, top, bottom)
    and rise == column_total(unwrapped, :h, x, top, bottom) - column_lift(unwrapped, x, top, bottom)
}

spec fn Columns.have_rows(self, unwrapped: Heights, top: Int, bottom: Int) -> Bool {
  side = unwrapped.disc().side
  @changes.size == side + 1 and @rises.size == side and every x in 0..side {
    has_column(@changes[x], @rises[x], unwrapped, x, top, bottom)
      and @rises[x].abs() <= (bottom - top) << 31
  }
}

// A pixel's share of a sum, once its row has been added as far as column `done`.
spec fn share(value: Int, x: Int, done: Int) -> Int {
  if x < done { value } else { 0 }
}

// Whether a column has gained just what the stretches of row y give it, as far as column `done`.
spec fn has_gained(
  now: Change,
  was: Change,
  unwrapped: Heights,
  x: Int,
  y: Int,
  done: Int,
) -> Bool {
  now.glass == was.glass
    and now.count - was.count
      == share(term_at(unwrapped, :count, x, y), x, done)
        - share(term_at(unwrapped, :count, x - 1, y), x - 1, done)
    and now.y - was.y
      == share(term_at(unwrapped, :y, x, y), x, done)
        - share(term_at(unwrapped, :y, x - 1, y), x - 1, done)
    and now.lift - was.lift
      == share(lift_at(unwrapped, x, y), x, done) - share(lift_at(unwrapped, x - 1, y), x - 1, done)
}

spec fn Columns.have_gained(self, was: Columns, unwrapped: Heights, y: Int, done: Int) -> Bool {
  side = unwrapped.disc().side
  @changes.size == side + 1
    and @rises.size == side
    and was.changes.size == side + 1
    and was.rises.size == side
    and (every x in 0..side {
      has_gained(@changes[x], was.changes[x], unwrapped, x, y, done)
    })
    and (every x in 0..side {
      @rises[x] - was.rises[x]
          == share(term_at(unwrapped, :h, x, y) - lift_at(unwrapped, x, y), x, done)
        and (@rises[x] - was.rises[x]).abs() <= 1 << 31
    })
}

spec fn is_unknown(unwrapped: Heights, x: Int, y: Int) -> Bool {
  term_at(unwrapped, :count, x, y) == 0
    and term_at(unwrapped, :y, x, y) == 0
    and term_at(unwrapped, :h, x, y) == 0
    and lift_at(unwrapped, x, y) == 0
}

spec fn is_known(unwrapped: Heights, x: Int, y: Int, lift: Int, rise: Int) -> Bool {
  term_at(unwrapped, :count, x, y) == 1
    and term_at(unwrapped, :y, x, y) == y
    and term_at(unwrapped, :h, x, y) == lift + rise
    and lift_at(unwrapped, x, y) == lift
}

proof fn gap_is_unknown(unwrapped: Heights, x: Int, y: Int) {
  require 0 <= y < unwrapped.disc().side, turns_at(unwrapped.known.row(y), x) is none
  claim is_unknown(unwrapped, x, y)
}

proof fn stretch_is_known(unwrapped: Heights, x: Int, y: Int, at: Int) {
  require 0 <= y < unwrapped.disc().side, 0 <= at < unwrapped.known.row(y).size

  spec stretch = unwrapped.known.row(y)[at]

  require stretch.start <= x < stretch.end

  spec rise = rise_at(unwrapped.measured.row(y), x - unwrapped.measured.span(y).start)
  claim is_known(unwrapped, x, y, unwrapped.lift(stretch, y), rise)
}

proof fn gap_adds_nothing(unwrapped: Heights, start: Int, end: Int, y: Int) {
  require 0 <= start <= end, every x in start..end { is_unknown(unwrapped, x, y) }
  decreases end - start
  claim total(unwrapped, :count, 0, end, y, y + 1) == total(unwrapped, :count, 0, start, y, y + 1)
  claim total(unwrapped, :h, 0, end, y, y + 1) == total(unwrapped, :h, 0, start, y, y + 1)

  if start < end { gap_adds_nothing(unwrapped, start, end - 1, y) }
}

proof fn stretch_adds_up(
  unwrapped: Heights,
  start: Int,
  end: Int,
  y: Int,
  lift: Int,
  rises: [i32],
) {
  require 0 <= start <= end <= rises.size
  require every x in start..end { is_known(unwrapped, x, y, lift, rises[x]) }
  decreases end - start
  claim total(unwrapped, :count, 0, end, y, y + 1)
    == total(unwrapped, :count, 0, start, y, y + 1) + end - start
  claim total(unwrapped, :h, 0, end, y, y + 1)
    == total(unwrapped, :h, 0, start, y, y + 1) + lift * (end - start) + rises[start..end].sum()

  if start < end { stretch_adds_up(unwrapped, start, end - 1, y, lift, rises) }
}

proof fn left_of_the_picture(unwrapped: Heights, top: Int, bottom: Int) {
  decreases bottom - top
  claim Change {}.is_column(unwrapped, -1, top, bottom)

  if top < bottom { left_of_the_picture(unwrapped, top, bottom - 1) }
}
