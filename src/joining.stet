// Chooses the branch cuts. Residues are joined into groups until each group's charges cancel or it
// reaches the rim. After that, no route can circle a net charge without crossing a cut.
import ./angles { Angles }
import ./crowds { crowd_reach }
import ./cuts { Cuts }
import ./disc { Disc, Point }
import ./groups { Groups }
import ./residues { Residues }

pub fn place_cuts(measured: Angles, found: Residues) -> Cuts {
  claim result.has_walls(measured.dead)

  var cuts = join_all(measured.disc, found)
  cuts.add_walls(measured.dead)
  cuts
}

fn join_all(disc: Disc, found: Residues) -> Cuts {
  joined = crowds.join_crowds(disc, found)
  var cuts = take joined.0, groups = take joined.1

  // All groups search together, and look further only when none of them has anything in reach. So
  // no group takes a long cut to a partner that has a short one to somebody else.
  var reach = crowd_reach
  loop {
    match extend_groups(edit groups, edit cuts, found, reach) {
      :all_settled => return cuts
      :some_grew => {}
      :nothing_in_reach => reach += 1 + reach / 4
    }
  }
}

type Progress = all_settled | some_grew | nothing_in_reach

// Gives each member of an unsettled group one cut, if there's anything within its reach.
fn extend_groups(edit groups: Groups, edit cuts: Cuts, found: Residues, reach: Int) -> Progress {
  var progress = Progress.all_settled, streak = Streak { end: 0, is_alone: false }
  for index, residue in found.all {
    if groups.is_settled(index) { continue }
    if progress is :all_settled { progress = :nothing_in_reach }
    if index >= streak.end {
      streak = streak_from(edit groups, cuts.disc, found, index, reach)
    }

    if streak.is_alone { continue }
    if nearest_outsider(edit groups, cuts.disc, found, index, reach) is some(target) {
      cuts.draw(residue.corner(), target.corner)
      groups.join(index, target.member)
      progress = :some_grew
    }
  }

  progress
}

// Members of one group that follow each other in a row, up to the index `end`. Most of a large
// group has nothing else in reach, and one look round a streak shows that for all of its members.
// It stays so, since groups only grow.
data Streak { end: Int, is_alone: Bool }

const streak_width = 32

fn streak_from(edit groups: Groups, disc: Disc, found: Residues, index: Int, reach: Int) -> Streak {
  first = found.all[index].corner()
  root = groups.root(index)
  var end = index + 1
  while end < found.in_row(first.y).end
      and found.all[end].x < first.x + streak_width
      and groups.root(end) == root {
    end += 1
  }

  // The disc is convex, so the rim is nearest to one of the streak's ends.
  last = found.all[end - 1].corner()
  if end == index + 1 or min(nearest_rim(disc, first).1, nearest_rim(disc, last).1) <= reach {
    return Streak { end, is_alone: false }
  }

  // Any residues that are as close as a crowd's have been joined already.
  if reach <= crowd_reach { return Streak { end, is_alone: true } }
  rows = found.rows_near(first.y, reach)
  for y in rows.start..rows.end {
    near = found.in_columns(y, first.x - reach, last.x + reach)
    for other in near.start..near.end {
      if groups.root(other) != root { return Streak { end, is_alone: false } }
    }
  }

  Streak { end, is_alone: true }
}

data Target { member: Int, corner: Point, distance: Int }

// The nearest residue of another group, or the rim if that's nearer still.
fn nearest_outsider(
  edit groups: Groups,
  disc: Disc,
  found: Residues,
  index: Int,
  reach: Int,
) -> Target? {
  from = found.all[index].corner()
  (corner, rim_distance) = nearest_rim(disc, from)
  var nearest = Target { member: groups.rim(), corner, distance: rim_distance }
  found.each_near(from, min(reach, rim_distance), (other, distance) => {
    if distance <= nearest.distance and not groups.are_joined(index, other) {
      nearest = Target { member: other, corner: found.all[other].corner(), distance }
    }
  })

  if nearest.distance <= reach { nearest } else { none }
}

// The disc is convex, so the way out that severs the fewest steps is along a row or a column.
fn nearest_rim(disc: Disc, from: Point) -> (Point, Int) {
  (x, across) = nearest_end(disc.inner_corners(from.y), from.x)
  (y, down) = nearest_end(disc.inner_corners(from.x), from.y)
  if across <= down { (Point { x, y: from.y }, across) } else { (Point { x: from.x, y }, down) }
}

// The nearest position outside a span, and the distance to it.
fn nearest_end(span: disc.Span, at: Int) -> (Int, Int) {
  before = span.start - 1
  if at - before <= span.end - at { (before, at - before) } else { (span.end, span.end - at) }
}
