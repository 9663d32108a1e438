// Finds just what `targets.nearest_outsider` does, but sooner. Most members of a large group have
// nothing else in reach, so this remembers where it has found nothing. That stays so, since groups
// only grow.
import ./blocks { Blocks }
import ./crowds { crowd_reach }
import ./disc { Disc, Point }
import ./groups { Groups }
import ./targets { Sites, Target, member_for, nearest_outsider, nearest_rim }

// For one round of cuts, which all have the same reach.
pub type Finder {
  streak: Streak,      // the latest
  looks: List<Look?>,  // the latest in each strip of columns
  blocks: Blocks?,     // the first look makes these, since most rounds have none
}

pub fn Finder.new(disc: Disc) -> Finder {
  Finder {
    streak: Streak { end: 0, is_alone: false },
    looks: List.filled(disc.side / strip_width + 1, none),
    blocks: none,
  }
}

// A streak looks at all that's in reach, even in its own group, so it's slow for a longer reach.
const max_streak_reach = 8

// The same as `nearest`, but quicker for a short reach. The residues have to be asked about in
// reading order.
pub inline fn Finder.nearest_to_residue(
  edit self,
  edit groups: Groups,
  sites: Sites,
  index: Int,
  reach: Int,
) -> Target? {
  from = sites.found.all[index].corner()
  if reach > max_streak_reach { return @nearest(edit groups, sites, index, from, reach) }
  if index >= @streak.end { @streak = streak_from(edit groups, sites, index, reach) }
  if @streak.is_alone { none } else { nearest_outsider(edit groups, sites, index, from, reach) }
}

// Members of one group that follow each other in a row, up to the index `end`. One search round a
// streak can show that none of them has anything else in reach.
data Streak { end: Int, is_alone: Bool }

const max_streak_width = 32

fn streak_from(edit groups: Groups, sites: Sites, index: Int, reach: Int) -> Streak {
  Sites { disc, found, shores } = sites
  first = found.all[index].corner()
  root = groups.root(index)
  var end = index + 1
  while end < found.in_row(first.y).end
      and found.all[end].x < first.x + max_streak_width
      and groups.root(end) == root {
    end += 1
  }

  // The disc is convex, so the rim is nearest to one of the streak's ends.
  last = found.all[end - 1].corner()
  if end == index + 1 or min(nearest_rim(disc, first).1, nearest_rim(disc, last).1) <= reach {
    return Streak { end, is_alone: false }
  }

  // Any residues or patches that are as close as a crowd's have been joined already.
  if reach <= crowd_reach { return Streak { end, is_alone: true } }
  rows = found.rows_near(first.y, reach)
  for y in rows.start..rows.end {
    near = found.in_columns(y, first.x - reach, last.x + reach)
    for other in near.start..near.end {
      if groups.root(other) != root { return Streak { end, is_alone: false } }
    }

    shore = shores.corners.in_columns(y, first.x - reach, last.x + reach)
    for patch in shores.owners[shore.start..shore.end] {
      if groups.root(member_for(groups, patch)) != root { return Streak { end, is_alone: false } }
    }
  }

  Streak { end, is_alone: true }
}

// Nothing outside this member's group is nearer to the corner than `clear`.
data Look { member: Int, corner: Point, clear: Int }

const strip_width = 32

// The nearest outsider to any corner of a member. A look goes well beyond the reach and its strip's
// width, and so spares the corners round it from taking their own.
pub fn Finder.nearest(
  edit self,
  edit groups: Groups,
  sites: Sites,
  member: Int,
  from: Point,
  reach: Int,
) -> Target? {
  edit latest = @looks[from.x / strip_width]
  if latest is some(look)
      and (from.x - look.corner.x).abs() + (from.y - look.corner.y).abs() + reach < look.clear
      and groups.are_joined(member, look.member) {
    return none
  }

  if @blocks is none { @blocks = blocks_of(edit groups, sites) }
  blocks = @blocks else panic("they've just been made")
  range = 2 * (reach + strip_width)
  nearest = nearest_by_blocks(edit groups, sites, blocks, member, from, range)
  latest = Look { member, corner: from, clear: nearest?.distance else (range + 1) }
  if nearest is some(target) and target.distance <= reach { target } else { none }
}

fn blocks_of(edit groups: Groups, sites: Sites) -> Blocks {
  var blocks = Blocks.new(sites.disc.side)
  for index, residue in sites.found.all { blocks.add(residue.corner(), groups.root(index)) }
  for index, shore in sites.shores.corners.all {
    blocks.add(shore.corner(), groups.root(member_for(groups, sites.shores.owners[index])))
  }

  blocks
}

// The same as `nearest_outsider`, but it passes over the blocks that have only this member's group.
// A test compares the two, so they each have their own rule for ties.
fn nearest_by_blocks(
  edit groups: Groups,
  sites: Sites,
  blocks: Blocks,
  member: Int,
  from: Point,
  reach: Int,
) -> Target? {
  Sites { disc, found, shores } = sites
  (corner, rim_distance) = nearest_rim(disc, from)
  var nearest = Target { member: groups.rim, corner, distance: rim_distance }
  var search = blocks.search(member, from)
  while search.next_square(edit groups, min(reach, nearest.distance)) is some(square) {
    (left, right) = (square.columns.start, square.columns.end - 1)
    for y in square.rows.start..min(square.rows.end, disc.side) {
      near = found.in_columns(y, left, right)
      for other in near.start..near.end {
        consider(edit nearest, edit groups, member, from, other, found.all[other].corner())
      }

      shore = shores.corners.in_columns(y, left, right)
      for index in shore.start..shore.end {
        other = member_for(groups, shores.owners[index])
        consider(edit nearest, edit groups, member, from, other, shores.corners.all[index].corner())
      }
    }
  }

  if nearest.distance <= reach { nearest } else { none }
}

// Changes to this corner of another member, if that's a better target and is in another group.
inline fn consider(
  edit nearest: Target,
  edit groups: Groups,
  member: Int,
  from: Point,
  other: Int,
  corner: Point,
) {
  distance = (corner.x - from.x).abs() + (corner.y - from.y).abs()
  target = Target { member: other, corner, distance }
  if rank(target, groups.rim) > rank(nearest, groups.rim) and not groups.are_joined(member, other) {
    nearest = target
  }
}

// The nearest is best. Ties go to a shore before a residue, to that before the rim, and then to
// the last in reading order.
inline fn rank(target: Target, rim: Int) -> (Int, Bool, Bool, Int, Int) {
  Target { member, corner, distance } = target
  (-distance, member > rim, member < rim, corner.y, corner.x)
}
