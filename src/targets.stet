// Where a cut from a corner goes. This is the rule, which finder.stet has to match.
import ./disc { Disc, Point, Span }
import ./groups { Groups }
import ./residues { Residues }
import ./shores { Shores }

// All that a cut can end at.
pub data Sites { disc: Disc, found: read Residues, shores: Shores }

pub inline fn member_for(groups: Groups, patch: Int) -> Int { groups.rim + 1 + patch }

// The distance is along rows and columns, so it's the number of steps that the cut would sever.
pub data Target { member: Int, corner: Point, distance: Int }

// The nearest shore or residue of another group, or the rim, if that's within reach. Of those that
// are equally near, a shore comes before a residue, and that before the rim.
pub fn nearest_outsider(
  edit groups: Groups,
  sites: Sites,
  member: Int,
  from: Point,
  reach: Int,
) -> Target? {
  Sites { disc, found, shores } = sites
  (corner, distance) = nearest_rim(disc, from)
  rim = if distance <= reach { some(Target { member: groups.rim, corner, distance }) } else { none }
  residue = nearest_of(found, edit groups, member, from, min(reach, distance), index => index)
  if shores.owners.is_empty() { return residue else rim }

  // A search goes no further than the best so far, so whatever it finds is at least as near.
  first_patch = member_for(groups, 0)
  limit = (residue else rim)?.distance else reach
  shore = nearest_of(shores.corners, edit groups, member, from, limit, index => {
    first_patch + shores.owners[index]
  })

  shore else residue else rim
}

// The nearest of these corners that's within reach and in another group. Of those that are equally
// near, it's the last in reading order, which has the highest index.
inline fn nearest_of(
  corners: Residues,
  edit groups: Groups,
  member: Int,
  from: Point,
  reach: Int,
  member_at: fn(Int) -> Int,
) -> Target? {
  var best = -1, least = reach
  corners.each_near(from, reach, (index, distance) => {
    is_better = distance < least or (distance == least and index > best)
    if is_better and not groups.are_joined(member, member_at(index)) {
      (best, least) = (index, distance)
    }
  })

  if best < 0 { return none }
  Target { member: member_at(best), corner: corners.all[best].corner(), distance: least }
}

// The disc is convex, so the way out that severs the fewest steps is along a row or a column. In a
// tie, the row comes before the column, left before right, and up before down.
pub fn nearest_rim(disc: Disc, from: Point) -> (Point, Int) {
  (x, across) = nearest_end(disc.inner_corners(from.y), from.x)
  (y, down) = nearest_end(disc.inner_corners(from.x), from.y)
  if across <= down { (Point { x, y: from.y }, across) } else { (Point { x: from.x, y }, down) }
}

// The nearest position outside a span, and the distance to it.
fn nearest_end(span: Span, at: Int) -> (Int, Int) {
  before = span.start - 1
  if at - before <= span.end - at { (before, at - before) } else { (span.end, span.end - at) }
}
