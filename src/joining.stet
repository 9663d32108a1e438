// Chooses the branch cuts. Residues are joined into groups until each group's charges cancel or it
// reaches the rim. After that, no route can circle a net charge without crossing a cut.
// A dead patch is joined as a residue is, if the steps round it don't cancel.
import ./angles { Angles }
import ./blocks { Blocks }
import ./crowds { crowd_reach }
import ./cuts { Cuts }
import ./disc { Disc, Point }
import ./groups { Groups }
import ./residues { Residue, Residues }
import ./shores { Shores }

pub fn place_cuts(measured: Angles, found: Residues) -> Cuts {
  claim result.has_walls(measured.dead)

  var cuts = join_all(measured, found)
  cuts.add_walls(measured.dead)
  cuts
}

fn join_all(measured: Angles, found: Residues) -> Cuts {
  joined = crowds.join_crowds(measured.disc, found)
  var cuts = take joined.0, groups = take joined.1, shores = Shores.find(measured)
  if not shores.patches.is_empty() { add_patches(edit groups, edit cuts, found, edit shores) }
  sites = Sites { disc: measured.disc, found, shores }

  // All groups search together, and look further only when none of them has anything in reach. So
  // no group takes a long cut to a partner that has a short one to somebody else.
  var reach = crowd_reach
  loop {
    match extend_groups(edit groups, edit cuts, sites, reach) {
      :all_settled => return cuts
      :some_grew => {}
      :nothing_in_reach => reach += 1 + reach / 4
    }
  }
}

// All that a cut can end at.
data Sites { disc: Disc, found: read Residues, shores: Shores }

inline fn member_for(groups: Groups, patch: Int) -> Int { groups.rim + 1 + patch }

// Dead patches crowd together with residues where the fringes are only noise, and they're joined in
// the same way, to seal that off. One that's left by itself with no charge needs no cut.
fn add_patches(edit groups: Groups, edit cuts: Cuts, found: Residues, edit shores: Shores) {
  for number, patch in shores.patches {
    groups.add(patch.charge)
    if patch.is_on_rim { groups.join(member_for(groups, number), groups.rim) }
  }

  var is_needed = shores.patches.map(patch => patch.charge != 0 or patch.is_on_rim)
  for index in 0..found.all.size {
    join_near(edit groups, edit cuts, edit is_needed, shores, index, found.all[index..index + 1])
  }

  for number, patch in shores.patches {
    if patch.charge != 0 {
      join_near(
        edit groups,
        edit cuts,
        edit is_needed,
        shores,
        member_for(groups, number),
        shores.round(number),
      )
    }
  }

  shores.retain(is_needed)
}

// Gives a member the shortest cut from its corners to each patch that's as close as a crowd's.
fn join_near(
  edit groups: Groups,
  edit cuts: Cuts,
  edit is_needed: [Bool],
  shores: Shores,
  member: Int,
  corners: [Residue],
) {
  var shortest = Map<u32, (Point, Target)>()
  for from in corners {
    shores.corners.each_near(from.corner(), crowd_reach, (index, distance) => {
      patch = shores.owners[index]
      other = member_for(groups, patch)
      has_had_turn = other <= member and shores.patches[patch].charge != 0
      if has_had_turn or (shortest.get(patch) is some((_, best)) and best.distance <= distance) {
        return
      }

      shortest[patch] = (
        from.corner(),
        Target { member: other, corner: shores.corners.all[index].corner(), distance },
      )
    })
  }

  for patch, (from, target) in shortest {
    cuts.draw(from, target.corner)
    groups.join(member, target.member)
    is_needed[patch] = true
  }
}

type Progress = all_settled | some_grew | nothing_in_reach

// Gives each member of an unsettled group one cut, if there's anything within its reach.
fn extend_groups(edit groups: Groups, edit cuts: Cuts, sites: Sites, reach: Int) -> Progress {
  var progress = Progress.all_settled, streak = Streak { end: 0, is_alone: false }
  var looks = Looks.new(sites.disc)
  for index, residue in sites.found.all {
    if groups.is_settled(index) { continue }
    if progress is :all_settled { progress = :nothing_in_reach }

    nearest = if reach > max_streak_reach {
      looks.nearest(edit groups, sites, index, residue.corner(), reach)
    } else {
      if index >= streak.end { streak = streak_from(edit groups, sites, index, reach) }
      if streak.is_alone { continue }
      nearest_outsider(edit groups, sites, index, residue.corner(), reach)
    }

    if nearest is some(target) {
      cuts.draw(residue.corner(), target.corner)
      groups.join(index, target.member)
      progress = :some_grew
    }
  }

  for number in 0..sites.shores.patches.size {
    member = member_for(groups, number)
    if groups.is_settled(member) { continue }
    if progress is :all_settled { progress = :nothing_in_reach }
    if looks.shortest_cut(edit groups, sites, member, sites.shores.round(number), reach)
        is some((from, target)) {
      cuts.draw(from, target.corner)
      groups.join(member, target.member)
      progress = :some_grew
    }
  }

  progress
}

// Members of one group that follow each other in a row, up to the index `end`. Most of a large
// group has nothing else in reach, and one look round a streak shows that for all of its members.
// It stays so, since groups only grow.
data Streak { end: Int, is_alone: Bool }

const streak_width = 32

// A streak looks at all that's in reach, even in its own group, so it's slow for a longer reach.
const max_streak_reach = 8

fn streak_from(edit groups: Groups, sites: Sites, index: Int, reach: Int) -> Streak {
  Sites { disc, found, shores } = sites
  first = found.all[index].corner()
  root = groups.root(index)
  var end = index + 1
  while end < found.in_row(first.y).end
      and found.all[end].x < first.x + streak_width
      and groups.root(end) == root {
    end += 1
  }

  // The disc is convex, so the rim is nearest to one of the streak's ends.
  last = found.all[end - 1].corner()
  if end == index + 1 or min(nearest_rim(disc, first).1, nearest_rim(disc, last).1) <= reach {
    return Streak { end, is_alone: false }
  }

  // Any residues or patches that are as close as a crowd's have been joined already.
  if reach <= crowd_reach { return Streak { end, is_alone: true } }
  rows = found.rows_near(first.y, reach)
  for y in rows.start..rows.end {
    near = found.in_columns(y, first.x - reach, last.x + reach)
    for other in near.start..near.end {
      if groups.root(other) != root { return Streak { end, is_alone: false } }
    }

    shore = shores.corners.in_columns(y, first.x - reach, last.x + reach)
    for patch in shores.owners[shore.start..shore.end] {
      if groups.root(member_for(groups, patch)) != root { return Streak { end, is_alone: false } }
    }
  }

  Streak { end, is_alone: true }
}

data Target { member: Int, corner: Point, distance: Int }

// The nearest residue or shore of another group, or the rim if that's nearer still.
fn nearest_outsider(
  edit groups: Groups,
  sites: Sites,
  member: Int,
  from: Point,
  reach: Int,
) -> Target? {
  Sites { disc, found, shores } = sites
  (corner, rim_distance) = nearest_rim(disc, from)
  var nearest = Target { member: groups.rim, corner, distance: rim_distance }
  found.each_near(from, min(reach, rim_distance), (other, distance) => {
    if distance <= nearest.distance and not groups.are_joined(member, other) {
      nearest = Target { member: other, corner: found.all[other].corner(), distance }
    }
  })

  if not shores.owners.is_empty() {
    shores.corners.each_near(from, min(reach, nearest.distance), (index, distance) => {
      other = member_for(groups, shores.owners[index])
      if distance <= nearest.distance and not groups.are_joined(member, other) {
        nearest = Target { member: other, corner: shores.corners.all[index].corner(), distance }
      }
    })
  }

  if nearest.distance <= reach { nearest } else { none }
}

// The same, but it passes over the blocks that have only this member's group.
fn nearest_by_blocks(
  edit groups: Groups,
  sites: Sites,
  blocks: Blocks,
  member: Int,
  from: Point,
  reach: Int,
) -> Target? {
  Sites { disc, found, shores } = sites
  (corner, rim_distance) = nearest_rim(disc, from)
  var nearest = Target { member: groups.rim, corner, distance: rim_distance }
  var search = blocks.search(member, from)
  while search.next_square(edit groups, min(reach, nearest.distance)) is some(square) {
    (left, right) = (square.columns.start, square.columns.end - 1)
    for y in square.rows.start..min(square.rows.end, disc.side) {
      near = found.in_columns(y, left, right)
      for other in near.start..near.end {
        nearest.consider(edit groups, member, from, other, found.all[other].corner())
      }

      shore = shores.corners.in_columns(y, left, right)
      for index in shore.start..shore.end {
        other = member_for(groups, shores.owners[index])
        nearest.consider(edit groups, member, from, other, shores.corners.all[index].corner())
      }
    }
  }

  if nearest.distance <= reach { nearest } else { none }
}

// Changes to this corner of another member, if that's a better target and is in another group.
inline fn Target.consider(
  edit self,
  edit groups: Groups,
  member: Int,
  from: Point,
  other: Int,
  corner: Point,
) {
  distance = (corner.x - from.x).abs() + (corner.y - from.y).abs()
  target = Target { member: other, corner, distance }
  if target.rank(groups.rim) > @rank(groups.rim) and not groups.are_joined(member, other) {
    self = target
  }
}

// The nearest is best. Ties go as in `nearest_outsider`: to a shore before a residue, to that
// before the rim, and then to the last in reading order.
inline fn Target.rank(self, rim: Int) -> (Int, Bool, Bool, Int, Int) {
  (-@distance, @member > rim, @member < rim, @corner.y, @corner.x)
}

// Nothing outside this member's group is nearer to the corner than `clear`. That stays so, since
// groups only grow.
data Look { member: Int, corner: Point, clear: Int }

// The latest look in each strip of columns. A look goes well beyond a cut's reach and its strip's
// width, and so spares the corners round it from taking their own. The first look makes the blocks,
// since most rounds have none.
type Looks { latest: List<Look?>, blocks: Blocks? }

fn Looks.new(disc: Disc) -> Looks {
  Looks { latest: List.filled(disc.side / streak_width + 1, none), blocks: none }
}

fn blocks_of(edit groups: Groups, sites: Sites) -> Blocks {
  var blocks = Blocks.new(sites.disc.side)
  for index, residue in sites.found.all { blocks.add(residue.corner(), groups.root(index)) }
  for index, shore in sites.shores.corners.all {
    blocks.add(shore.corner(), groups.root(member_for(groups, sites.shores.owners[index])))
  }

  blocks
}

// The same as `nearest_outsider`.
fn Looks.nearest(
  edit self,
  edit groups: Groups,
  sites: Sites,
  member: Int,
  from: Point,
  reach: Int,
) -> Target? {
  edit latest = @latest[from.x / streak_width]
  if latest is some(look)
      and (from.x - look.corner.x).abs() + (from.y - look.corner.y).abs() + reach < look.clear
      and groups.are_joined(member, look.member) {
    return none
  }

  if @blocks is none { @blocks = blocks_of(edit groups, sites) }
  blocks = @blocks else panic("they've just been made")
  range = 2 * (reach + streak_width)
  nearest = nearest_by_blocks(edit groups, sites, blocks, member, from, range)
  latest = Look { member, corner: from, clear: nearest?.distance else (range + 1) }
  if nearest is some(target) and target.distance <= reach { target } else { none }
}

// The shortest cut within reach from any corner of a shore, and where it starts.
fn Looks.shortest_cut(
  edit self,
  edit groups: Groups,
  sites: Sites,
  member: Int,
  shore: [Residue],
  reach: Int,
) -> (Point, Target)? {
  var best: (Point, Target)? = none, limit = reach
  for from in shore {
    target = @nearest(edit groups, sites, member, from.corner(), limit) else continue
    best = (from.corner(), target)
    limit = target.distance - 1
  }

  best
}

// The disc is convex, so the way out that severs the fewest steps is along a row or a column.
fn nearest_rim(disc: Disc, from: Point) -> (Point, Int) {
  (x, across) = nearest_end(disc.inner_corners(from.y), from.x)
  (y, down) = nearest_end(disc.inner_corners(from.x), from.y)
  if across <= down { (Point { x, y: from.y }, across) } else { (Point { x: from.x, y }, down) }
}

// The nearest position outside a span, and the distance to it.
fn nearest_end(span: disc.Span, at: Int) -> (Int, Int) {
  before = span.start - 1
  if at - before <= span.end - at { (before, at - before) } else { (span.end, span.end - at) }
}
