// Chooses the branch cuts. Residues are joined into groups until each group's charges cancel or it
// reaches the rim. After that, no route can circle a net charge without crossing a cut.
import graph { UnionFind }
import ./cuts { Cuts }
import ./disc { Disc, Point }
import ./residues { Residues }

// Residues this close are joined even if both are balanced. They crowd together where the fringes
// are only noise, so the cuts form a mesh there, which seals the patch off. A reach of 2 lets
// the flood into about half of such a patch, and 4 keeps it out of nearly all.
const crowd_reach = 4

pub fn place_cuts(disc: Disc, found: Residues) -> Cuts {
  var cuts = Cuts.new(disc), groups = Groups.new(found)
  for index, residue in found.all {
    found.each_near(residue.corner(), crowd_reach, (other, _) => {
      if other > index {
        cuts.draw(residue.corner(), found.all[other].corner())
        groups.join(index, other)
      }
    })
  }

  // All groups search together, and look further only when none of them has anything in reach. So
  // no group takes a long cut to a partner that has a short one to somebody else.
  var reach = crowd_reach
  loop {
    match extend_groups(edit groups, edit cuts, found, reach) {
      :all_settled => return cuts
      :some_grew => {}
      :nothing_in_reach => reach += 1 + reach / 4
    }
  }
}

type Progress = all_settled | some_grew | nothing_in_reach

// Gives each member of an unsettled group one cut, if there's anything within its reach.
fn extend_groups(edit groups: Groups, edit cuts: Cuts, found: Residues, reach: Int) -> Progress {
  var progress = Progress.all_settled
  for index, residue in found.all {
    if groups.is_settled(index) { continue }
    if nearest_outsider(edit groups, cuts.disc, found, index, reach) is some(target) {
      cuts.draw(residue.corner(), target.corner)
      groups.join(index, target.member)
      progress = :some_grew
    } else if progress is :all_settled {
      progress = :nothing_in_reach
    }
  }

  progress
}

data Target { member: Int, corner: Point, distance: Int }

// The nearest residue of another group, or the rim if that's nearer still.
fn nearest_outsider(
  edit groups: Groups,
  disc: Disc,
  found: Residues,
  index: Int,
  reach: Int,
) -> Target? {
  from = found.all[index].corner()
  (corner, rim_distance) = nearest_rim(disc, from)
  var nearest = Target { member: groups.rim(), corner, distance: rim_distance }
  found.each_near(from, min(reach, rim_distance), (other, distance) => {
    if distance <= nearest.distance and not groups.are_joined(index, other) {
      nearest = Target { member: other, corner: found.all[other].corner(), distance }
    }
  })

  if nearest.distance <= reach { nearest } else { none }
}

// The disc is convex, so the way out that severs the fewest steps is along a row or a column.
fn nearest_rim(disc: Disc, from: Point) -> (Point, Int) {
  (x, across) = nearest_end(disc.inner_corners(from.y), from.x)
  (y, down) = nearest_end(disc.inner_corners(from.x), from.y)
  if across <= down { (Point { x, y: from.y }, across) } else { (Point { x: from.x, y }, down) }
}

// The nearest position outside a span, and the distance to it.
fn nearest_end(span: disc.Span, at: Int) -> (Int, Int) {
  before = span.start - 1
  if at - before <= span.end - at { (before, at - before) } else { (span.end, span.end - at) }
}

// The members are the residues, by their indexes, and then the rim. A group's net charge is kept at
// its root.
type Groups { members: UnionFind, charges: List<i32> }

fn Groups.new(found: Residues) -> Groups {
  charges = List.filled_by(found.all.size + 1, index => {
    if found.all.get(index) is some(residue) { i32(residue.charge) } else { i32(0) }
  })

  Groups { members: UnionFind.new(), charges }
}

fn Groups.rim(self) -> Int { @charges.size - 1 }

fn Groups.are_joined(edit self, a: Int, b: Int) -> Bool { @members.find(a) == @members.find(b) }

fn Groups.is_settled(edit self, member: Int) -> Bool {
  @charges[@members.find(member)] == 0 or @are_joined(member, @rim())
}

fn Groups.join(edit self, a: Int, b: Int) {
  root_a = @members.find(a)
  root_b = @members.find(b)
  if @members.union(root_a, root_b) {
    @charges[@members.find(root_a)] = @charges[root_a] + @charges[root_b]
  }
}
