// Chooses the branch cuts. Residues are joined into groups until each group's charges cancel or it
// reaches the rim. After that, no route can circle a net charge without crossing a cut.
// A dead patch is joined as a residue is, if the steps round it don't cancel.
//
// Whatever is crowded together is joined first. Then, in rounds, each member of a group that isn't
// settled is cut to the nearest thing outside its group. targets.stet says which that is, and
// finder.stet only finds it sooner.
import ./angles { Angles }
import ./crowds { crowd_reach }
import ./cuts { Cuts }
import ./disc { Point }
import ./finder { Finder }
import ./groups { Groups }
import ./residues { Residue, Residues }
import ./shores { Shores }
import ./targets { Sites, Target, member_for }

pub fn place_cuts(measured: Angles, found: Residues) -> Cuts {
  claim result.has_walls(measured.dead)

  var cuts = join_all(measured, found)
  cuts.add_walls(measured.dead)
  cuts
}

fn join_all(measured: Angles, found: Residues) -> Cuts {
  joined = crowds.join_crowds(measured.disc, found)
  var cuts = take joined.0, groups = take joined.1, shores = Shores.find(measured)
  if not shores.patches.is_empty() { add_patches(edit groups, edit cuts, found, edit shores) }
  sites = Sites { disc: measured.disc, found, shores }

  // All groups search together, and look further only when none of them has anything in reach. So
  // no group takes a long cut to a partner that has a short one to somebody else.
  var reach = crowd_reach
  loop {
    match extend_groups(edit groups, edit cuts, sites, reach) {
      :all_settled => return cuts
      :some_grew => {}
      :nothing_in_reach => reach += 1 + reach / 4
    }
  }
}

// Dead patches crowd together with residues where the fringes are only noise, and they're joined in
// the same way, to seal that off. One that's left by itself with no charge needs no cut.
fn add_patches(edit groups: Groups, edit cuts: Cuts, found: Residues, edit shores: Shores) {
  for number, patch in shores.patches {
    groups.add(patch.charge)
    if patch.is_on_rim { groups.join(member_for(groups, number), groups.rim) }
  }

  var is_needed = shores.patches.map(patch => patch.charge != 0 or patch.is_on_rim)
  for index in 0..found.all.size {
    join_near(edit groups, edit cuts, edit is_needed, shores, index, found.all[index..index + 1])
  }

  for number, patch in shores.patches {
    if patch.charge != 0 {
      join_near(
        edit groups,
        edit cuts,
        edit is_needed,
        shores,
        member_for(groups, number),
        shores.round(number),
      )
    }
  }

  shores.retain(is_needed)
}

// Gives a member the shortest cut from its corners to each patch that's as close as a crowd's.
fn join_near(
  edit groups: Groups,
  edit cuts: Cuts,
  edit is_needed: [Bool],
  shores: Shores,
  member: Int,
  corners: [Residue],
) {
  var shortest = Map<u32, (Point, Target)>()
  for from in corners {
    shores.corners.each_near(from.corner(), crowd_reach, (index, distance) => {
      patch = shores.owners[index]
      other = member_for(groups, patch)
      has_had_turn = other <= member and shores.patches[patch].charge != 0
      if has_had_turn or (shortest.get(patch) is some((_, best)) and best.distance <= distance) {
        return
      }

      shortest[patch] = (
        from.corner(),
        Target { member: other, corner: shores.corners.all[index].corner(), distance },
      )
    })
  }

  for patch, (from, target) in shortest {
    cuts.draw(from, target.corner)
    groups.join(member, target.member)
    is_needed[patch] = true
  }
}

type Progress = all_settled | some_grew | nothing_in_reach

// Gives each member of an unsettled group one cut, if there's anything within its reach. The
// residues go first, and then the dead patches, each in reading order.
fn extend_groups(edit groups: Groups, edit cuts: Cuts, sites: Sites, reach: Int) -> Progress {
  var progress = Progress.all_settled, finder = Finder.new(sites.disc)
  for index, residue in sites.found.all {
    if groups.is_settled(index) { continue }
    if progress is :all_settled { progress = :nothing_in_reach }
    target = finder.nearest_to_residue(edit groups, sites, index, reach) else continue
    cuts.draw(residue.corner(), target.corner)
    groups.join(index, target.member)
    progress = :some_grew
  }

  for number in 0..sites.shores.patches.size {
    member = member_for(groups, number)
    if groups.is_settled(member) { continue }
    if progress is :all_settled { progress = :nothing_in_reach }
    (from, target) = shortest_cut(edit finder, edit groups, sites, number, reach) else continue
    cuts.draw(from, target.corner)
    groups.join(member, target.member)
    progress = :some_grew
  }

  progress
}

// The shortest cut within reach from any corner of a dead patch, and where it starts. Of those that
// are equally short, it's the one that starts first in reading order.
fn shortest_cut(
  edit finder: Finder,
  edit groups: Groups,
  sites: Sites,
  patch: Int,
  reach: Int,
) -> (Point, Target)? {
  member = member_for(groups, patch)
  var best: (Point, Target)? = none, limit = reach
  for from in sites.shores.round(patch) {
    target = finder.nearest(edit groups, sites, member, from.corner(), limit) else continue
    best = (from.corner(), target)
    limit = target.distance - 1
  }

  best
}
