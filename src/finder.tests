import random
import ./joining { before_the_rounds }
import ./residues
import ./samples { Shadows, WideSample }

// Groups go on growing after the blocks are made, as they do in a round.
test "a search by blocks finds just what a search of every corner does" (
  wide: WideSample,
  shadows: Shadows,
  reach: u8,
) {
  measured = shadows.over(wide.angles())
  found = residues.find(measured)
  var (groups, sites) = before_the_rounds(measured, found)
  var rng = random.new(wide.seed)
  blocks = blocks_of(edit groups, sites)
  for _ in 0..40 {
    member = rng.below(groups.rim + 1 + sites.shores.patches.size)
    if member == groups.rim { continue }
    corners = if member < groups.rim {
      copy found.all[member..member + 1]
    } else {
      sites.shores.round(member - groups.rim - 1)
    }

    from = rng.choice(corners)?.corner() else continue
    expected = nearest_outsider(edit groups, sites, member, from, reach)
    expect nearest_by_blocks(edit groups, sites, blocks, member, from, reach) == expected
    if expected is some(target) { groups.join(member, target.member) }
  }
}
