import ./joining { before_the_rounds }
import ./samples

// The first residue is ten steps from the top of the rim, and from each of the others. The last of
// those is hidden by a dead patch, whose nearest corner is as far.
test "ties go to a shore, then to the last residue in reading order, and then to the rim" {
  (count, expected) = each((1, (40, 0)), (2, (30, 10)), (3, (50, 10)), (4, (44, 4)))
  centers = [(40, 10, 1), (30, 10, 1), (50, 10, 1), (45, 3, 1)]
  measured = samples.with_dead(samples.whirls(80, centers[..count]), (x, y) => {
    count == 4 and 44 <= x < 46 and 2 <= y < 4
  })

  found = residues.find(measured)
  var (groups, sites) = before_the_rounds(measured, found)
  member = found.index_of(40, 10) else panic("it's a residue")
  from = Point { x: 40, y: 10 }
  expect nearest_outsider(edit groups, sites, member, from, 9) is none
  expect nearest_outsider(edit groups, sites, member, from, 10)?.corner
    == Point { x: expected.0, y: expected.1 }
}
