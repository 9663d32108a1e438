import graph { UnionFind }
import ./angles { Angles }
import ./samples { Sample, WideSample }

fn cuts_for(measured: Angles) -> Cuts { place_cuts(measured, residues.find(measured)) }

// Follows the cuts as they were drawn, and knows nothing of the groups that chose them.
fn is_every_group_settled(measured: Angles, cuts: Cuts) -> Bool {
  disc = measured.disc
  charges = Map.of(residues.find(measured).all, residue => (residue.corner(), Int(residue.charge)))
  var seen = Set<Point>()
  for start, _ in charges {
    if not seen.add(start) { continue }
    var waiting: List<Point> = [start], total = 0, reaches_rim = false
    while waiting.pop() is some(corner) {
      Point { x, y } = corner
      total += charges.get(corner) else 0
      if not (disc.has(x, y)
          and disc.has(x - 1, y)
          and disc.has(x, y - 1)
          and disc.has(x - 1, y - 1)) {
        reaches_rim = true
      }

      ways = [
        (x + 1, y, x < disc.side and y < disc.side and cuts.is_above(x, y)),
        (x - 1, y, x > 0 and y < disc.side and cuts.is_above(x - 1, y)),
        (x, y + 1, x < disc.side and y < disc.side and cuts.is_left_of(x, y)),
        (x, y - 1, x < disc.side and y > 0 and cuts.is_left_of(x, y - 1)),
      ]
      for (column, row, is_cut) in ways {
        next = Point { x: column, y: row }
        if is_cut and seen.add(next) { waiting.push(next) }
      }
    }

    if total != 0 and not reaches_rim { return false }
  }

  true
}

test "every group balances or reaches the rim" (sample: Sample) {
  measured = sample.angles()
  expect is_every_group_settled(measured, cuts_for(measured))
}

test "so does every group of whirls, however far apart" (places: List<(u8, u8, Bool)>) {
  centers = places.first_items(8).map(((x, y, is_positive)) => {
    (Int(x) * 7 % 32, Int(y) * 11 % 32, if is_positive { 1 } else { -1 })
  })

  measured = samples.whirls(32, centers)
  expect is_every_group_settled(measured, cuts_for(measured))
}

test "the tests' own check notices a residue that has no cut" {
  measured = samples.whirls(20, [(9, 9, 1)])
  expect not is_every_group_settled(measured, Cuts.new(measured.disc))
}

test "opposite residues are joined to each other" {
  cuts = cuts_for(samples.whirls(40, [(16, 20, 1), (23, 20, -1)]))
  expect cuts.length() == 7 and cuts.is_above(16, 20) and cuts.is_above(22, 20)
}

test "a lone residue takes the shortest way to the rim" {
  (x, y) = each((6, 20), (34, 20), (20, 6), (20, 34))
  expect cuts_for(samples.whirls(40, [(x, y, 1)])).length() == 6
}

test "like residues are joined, and go on to the rim together" {
  expect cuts_for(samples.whirls(40, [(20, 10, 1), (20, 15, 1)])).length() == 5 + 10
}

test "the first residue doesn't take a partner that has a closer one" {
  cuts = cuts_for(samples.whirls(60, [(30, 12, 1), (30, 22, -1), (30, 27, 1), (41, 12, -1)]))
  expect cuts.is_left_of(30, 24) and cuts.is_above(35, 12)
}

// The plain version draws each cut by itself, and has every unsettled residue search every time.
fn plain_cuts(disc: Disc, found: Residues) -> Cuts {
  var cuts = Cuts.new(disc), members = UnionFind.new()
  var charges = found.all.map(residue => Int(residue.charge)) + [0]
  rim = found.all.size
  for index, residue in found.all {
    found.each_near(residue.corner(), 4, (other, _) => {
      if other > index {
        cuts.draw(residue.corner(), found.all[other].corner())
        plain_join(edit members, edit charges, index, other)
      }
    })
  }

  var reach = 4
  loop {
    var is_settled = true, has_grown = false
    for index, residue in found.all {
      root = members.find(index)
      if charges[root] == 0 or root == members.find(rim) { continue }
      is_settled = false
      (corner, rim_distance) = nearest_rim(disc, residue.corner())
      var nearest = Target { member: rim, corner, distance: rim_distance }
      found.each_near(residue.corner(), reach, (other, distance) => {
        if distance <= nearest.distance and members.find(other) != root {
          nearest = Target { member: other, corner: found.all[other].corner(), distance }
        }
      })

      if nearest.distance > reach { continue }
      cuts.draw(residue.corner(), nearest.corner)
      plain_join(edit members, edit charges, index, nearest.member)
      has_grown = true
    }

    if is_settled { return cuts }
    if not has_grown { reach += 1 + reach / 4 }
  }
}

fn plain_join(edit members: UnionFind, edit charges: [Int], a: Int, b: Int) {
  (root_a, root_b) = (members.find(a), members.find(b))
  if members.union(root_a, root_b) { charges[members.find(a)] = charges[root_a] + charges[root_b] }
}

test "the cuts are the plain version's" (sample: Sample) {
  measured = sample.angles()
  expect cuts_for(measured) == plain_cuts(measured.disc, residues.find(measured))
}

test "and so they are across several bands" (wide: WideSample) {
  measured = wide.angles()
  expect cuts_for(measured) == plain_cuts(measured.disc, residues.find(measured))
}
