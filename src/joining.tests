import graph { UnionFind }
import random
import ./angles { Angles }
import ./dead { Dead }
import ./disc { Disc }
import ./samples { Sample, Shadows, WideSample, cuts_for, plain_step }
import ./targets { nearest_rim }

// Follows the cuts as they were drawn, and knows nothing of the groups that chose them.
fn is_every_group_settled(measured: Angles, cuts: Cuts) -> Bool {
  disc = measured.disc
  charges = Map.of(residues.find(measured).all, residue => (residue.corner(), Int(residue.charge)))
  var seen = Set<Point>()
  for start, _ in charges {
    if not seen.add(start) { continue }
    var waiting: List<Point> = [start], total = 0, reaches_rim = false
    while waiting.pop() is some(corner) {
      Point { x, y } = corner
      total += charges.get(corner) else 0
      if not (disc.has(x, y)
          and disc.has(x - 1, y)
          and disc.has(x, y - 1)
          and disc.has(x - 1, y - 1)) {
        reaches_rim = true
      }

      ways = [
        (x + 1, y, x < disc.side and y < disc.side and cuts.is_above(x, y)),
        (x - 1, y, x > 0 and y < disc.side and cuts.is_above(x - 1, y)),
        (x, y + 1, x < disc.side and y < disc.side and cuts.is_left_of(x, y)),
        (x, y - 1, x < disc.side and y > 0 and cuts.is_left_of(x, y - 1)),
      ]
      for (column, row, is_cut) in ways {
        next = Point { x: column, y: row }
        if is_cut and seen.add(next) { waiting.push(next) }
      }
    }

    if total != 0 and not reaches_rim { return false }
  }

  true
}

test "every group balances or reaches the rim" (sample: Sample) {
  measured = sample.angles()
  expect is_every_group_settled(measured, cuts_for(measured))
}

test "every group of whirls balances or reaches the rim, however far apart" (
  places: List<(u8, u8, Bool)>,
) {
  centers = places.first_items(8).map(((x, y, is_positive)) => {
    (Int(x) * 7 % 32, Int(y) * 11 % 32, if is_positive { 1 } else { -1 })
  })

  measured = samples.whirls(32, centers)
  expect is_every_group_settled(measured, cuts_for(measured))
}

test "the tests' own check notices a residue that has no cut" {
  measured = samples.whirls(20, [(9, 9, 1)])
  expect not is_every_group_settled(measured, Cuts.new(measured.disc))
}

test "opposite residues are joined to each other" {
  cuts = cuts_for(samples.whirls(40, [(16, 20, 1), (23, 20, -1)]))
  expect cuts.length(Dead {}) == 7 and cuts.is_above(16, 20) and cuts.is_above(22, 20)
}

test "a lone residue takes the shortest way to the rim" {
  (x, y) = each((6, 20), (34, 20), (20, 6), (20, 34))
  expect cuts_for(samples.whirls(40, [(x, y, 1)])).length(Dead {}) == 6
}

test "like residues are joined, and go on to the rim together" {
  expect cuts_for(samples.whirls(40, [(20, 10, 1), (20, 15, 1)])).length(Dead {}) == 5 + 10
}

test "the first residue doesn't take a partner that has a closer one" {
  cuts = cuts_for(samples.whirls(60, [(30, 12, 1), (30, 22, -1), (30, 27, 1), (41, 12, -1)]))
  expect cuts.is_left_of(30, 24) and cuts.is_above(35, 12)
}

// The plain version draws each cut by itself, and has every unsettled residue search every time.
fn plain_cuts(disc: Disc, found: Residues) -> Cuts {
  var cuts = Cuts.new(disc), members = UnionFind.new()
  var charges = found.all.map(residue => Int(residue.charge)) + [0]
  rim = found.all.size
  for index, residue in found.all {
    found.each_near(residue.corner(), 4, (other, _) => {
      if other > index {
        cuts.draw(residue.corner(), found.all[other].corner())
        plain_join(edit members, edit charges, index, other)
      }
    })
  }

  var reach = 4
  loop {
    var is_settled = true, has_grown = false
    for index, residue in found.all {
      root = members.find(index)
      if charges[root] == 0 or root == members.find(rim) { continue }
      is_settled = false
      (corner, rim_distance) = nearest_rim(disc, residue.corner())
      var nearest = Target { member: rim, corner, distance: rim_distance }
      found.each_near(residue.corner(), reach, (other, distance) => {
        if distance <= nearest.distance and members.find(other) != root {
          nearest = Target { member: other, corner: found.all[other].corner(), distance }
        }
      })

      if nearest.distance > reach { continue }
      cuts.draw(residue.corner(), nearest.corner)
      plain_join(edit members, edit charges, index, nearest.member)
      has_grown = true
    }

    if is_settled { return cuts }
    if not has_grown { reach += 1 + reach / 4 }
  }
}

fn plain_join(edit members: UnionFind, edit charges: [Int], a: Int, b: Int) {
  (root_a, root_b) = (members.find(a), members.find(b))
  if members.union(root_a, root_b) { charges[members.find(a)] = charges[root_a] + charges[root_b] }
}

test "the cuts are the plain version's" (sample: Sample) {
  measured = sample.angles()
  expect cuts_for(measured) == plain_cuts(measured.disc, residues.find(measured))
}

test "the cuts are the plain version's across several bands" (wide: WideSample) {
  measured = wide.angles()
  expect cuts_for(measured) == plain_cuts(measured.disc, residues.find(measured))
}

test "the cuts are the plain version's when noise hides whirls far from anything" (seed: u32) {
  var rng = random.new(seed)
  centers = List.filled_by(
    1 + rng.below(3),
    _ => (50 + rng.below(100), 50 + rng.below(100), 2 * rng.below(2) - 1),
  )
  winding = samples.whirls(200, centers)
  measured = samples.picture(200, (x, y) => {
    is_hidden = centers.any(((column, row, _)) => (x - column).pow(2) + (y - row).pow(2) < 64)
    if is_hidden { rng.below(angles.turn) } else { Int(winding.get(x, y) else 0) }
  })

  expect cuts_for(measured) == plain_cuts(measured.disc, residues.find(measured))
}

// What the steps between live pixels add to the loop round a corner. Over a group's corners, that
// comes to the steps round the whole group.
fn live_steps_round(measured: Angles, x: Int, y: Int) -> Int {
  [
    (x - 1, y - 1, x, y - 1, 1),
    (x, y - 1, x, y, 1),
    (x - 1, y, x, y, -1),
    (x - 1, y - 1, x - 1, y, -1),
  ].sum(((from_x, from_y, to_x, to_y, sign)) => {
    from = measured.get(from_x, from_y) else return 0
    sign * plain_step(from, measured.get(to_x, to_y) else return 0)
  })
}

// Corners are in one group if a cut joins them, or a dead pixel has them both.
test "every group of residues and dead patches balances or reaches the rim" (
  wide: WideSample,
  shadows: Shadows,
) {
  measured = shadows.over(wide.angles())
  (cuts, width) = (cuts_for(measured), wide.side + 1)
  var corners = UnionFind.new()
  for y in 0..wide.side {
    for x in 0..wide.side {
      at = y * width + x
      if cuts.is_above(x, y) { _ = corners.union(at, at + 1) }
      if cuts.is_left_of(x, y) { _ = corners.union(at, at + width) }
      if measured.get(x, y) is none {
        for other in [at + 1, at + width, at + width + 1] { _ = corners.union(at, other) }
      }
    }
  }

  for i in 0..width {
    for edge in [i, i * width, i * width + wide.side, wide.side * width + i] {
      _ = corners.union(0, edge)
    }
  }

  var totals = List.filled(width * width, 0)
  for at in 0..totals.size {
    totals[corners.find(at)] += live_steps_round(measured, at % width, at / width)
  }

  expect totals.all(total => total == 0)
}

// Each box of dead pixels is given as its left, top, right and bottom.
fn length_with(centers: [(Int, Int, Int)], boxes: [(Int, Int, Int, Int)]) -> Int {
  measured = samples.with_dead(samples.whirls(80, centers), (x, y) => {
    boxes.any(((left, top, right, bottom)) => left <= x < right and top <= y < bottom)
  })

  cuts_for(measured).length(measured.dead)
}

// That's down from its bottom left corner, where the rim has curved in by a pixel.
test "a dead patch that hides a whirl takes the shortest way to the rim" {
  expect length_with([(40, 40, each(1, -1, 2))], [(30, 30, 48, 51)]) == 28
}

test "a dead patch whose whirls cancel needs no cut, even beside one that does" {
  expect length_with([(35, 40, 1), (45, 40, -1)], [(30, 30, 48, 51)]) == 0
  expect length_with([(40, 40, 1)], [(30, 30, 48, 51), (20, 30, 24, 34)]) == 28
}

test "dead pixels that only share a corner are one patch" {
  expect length_with([(35, 35, 1), (45, 45, -1)], [(30, 30, 40, 40), (40, 40, 50, 50)]) == 0
}

test "a dead patch is joined to an opposite residue or patch, by one cut" {
  gap = each(3, 9)
  expect length_with([(35, 40, 1), (40 + gap, 40, -1)], [(30, 35, 40, 45)]) == gap
  expect length_with(
    [(35, 40, 1), (43 + gap, 40, -1)],
    [(30, 35, 40, 45), (40 + gap, 35, 46 + gap, 45)],
  ) == gap
}

test "a shadow that touches the rim counts as the rim" {
  shadow = each((0, 38, 33, 42), (47, 38, 80, 42), (38, 0, 42, 33), (38, 47, 42, 80))
  expect length_with([(40, 40, 1)], [shadow]) == 7
}

test "residues on either side of a hole are joined through it" {
  expect length_with([(18, 40, 1), (63, 40, -1)], [(20, 30, 60, 50)]) == 2 + 3
}

test "a cut isn't counted where it crosses dead pixels" {
  expect length_with([(30, 40, 1), (50, 40, -1)], [(37, 30, 43, 50)]) == 20 - 6
}

// The groups and sites that the first round of cuts starts with.
pub fn before_the_rounds(measured: Angles, found: Residues) -> (Groups, Sites) {
  from found

  var (cuts, groups) = crowds.join_crowds(measured.disc, found)
  var shores = Shores.find(measured)
  add_patches(edit groups, edit cuts, found, edit shores)
  (groups, Sites { disc: measured.disc, found, shores })
}
