// A dead patch's shore is the corners that have glass all round them, both live and dead.
//
// Their loops aren't residues, since they take steps to a stand-in. But each such step is in two
// loops, which take it opposite ways. So the charges along a shore add up to just what the steps
// round the patch leave over.
import masks
import parallel
import ./angles { Angles }
import ./dead { Dead }
import ./groups { Groups }
import ./residues { Residue, Residues }

// Dead pixels that share a side or a corner. All those that reach the rim count as one patch, which
// has no charge, since no route goes round it.
pub data DeadPatch { shore: List<Residue> = [], charge: i32 = 0, is_on_rim: Bool }

// `owners` has the number of each corner's patch.
pub data Shores { corners: Residues, owners: List<u32>, patches: List<DeadPatch> }

pub fn Shores.find(measured: Angles) -> Shores {
  side = measured.disc.side
  var all = List<Residue>()
  for row in parallel.filled_by(side - 1, y => in_row(measured, y + 1)) { all.extend(row) }
  corners = Residues.new(side, all)

  var groups = group_by_patch(corners, measured.dead)
  var owners = List<u32>(), patches = List<DeadPatch>()
  for index, corner in corners.all {
    first = groups.root(index)
    owners.push(if first == index { u32(patches.size) } else { owners[first] })
    if first == index {
      patches.push(DeadPatch { is_on_rim: groups.are_joined(index, groups.rim) })
    }

    edit patch = patches[owners[index]]
    patch.shore.push(corner)
    if not patch.is_on_rim { patch.charge += corner.charge }
  }

  Shores { corners, owners, patches }
}

fn group_by_patch(corners: Residues, dead: Dead) -> Groups {
  var groups = Groups.new(corners, List.filled_by(corners.all.size + 1, member => u32(member)))
  for index, corner in corners.all {
    (x, y) = (Int(corner.x), Int(corner.y))

    // Along a row, dead glass ends at the next shore, or else at the rim.
    row = corners.in_row(y)
    for (column, next) in [(x - 1, index - 1), (x, index + 1)] {
      if dead.has(column, y - 1) or dead.has(column, y) {
        groups.join(index, if row.start <= next < row.end { next } else { groups.rim })
      }
    }

    // A wall that runs up or down leads straight to one of those.
    for (line, next) in [(y - 1, y - 1), (y, y + 1)] {
      if dead.has(x - 1, line) != dead.has(x, line) {
        groups.join(index, corners.index_of(x, next) else groups.rim)
      }
    }
  }

  groups
}

// Leaves just these patches' shores in `corners`, so that a search finds no others.
pub fn Shores.retain(edit self, is_kept: [Bool]) {
  var kept = List<Residue>()
  for index, corner in @corners.all {
    if is_kept[@owners[index]] { kept.push(corner) }
  }

  @corners = Residues.new(@corners.side(), kept)
  @owners.retain(owner => is_kept[owner])
}

// The corners along the top of a row that are on any shore, even those with no charge.
pub fn in_row(measured: Angles, y: Int) -> List<Residue> {
  require 0 < y < measured.disc.side

  dead = measured.dead
  shared = measured.shared_span(y)
  above = measured.part_of_row(y - 1, shared)
  below = measured.part_of_row(y, shared)
  var found = List<Residue>()
  for at in 0..=max(dead.word_count(y - 1), dead.word_count(y)) {
    (a, b) = (dead.left_word(at, y - 1), dead.word(at, y - 1))
    (c, d) = (dead.left_word(at, y), dead.word(at, y))
    var mixed = u64((a | b | c | d) & ~(a & b & c & d))
    while mixed != 0 {
      x = 32 * at + masks.first_set_bit(mixed)
      mixed = masks.clear_first_set_bit(mixed)
      if not (shared.start < x < shared.end) { continue }
      i = x - shared.start
      charge = angles.charge(above[i - 1], above[i], below[i - 1], below[i])
      found.push(Residue { x: u16(x), y: u16(y), charge: i8(charge) })
    }
  }

  found
}
