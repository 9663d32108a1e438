// A dead patch's shore is the corners that have glass all round them, both live and dead.
//
// Their loops aren't residues, since they take steps to a stand-in. But each such step is in two
// loops, which take it opposite ways. So the charges along a shore add up to just what the steps
// round the patch leave over.
import masks
import ./angles { Angles }
import ./dead { Dead }
import ./groups { join_members, root_in }
import ./residues { Residue, Residues }

// Dead pixels that share a side or a corner. All those that reach the rim count as one patch, which
// has no charge, since no route goes round it.
pub data DeadPatch { first_corner: u32 = 0, charge: i32 = 0, is_on_rim: Bool }

// For each corner, `owners` has the number of its patch, and `nexts` has the index of that patch's
// next corner, or one past the end. Specks can put nearly every corner on a shore, so they're lean.
pub data Shores { corners: Residues, owners: List<u32>, nexts: List<u32>, patches: List<DeadPatch> }

pub fn Shores.find(measured: Angles) -> Shores {
  side = measured.disc.side
  var all = List<Residue>()
  for y in 1..side { all.extend(in_row(measured, y)) }
  corners = Residues.new(side, all)

  // A corner's parent comes before it, so each can be replaced by its patch's number in turn.
  var owners = group_by_patch(corners, measured.dead), patches = List<DeadPatch>()
  rim_root = root_in(edit owners, 0, corners.all.size)
  owners.truncate(corners.all.size)
  for index, corner in corners.all {
    parent = owners[index]
    owners[index] = if parent == index { u32(patches.size) } else { owners[parent] }
    if parent == index { patches.push(DeadPatch { is_on_rim: index == rim_root }) }
    edit patch = patches[owners[index]]
    if not patch.is_on_rim { patch.charge += corner.charge }
  }

  var shores = Shores { corners, owners, nexts: [], patches }
  shores.link_corners()
  shores
}

// The parents in a union-find of the corners, and then the rim.
fn group_by_patch(corners: Residues, dead: Dead) -> List<u32> {
  rim = corners.all.size
  var parents = List.filled_by(rim + 1, member => u32(member))
  for index, corner in corners.all {
    (x, y) = (Int(corner.x), Int(corner.y))

    // Along a row, dead glass ends at the next shore, or else at the rim.
    row = corners.in_row(y)
    for (column, next) in [(x - 1, index - 1), (x, index + 1)] {
      if dead.has(column, y - 1) or dead.has(column, y) {
        join_members(edit parents, index, if row.start <= next < row.end { next } else { rim })
      }
    }

    // A wall that runs up or down leads straight to one of those.
    for (line, next) in [(y - 1, y - 1), (y, y + 1)] {
      if dead.has(x - 1, line) != dead.has(x, line) {
        join_members(edit parents, index, corners.index_of(x, next) else rim)
      }
    }
  }

  parents
}

fn Shores.link_corners(edit self) {
  @nexts.grow_to(@owners.size, 0)
  for edit patch in @patches { patch.first_corner = u32(@owners.size) }
  for index, owner in reverse @owners {
    @nexts[index] = replace(edit @patches[owner].first_corner, u32(index))
  }
}

// A patch's corners, in reading order.
pub fn Shores.round(self, patch: Int) -> List<Residue> {
  var shore = List<Residue>(), index = @patches[patch].first_corner
  while index < @owners.size {
    shore.push(@corners.all[index])
    index = @nexts[index]
  }

  shore
}

// Leaves just these patches with any corners, so that a search finds no others.
pub fn Shores.retain(edit self, is_kept: [Bool]) {
  @corners.retain(index => is_kept[@owners[index]])
  @owners.retain(owner => is_kept[owner])
  @link_corners()
}

// The corners along the top of a row that are on any shore, even those with no charge.
pub fn in_row(measured: Angles, y: Int) -> List<Residue> {
  require 0 < y < measured.disc.side

  dead = measured.dead
  shared = measured.shared_span(y)
  above = measured.part_of_row(y - 1, shared)
  below = measured.part_of_row(y, shared)
  var found = List<Residue>()
  for at in 0..=max(dead.word_count(y - 1), dead.word_count(y)) {
    (a, b) = (dead.left_word(at, y - 1), dead.word(at, y - 1))
    (c, d) = (dead.left_word(at, y), dead.word(at, y))
    var mixed = u64((a | b | c | d) & ~(a & b & c & d))
    while mixed != 0 {
      x = 32 * at + masks.first_set_bit(mixed)
      mixed = masks.clear_first_set_bit(mixed)
      if not (shared.start < x < shared.end) { continue }
      i = x - shared.start
      charge = angles.charge(above[i - 1], above[i], below[i - 1], below[i])
      found.push(Residue { x: u16(x), y: u16(y), charge: i8(charge) })
    }
  }

  found
}
