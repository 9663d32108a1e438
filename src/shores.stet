// A dead patch's shore is the corners that have glass all round them, both live and dead.
//
// Their loops aren't residues, since they take steps to a stand-in. But each such step is in two
// loops, which take it opposite ways. So the charges along a shore add up to just what the steps
// round the patch leave over.
import masks
import ./angles { Angles }
import ./residues { Residue }

// The corners along the top of a row that are on any shore, even those with no charge.
pub fn in_row(measured: Angles, y: Int) -> List<Residue> {
  require 0 < y < measured.disc.side

  dead = measured.dead
  shared = measured.shared_span(y)
  above = measured.part_of_row(y - 1, shared)
  below = measured.part_of_row(y, shared)
  var found = List<Residue>()
  for at in 0..=max(dead.word_count(y - 1), dead.word_count(y)) {
    (a, b) = (dead.left_word(at, y - 1), dead.word(at, y - 1))
    (c, d) = (dead.left_word(at, y), dead.word(at, y))
    var mixed = u64((a | b | c | d) & ~(a & b & c & d))
    while mixed != 0 {
      x = 32 * at + masks.first_set_bit(mixed)
      mixed = masks.clear_first_set_bit(mixed)
      if not (shared.start < x < shared.end) { continue }
      i = x - shared.start
      charge = angles.charge(above[i - 1], above[i], below[i - 1], below[i])
      found.push(Residue { x: u16(x), y: u16(y), charge: i8(charge) })
    }
  }

  found
}
