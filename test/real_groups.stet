// Follows the cuts as they were drawn in pictures of real size, and checks that each group of
// residues balances or reaches the rim. It finds the residues again from the pixels, and knows
// nothing of the groups that chose the cuts.
import math { tau }
import parallel
import random
import /src/angles { Angle, Angles }
import /src/cuts { Cuts }
import /src/disc { Disc, Point }
import /src/fringes { Bench }
import /src/joining
import /src/residues { Residue }

fn plain_step(from: u16, to: u16) -> Int {
  rise = Int(to) - Int(from)
  if rise >= 32_768 { rise - 65_536 } else if rise < -32_768 { rise + 65_536 } else { rise }
}

fn plain_residues_in_row(measured: Angles, y: Int) -> List<Residue> {
  var found = List<Residue>()
  (upper, lower) = (measured.disc.row(y - 1), measured.disc.row(y))
  (above, below) = (measured.row(y - 1), measured.row(y))
  for x in max(upper.start, lower.start) + 1..min(upper.end, lower.end) {
    (i, j) = (x - upper.start, x - lower.start)
    total = plain_step(above[i - 1], above[i])
      + plain_step(above[i], below[j])
      - plain_step(below[j - 1], below[j])
      - plain_step(above[i - 1], below[j - 1])
    if total != 0 {
      found.push(Residue { x: u16(x), y: u16(y), charge: i8(total / 65_536) })
    }
  }

  found
}

fn is_on_rim(disc: Disc, x: Int, y: Int) -> Bool {
  not (disc.has(x, y) and disc.has(x - 1, y) and disc.has(x, y - 1) and disc.has(x - 1, y - 1))
}

// A corner of the first group that neither balances nor reaches the rim.
fn find_unsettled(found: [Residue], cuts: Cuts) -> Point? {
  side = cuts.disc.side
  var charges = List.filled((side + 1) * (side + 1), i8(0)), seen = List.filled(charges.size, false)
  for residue in found { charges[residue.y * (side + 1) + residue.x] = residue.charge }
  for residue in found {
    var waiting: List<Point> = [residue.corner()], total = 0, reaches_rim = false
    while waiting.pop() is some(Point { x, y }) {
      if replace(edit seen[y * (side + 1) + x], true) { continue }
      total += charges[y * (side + 1) + x]
      if is_on_rim(cuts.disc, x, y) { reaches_rim = true }
      if x < side and y < side and cuts.is_above(x, y) { waiting.push(Point { x: x + 1, y }) }
      if x > 0 and y < side and cuts.is_above(x - 1, y) { waiting.push(Point { x: x - 1, y }) }
      if x < side and y < side and cuts.is_left_of(x, y) { waiting.push(Point { x, y: y + 1 }) }
      if x < side and y > 0 and cuts.is_left_of(x, y - 1) { waiting.push(Point { x, y: y - 1 }) }
    }

    if total != 0 and not reaches_rim { return residue.corner() }
  }

  none
}

fn is_sound(name: Str, measured: Angles) -> Bool {
  found = residues.find(measured)
  rows = parallel.filled_by(measured.disc.side - 1, y => plain_residues_in_row(measured, y + 1))
  if found.all.is_empty() or found.all != rows.flat_map(row => row) {
    Console.print("{name}: the residues are wrong")
    return false
  }

  corner = find_unsettled(found.all, joining.place_cuts(measured, found)) else return true
  Console.print("{name}: the group at {corner} isn't settled")
  false
}

// The camera's residues come in close pairs. These are far apart, so their cuts are long.
fn whirls(seed: Int, side: Int, count: Int) -> Angles {
  var rng = random.new(seed)
  centers = List.filled_by(count, _ => (rng.below(side), rng.below(side), 2 * rng.below(2) - 1))
  disc = Disc { side }
  Angles.by_bands(disc, 1, (y, edit row) => {
    start = disc.row(y).start
    for i in 0..row.size {
      var radians = 0.0
      for (column, line, charge) in centers {
        radians += F64(charge) * (F64(y - line) + 0.5).atan2(F64(start + i - column) + 0.5)
      }

      row[i] = Angle.wrap((radians / tau * 65_536.0).to_int() else panic("the sum is finite"))
    }
  })
}

// The side, the noise and the dust.
const mirrors = [
  (2260, 15, 12),
  (2261, 55, 12),
  (2049, 75, 0),
  (1500, 100, 12),
  (1023, 10_000, 0),
  (1900, 0, 400),
  (4200, 30, 40),
]

fn main() -> u8 {
  var faults = 0
  for seed, (side, noise, dust) in mirrors {
    measured = Bench.new(seed, u16(noise), u16(dust)).measure(Disc { side })
    if not is_sound("seed {seed}", measured) { faults += 1 }
  }

  for count in [3, 8, 20] {
    if not is_sound("{count} whirls", whirls(count, 1100, count)) { faults += 1 }
  }

  if find_unsettled([Residue { x: 9, y: 9, charge: 1 }], Cuts.new(Disc { side: 20 })) is none {
    Console.print("this check missed a residue that has no cut")
    faults += 1
  }

  if faults == 0 { 0 } else { 1 }
}
