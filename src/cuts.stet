// The steps that a route may not take. A cut runs between pixels, so it uses up no glass itself.
import ./disc { Disc, Point }

const left_bit: u8 = 1
const top_bit: u8 = 2

// Each pixel has a byte that says whether a cut runs down its left side, and along its top.
pub type Cuts { pub readonly disc: Disc, edges: List<u8> } where edges.size == disc.side * disc.side

pub fn Cuts.new(disc: Disc) -> Cuts {
  Cuts { disc, edges: List.filled(disc.side * disc.side, u8(0)) }
}

pub inline fn Cuts.is_left_of(self, x: Int, y: Int) -> Bool {
  @edges[y * @disc.side + x] & left_bit != 0
}

pub inline fn Cuts.is_above(self, x: Int, y: Int) -> Bool {
  @edges[y * @disc.side + x] & top_bit != 0
}

// How many steps are cut.
pub fn Cuts.length(self) -> Int { @edges.sum(edge => edge.count_ones()) }

// Cuts from one corner to another, by the staircase that stays closest to a straight line.
pub fn Cuts.draw(edit self, from: Point, to: Point) {
  width = (to.x - from.x).abs()
  height = (to.y - from.y).abs()
  var x = from.x, y = from.y
  while x != to.x or y != to.y {
    // Make whichever move the line reaches the middle of first.
    is_across_next = (2 * (x - from.x).abs() + 1) * height < (2 * (y - from.y).abs() + 1) * width
    if is_across_next {
      next = x + (to.x - x).sign()
      @edges[y * @disc.side + min(x, next)] |= top_bit
      x = next
    } else {
      next = y + (to.y - y).sign()
      @edges[min(y, next) * @disc.side + x] |= left_bit
      y = next
    }
  }
}
