// Unwraps the angles into heights, by a flood fill that never crosses a cut.
import ./angles { Angles, add_up, rise_at, rise_to, turn }
import ./checking
import ./cuts { Cuts }
import ./disc { Disc, Point }
import ./patches { Patch, Stretch, turns_at }
import ./residues { Residues }
import ./routes

// No height is stored. It's the sum of the steps along its row, plus its stretch's whole turns.
pub type Heights { pub readonly measured: read Angles, pub readonly known: Patch }
  claim @known.is_laid_out(@measured) and @known.is_live(@measured)

pub inline fn Heights.disc(self) -> Disc { @measured.disc }

// The height at a pixel, or none if it's dead, sealed off or not on the glass. This is slow, so for
// a whole row, use `each_known`.
pub fn Heights.at(self, x: Int, y: Int) -> Int? {
  require 0 <= y < @disc().side
  claim never panics
  claim terminates
  claim if turns_at(@known.row(y), x) is some(turns) {
    spec row = @measured.row(y)
    result is some(height)
      and height == turns * turn + row[0] + rise_at(row, x - @measured.span(y).start)
  } else {
    result is none
  }

  claim if @measured.dead.has(x, y) { result is none }

  // Wrapping a height gives back the angle that was measured there.
  claim if result is some(height) { @measured.get(x, y) == u16.wrap(height) }

  stretch = try @known.row(y).first_where(part => part.start <= x < part.end)
  @lift(stretch, y) + rise_to(@measured.row(y), x - @measured.span(y).start)
}

// Visits each known pixel of a row, with its column and its height.
pub inline fn Heights.each_known(self, y: Int, visit: fn(Int, Int)) {
  glass = @measured.span(y)
  var rises = List.filled(glass.size(), i32(0))
  add_up(@measured.row(y), edit rises)
  for stretch in @known.row(y) {
    lift = @lift(stretch, y)
    for x in Int(stretch.start)..Int(stretch.end) { visit(x, lift + rises[x - glass.start]) }
  }
}

// How high the row's first pixel would be, if the stretch went back that far.
pub inline fn Heights.lift(self, stretch: Stretch, y: Int) -> Int {
  Int(stretch.turns) * turn + @measured.row(y)[0]
}

// Only the largest live patch gets heights, since nothing says how high the others are beside it.
// Its first pixel, in reading order, is in turn 0.
pub fn unwrap(measured: Angles, found: Residues, cuts: Cuts) -> Heights {
  from measured
  require cuts.disc == measured.disc
  proved require cuts.has_walls(measured.dead)
  claim result.measured == measured
  claim routes.every_step_agrees(result, cuts)
  claim any pixel: Point {
    routes.is_in_largest(cuts, measured.dead, pixel) and result.are_just_for(cuts, pixel)
  }

  unwrapped = Heights { measured, known: patches.largest(measured, found, cuts) }
  if not checking.do_all_steps_agree(unwrapped, cuts) {
    panic("two routes that avoid the cuts disagree")
  }

  unwrapped
}

// Whether the glass that has heights is just what routes from one pixel can reach.
pub spec fn Heights.are_just_for(self, cuts: Cuts, pixel: Point) -> Bool {
  every y in 0..@disc().side {
    every x in 0..@disc().side {
      (@at(x, y) is not none)
        == (@disc().has(x, y) and routes.are_joined(cuts, pixel, Point { x, y }))
    }
  }
}
