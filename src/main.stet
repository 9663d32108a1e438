// polishmap [OPTIONS] [A.pgm B.pgm C.pgm D.pgm]
//
// Reads or simulates a mirror's fringes, unwraps them, and says where the glass is too high.
import cli
import io
import queue
import tasks
import unix { Stderr }
import ./angles { Angles }
import ./cuts { Cuts }
import ./disc { Disc, PictureSide }
import ./flicker { Flicker }
import ./frames { Circle, Faint }
import ./fringes { Bench }
import ./heights
import ./joining
import ./laser { Wavelength, helium_neon }
import ./pgm
import ./pictures
import ./report
import ./residues { Residues }
import ./surface { Surface }
import ./survey { Survey }

// Shows where to polish a mirror, from four PGM frames of its fringes, each a quarter turn on from
// the last. With no frames, it simulates a flawed mirror.
data Options {
  frames: List<cli.File>,
  circle: Circle?,  // the square that the mirror fills (default the largest centered one)
  wavelength: Wavelength?,  // the laser's, in nanometers (default 632.8)
  faint: Faint?,  // a pixel this weak is dead, as a percentage of the maximum gray (default 2)
  seed: Int?,  // which mirror to simulate (default 1)
  size: PictureSide?,  // pixels across the simulated mirror (default 2048)
  noise: u16?,  // the simulated noise, as a percentage of the fringes' strength (default 15)
  dust: u16?,  // how many specks of dust hide the simulated fringes (default 12)
  refocus: Bool,  // remove focus error, as well as tilt
  zones: Bool,  // end the report with the mean height of ten rings, from the center out
  map: cli.File?,  // save the full-size map here, as a PNG
  fringes: cli.File?,  // save the fringes here, as a PNG with the cuts in red
}

Options is cli.Cli {
  frames as "FRAME", circle as "--circle LEFT,TOP,ACROSS", wavelength as "--wavelength NM"
}

// What can be wrong with a command line whose options are each right.
table Misuse      | message: LogLine {
  frame_count     | "it takes four frames, or none"
  needs_frames    | "--circle, --wavelength and --faint need frames"
  needs_no_frames | "--seed, --size, --noise and --dust can't be used with frames"
  frame_replaced  | "a picture would replace a frame"
  collision       | "--map and --fringes name the same file"
}

fn check(options: Options) {
  if options.frames.is_empty() {
    if (options.circle, options.wavelength, options.faint) is not (none, none, none) {
      fail Misuse.needs_frames
    }
  } else if options.frames.size != 4 {
    fail Misuse.frame_count
  } else if (options.seed, options.size, options.noise, options.dust)
      is not (none, none, none, none) {
    fail Misuse.needs_no_frames
  }

  if do_names_collide(options) { fail Misuse.collision }
  if is_a_frame(options.map, options.frames) or is_a_frame(options.fringes, options.frames) {
    fail Misuse.frame_replaced
  }
}

fn measure(options: Options) -> (Angles, Flicker) {
  if options.frames.is_empty() {
    bench = Bench.new(options.seed else 1, options.noise else 15, options.dust else 12)
    (bench.measure(Disc { side: options.size else 2048 }), Flicker {})
  } else {
    frames.measure(options.frames.map(frame => frame.path()), options.circle, options.faint else 2)
  }
}

fn run(options: Options) {
  check(options)
  (measured, flicker) = measure(options)
  found = residues.find(measured)
  cuts = joining.place_cuts(measured, found)
  map = options.map?.path()
  path = options.fringes?.path() else return print_report(
    options,
    map_glass(measured, flicker, found, cuts, options, map, () => {}),
  )

  // The glass is mapped while the disk takes the fringes, but the map only appears after they have.
  // Its failure is held back until then, so that it doesn't cancel them.
  (outcome, _) = queue.Queue<Bool>.new(1).with_handle(
    saved => tasks.all(
      () => Outcome.mapped(map_glass(measured, flicker, found, cuts, options, map, () => {
        if not queue.wait_for_item(saved) { fail io.error(path, :canceled) }

        // Only now can the disk say whether a link, or a name in another case, leads to them.
        if map is some(other) and io.is_same_file(other, path) { fail Misuse.collision }
      })) catch io.Error(e) {
        Outcome.failed(e)
      },
      () => {
        pictures.save_fringes(measured, cuts, path)
        queue.put(saved, true)
      },
    )
  )

  match take outcome {
    :mapped(text) => print_report(options, text)
    :failed(e) => fail e
  }
}

type Outcome = mapped(Text) | failed(io.Error)

// A save that has the program to itself sends its bytes to the disk as it goes. From about this
// size, that gains more than an early start does.
const large_side = 4096

// Saves the map if there's a path for it, and returns the report.
fn map_glass<E>(
  measured: Angles,
  flicker: Flicker,
  found: Residues,
  cuts: Cuts,
  options: Options,
  map: Path?,
  wait_for_turn: fn() fails E | io.Error,
) -> Text {
  proved require cuts.has_walls(measured.dead)

  glass = Surface.new(
    heights.unwrap(measured, found, cuts),
    options.refocus,
    options.wavelength else helium_neon,
  )
  text = report.text(Survey.new(glass, found, cuts, flicker, options.zones))
  if map is some(path) {
    if measured.disc.side >= large_side { wait_for_turn() }
    pictures.save_map(glass, path, wait_for_turn)
  }

  text
}

// A picture that's sent to standard output has it to itself.
fn print_report(options: Options, text: Str) {
  if not (is_stdout(options.map) or is_stdout(options.fringes)) { return io.write_stdout(text) }
  if Stderr.write(text) is :failed(reason) { fail io.Error { path: "standard error", reason } }
}

fn is_stdout(picture: cli.File?) -> Bool {
  picture is some(file) and file.text() is "/dev/stdout" | "/dev/fd/1"
}

// The files may not exist yet, and `is_same_file` would then say that they differ. A name that
// can't be resolved may be a pipe, and if there's anything wrong with it, its own save says what.
fn do_names_collide(options: Options) -> Bool {
  map = options.map else return false
  other = options.fringes else return false
  (io.is_within(map.path(), other.path()) and io.is_within(other.path(), map.path())) catch _ {
    false
  }
}

// If there's anything wrong with a name, reading or saving it says what.
fn is_a_frame(picture: cli.File?, frames: [cli.File]) -> Bool {
  file = picture else return false
  frames.any(frame => io.is_same_file(file.path(), frame.path()) catch _ { false })
}

fn main() -> u8 {
  options = cli.read<Options>("polishmap") catch e { return cli.report(e) }
  run(options) catch e {
    return match e {
      Misuse(misuse) => cli.report(cli.invalid("polishmap", misuse.message))
      frames.Refusal(refusal) => if refusal is :circle_outside {
        cli.report(cli.invalid("polishmap", "{refusal}"))
      } else {
        io.report(1, "polishmap: {refusal}")
      }
      pgm.Damaged(frame) => io.report(1, "polishmap: {frame.name}: {frame.problem.message}")
      io.Error(reason) => io.report(1, "polishmap: {reason}")
    }
  }

  0
}
