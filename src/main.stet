// polishmap [OPTIONS]
//
// Simulates a mirror's fringes, unwraps them, and says where the glass is too high.
import cli
import io
import queue
import tasks
import unix { Stderr }
import ./angles { Angles }
import ./cuts { Cuts }
import ./disc { Disc }
import ./fringes { Bench }
import ./heights
import ./joining
import ./photos { PictureSide }
import ./pictures
import ./report
import ./residues { Residues }
import ./surface { Surface }

// Simulates the interference fringes of a flawed mirror, and shows where to polish it.
data Options {
  seed: Int = 1,             // which mirror to simulate
  size: PictureSide = 2048,  // pixels across the mirror
  noise: u16 = 15,           // the camera's noise, as a percentage of the fringes' strength
  dust: u16 = 12,            // how many specks of dust hide the fringes
  refocus: Bool,             // remove focus error, as well as tilt
  map: cli.File?,            // save the full-size map here, as a PNG
  fringes: cli.File?,        // save the fringes here, as a PNG with the cuts in red
}

Options is cli.Cli

// --map and --fringes lead to one file.
type Collision {}

fn run(options: Options) {
  if do_names_collide(options) { fail Collision {} }

  measured =
    Bench.new(options.seed, options.noise, options.dust).measure(Disc { side: options.size })
  found = residues.find(measured)
  cuts = joining.place_cuts(measured, found)
  map = options.map?.path()
  path = options.fringes?.path() else return print_report(
    options,
    map_glass(measured, found, cuts, options.refocus, map, () => {}),
  )

  // The glass is mapped while the disk takes the fringes, but the map only appears after they have.
  // Its failure is held back until then, so that it doesn't cancel them.
  (outcome, _) = queue.Queue<Bool>.new(1).with_handle(
    saved => tasks.all(
      () => Outcome.mapped(map_glass(measured, found, cuts, options.refocus, map, () => {
        if not queue.wait_for_item(saved) { fail io.error(path, :canceled) }

        // Only now can the disk say whether a link, or a name in another case, leads to them.
        if map is some(other) and io.is_same_file(other, path) { fail Collision {} }
      })) catch io.Error(e) {
        Outcome.failed(e)
      },
      () => {
        pictures.save_fringes(measured, cuts, path)
        queue.put(saved, true)
      },
    )
  )

  match take outcome {
    :mapped(text) => print_report(options, text)
    :failed(e) => fail e
  }
}

type Outcome = mapped(Text) | failed(io.Error)

// A save that has the program to itself sends its bytes to the disk as it goes. From about this
// size, that gains more than an early start does.
const large_side = 4096

// Saves the map if there's a path for it, and returns the report.
fn map_glass<E>(
  measured: Angles,
  found: Residues,
  cuts: Cuts,
  refocus: Bool,
  map: Path?,
  wait_for_turn: fn() fails E | io.Error,
) -> Text {
  glass = Surface.new(heights.unwrap(measured, found, cuts), refocus)
  text = report.text(found.all.size, cuts.length(measured.dead), glass)
  if map is some(path) {
    if measured.disc.side >= large_side { wait_for_turn() }
    pictures.save_map(glass, path, wait_for_turn)
  }

  text
}

// A picture that's sent to standard output has it to itself.
fn print_report(options: Options, text: Str) {
  if not (is_stdout(options.map) or is_stdout(options.fringes)) { return io.write_stdout(text) }
  if Stderr.write(text) is :failed(reason) { fail io.Error { path: "standard error", reason } }
}

fn is_stdout(picture: cli.File?) -> Bool {
  picture is some(file) and file.text() is "/dev/stdout" | "/dev/fd/1"
}

// The files may not exist yet, and `is_same_file` would then say that they differ. A name that
// can't be resolved may be a pipe, and if there's anything wrong with it, its own save says what.
fn do_names_collide(options: Options) -> Bool {
  map = options.map else return false
  other = options.fringes else return false
  (io.is_within(map.path(), other.path()) and io.is_within(other.path(), map.path())) catch _ {
    false
  }
}

fn main() -> u8 {
  options = cli.read<Options>("polishmap") catch e { return cli.report(e) }
  run(options) catch e {
    return match e {
      Collision(_) => cli.report(cli.invalid("polishmap", "--map and --fringes name the same file"))
      io.Error(reason) => io.report(1, "polishmap: {reason}")
    }
  }

  0
}
