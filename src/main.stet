// polishmap [OPTIONS]
//
// Simulates a mirror's fringes, unwraps them, and says where the glass is too high.
import cli
import io
import ./disc { Disc, max_side }
import ./fringes { Bench, min_side }
import ./heights
import ./joining
import ./pictures
import ./report
import ./residues
import ./surface { Surface }

type PictureSide = Int where min_side <= it <= max_side, "must be from 128 to 32768"

// Simulates the interference fringes of a flawed mirror, and shows where to polish it.
data Options {
  seed: Int = 1,             // which mirror to simulate
  size: PictureSide = 2048,  // pixels across the mirror
  noise: u16 = 15,           // the camera's noise, as a percentage of the fringes' strength
  dust: u16 = 12,            // how many specks of dust hide the fringes
  map: cli.File?,            // save the full-size map here, as a PNG
  fringes: cli.File?,        // save the fringes here, as a PNG with the cuts in red
}

Options is cli.Cli

fn run(options: Options) {
  measured =
    Bench.new(options.seed, options.noise, options.dust).measure(Disc { side: options.size })
  found = residues.find(measured)
  cuts = joining.place_cuts(measured.disc, found)
  if options.fringes is some(file) { pictures.save_fringes(measured, cuts, file.path()) }

  glass = Surface.new(heights.unwrap(measured, found, cuts))
  if options.map is some(file) { pictures.save_map(glass, file.path()) }

  io.write_stdout(report.text(found.all.size, cuts.length(), glass))
}

// The files may not exist yet, and `is_same_file` would then say that they differ.
fn do_pictures_collide(options: Options) -> Bool {
  map = options.map else return false
  other = options.fringes else return false
  io.is_within(map.path(), other.path()) and io.is_within(other.path(), map.path())
}

fn main() -> u8 {
  options = cli.read<Options>("polishmap") catch e { return cli.report(e) }
  {
    if do_pictures_collide(options) {
      return cli.report(cli.invalid("polishmap", "--map and --fringes name the same file"))
    }

    run(options)
  } catch e {
    return io.report(1, "polishmap: {e}")
  }

  0
}
