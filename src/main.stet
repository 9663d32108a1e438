// polishmap [OPTIONS]
//
// Simulates a mirror's fringes, unwraps them, and says where the glass is too high.
import cli
import io
import ./disc { Disc, max_side }
import ./fringes { Bench, min_side }
import ./heights
import ./joining
import ./pictures
import ./report
import ./residues
import ./surface { Surface }

type PictureSide = Int where min_side <= it <= max_side, "must be from 128 to 32768"

// Simulates the interference fringes of a flawed mirror, and shows where to polish it.
data Options {
  seed: Int = 1,             // which mirror to simulate
  size: PictureSide = 2048,  // pixels across the mirror
  noise: u16 = 15,           // the camera's noise, as a percentage of the fringes' strength
  dust: u16 = 12,            // how many specks of dust hide the fringes
  map: cli.File?,            // save the full-size map here, as a PNG
}

Options is cli.Cli

fn run(options: Options) {
  measured =
    Bench.new(options.seed, options.noise, options.dust).measure(Disc { side: options.size })
  found = residues.find(measured)
  cuts = joining.place_cuts(measured.disc, found)
  glass = Surface.new(heights.unwrap(measured, cuts))
  if options.map is some(file) {
    io.save_or_print(file.path(), add => pictures.draw_map(glass, add))
  }

  io.write_stdout(report.text(found.all.size, cuts.length(), glass))
}

fn main() -> u8 {
  options = cli.read<Options>("polishmap") catch e { return cli.report(e) }
  run(options) catch e { return io.report(1, "polishmap: {e}") }
  0
}
