// Compares the advice with the glass that's really there, for many mirrors in good and bad light.
import parallel
import /src/advice { Spot }
import /src/chart { Chart }
import /src/disc { Disc }
import /src/flicker { Flicker }
import /src/fringes { Bench, place }
import /src/heights
import /src/joining
import /src/laser { helium_neon }
import /src/mirror { Mirror }
import /src/residues
import /src/surface { Surface }
import /src/survey { Survey }

// `error` is how far a spot's height may be out, in nanometers. If there's a limit, every mirror
// has to get advice. In worse light than that, the advice only has to keep off low glass.
data Trial { side: Int, noise: u16, dust: u16, mirrors: Int, error: F64? }

const trials = [
  Trial { side: 128, noise: 0, dust: 0, mirrors: 100, error: 6.0 },
  Trial { side: 2048, noise: 15, dust: 12, mirrors: 20, error: 6.0 },
  Trial { side: 1024, noise: 60, dust: 12, mirrors: 20, error: 8.0 },
  Trial { side: 1024, noise: 15, dust: 100, mirrors: 20, error: 8.0 },
  Trial { side: 512, noise: 40, dust: 30, mirrors: 100, error: 25.0 },
  Trial { side: 256, noise: 15, dust: 12, mirrors: 200, error: 50.0 },
  Trial { side: 128, noise: 15, dust: 12, mirrors: 400, error: none },
  Trial { side: 128, noise: 60, dust: 12, mirrors: 200, error: none },
  Trial { side: 128, noise: 80, dust: 12, mirrors: 200, error: none },
  Trial { side: 128, noise: 0, dust: 600, mirrors: 100, error: none },
  Trial { side: 256, noise: 80, dust: 12, mirrors: 100, error: none },
  Trial { side: 256, noise: 15, dust: 300, mirrors: 100, error: none },
  Trial { side: 512, noise: 85, dust: 12, mirrors: 40, error: none },
]

// The mirror, and the plane that fits the whole of it best.
data Truth { glass: Mirror, lift: F64, across: F64, down: F64 }

// The samples are symmetric about the center, so each of the plane's terms is fitted by itself.
fn Truth.of(glass: Mirror) -> Truth {
  var count = 0.0, h = 0.0, uh = 0.0, vh = 0.0, uu = 0.0
  for y in 0..96 {
    for x in 0..96 {
      (u, v) = (place(96, x), place(96, y))
      if u * u + v * v > 1.0 { continue }
      height = F64(glass.height_at(u, v))
      (count, h, uu) = (count + 1.0, h + height, uu + F64(u * u))
      (uh, vh) = (uh + F64(u) * height, vh + F64(v) * height)
    }
  }

  Truth { glass, lift: h / count, across: uh / uu, down: vh / uu }
}

fn Truth.at(self, u: F64, v: F64) -> F64 {
  F64(@glass.height_at(F32(u), F32(v))) - @lift - @across * u - @down * v
}

// The map, with even its doubted cells, and the spots. It's none if there's no spot to polish.
fn advise(bench: Bench, side: Int) -> (Chart, List<Spot>)? {
  measured = bench.measure(Disc { side })
  found = residues.find(measured)
  cuts = joining.place_cuts(measured, found)
  glass =
    Surface.new(heights.unwrap(measured, found, cuts), refocus: false, wavelength: helium_neon)
  survey = Survey.new(glass, found, cuts, Flicker {}, has_zones: false)
  :trusted(spots) = survey.verdict else return none
  if spots.is_empty() { none } else { (Chart.new(glass), spots) }
}

// A known cell that's higher than the last spot has to be near one that's listed.
fn is_hill_missed(map: Chart, spots: [Spot], truth: Truth, error: F64) -> Bool {
  for row, line in map.cells {
    for column, cell in line {
      (u, v) = (F64(place(64, column)), F64(place(32, row)))
      if cell is not :known(_) { continue }
      height = truth.at(u, v) - error
      is_listed =
        spots.any(spot => spot.nanometers >= height and (spot.u - u).hypot(spot.v - v) < 0.5)
      is_outranked = spots.size == 3 and spots[2].nanometers >= height
      if height > 35.0 and not is_listed and not is_outranked { return true }
    }
  }

  false
}

fn find_fault(trial: Trial, seed: Int) -> Text? {
  // Every other mirror is put on its stand the other way round.
  usual = Bench.new(seed, trial.noise, trial.dust)
  bench = if seed % 2 == 0 { usual } else { Bench { ..usual, tilt: (-usual.tilt.1, usual.tilt.0) } }
  truth = Truth.of(bench.mirror)
  (map, spots) = advise(bench, trial.side)
    else return if trial.error is none { none } else { "there's no advice" }
  for spot in spots {
    height = truth.at(spot.u, spot.v)
    if height <= 0.0 or (trial.error is some(limit) and (spot.nanometers - height).abs() > limit) {
      return "the glass {spot.place()} is {height} nm high, and not {spot.nanometers}"
    }
  }

  if trial.error is some(limit) and is_hill_missed(map, spots, truth, limit) {
    return "a hill was left out"
  }

  none
}

fn main() -> u8 {
  var faults = 0
  for trial in trials {
    for seed, found in parallel.filled_by(trial.mirrors, seed => find_fault(trial, seed)) {
      fault = found else continue
      Console.print("{trial}, seed {seed}: {fault}")
      faults += 1
    }
  }

  if faults == 0 { 0 } else { 1 }
}
