// What the command prints.
import ./advice
import ./bands { Band, tolerance }
import ./chart { Chart }
import ./clean { Clean }
import ./cuts { Cuts }
import ./surface { Surface }
import ./trust { Trust }

pub fn text(residue_count: Int, cuts: Cuts, glass: Surface) -> Text {
  dead = glass.unwrapped.measured.dead
  map = Chart.new(glass)
  clean = Clean.new(cuts, dead)
  trust = Trust.new(glass, map, clean)
  [
    trust.firm.drawing(),
    legend(),
    summary(residue_count, cuts.length(dead), glass),
    verdict(map, trust, clean, glass.disc().side),
  ].join("\n")
}

fn legend() -> Text {
  Band.all.map(band => "{band.symbol}  {band.color_name.pad_end(10)}  {band.meaning}\n").join("")
}

fn summary(residue_count: Int, cut_length: Int, glass: Surface) -> Text {
  area = glass.disc().area()
  sealed = area - glass.known_area

  // The shape of a small part of the mirror doesn't show how it stands.
  is_known = 2 * sealed <= area
  var lines = """
    Glass     {area.with_commas()} pixels
    Residues  {residue_count.with_commas()}
    Cuts      {cut_length.with_commas()} steps
    Unknown   {sealed.with_commas()} pixels
    Tilt      {removed(glass.tilt_in_fringes(), is_known)}

    """
  if glass.focus_in_fringes() is some(focus) { lines.add("Focus     {removed(focus, is_known)}\n") }
  lines
}

fn removed(fringes: F64, is_known: Bool) -> Text {
  if is_known { "{fringes.to_fixed(1)} fringes removed" } else { "unknown" }
}

// A map that has many stray cells may have a whole false hill too. That takes more of them in a
// larger picture, since the cuts then seal off more of a patch of noise.
const pixels_across_per_stray = 8

// Glass that's a fringe out pulls the plane with it, and so makes other glass look high. This many
// cells are a hundredth of the mirror, and can move the plane by about 16 nm.
const max_adrift = 16

// Unknown cells, high cells and strays are counted in `map`, which still has the cells that are in
// doubt. Only the spots come from the firm ones.
fn verdict(map: Chart, trust: Trust, clean: Clean, side: Int) -> Text {
  // The plane that fits a small part of the mirror says little about the whole of it.
  known_cells = map.cells.sum(row => row.count(cell => cell is :known(_)))
  unknown_cells = map.cells.sum(row => row.count(cell => cell is :unknown))
  if known_cells < unknown_cells {
    return "Most of the map is unknown. Don't polish until you have cleaner fringes.\n"
  }

  spots = advice.high_spots(trust.firm, clean)
  has_high_cell =
    map.cells.any(row => row.any(cell => cell is :known(height) and height > tolerance))
  if advice.count_strays(map, clean) > side / pixels_across_per_stray
      or trust.adrift > max_adrift
      or (has_high_cell and spots.is_empty()) {
    return "The map is too ragged to trust. Don't polish until you have cleaner fringes.\n"
  }

  if spots.is_empty() { return "None of the known glass is too high.\n" }
  lines = spots.map(spot => "  {spot.nanometers.to_fixed(0).pad_start(3)} nm high {spot.place()}\n")
  "Polish here first:\n" + lines.join("")
}
