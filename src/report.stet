// What the command prints.
import ./advice { Spot }
import ./bands { Band, tolerance }
import ./chart { Chart }
import ./clean { Clean }
import ./cuts { Cuts }
import ./flicker { Flicker }
import ./surface { Surface }
import ./trust { Trust, doubted_cells }
import ./zones { Coverage, zone_count }

pub fn text(
  residue_count: Int,
  cuts: Cuts,
  glass: Surface,
  has_zones: Bool = false,
  light: Flicker = Flicker {},
) -> Text {
  dead = glass.unwrapped.measured.dead
  map = Chart.new(glass)
  clean = Clean.new(cuts, dead)
  trust = Trust.new(glass, map, clean)
  outer = zones.outer_coverage(glass.unwrapped)

  // The owner wants no warning at all for a mirror with no cut and no unknown pixel.
  is_whole = clean.is_everywhere() and glass.known_area == glass.disc().area()
  has_false_glass = not is_whole and light.passes_for_glass(glass.grid)
  outcome = verdict(map, trust, clean, glass.disc().side, outer, has_false_glass)
  var sections: List<Text> = [
    trust.firm.drawing(),
    legend(),
    summary(residue_count, cuts.length(dead), glass),
    outcome.text(),
  ]
  if has_zones {
    sections.push(zone_table(zone_heights(glass, map, clean, outcome)))
  }

  sections.join("\n")
}

fn legend() -> Text {
  Band.all
    .map(band => {
      "{band.symbol}  {band.color_name.pad_end(10)}  {band.heights}: {band.action}\n"
    })
    .join("")
}

fn summary(residue_count: Int, cut_length: Int, glass: Surface) -> Text {
  area = glass.disc().area()
  sealed = area - glass.known_area

  // The shape of a small part of the mirror doesn't show how it stands.
  is_known = 2 * sealed <= area
  var lines = """
    Glass     {area.with_commas()} pixels
    Residues  {residue_count.with_commas()}
    Cuts      {cut_length.with_commas()} steps
    Unknown   {sealed.with_commas()} pixels
    Tilt      {removed(glass.tilt_in_fringes(), is_known)}

    """
  if glass.focus_in_fringes() is some(focus) { lines.add("Focus     {removed(focus, is_known)}\n") }
  lines
}

fn removed(fringes: F64, is_known: Bool) -> Text {
  if is_known { "{fringes.to_fixed(1)} fringes removed" } else { "unknown" }
}

// A map that has many stray cells may have a whole false hill too. That takes more of them in a
// larger picture, since the cuts then seal off more of a patch of noise.
const pixels_across_per_stray = 8

// Glass that's a fringe out pulls the plane with it, and so makes other glass look high. This many
// cells are a hundredth of the mirror, and can move the plane by about 16 nm.
const max_adrift = 16

// The outer glass has the most say in the fit. If more than one in this many of its pixels are
// unknown, the rest can't stand in for them.
const outer_unknown_share = 8

// Where an edge's fringes are too fine for the pixels, its heights are whole fringes out, and they
// tilt the fit. This many cells are about a fifth of the outer zone. Noise that's bad enough to
// break so many has nearly always made the map ragged.
const max_broken_edge = 64

type Verdict =
  | mostly_unknown
  | ragged
  | outer_unknown
  | broken_edge
  | false_glass
  | trusted(spots: List<Spot>)

// Unknown cells, high cells and strays are counted in `map`, which still has the cells that are in
// doubt. Only the spots come from the firm ones.
fn verdict(
  map: Chart,
  trust: Trust,
  clean: Clean,
  side: Int,
  outer: Coverage,
  has_false_glass: Bool = false,
) -> Verdict {
  claim if 8 * outer.unknown > outer.glass { result is not :trusted(_) }

  // The plane that fits a small part of the mirror says little about the whole of it.
  known_cells = map.cells.sum(row => row.count(cell => cell is :known(_)))
  unknown_cells = map.cells.sum(row => row.count(cell => cell is :unknown))
  if known_cells < unknown_cells { return :mostly_unknown }

  spots = advice.high_spots(trust.firm, clean)
  has_high_cell =
    map.cells.any(row => row.any(cell => cell is :known(height) and height > tolerance))
  if advice.count_strays(map, clean) > side / pixels_across_per_stray
      or trust.adrift > max_adrift
      or (has_high_cell and spots.is_empty()) {
    return :ragged
  }

  if outer.unknown * outer_unknown_share > outer.glass { return :outer_unknown }
  if trust.broken_edge > max_broken_edge { return :broken_edge }
  if has_false_glass { return :false_glass }

  :trusted(spots)
}

fn Verdict.text(self) -> Text {
  match self {
    :mostly_unknown => "Most of the map is unknown. Don't polish until you have cleaner fringes.\n"
    :ragged => "The map is too ragged to trust. Don't polish until you have cleaner fringes.\n"
    :outer_unknown =>
      "Too much of the outer glass is unknown. Don't polish until more of it shows.\n"
    :broken_edge =>
      "Too much of the edge is in doubt. Don't polish until its fringes are wider or cleaner.\n"
    :false_glass =>
      "The light flickers, so a hole may pass for glass. Don't polish until it's steady.\n"
    :trusted(spots) if spots.is_empty() => "None of the known glass is too high.\n"
    :trusted(spots) => "Polish here first:\n" + spots.map(spot_line).join("")
  }
}

fn spot_line(spot: Spot) -> Text {
  "  {spot.nanometers.to_fixed(0).pad_start(3)} nm high {spot.place()}\n"
}

// The zones mustn't say to polish glass that the verdict distrusts.
fn zone_heights(glass: Surface, map: Chart, clean: Clean, outcome: Verdict) -> List<F64?> {
  claim if outcome is not :trusted(_) {
    every height in result { height is none }
  }

  if outcome is not :trusted(_) { return List.filled(zone_count, none) }
  zones.mean_heights(glass, doubted_cells(glass, map, clean))
}

fn zone_table(heights: [F64?]) -> Text {
  var lines = "Zones, from the center out:\n"
  for zone, height in heights {
    range = "{100 * zone / zone_count}-{100 * (zone + 1) / zone_count}%"
    lines.add("{range.pad_start(9)} {height_text(height).pad_start(8)}  {Band.of(height).action}\n")
  }

  lines
}

fn height_text(nanometers: F64?) -> Text {
  height = nanometers else return "unknown"
  whole = height.round().to_int() else panic("a zone's height is finite")  // An Int has no -0.
  "{whole} nm"
}
