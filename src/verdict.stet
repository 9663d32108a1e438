// Decides whether a map is good enough to polish by.
import ./advice { Spot }
import ./bands { tolerance }
import ./chart { Chart }
import ./clean { Clean }
import ./zones { Coverage }

// A map that has many stray cells may have a whole false hill too. That takes more of them in a
// larger picture, since the cuts then seal off more of a patch of noise.
const pixels_across_per_stray = 8

// Glass that's a fringe out pulls the plane with it, and so makes other glass look high. This many
// cells are a hundredth of the mirror, and can move the plane by about 16 nm.
const max_adrift = 16

// The outer glass has the most say in the fit. If more than one in this many of its pixels are
// unknown, the rest can't stand in for them.
const outer_unknown_share = 8

// Where an edge's fringes are too fine for the pixels, its heights are whole fringes out, and they
// tilt the fit. This many cells are about a fifth of the outer zone. Noise that's bad enough to
// break so many has nearly always made the map ragged.
const max_broken_edge = 64

// All that the verdict depends on. Unknown cells, high cells and strays are counted in `map`, and
// only the spots come from `firm`.
pub data Evidence {
  side: Int,
  map: Chart,   // with the cells that are in doubt
  firm: Chart,  // with those cells unknown
  clean: Clean,
  unknown_pixels: Int,
  outer: Coverage,
  adrift: Int,          // how many cells would be firm, if they were joined to the rest
  broken_edge: Int,     // how many cells of the outer zone are in doubt, and aren't clean
  has_weak_cell: Bool,  // whether any cell's fringes are weaker than the flicker
}

pub type Warning = mostly_unknown | ragged | outer_unknown | broken_edge | flicker

pub type Verdict = refused(Warning) | trusted(spots: List<Spot>)

// The first warning that applies is the one that's given.
pub fn Verdict.of(evidence: Evidence) -> Verdict {
  claim if 8 * evidence.outer.unknown > evidence.outer.glass { result is not :trusted(_) }

  spots = advice.high_spots(evidence.firm, evidence.clean)
  if evidence.is_mostly_unknown() { return :refused(:mostly_unknown) }
  if evidence.is_ragged(spots) { return :refused(:ragged) }
  if evidence.is_outer_unknown() { return :refused(:outer_unknown) }
  if evidence.is_edge_broken() { return :refused(:broken_edge) }
  if evidence.has_false_glass() { return :refused(:flicker) }
  :trusted(spots)
}

// The plane that fits a small part of the mirror says little about the whole of it.
fn Evidence.is_mostly_unknown(self) -> Bool {
  known_cells = @map.cells.sum(row => row.count(cell => cell is :known(_)))
  unknown_cells = @map.cells.sum(row => row.count(cell => cell is :unknown))
  known_cells < unknown_cells
}

fn Evidence.is_ragged(self, spots: [Spot]) -> Bool {
  has_high_cell =
    @map.cells.any(row => row.any(cell => cell is :known(height) and height > tolerance))
  advice.count_strays(@map, @clean) > @side / pixels_across_per_stray
    or @adrift > max_adrift
    or (has_high_cell and spots.is_empty())
}

fn Evidence.is_outer_unknown(self) -> Bool { @outer.unknown * outer_unknown_share > @outer.glass }

fn Evidence.is_edge_broken(self) -> Bool { @broken_edge > max_broken_edge }

// The owner wants no warning at all for a mirror with no cut and no unknown pixel. Such a mirror
// can't get any of the others.
fn Evidence.has_false_glass(self) -> Bool {
  is_whole = @clean.is_everywhere() and @unknown_pixels == 0
  @has_weak_cell and not is_whole
}
