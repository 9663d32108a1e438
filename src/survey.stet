// Measures all that the report has to say. verdict.stet decides on it, and report.stet words it.
import ./chart { Chart }
import ./clean { Clean }
import ./cuts { Cuts }
import ./flicker { Flicker }
import ./residues { Residues }
import ./surface { Surface }
import ./trust { Trust }
import ./verdict { Evidence, Verdict }
import ./zones { zone_count }

pub data Counts { glass: Int, residues: Int, cut_steps: Int, unknown: Int }

// The shape of a small part of the mirror doesn't show how it stands.
pub fn Counts.show_the_stand(self) -> Bool { 2 * @unknown <= @glass }

pub data Survey {
  map: Chart,  // only its firm cells are known
  counts: Counts,
  tilt: F64,    // in fringes
  focus: F64?,  // in fringes, if it was refocused
  verdict: Verdict,
  zones: List<F64?>?,  // in nanometers, if they were asked for
}

pub fn Survey.new(
  glass: Surface,
  found: Residues,
  cuts: Cuts,
  flicker: Flicker,
  has_zones: Bool,
) -> Survey {
  dead = glass.unwrapped.measured.dead
  area = glass.disc().area()
  counts = Counts {
    glass: area,
    residues: found.all.size,
    cut_steps: cuts.length(dead),
    unknown: area - glass.known_area,
  }

  map = Chart.new(glass)
  clean = Clean.new(cuts, dead)
  trust = Trust.new(glass, map, clean)
  firm = trust.firm_part(map)
  verdict = Verdict.of(Evidence {
    side: glass.disc().side,
    map,
    firm,
    clean,
    unknown_pixels: counts.unknown,
    outer: zones.outer_coverage(glass.unwrapped),
    adrift: trust.count_adrift(),
    broken_edge: trust.count_broken_edge(clean),
    has_weak_cell: flicker.passes_for_glass(glass.grid),
  })

  Survey {
    map: firm,
    counts,
    tilt: glass.tilt_in_fringes(),
    focus: glass.focus_in_fringes(),
    verdict,
    zones: if has_zones { some(zone_heights(glass, map, clean, trust, verdict)) } else { none },
  }
}

// The zones mustn't say to polish glass that the verdict distrusts.
fn zone_heights(
  glass: Surface,
  map: Chart,
  clean: Clean,
  trust: Trust,
  verdict: Verdict,
) -> List<F64?> {
  claim if verdict is not :trusted(_) {
    every height in result { height is none }
  }

  if verdict is not :trusted(_) { return List.filled(zone_count, none) }
  zones.mean_heights(glass, trust.for_zones(glass, map, clean).doubted())
}
