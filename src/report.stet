// Puts a survey into the words that the command prints.
import ./advice { Spot }
import ./bands { Band }
import ./survey { Survey }
import ./verdict { Verdict, Warning }
import ./zones { zone_count }

pub fn text(survey: Survey) -> Text {
  var sections: List<Text> = [
    survey.map.drawing(),
    legend(),
    summary(survey),
    advice_text(survey.verdict),
  ]
  if survey.zones is some(heights) { sections.push(zone_table(heights)) }
  sections.join("\n")
}

fn legend() -> Text {
  Band.all
    .map(band => {
      "{band.symbol}  {band.color_name.pad_end(10)}  {band.heights}: {band.action}\n"
    })
    .join("")
}

fn summary(survey: Survey) -> Text {
  counts = survey.counts
  is_known = counts.show_the_stand()
  var lines = """
    Glass     {counts.glass.with_commas()} pixels
    Residues  {counts.residues.with_commas()}
    Cuts      {counts.cut_steps.with_commas()} steps
    Unknown   {counts.unknown.with_commas()} pixels
    Tilt      {removed(survey.tilt, is_known)}

    """
  if survey.focus is some(focus) { lines.add("Focus     {removed(focus, is_known)}\n") }
  lines
}

fn removed(fringes: F64, is_known: Bool) -> Text {
  if is_known { "{fringes.to_fixed(1)} fringes removed" } else { "unknown" }
}

fn advice_text(verdict: Verdict) -> Text {
  match verdict {
    :refused(warning) => "{warning_text(warning)}\n"
    :trusted(spots) if spots.is_empty() => "None of the known glass is too high.\n"
    :trusted(spots) => "Polish here first:\n" + spots.map(spot_line).join("")
  }
}

table warning_text(warning: Warning) -> Str {
  :mostly_unknown => "Most of the map is unknown. Don't polish until you have cleaner fringes."
  :ragged         => "The map is too ragged to trust. Don't polish until you have cleaner fringes."
  :outer_unknown  => "Too much of the outer glass is unknown. Don't polish until more of it shows."
  :broken_edge    => "Too much of the edge is in doubt. Don't polish until its fringes are wider or cleaner."
  :flicker        => "The light flickers, so a hole may pass for glass. Don't polish until it's steady."
}

fn spot_line(spot: Spot) -> Text {
  "  {spot.nanometers.to_fixed(0).pad_start(3)} nm high {spot.place()}\n"
}

fn zone_table(heights: [F64?]) -> Text {
  var lines = "Zones, from the center out:\n"
  for zone, height in heights {
    range = "{100 * zone / zone_count}-{100 * (zone + 1) / zone_count}%"
    lines.add("{range.pad_start(9)} {height_text(height).pad_start(8)}  {Band.of(height).action}\n")
  }

  lines
}

fn height_text(nanometers: F64?) -> Text {
  height = nanometers else return "unknown"
  whole = height.round().to_int() else panic("a zone's height is finite")  // An Int has no -0.
  "{whole} nm"
}
