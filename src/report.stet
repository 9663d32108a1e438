// What the command prints.
import ./bands { Band }
import ./chart { Chart }
import ./surface { Surface }

pub fn text(residue_count: Int, cut_length: Int, glass: Surface) -> Text {
  map = Chart.new(glass)
  [map.drawing(), legend(), summary(residue_count, cut_length, glass)].join("\n")
}

fn legend() -> Text {
  Band.all.map(band => "{band.symbol}  {band.meaning}\n").join("")
}

fn summary(residue_count: Int, cut_length: Int, glass: Surface) -> Text {
  area = glass.disc().area()
  """
    Glass     {area.with_commas()} pixels
    Residues  {residue_count.with_commas()}
    Cuts      {cut_length.with_commas()} steps
    Unknown   {(area - glass.known_area).with_commas()} pixels
    Tilt      {glass.tilt_in_fringes().to_fixed(1)} fringes removed

    """
}
