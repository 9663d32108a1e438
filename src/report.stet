// What the command prints.
import ./surface { Surface }

pub fn summary(residue_count: Int, cut_length: Int, glass: Surface) -> Text {
  area = glass.disc().area()
  """
    Glass     {area.with_commas()} pixels
    Residues  {residue_count.with_commas()}
    Cuts      {cut_length.with_commas()} steps
    Unknown   {(area - glass.known_area).with_commas()} pixels
    Tilt      {glass.tilt_in_fringes().to_fixed(1)} fringes removed

    """
}
