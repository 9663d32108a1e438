// Reads a printed report back, for the tests that only have its text.
import ./advice { Spot }
import ./fringes { place }

// The map's lines, each with all of its 64 characters.
pub fn map_in(printed: Str) -> List<Text> { printed.lines()[..32].map(line => line.pad_end(64)) }

pub fn count_unknown_cells(printed: Str) -> Int { map_in(printed).sum(line => line.count("?")) }

// What a line of the summary says after its name.
pub fn entry(printed: Str, name: Str) -> Text {
  [value] = printed.lines().filter_map(line => line.strip_prefix(name.pad_end(10)))
    else panic("just one line has that name")
  value
}

pub fn pixels(printed: Str, name: Str) -> Int {
  entry(printed, name).trim_suffix(" pixels").replace(",", "").to_int() else panic("it's a count")
}

pub data PrintedSpot { nanometers: F64, place: Text }

// It's empty if the report has a warning, or says that nothing is too high.
pub fn spots_in(printed: Str) -> List<PrintedSpot> {
  (_, some(rest)) = printed.cut_text("Polish here first:\n") else return []
  rest.cut_text("\n\n").0.lines().map(line => {
    (number, some(place_said)) = line.trim().cut_text(" nm high ") else panic("it's a spot")
    PrintedSpot { nanometers: number.to_float() else panic("it's a number"), place: place_said }
  })
}

// Whether it has the place that would be printed for this cell.
pub fn PrintedSpot.is_at(self, column: Int, row: Int) -> Bool {
  @place == Spot { u: place(64, column), v: place(32, row), nanometers: @nanometers }.place()
}

pub fn PrintedSpot.percent_out(self) -> F64 {
  if @place == "at the center" { return 0.0 }
  @place.cut_text(", ").1?.cut('%').0.to_float() else panic("it's a percentage")
}

// Each zone's height, or none if it's unknown.
pub fn zones_in(printed: Str) -> List<Int?> {
  printed.lines().last_items(10).map(line => line[10..].trim().cut(' ').0.to_int())
}
