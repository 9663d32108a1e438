import ./joining
import ./residues
import ./samples { WideSample }

test "each pixel of both pictures is what the plain version paints" (wide: WideSample) {
  measured = wide.angles()
  cuts = joining.place_cuts(measured.disc, residues.find(measured))
  glass = Surface.new(samples.unwrap(measured, cuts))
  var map = List.filled(wide.side, u8(99)), fringes = List.filled(wide.side, u8(99))
  for y in 0..wide.side {
    paint_map(glass, y, edit map)
    paint_fringes(measured, cuts, y, edit fringes)
    for x in 0..wide.side {
      if measured.disc.has(x, y) {
        is_cut = cuts.is_left_of(x, y) or cuts.is_above(x, y)
        expect Int(map[x]) == Int(Band.of(glass.at(x, y)))
        expect fringes[x] == if is_cut { 128 } else { measured.at(x, y) / 512 }
      } else {
        expect map[x] == 7 and fringes[x] == 129
      }
    }
  }
}
