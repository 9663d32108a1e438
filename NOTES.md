# Notes

## Open questions about the spec
- Should the warning about flicker be given even with no cut and no unknown pixel? Rule 14 says no, so it isn't. But a flickering hole with little tilt and little noise leaves neither, and it can then get false advice, against rule 5.

## Rules that must always hold
These hold for simulated fringes, and for any frames.

1. Wrapping any height that I'm given returns the angle that was measured there, exactly.
2. Every route that avoids the cuts and the dead pixels gives the same height difference between two pixels.
3. Every group of residues and dead patches that the cuts join either balances or reaches the rim.
4. Glass that the cuts seal off is shown as unknown, and never as a guess.
5. I'm told to polish where the glass is really high, however the mirror was tilted on its stand.
6. Four million pixels with thousands of residues take seconds, and only a few image-sized buffers.
7. The printed map never shows a height for a cell that isn't firm. It never hides one that is, unless more than a twentieth of its glass is sealed off.
8. A picture that I pipe is exactly the picture that I'd have saved. The rule below on where the report goes has the two exceptions.
9. A dead pixel never gets a height.
10. The grays outside the circle, or of a pixel that stays dead, never change my report or pictures. The one exception is a gray over the maximum.
11. With `--refocus`, adding tilt or focus to clean fringes leaves my heights as they were, but for rounding.
12. A picture never replaces a frame.
13. I'm never told to polish a place that's beyond the rim.
14. If there's no cut and no unknown pixel, my map has no `?`, and I get no warning. The first spot is then the highest cell, if that's over 35 nm.
15. Glass that noise has put a fringe out is kept out of my advice, as well as it would be if no cell were clean.
16. Asking for zones changes nothing else in my report, or in my pictures.
17. Adding tilt to clean fringes leaves my zones as they were, but for rounding.
18. If I'm told not to polish, no zone has a height.
19. I get no advice when over an eighth of the outer glass is unknown.

Rules 5 and 15 have these exceptions, which the owner chose. README.md has to warn of each.
- A clean cell is believed at every size, since the angles can't tell a speck from a bump. So in a very small picture, a speck of dust that leaves no cut can pass for a narrow hill.
- The warnings about flicker and a steep edge are simple rules, and needn't catch every such mirror.
- A wrong circle, a repeated frame, fringes of about two pixels and a hole whose steps don't cancel can all mislead, and a `?` can hide a hill.

## Other rules
- Heights are measured from the plane that fits the known glass best, so focus error stays in the map. With `--refocus`, they're measured from the best a + bx + cy + d(x² + y²), where d is 0 if the known pixels can't settle it.
- A fringe is half of the wavelength. Limits in fringes follow it, and limits in nanometers don't.
- A step of exactly half a turn counts as a fall when it's taken rightward or downward, and as a rise the other way.
- Residues within four steps of each other are always joined, even if they're balanced, so that a patch of noise gets sealed off. Noise that happens to have no residues round it stays open, so a few pixels at a patch's border can be wrong.
- Dead pixels that share a side or a corner are one patch. One that touches the rim counts as the rim. Any other is joined as a residue is if the steps round it don't cancel, by the shortest cut from any of its corners.
- A residue, or a dead patch that counts as one, is always joined to each dead patch within four steps. No cut is aimed at any other dead patch whose steps cancel, though one may pass through it.
- When cuts or dead pixels split the disc, the largest live patch is kept, and all the others are unknown. Of two that are equally large, the first in reading order is kept.
- A character of the printed map is the mean of its cell's known pixels. It's blank if less than half of the cell is glass. Any other cell is known, unless more than a twentieth of its glass is sealed off or dead. It's `?` unless it's both known and firm, so a firm cell that's over a twentieth sealed is `?`. The PNG shows every sealed pixel.
- The advice lists at most three spots, which are at least half a radius apart. There's none if most cells are unknown. A cell that's `?` only because it isn't firm counts as known for that, and when strays and high cells are counted.
- A spot's place is the middle of its cell, but is never printed as more than 100% of the way out. That doesn't affect which spots are chosen.
- A cell is clean if no step that `Cuts` counts has either of its pixels in the five columns and three rows of cells centered on it.
- A cell that's too high is a stray unless it's clean, or at least 8 of the 15 cells in the five columns and three rows round it are known, and at least half as high. The map still shows strays that are firm.
- A cell fits its angles if at least half of it is known, and its mean height wraps to within 17.5 nm of its mean angle, in which dead pixels have no part. Above 256 across, that angle is the mean of a sample, in at most 4 of the cell's columns and 8 of its rows. A clean cell with no unknown glass, that's at least half glass, counts as fitting them if the mirror is at least 256 across or has no cut. Such cells are joined to the ones beside, above and below them that are within a quarter of a fringe, or however steep the step if both are clean and have no unknown glass. The largest body of them is firm, and the others are adrift.
- In choosing its spots, the advice treats any cell that isn't firm as unknown, and then lists no stray.
- The map is too ragged for any advice if it has more than one stray for every 8 pixels across the mirror, if more than 16 cells are adrift, or if it has high cells and none can be listed.
- The outer glass is the pixels of the outer five zones. Only the dead and sealed ones count as unknown, and exactly an eighth is allowed. The warnings that most of the map is unknown, and that it's ragged, come before the one about the outer glass.
- The edge is in doubt, and there's no advice, if more than 64 cells whose middles are in the outer zone are at least half known, but neither firm nor clean. That warning comes after the one about the outer glass.
- The flicker is the mean of A + C − B − D over the live pixels, whatever its sign. There's no advice if a cell that's at least half known has live pixels whose root mean square strength is less than that, unless there's no cut and no unknown pixel. That warning comes last.
- There are ten zones, each a tenth of the radius wide. A pixel is in the zone that holds its center, or in the outer one if that's exactly on a boundary.
- A zone's height is the mean of its known pixels, measured as the map's heights are. It's printed to the nearest nanometer, with a half going away from zero, and never as `-0`. Its words are the legend's, chosen before rounding.
- A zone is unknown if more than a twentieth of its glass is sealed off, dead or in doubt. Glass is in doubt if its cell is at least half known but isn't firm, except that here a clean cell with no unknown glass needn't fit its angles at any size. A zone that isn't unknown still has its doubted pixels in its mean.
- A mirror has to be at least 128 pixels across, so that its fringes are never too fine for the pixels. Sizes under 512 are allowed, with the same limits on the advice. README.md has to say how far a height can be out.
- `--map` and `--fringes` can't name the same file. If that only shows once the file exists, as with a link to it, the fringes are saved and the map is refused. Each replaces a file that's already there.
- If the fringes can't be saved, the map isn't either. If only the map can't be, the fringes still are.
- A picture isn't refused for sharing a stream with the report. The report follows the PNG when standard output has another name, such as `/proc/self/fd/1` or a link, and when one picture goes to `/dev/stdout` and the other to `/dev/stderr`.
- A frame with a gray over its maximum is refused, even if that gray is outside the circle or its pixel is dead.
- A frame with more grays than its header says is refused as malformed.
- A comment in a frame counts as the line break that ends it, and a plain frame may have comments among its grays. Only blanks and comments may follow the last gray, except that a raw file may hold more raw pictures, which aren't read.
- Only the first fault found is reported. The command line is checked first, then the four headers, then the circle, and then the grays.
- If the report goes to standard error and can't be written there, the exit code is 1, as it is for standard output.
- Ctrl-C needn't clean up. It can leave a hidden file beside a picture, and the old picture is unharmed.
