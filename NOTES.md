# Notes
README.md explains the words that are used here, such as residue, cut, cell, clean and firm.

## Rules that must always hold
These hold for simulated fringes, and for any frames.

1. Wrapping any height that I'm given returns the angle that was measured there, exactly.
2. Every route that avoids the cuts and the dead pixels gives the same height difference between two pixels.
3. Every group of residues and dead patches that the cuts join either balances or reaches the rim.
4. Glass that's dead or sealed off is shown as unknown, and never gets a height.
5. I'm told to polish where the glass is really high, however the mirror was tilted on its stand. I'm never told to polish beyond the rim, or where noise has put the glass a fringe out.
6. I get no advice when over an eighth of the outer glass is unknown. Whenever I'm told not to polish, no zone has a height.
7. If there's no cut and no unknown pixel, my map has no `?`, and I get no warning, even if the light flickers. The first spot is then the highest cell, if that's over 35 nm.
8. The printed map never shows a height for a cell that isn't firm. It never hides one that is, unless more than a twentieth of its glass is dead or sealed off.
9. Adding tilt to noiseless fringes leaves my zones as they were, but for rounding. With `--refocus`, adding tilt or focus leaves all my heights so.
10. The grays outside the circle, or of a pixel that stays dead, never change my report or pictures. The one exception is a gray over the maximum, which is refused wherever it is.
11. Asking for zones changes nothing else in my report, or in my pictures.
12. A picture that I pipe is exactly the picture that I'd have saved, unless the report shares its stream, as described under "Output".
13. A picture never replaces a frame.
14. Four million pixels with thousands of residues take seconds, and only a few image-sized buffers.

Rule 5 has these exceptions, which the owner chose. README.md has to warn of each, and say how far a height can be out in a small picture.
- A clean cell is believed at every size, since the angles can't tell a speck from a bump. So in a very small picture, a speck of dust that leaves no cut can pass for a narrow hill.
- The warnings about flicker and a steep edge are simple rules, and needn't catch every such mirror. Rule 7 outranks them.
- A wrong circle, a repeated frame, fringes of about two pixels and a hole whose steps don't cancel can all mislead, and a `?` can hide a hill.

## Other rules
### Input
- A simulated mirror's fringes are never too fine for its pixels, even at 128 across. Those in frames can be, at any size.
- A frame with more grays than its header says is refused as malformed. Only blanks and comments may follow the last gray, except that a raw file may hold more raw pictures, which aren't read.
- A comment in a frame counts as the line break that ends it, and a plain frame may have comments among its grays.
- Only the first fault found is reported. The command line is checked first, then the four headers, then the circle, and then the grays.

### Cuts and heights
- A step of exactly half a turn counts as a fall when it's taken rightward or downward, and as a rise the other way.
- Residues within four steps of each other are always joined, even if they're balanced, so that a patch of noise gets sealed off. Noise that happens to have no residues round it stays open, so a few pixels at a patch's border can be wrong.
- Dead pixels that share a side or a corner are one patch. One that touches the rim counts as the rim. Any other is joined as a residue is if the steps round it don't cancel, by the shortest cut from any of its corners.
- A residue, or a dead patch that counts as one, is always joined to each dead patch within four steps. No cut is aimed at any other dead patch whose steps cancel, though one may pass through it.
- Of two live patches that are equally large, the first in reading order is the one that's mapped.
- With `--refocus`, no focus is removed if the known pixels can't settle it.
- Limits in fringes follow the wavelength, and limits in nanometers don't.

### Cells
- A cell is blank if less than half of it is glass. Any other is *known*, unless more than a twentieth of its glass is dead or sealed off.
- Only a cut between two live pixels is counted in the report, or stops a cell from being clean. It touches the cells of both pixels.
- A cell fits its angles if at least half of it is known, and its mean height wraps to within 17.5 nm of its mean angle, in which dead pixels have no part. Above 256 across, that angle is the mean of a sample, in at most 4 of the cell's columns and 8 of its rows.
- A cell is *intact* if it's clean and has no unknown glass. One that's at least half glass counts as fitting its angles if the mirror is at least 256 across or has no cut.
- A cell that fits is joined to those beside, above and below it that fit too, if they're within a quarter of a fringe or if both are intact. The largest body of such cells is firm, and the others are *adrift*.

### Advice
- Spots are at least half a radius apart. A spot's place is the middle of its cell, but is never printed as more than 100% of the way out.
- A cell that's too high is a *stray* unless it's clean, or at least 8 of the 15 cells in the five columns and three rows round it are known, and at least half as high. No stray is a spot, though the map shows one that's firm.
- In choosing the spots, a cell that isn't firm is treated as unknown. In counting unknown cells, high cells and strays for the warnings, it isn't.
- The map is too ragged if it has more than one stray for every 8 pixels across the mirror, if more than 16 cells are adrift, or if it has high cells and none can be listed.
- For the warning about the edge, a cell is in the outer zone if its middle is at least 90% of the way out.
- For the warning about flicker, a cell's strength is the root mean square of its live pixels' strengths, and the flicker's sign is ignored.

### Zones
- A zone's height is printed to the nearest nanometer, with a half going away from zero, and never as `-0`.
- For the zones, glass is in doubt if its cell is at least half known but isn't firm, except that here an intact cell needn't fit its angles at any size. A zone that isn't unknown has its doubted pixels in its mean.

### Output
- `--map` and `--fringes` can't name the same file. If that only shows once the file exists, as with a link to it, the fringes are saved and the map is refused.
- If the fringes can't be saved, the map isn't either. If only the map can't be, the fringes still are.
- The report follows the PNG in one stream when standard output has another name, such as `/proc/self/fd/1` or a link, and when one picture goes to `/dev/stdout` and the other to `/dev/stderr`.
