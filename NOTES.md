# Notes

## Open questions about the spec
- Too high compared with what? The spec removes only tilt, so heights are measured from the plane that fits the known glass best. Focus error stays in the map.
- When cuts split the disc, which side is sealed off? The largest patch is kept, and all the others are unknown.
- How sure does the advice have to be? The spec leaves it open, and no rule can see through all noise. The rules below on strays and cliffs were chosen by trial, and would rather give no advice than wrong advice. Every false hill that they were made to catch was in a picture under 512 across, so refusing smaller sizes may be the better rule.

## Rules that must always hold
1. Wrapping any height that I'm given returns the angle that was measured there, exactly.
2. Every route that avoids the cuts gives the same height difference between two pixels.
3. Every group of residues that the cuts join either balances or reaches the rim.
4. Glass that the cuts seal off is shown as unknown, and never as a guess.
5. I'm told to polish where the glass is really high, however the mirror was tilted on its stand.
6. Four million pixels with thousands of residues take seconds, and only a few image-sized buffers.

## Other rules
- A step of exactly half a turn counts as a fall when it's taken rightward or downward, and as a rise the other way.
- Residues within four steps of each other are always joined, even if they're balanced, so that a patch of noise gets sealed off. Noise that happens to have no residues round it stays open, so a few pixels at a patch's border can be wrong.
- Of two patches that are equally large, the first in reading order is kept.
- A character of the printed map is the mean of its cell's known pixels. It's `?` if more than a twentieth of the cell's glass is sealed off, and blank if less than half of the cell is glass. The PNG shows every sealed pixel.
- The advice lists at most three spots, which are at least half a radius apart. There's none if most of the printed map is unknown.
- A cell that's too high is only listed if at least 8 of the 15 cells in the five columns and three rows round it are known, and at least half as high. Otherwise it's a stray, which the map still shows.
- The map is too ragged for any advice if it has more than one stray for every 8 pixels across the mirror, or if all of its high cells are strays.
- It's also too ragged if a spot is by a cliff: among the nine columns and five rows round the spot, at least three cells are unknown, and two differ by more than three quarters of a fringe. In heavy noise, that can refuse a spot that's real.
- A mirror has to be at least 128 pixels across, so that its fringes are never too fine for the pixels.
- `--map` and `--fringes` can't name the same file. Each replaces a file that's already there.
- If the fringes can't be saved, the map isn't either. If only the map can't be, the fringes still are.
