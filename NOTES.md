# Notes

## Open questions about the spec
- Should a firm cell show its height even if more than a twentieth of its glass is sealed off? The owner asked that the map never hide a firm cell, but also that every other character stay as it was. Such a cell is `?`, as rule 4 and the owner's examples have it.
- Should a picture be refused if it would share a stream with the report? The owner's rule on where the report goes still puts it after the PNG in two cases: when standard output has another name, such as `/proc/self/fd/1` or a link, and when one picture goes to `/dev/stdout` and the other to `/dev/stderr`.

## Rules that must always hold
1. Wrapping any height that I'm given returns the angle that was measured there, exactly.
2. Every route that avoids the cuts gives the same height difference between two pixels.
3. Every group of residues that the cuts join either balances or reaches the rim.
4. Glass that the cuts seal off is shown as unknown, and never as a guess.
5. I'm told to polish where the glass is really high, however the mirror was tilted on its stand.
6. Four million pixels with thousands of residues take seconds, and only a few image-sized buffers.
7. The printed map never shows a height for a cell that isn't firm. It never hides one that is, unless more than a twentieth of its glass is sealed off.
8. A picture that I pipe is exactly the picture that I'd have saved. The open question above has the two exceptions.

## Other rules
- Heights are measured from the plane that fits the known glass best, so focus error stays in the map.
- A step of exactly half a turn counts as a fall when it's taken rightward or downward, and as a rise the other way.
- Residues within four steps of each other are always joined, even if they're balanced, so that a patch of noise gets sealed off. Noise that happens to have no residues round it stays open, so a few pixels at a patch's border can be wrong.
- When cuts split the disc, the largest patch is kept, and all the others are unknown. Of two that are equally large, the first in reading order is kept.
- A character of the printed map is the mean of its cell's known pixels. It's blank if less than half of the cell is glass. Any other cell is known, unless more than a twentieth of its glass is sealed off. It's `?` unless it's both known and firm. The PNG shows every sealed pixel.
- The advice lists at most three spots, which are at least half a radius apart. There's none if most cells are unknown. A cell that's `?` only because it isn't firm counts as known for that, and when strays and high cells are counted.
- A cell that's too high is a stray unless at least 8 of the 15 cells in the five columns and three rows round it are known, and at least half as high. The map still shows strays that are firm.
- A cell fits its angles if at least half of it is known, and its mean height wraps to within 17.5 nm of its mean angle. Such cells are joined to the ones beside, above and below them that are within a quarter of a fringe. The largest body of them is firm, and the others are adrift.
- In choosing its spots, the advice treats any cell that isn't firm as unknown, and then lists no stray.
- The map is too ragged for any advice if it has more than one stray for every 8 pixels across the mirror, if more than 16 cells are adrift, or if it has high cells and none can be listed.
- A mirror has to be at least 128 pixels across, so that its fringes are never too fine for the pixels. Sizes under 512 are allowed, with the same limits on the advice. README.md has to say how far a height can be out.
- `--map` and `--fringes` can't name the same file. If that only shows once the file exists, as with a link to it, the fringes are saved and the map is refused. Each replaces a file that's already there.
- If the fringes can't be saved, the map isn't either. If only the map can't be, the fringes still are.
- If the report goes to standard error and can't be written there, the exit code is 1, as it is for standard output.
- Ctrl-C needn't clean up. It can leave a hidden file beside a picture, and the old picture is unharmed.
