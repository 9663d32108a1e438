# Reviews
Bugs 1 to 4 have been mended, and the owner has decided the questions. README.md gives the limits that remain.

## 2027-01-07, at dd08083
I found two bugs, both with frames. I read the code that takes input, places the cuts and prints the report, and tried:
- 14,000 sets of frames of known glass, with holes, dust, shadows, hot pixels, dim rims and noise. The spots, cells and zones were compared with the truth. The worst errors came where much of the glass was unknown, as in bug 1.
- 60,000 simulated runs, whose zones were within 12 nm of a clean picture's.
- 4,000 hostile sets of frames, with whirls, half-turn steps and dead mazes. None panicked. Plain frames, other dead or outside grays, and `--zones` changed nothing else in the report or the pictures.
- Pictures sent to links, pipes, a full disk, each other and a frame under other names. No frame was harmed.
- Odd option values, frames up to 8192 across, and the largest simulation with `--zones --refocus`.

Below, `frames SIDE NOISE HEIGHT DARK` means running the script at the end, which writes a.pgm to d.pgm. `run` means `polishmap a.pgm b.pgm c.pgm d.pgm`.

### Bug 1. When a shadow splits the mirror, I'm told to polish low glass, with no warning
**Input.** An astigmatic mirror, with the shadow of a wire across it:

    frames 512 2 "0.8*(u*u-v*v)" "0.14<u<0.15"
    run --zones

**Right answer.** Advice that's true of the glass, or a warning in its place. Rule 5 in NOTES.md says that I'm told to polish where the glass is really high, for any frames. With `False` for the shadow, the program rightly gives 245 nm at 3 and 9 o'clock, and 0 nm for the first zone.

**What it did.** 41% of the glass is unknown, and it prints:

    Polish here first:
      134 nm high at 4 o'clock, 11% of the way out
       94 nm high at 9 o'clock, 98% of the way out
       78 nm high at 12 o'clock, 48% of the way out
    ...
        0-10%   103 nm  polish

The first spot and the zone are level glass. The third spot is 53 nm **low**, and is `-` on the map without the shadow. It's much the same with no noise, a wider shadow or `--refocus`.

It also misses high glass that it can see. After `frames 512 2 "0.4*(v*v-u*u)" "0.14<u<0.15"`, `run --refocus` says "None of the known glass is too high." Without the shadow, it gives 119 nm at 6 and 12 o'clock, and both places are in the part that's kept.

These answers do follow the rule that heights are measured from the fit to the known glass, so that rule and rule 5 disagree here.

### Bug 2. A slightly noisy hole that doesn't balance takes minutes
**Input.** A central hole with a little camera noise, and steps round it that don't cancel. That's unusual, but NOTES.md has a rule for it, and test/real_frames.py tries it with more noise.

    frames 2260 6 "atan2(v,u)/tau" "r<0.6"
    run

**Right answer.** A report in seconds, by rule 6. README.md gives up to 3 s for noise and dead specks at this size, and 7 s for the slowest that was tried.

**What it did.** It took 32 s, on one core, for four million pixels and 25,712 residues. With `0` for the height, so that the hole balances, it takes 0.8 s. With an ordinary hole of `r<0.3` and noise of 5 or 6, it took 7 s at 2260 across, 39 s at 4000, 71 s at 6000 and **222 s at 8192**, where a balanced one takes 3 s.

### For the owner to decide
Each of these follows the written rules, but could hurt a user.
1. **The same frame twice can give false advice.** `frames 512 5 0 False` is a perfect mirror. `polishmap a.pgm b.pgm c.pgm b.pgm` says to polish three spots of 57 to 60 nm on its rim, with no warning. Most such slips got "Don't polish", but swapping the middle two frames also gave false spots once. README.md only warns of reverse order. Should a repeated frame be refused?
2. **One report can say both "Don't polish" and "polish most".** `frames 512 0 "12*r*r" False` and `run --zones` does so. The fringes are perfect, and the mirror only needs `--refocus`, but the report asks for cleaner fringes. One dead pixel makes all ten zones unknown.
3. **Perfect fringes of a steep mirror still get "Don't polish until you have cleaner fringes".** Try `frames 512 0 "12*(r**4-r*r)" False` with `--refocus`, whose center is firm and 600 nm high. So does a narrow high edge, `"max(0,50*r-49)**2"`. Cleaner fringes can't help.
4. **A mirror that doesn't fill the circle gets the wrong rings.** After `frames 512 0 "0.4*exp(-((r/0.85-0.65)/0.1)**2)" "r>0.85"`, a ring that's 65% of the way out is given as 55%, and "polish" goes to the 50-60% zone. The only sign that `--circle` is needed is a border of `?`, and two unknown zones.
5. **Small pictures can still mislead, as README.md warns.** `--seed 10907 --size 128` lists its false spot, and `--seed 1325 --size 128 --noise 60` prints its false `+`. The owner has already accepted these.

### The script
HEIGHT is in fringes, and DARK says where there are none. In both, u and v run from -1 to 1, rightward and downward, and r is the distance from the center. NOISE is in grays. The times at 4000 across and more came from a faster script of the same kind.

```python
import math, random, sys
side, noise = int(sys.argv[1]), float(sys.argv[2])
height, is_dark = (eval("lambda u, v, r: " + text, vars(math)) for text in sys.argv[3:])
random.seed(1)
at = [(2 * i + 1 - side) / side for i in range(side)]
for k, name in enumerate("abcd"):
    def gray(u, v):
        r = math.hypot(u, v)
        wave = math.cos(math.tau * (height(u, v, r) + 2 * u + 1.5 * v + k / 4))
        return min(max(round(random.gauss(128 + 100 * wave * (not is_dark(u, v, r)), noise)), 0), 255)
    with open(name + ".pgm", "wb") as file:
        file.write(b"P5 %d %d 255\n" % (side, side) + bytes(gray(u, v) for v in at for u in at))
```

## 2027-01-07, second review, at cbad997
I found two more bugs, both with frames. The last review's are still open. I looked where it didn't, and tried:
- 8,500 sets of frames of a perfect mirror, up to 2260 across, with strong tilt, flickering light, blurred noise and laser speckle, and with holes, stalks, clips and a dim rim. None panicked, and the slowest took 6 s. With steady light, no speckle and unblurred noise, none got false advice.
- 4,000 more with a central hole, in which one frame is up to 20 grays brighter than the others.
- Turned-down edges, and tilts up to the finest fringes that the pixels can hold.
- Every size from 128 to 1100, with clean fringes. No map had a `?`, and tilt moved no zone by more than 1 nm. Sixteen-bit frames with an off-center `--circle` gave the same report and pictures.
- Options among the frames, frames from standard input and pipes, odd paths, closed streams, one to four cores, and the most dust and noise at up to 8192 across. Nothing went wrong.

`frames` and `run` are as in the review above.

### Bug 3. With a central hole and one brighter frame, I'm told to polish all of a perfect mirror
**Input.** A perfect mirror with a central hole, and 40 fringes of tilt. The light flickers, so the first frame is 12 grays brighter, which is 9%. In the script, change `128 +` to `128 + 12 * (k == 0) +`, and then:

    frames 512 2 "3.5*u-20.5*v" "r<0.3"
    run --zones

**Right answer.** "None of the known glass is too high", and zones of 0 nm, or else a warning, by rules 5 and 15. The program does give that answer without the flicker, or without the hole.

**What it did.** It shows the hole as `?`, and all of the real glass as `#` or `*`. Only 2% of the glass is counted as unknown, and there's no warning:

    Polish here first:
      152 nm high at 1 o'clock, 97% of the way out
      149 nm high at 12 o'clock, 98% of the way out
      147 nm high at 2 o'clock, 97% of the way out
    ...
       40-50%   122 nm  polish most
    ...
      90-100%   122 nm  polish most

With `--refocus`, the first spot is 421 nm high. Unlike in bug 1, no real glass is missing from the fit.

It doesn't need much tilt. With 14 in place of 12, `frames 512 1 0 "r<0.3"` has five fringes. It lists a spot of 433 nm inside the hole, and gives `0-10%   298 nm  polish most`, though README.md says that a central hole's zones are always unknown.

In the sweep, a frame that was up to 8 grays brighter did no harm. At 14 to 20 grays, with 5 to 40 fringes, about two in five runs said to polish. So did three runs with steady light and blurred camera noise in the hole. `--faint 3` cures the first example, and README.md does say to raise it if the fringes' PNG shows a speckled hole. But nothing in the report tells me to look.

### Bug 4. A steep turned-down edge makes one side of a level mirror look high
**Input.** A mirror that's level but for its outer twentieth, which rolls off by five fringes. The fringes in its last few pixels are too fine for the camera.

    frames 512 2 "-5*max(0,20*r-19)**2" False
    run

**Right answer.** The mirror is the same all the way round, so no side is higher than another. All of its level glass is 52 nm above the fit, as the program says at 1024 across. Rules 5 and 15 call for that, or for a warning.

**What it did.** It shows the edge as `?`, with 0.5% of the glass unknown. But the level glass slopes from `.` at the top of the map to `#` at the bottom, and there's no warning:

    Polish here first:
      131 nm high at 6 o'clock, 92% of the way out
      121 nm high at 5 o'clock, 92% of the way out
      116 nm high at 7 o'clock, 91% of the way out

With `-2.5` for the `-5`, no glass is over 26 nm high, so there's nothing to polish. At 256 across, it still lists spots of 70, 62 and 58 nm. README.md says to set `--circle` inside the bevel, but only warns that such an edge can be refused.

### For the owner to decide
These go on from the list above.

6. **A few dead pixels can hide a tall hill, and the report then sounds like an all-clear.** Try `frames 512 2 "0.6*exp(-((u-.5)**2+v*v)/.02)" "hypot(u-.5,v)<0.25 and sin(9e4*u*v+7e3*u)>0.95"`. The hill is 168 nm high, and nine tenths of its pixels have heights. Its cells are `?`, as the rules say, but the report ends with "None of the known glass is too high." Should it say that some glass that was measured is high?
7. **Nothing warns that the fringes are nearly too fine.** `frames 256 0 "61*u+0.8*(u*u-v*v)" False` has about two pixels to a fringe. With `--zones`, its five inner zones are 43 nm and "polish lightly". With `60*u`, they're rightly 0 nm. Rules 5 and 17 set no limit on tilt. Should they?
