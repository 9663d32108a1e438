--zones --seed 138 --size 1024 --noise 0 --dust 0
                        ================
                  =====-------------------====
               ==------------............-------=
            ==----..............................----
          ----.....................................---
        ---...........................................--
      ---...............................................--
     --..........................++++.....................-
    -.................+++++.......++++++++.................-
   -...............++++++...........+++++++++...............-
  -..............+++++++...---==---...+++******+++...........-
 -..............+++**++...-========--...+**######*++..........-
 ..............++***++...---=====----....+*#######**+.........-
-.............++***++......-------.......+*########*++.........-
.............+++***++.....................+*#######*+..........-
.............++***++......................+**#####*+...........-
.............++***++.......................++**#**+............-
.............++****++.......................++**++.............-
..............++***++......................+++++++............--
 .............+++***++....................+++++++.............-
 ...............++***+++............++++++++++++.............--
  ...............++++*+++++....+++*********+++..............--
   ................++++++++++++**########**+...............--
    ..................+++++++***########*++...............--
     -.....................+++++*******++...............--=
      --..............................................---=
        --................................---.....-----=
          ---...................--------------------==
            ----............---------------------===
               =-----------------------------====
                  ====----------------========
                        ================

#  red         over 105 nm high: polish most
*  orange      70 to 105 nm high: polish
+  yellow      35 to 70 nm high: polish lightly
.  pale green  within 35 nm: leave alone
-  light blue  35 to 70 nm low: keep off
=  dark blue   over 70 nm low: keep off
?  black       unknown: measure again

Glass     823,592 pixels
Residues  0
Cuts      0 steps
Unknown   0 pixels
Tilt      12.8 fringes removed

Polish here first:
  196 nm high at 2 o'clock, 48% of the way out
  139 nm high at 5 o'clock, 49% of the way out
   80 nm high at 9 o'clock, 49% of the way out

Zones, from the center out:
    0-10%    15 nm  leave alone
   10-20%    -5 nm  leave alone
   20-30%   -22 nm  leave alone
   30-40%    20 nm  leave alone
   40-50%    78 nm  polish
   50-60%    58 nm  polish lightly
   60-70%     0 nm  leave alone
   70-80%   -13 nm  leave alone
   80-90%   -15 nm  leave alone
  90-100%   -48 nm  keep off
