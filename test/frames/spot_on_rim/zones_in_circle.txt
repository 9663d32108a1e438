d.pgm c.pgm b.pgm a.pgm --refocus --circle 4,2,128 --zones
                       =----------------=
                  ----------------------------
               ---------................---------
            -------..........................-------
          ------......+++++*********++++++.......-----
        -----.....+++***********************+++.....----
      -----....+++**********************#####***++...-----
     ----....++*********++++++...+++++***#######**+....----
    ----....++*******++................++**#######*++...----
   ----...++******++.....-------------....++**####**++...----
  ----...++*****++....-------------------...++**###**++...----
 ----...++*****++...-----------------------...++******+....----
 ---...++*****++..---------------------------...+******+...----
----...+*****++...----------------------------...+*****++...----
----...+*****+...------------------------------..++*****+...----
---...++*****+..-------------------------------...+*****+...----
---...+******+...------------------------------...+*****+...----
---...+***#**+...------------------------------...+*****+...----
----..+**###**+..------------------------------..++****++...----
 ---...+**##**+...----------------------------...+*****++..----
 ---...++**##**+...--------------------------...+*****++...----
  ---...+*******+...-----------------------....+*****++...----
   ---...++******++...-------------------....++*****++...----
    ---....++*****+++.....-----------.....+++******++...----
     ----...++*******+++...............+++*******++....----
      ----....+++*******++++++++++++++**********++...-----
        ----....+++**************************++.....----
          ----......+++******************++++....-----
            -----.......++++++++++++++++.......-----
               -------....................-------
                  ----------------------------
                       ------------------

#  red         over 105 nm high: polish most
*  orange      70 to 105 nm high: polish
+  yellow      35 to 70 nm high: polish lightly
.  pale green  within 35 nm: leave alone
-  light blue  35 to 70 nm low: keep off
=  dark blue   over 70 nm low: keep off
?  black       unknown: measure again

Glass     12,892 pixels
Residues  0
Cuts      0 steps
Unknown   0 pixels
Tilt      5.1 fringes removed
Focus     0.1 fringes removed

Polish here first:
  132 nm high at 1 o'clock, 65% of the way out
  112 nm high at 9 o'clock, 69% of the way out
  101 nm high at 5 o'clock, 69% of the way out

Zones, from the center out:
    0-10%   -66 nm  keep off
   10-20%   -65 nm  keep off
   20-30%   -64 nm  keep off
   30-40%   -63 nm  keep off
   40-50%   -46 nm  keep off
   50-60%    31 nm  leave alone
   60-70%    91 nm  polish
   70-80%    71 nm  polish
   80-90%    -5 nm  leave alone
  90-100%   -54 nm  keep off
