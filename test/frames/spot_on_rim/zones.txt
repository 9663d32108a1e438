d.pgm c.pgm b.pgm a.pgm --refocus --zones
                        -----------------
                   ---------........---------
               ------......................------
             ----..............................-----
          ----..........+++++++++++++++++..........---
        ---........++++*********************++.......---
       ---.......++*********************#####**++......---
     ---.......++*********++++++++++++***######**++.....---
    ---......++*******+++..............++**######**+.....---
   ---.....++******++.....------------....++*#####**+.....---
  ---.....++******+....----==========----...++**##***+.....---
 ---.....++*****++...---================----..++******+.....---
 --......+*****++..---====================---..++*****++.....--
---.....++*****+..---=======================--..++*****+.....---
---.....+*****++..--=========================--..+*****++.....--
--......+*****+...--=========================--..++****++.....--
--......+*##**++..--=========================--..++****++.....--
---.....+*###**+..---========================--..+*****++.....--
---.....+*####*++..---======================--...+*****+.....---
 --.....+**###**+..---=====================--...+*****++.....---
 ---.....+**###**+..----================----...+******+.....---
  ---.....+**##***+...-----==========-----...++******+......---
   ---.....++******++....--------------....++*******+......---
    ---.....++*******+++................++********++......---
     ---......++*********++++......+++*****##***++......----
      ---.......++*********************####***++.......---
        ---........++***********************++........---
          ---..........+++++*********++++++........----
            ----................................-----
               ----..........................-----
                  -------..............-------
                       ------------------

#  red         over 105 nm high: polish most
*  orange      70 to 105 nm high: polish
+  yellow      35 to 70 nm high: polish lightly
.  pale green  within 35 nm: leave alone
-  light blue  35 to 70 nm low: keep off
=  dark blue   over 70 nm low: keep off
?  black       unknown: measure again

Glass     14,329 pixels
Residues  0
Cuts      0 steps
Unknown   0 pixels
Tilt      5.4 fringes removed
Focus     0.0 fringes removed

Polish here first:
  132 nm high at 1 o'clock, 63% of the way out
  119 nm high at 8 o'clock, 65% of the way out
  109 nm high at 5 o'clock, 66% of the way out

Zones, from the center out:
    0-10%   -80 nm  keep off
   10-20%   -79 nm  keep off
   20-30%   -76 nm  keep off
   30-40%   -72 nm  keep off
   40-50%   -38 nm  keep off
   50-60%    55 nm  polish lightly
   60-70%    99 nm  polish
   70-80%    54 nm  polish lightly
   80-90%   -15 nm  leave alone
  90-100%   -47 nm  keep off
