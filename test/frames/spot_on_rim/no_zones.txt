d.pgm c.pgm b.pgm a.pgm --refocus
                        -----------------
                   ---------........---------
               ------......................------
             ----..............................-----
          ----..........+++++++++++++++++..........---
        ---........++++*********************++.......---
       ---.......++*********************#####**++......---
     ---.......++*********++++++++++++***######**++.....---
    ---......++*******+++..............++**######**+.....---
   ---.....++******++.....------------....++*#####**+.....---
  ---.....++******+....----==========----...++**##***+.....---
 ---.....++*****++...---================----..++******+.....---
 --......+*****++..---====================---..++*****++.....--
---.....++*****+..---=======================--..++*****+.....---
---.....+*****++..--=========================--..+*****++.....--
--......+*****+...--=========================--..++****++.....--
--......+*##**++..--=========================--..++****++.....--
---.....+*###**+..---========================--..+*****++.....--
---.....+*####*++..---======================--...+*****+.....---
 --.....+**###**+..---=====================--...+*****++.....---
 ---.....+**###**+..----================----...+******+.....---
  ---.....+**##***+...-----==========-----...++******+......---
   ---.....++******++....--------------....++*******+......---
    ---.....++*******+++................++********++......---
     ---......++*********++++......+++*****##***++......----
      ---.......++*********************####***++.......---
        ---........++***********************++........---
          ---..........+++++*********++++++........----
            ----................................-----
               ----..........................-----
                  -------..............-------
                       ------------------

#  red         over 105 nm high: polish most
*  orange      70 to 105 nm high: polish
+  yellow      35 to 70 nm high: polish lightly
.  pale green  within 35 nm: leave alone
-  light blue  35 to 70 nm low: keep off
=  dark blue   over 70 nm low: keep off
?  black       unknown: measure again

Glass     14,329 pixels
Residues  0
Cuts      0 steps
Unknown   0 pixels
Tilt      5.4 fringes removed
Focus     0.0 fringes removed

Polish here first:
  132 nm high at 1 o'clock, 63% of the way out
  119 nm high at 8 o'clock, 65% of the way out
  109 nm high at 5 o'clock, 66% of the way out
