a.pgm b.pgm c.pgm d.pgm --faint 5 --zones
                       ..................
                  ............................
               ..................................
            ........................................
          ............................................
        ................................................
      ....................................................
     ......................................................
    ........................................................
   ..........................................................
  ............................................................
 ..............................................................
 .............................????.............................
...........................??????????...........................
..........................????????????..........................
.........................??????????????.........................
.........................??????????????.........................
..........................????????????..........................
...........................??????????...........................
 .............................????.............................
 ..............................................................
  ............................................................
   .................?........................................
    ........................................................
     ......................................................
      ....................................................
        ................................................
          ............................................
            ........................................
               ..................................
                  ............................
                       ..................

#  red         over 105 nm high: polish most
*  orange      70 to 105 nm high: polish
+  yellow      35 to 70 nm high: polish lightly
.  pale green  within 35 nm: leave alone
-  light blue  35 to 70 nm low: keep off
=  dark blue   over 70 nm low: keep off
?  black       unknown: measure again

Glass     12,892 pixels
Residues  0
Cuts      0 steps
Unknown   525 pixels
Tilt      0.2 fringes removed

None of the known glass is too high.

Zones, from the center out:
    0-10%  unknown  measure again
   10-20%  unknown  measure again
   20-30%    -1 nm  leave alone
   30-40%     0 nm  leave alone
   40-50%     0 nm  leave alone
   50-60%     1 nm  leave alone
   60-70%     1 nm  leave alone
   70-80%     0 nm  leave alone
   80-90%     0 nm  leave alone
  90-100%    -1 nm  leave alone
