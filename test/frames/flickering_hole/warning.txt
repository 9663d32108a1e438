a.pgm b.pgm c.pgm d.pgm --zones
                       ..................
                  ............................
               ..................................
            ........................................
          ............................................
        ................................................
      ....................................................
     ......................................................
    ........................................................
   ..........................................................
  ............................................................
 ..............................................................
 ..............................................................
................................................................
................................................................
................................................................
................................................................
................................................................
................................................................
 ..............................................................
 ..............................................................
  ............................................................
   .................?........................................
    ........................................................
     ......................................................
      ....................................................
        ................................................
          ............................................
            ........................................
               ..................................
                  ............................
                       ..................

#  red         over 105 nm high: polish most
*  orange      70 to 105 nm high: polish
+  yellow      35 to 70 nm high: polish lightly
.  pale green  within 35 nm: leave alone
-  light blue  35 to 70 nm low: keep off
=  dark blue   over 70 nm low: keep off
?  black       unknown: measure again

Glass     12,892 pixels
Residues  0
Cuts      0 steps
Unknown   1 pixels
Tilt      0.2 fringes removed

The light flickers, so a hole may pass for glass. Don't polish until it's steady.

Zones, from the center out:
    0-10%  unknown  measure again
   10-20%  unknown  measure again
   20-30%  unknown  measure again
   30-40%  unknown  measure again
   40-50%  unknown  measure again
   50-60%  unknown  measure again
   60-70%  unknown  measure again
   70-80%  unknown  measure again
   80-90%  unknown  measure again
  90-100%  unknown  measure again
