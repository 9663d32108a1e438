a.pgm b.pgm c.pgm d.pgm --faint 0
                       ..................
                  ............................
               ..................................
            ........................................
          ............................................
        ................................................
      ....................................................
     ......................................................
    ........................................................
   ..........................................................
  ............................................................
 ..............................................................
 ..............................................................
................................................................
................................................................
................................................................
................................................................
................................................................
................................................................
 ..............................................................
 ..............................................................
  ............................................................
   ..........................................................
    ........................................................
     ......................................................
      ....................................................
        ................................................
          ............................................
            ........................................
               ..................................
                  ............................
                       ..................

#  red         over 105 nm high: polish most
*  orange      70 to 105 nm high: polish
+  yellow      35 to 70 nm high: polish lightly
.  pale green  within 35 nm: leave alone
-  light blue  35 to 70 nm low: keep off
=  dark blue   over 70 nm low: keep off
?  black       unknown: measure again

Glass     12,892 pixels
Residues  0
Cuts      0 steps
Unknown   0 pixels
Tilt      0.2 fringes removed

None of the known glass is too high.
