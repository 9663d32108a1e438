a.pgm b.pgm c.pgm d.pgm --refocus --zones
                        ................
                   ...........................
               ..................................
            ........................................
          .............................................
        ................................................
       ...................................................
     ....................................+++++++++.........
    ....................................+****#****++.........
   ...........-----....................+**#######**++.........
  .........---====---..................+**#######**++.........
 .........--========---................++**#####**++...........
 .........-==========--.................+++******++............
..........--=========--...................+++++++...............
...........--======---.......??????.............................
.............------.........????????............................
............................????????............................
.............................???????............................
................................................................
 ??????........................................................
 ............................................??????............
  .........................................??????????..........
   ..............++++++++..................???????????........
    ............+++*****+++...............????????????.......
     ...........++******+++................???????????.....
      ..........+++****++++.................????????......
        .........++++++++...............................
         .......................?......................
            ........................................
               ...................................
                  .............................
                        .................

#  red         over 105 nm high: polish most
*  orange      70 to 105 nm high: polish
+  yellow      35 to 70 nm high: polish lightly
.  pale green  within 35 nm: leave alone
-  light blue  35 to 70 nm low: keep off
=  dark blue   over 70 nm low: keep off
?  black       unknown: measure again

Glass     14,536 pixels
Residues  0
Cuts      0 steps
Unknown   678 pixels
Tilt      7.1 fringes removed
Focus     0.8 fringes removed

Polish here first:
  137 nm high at 2 o'clock, 54% of the way out
   87 nm high at 7 o'clock, 62% of the way out

Zones, from the center out:
    0-10%  unknown  measure again
   10-20%  unknown  measure again
   20-30%    -7 nm  leave alone
   30-40%    -4 nm  leave alone
   40-50%     0 nm  leave alone
   50-60%  unknown  measure again
   60-70%  unknown  measure again
   70-80%  unknown  measure again
   80-90%    -2 nm  leave alone
  90-100%    -2 nm  leave alone
