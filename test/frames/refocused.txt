a.pgm b.pgm c.pgm d.pgm --refocus
                        ................
                   ...........................
               ..................................
            ........................................
          .............................................
        ................................................
       ...................................................
     ....................................+++++++++.........
    ....................................+****#****++.........
   ...........-----....................+**#######**++.........
  .........---====---..................+**#######**++.........
 .........--========---................++**#####**++...........
 .........-==========--.................+++******++............
..........--=========--...................+++++++...............
...........--======---.......??????.............................
.............------.........????????............................
............................????????............................
.............................???????............................
................................................................
 ??????........................................................
 ............................................??????............
  .........................................??????????..........
   ..............++++++++..................???????????........
    ............+++*****+++...............????????????.......
     ...........++******+++................???????????.....
      ..........+++****++++.................????????......
        .........++++++++...............................
         .......................?......................
            ........................................
               ...................................
                  .............................
                        .................

#  red         over 105 nm high: polish most
*  orange      70 to 105 nm high: polish
+  yellow      35 to 70 nm high: polish lightly
.  pale green  within 35 nm: leave alone
-  light blue  35 to 70 nm low: keep off
=  dark blue   over 70 nm low: keep off
?  black       unknown: measure again

Glass     14,536 pixels
Residues  0
Cuts      0 steps
Unknown   678 pixels
Tilt      7.1 fringes removed
Focus     0.8 fringes removed

Polish here first:
  137 nm high at 2 o'clock, 54% of the way out
   87 nm high at 7 o'clock, 62% of the way out
