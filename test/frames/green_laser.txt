a.pgm b.pgm c.pgm d.pgm --circle 6,4,128 --wavelength 532 --refocus
                       ..................
                  ............................
               ..................................
            ........................................
          ............................................
        ................................................
      ......................................++++..........
     ....................................++++***+++........
    ....................................++********+++.......
   .........-------....................++***####***++........
  ........---====---...................++***####***++.........
 ........--========--...................++********+++..........
 ........--========---...................++++++++++............
.........---======---...........................................
..........----------........????????............................
..............--............????????............................
............................????????............................
............................????????............................
................................................................
 ????..........................................................
 ..............................................????............
  ..........................................??????????........
   ..............+++++++...................????????????......
    ...........++++++++++..................????????????.....
     ..........++++***++++.................????????????....
      .........+++++**++++..................??????????....
        ........+++++++++.....................??????....
          .........+++................................
            ....................?...................
               ..................................
                  ............................
                       ..................

#  red         over 105 nm high: polish most
*  orange      70 to 105 nm high: polish
+  yellow      35 to 70 nm high: polish lightly
.  pale green  within 35 nm: leave alone
-  light blue  35 to 70 nm low: keep off
=  dark blue   over 70 nm low: keep off
?  black       unknown: measure again

Glass     12,892 pixels
Residues  0
Cuts      0 steps
Unknown   662 pixels
Tilt      6.7 fringes removed
Focus     0.7 fringes removed

Polish here first:
  113 nm high at 2 o'clock, 61% of the way out
   74 nm high at 7 o'clock, 64% of the way out
