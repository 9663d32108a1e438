d.pgm c.pgm b.pgm a.pgm --faint 10 --refocus
                        ................
                   ...........................
               ..................................
            .............????????...................
          ..............?????????......................
        ................?????????.......................
       ..................???????..........................
     ....................................---------.........
    ....................................-=========--.........
   ...........+++++....................-===========--.........
  .........+++****+++..................-===========--.........
 .........++***##***+++................--=========--...........
 .........+***#####**++.................---======--............
..........++***###***++...................-------...............
...........++******+++.......??????.............................
.............++++++.........????????............................
............................????????............................
.............................???????............................
................................................................
 ??????........................................................
 ............................................??????............
  .........................................??????????..........
   ..............--------..................???????????........
    ............---=====---...............????????????.......
     ...........--======---................???????????.....
      ..........---====----.................????????......
        .........--------...............................
         .......................?......................
            ........................................
               ...................................
                  .............................
                        .................

#  red         over 105 nm high: polish most
*  orange      70 to 105 nm high: polish
+  yellow      35 to 70 nm high: polish lightly
.  pale green  within 35 nm: leave alone
-  light blue  35 to 70 nm low: keep off
=  dark blue   over 70 nm low: keep off
?  black       unknown: measure again

Glass     14,536 pixels
Residues  0
Cuts      0 steps
Unknown   922 pixels
Tilt      7.1 fringes removed
Focus     0.8 fringes removed

Polish here first:
  120 nm high at 10 o'clock, 53% of the way out
