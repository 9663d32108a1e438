a.pgm b.pgm c.pgm d.pgm --refocus
                        **++++++++++++++*
                   +++.....................++
               *++..............................+
             +.....................................+
          +...........................................
        +...............................................
       +..................................................
     +.....................................................
    +.......................................................
   +.........................................................
  +...........................................................
 +............................................................+
 +.............................................................
+.......................?????..................................+
+.......................?????..................................+
+........................???...................................+
+..............................................................+
+..............................................................+
+..............................................................+
 +............................................................+*
 *............................................................+
  +..........................................................+*
   +........................................................+*
    +......................................................+*
     *....................................................+*
      *+.................................................*
        *..............................................+*
          +..........................................++
            ++.....................................+*
               ++...............................++
                  ++.........................+
                       ++...............+

#  red         over 105 nm high: polish most
*  orange      70 to 105 nm high: polish
+  yellow      35 to 70 nm high: polish lightly
.  pale green  within 35 nm: leave alone
-  light blue  35 to 70 nm low: keep off
=  dark blue   over 70 nm low: keep off
?  black       unknown: measure again

Glass     14,329 pixels
Residues  0
Cuts      0 steps
Unknown   69 pixels
Tilt      4.8 fringes removed
Focus     0.1 fringes removed

Polish here first:
   97 nm high at 4 o'clock, 100% of the way out
   84 nm high at 8 o'clock, 99% of the way out
   80 nm high at 12 o'clock, 100% of the way out
