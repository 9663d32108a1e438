d.pgm c.pgm b.pgm a.pgm
                       ==================
                  =====-................-=====
               ===-.........++++++++++++++...-===
            ===.....................++++++++++...===
          ==-................................++++..-==
        ==-..........................................-==
      ==-..............................................-==
     ==..................................................==
    ==....................................................==
   ==......................................................==
  ==........................................................==
 ==.............------.......................................==
 =-............--------......................................-=
==..............-------.......................................==
==...............----.........................................==
==............................................................==
==............................................................==
==.++++++++...................................................==
==..+++++++++++++.............................................==
 =-.++++++++++++++++.........................................==
 ==.++++++++++++++++++.......................................==
  ==.+++++++++++++++++++....................................==
   =-.++++++++++++++++++...................................==
    ==.+++++++++++++++++..................................==
     ==..+++++++++++++++.................................==
      ==-.+++++++++++++................................-==
        ==..+++++++++................................-==
          ==-..++++................................-==
            ===.................................-===
               ===-..........................====
                  =====--..............-======
                       ==================

#  red         over 105 nm high: polish most
*  orange      70 to 105 nm high: polish
+  yellow      35 to 70 nm high: polish lightly
.  pale green  within 35 nm: leave alone
-  light blue  35 to 70 nm low: keep off
=  dark blue   over 70 nm low: keep off
?  black       unknown: measure again

Glass     12,892 pixels
Residues  0
Cuts      0 steps
Unknown   0 pixels
Tilt      2.5 fringes removed

Polish here first:
   41 nm high at 8 o'clock, 87% of the way out
   38 nm high at 1 o'clock, 88% of the way out
