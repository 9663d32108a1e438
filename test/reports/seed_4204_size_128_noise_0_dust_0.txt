--seed 4204 --size 128 --noise 0 --dust 0
                       ===---------=-====
                  =-----..............-----===
               ----.........................---==
            ---..................++++..........---==
          --..................++*****++...........--==
        --..................++*#######*+............--==
      =--................++++**########*+.............--==
     =-..............+++++++++***#####**++..............--=
    --.....-......++++++........+++++++++++++............--=
   =-...--===-...++++.......................+++...........--=
  =-...--====-...++..........................+++...........--=
 =-....--===-...++.............................++...........-==
 =-......--....++...............................++...........-=
=--..........+++................................+++..........--=
=-..........+++.............++++++++.............+++.........--=
=-..........+++............++++++++++............+++..........-=
=-..........+++++..........++++++++++............+++..........-=
=--........++***+++.........++++++++.............+++..........-=
=--........+******+++...........................++++.........--=
 =-........+**###**+++.........................++++..........-=
 =--........+**###**++........................++++...........-=
  =--........+******++......................+++++...........-=
   =--.........++**+++....................++++++...........--
    =--...........++++++...............+++++++............--
     =--..............++++++++++++++++++++++.............--
      ==--...............+++++++++++++++................-=
        =--...........................................--
          =---......................................--
            ==--.................................---
               ==---..........................---
                  ===----................-----
                       ===--------------=

#  red         over 105 nm high: polish most
*  orange      70 to 105 nm high: polish
+  yellow      35 to 70 nm high: polish lightly
.  pale green  within 35 nm: leave alone
-  light blue  35 to 70 nm low: keep off
=  dark blue   over 70 nm low: keep off
?  black       unknown: measure again

Glass     12,892 pixels
Residues  0
Cuts      0 steps
Unknown   0 pixels
Tilt      11.5 fringes removed

Polish here first:
  156 nm high at 12 o'clock, 60% of the way out
  117 nm high at 8 o'clock, 56% of the way out
   66 nm high at the center
