--seed 4204 --size 128 --noise 0 --dust 100
                       ==?-=??????=======
                  ===-----.-?????+..--.---====
               =---........................---===
            =---.................+++..........----==
          =--.........?......??++****++..........---==
        =--..................+**###?#**+...?........--==
      =--.................+++**####??#**+.......?.....--==
     =--.............++++++++++**####**+++......?......--==
    =-.-..---......?++++.........+.++++...+..............--=
   --..--====-...++++........................+...........?--=
  =-?..-=====-...+?..........?--.-.........................--=
 =--?..--===--...???...........................++...........-==
 =-.??...--....+...?.................??.........++.?..?.....--=
=-?..........+++..................+...???........++..........-==
=-??........+++..............++++++..............++........-.--=
=--.........+++............+++++++++.............+++.........--=
=?-.........+++++..........++++++++++............++.+.........-=
=--........??***+++.........+++++++?.............+++..........-=
=-.........++*****+++..............??...........++++.??......--=
 =-........+??###**+++..??.....................++++..+.......-=
 =--......?.+***?#**++........................++++...........-=
  =--....?...+*****#++......................+++++..?........-=
   =--.........++***++...?.?.??...........++++?+...........--
    =--...........++++++...............+++++++............--
     =--.............+++++++++++++++++++?+++.............--
      ==-................+?++++++++++++++...............--
        =--...............??..++.................??...--
          =--....?.............................?..?.--
            ==--......?...??......................--
               ==--.......??..?..............??--
                  ==----........?........----?
                       ===-----------=---

#  red         over 105 nm high: polish most
*  orange      70 to 105 nm high: polish
+  yellow      35 to 70 nm high: polish lightly
.  pale green  within 35 nm: leave alone
-  light blue  35 to 70 nm low: keep off
=  dark blue   over 70 nm low: keep off
?  black       unknown: measure again

Glass     12,892 pixels
Residues  223
Cuts      436 steps
Unknown   108 pixels
Tilt      11.5 fringes removed

Polish here first:
  151 nm high at 12 o'clock, 60% of the way out
  117 nm high at 8 o'clock, 56% of the way out
   64 nm high at the center
