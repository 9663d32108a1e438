--seed 1 --size 128 --noise 80
                       --=-----??-?-.-???
                  ?--=?.---?-..?????..-????...
               =-=?-=-?..-.?....?????............
            ==-=-======-=..?....?........?....?-..?-
          ==--???===?==?=-..-........?........+.?.....
        ??=.--??=========-...+.+.?.++..??..?......?.....
      ==?-..--??========-....?++++++++++++++..+......+...-
     -=-.....-?=-?====.-.....+.+.++?++++**++++.+....?....??
    =?--......?..?.--................+...+*++.+++..??....???
   ???....++++++++..............??......?++++*+++*....++-....
  ??-..+*+*???##**++?.......-.......-....+..+++*++++.....??..-
 ???..++*#*#####**+....-..-............-....+.+*+?++.........??
 ???...**??###*#**+...?......................?+++.+.+?.......??
=-...+*+*#?####**+.............................+*++++.........??
=-?...++++##?##*+........?....+.++..............?+++....?..-.---
=-......+*?#****+.......?.....+.++.?............+.++++?.......--
-.?.......++*++...........?.++++.++.............+.++..........--
--...-...?.+++.+...........+.++.+..+....-.......+++...........-=
..??........++++?..............+........?-......++.+......??--=-
 ....??.....?+*+?.+......???...........-....-..++++.+....--??-.
 ?.?.........+.+++.................?............+...?..-.--.---
  ..?........+*++*++..........??......-.....+++++........???--
   -..-......+++??+*+++..................***#**+...--..--=.-=
    .....???....+?+++++++..+..?.......?++*####++.....-.--=-=
     ..?..?.?.....+.++?++??+++..++++.+++***#**+?...--.-?-=-
      ...?.?....?...+?.++.+.+++++++.?.+.++??.+.??=-..?---=
        .??..?......................?????......-.----===
          .....?..?.......-...........??...---?----===
            ...?.....?...??.......-.....---???---===
               .....?..?......??-.-.-.-.--.--====
                  .-??.....-.????-..-------?==
                       -=....?????==.--==

#  red         over 105 nm high: polish most
*  orange      70 to 105 nm high: polish
+  yellow      35 to 70 nm high: polish lightly
.  pale green  within 35 nm: leave alone
-  light blue  35 to 70 nm low: keep off
=  dark blue   over 70 nm low: keep off
?  black       unknown: measure again

Glass     12,892 pixels
Residues  610
Cuts      1,251 steps
Unknown   305 pixels
Tilt      8.4 fringes removed

The map is too ragged to trust. Don't polish until you have cleaner fringes.
