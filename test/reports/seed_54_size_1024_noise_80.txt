--seed 54 --size 1024 --noise 80
                        ==???--?-?------
                  ???-???-???..?..?.?..???.???
               ?=?-???-.........?......?.??..???.
            =?=????-.................?.?.?.?.?..???.
          ???-?.?..?.......................?.?..?.???.
        =?---......?.............................?.?????
      ==??-....?++++..........................?....?...?..
     ???--?...+++++++......+???++++++++??.................?
    ?=--?--....+++++++++++++???+++++++?++++.............????
   ??-----........+++++++??+++++++++++++*+++++.......?.......
  =-----..........+++++++.............?+++*++++..............?
 =?---...........++++++.............???.+++**+++......?....????
 ?-????.........+++++...............??....+++*+++............?-
=--????........++++++......................+++*+++...?....?...--
????..?.......++****++......................++++++........?...?-
--?...........+*###**++++......-............++++++............--
-???.........+**####**+++.....-.............++++++............-?
-???..?......++*###***+++...................++++++.......?....--
?-............++*****++..?..................+++++.....?..?...---
 ?..??..........++++++.....??.......???...++++++.............--
 -????......?.............???........?...?+++++......?..?...--?
  ?.?..?..............................++++++++.............--=
   ???..?...............++++++++++++++++++++.......?.....--?=
    ??.??..............++++++**++++++++++.............?.-???
     ??.???..?........?.++++??++++++++.................--??
      ...??..........................?.....??.......?-?-?=
        ????...............................??..?...-?-?=
          ????.?..??..?........................??----=
            .????..............................--???
               ...?..?................?...??---==
                  ?...?.?..?...........-??-?-?
                        .-??????--??-???

#  red         over 105 nm high: polish most
*  orange      70 to 105 nm high: polish
+  yellow      35 to 70 nm high: polish lightly
.  pale green  within 35 nm: leave alone
-  light blue  35 to 70 nm low: keep off
=  dark blue   over 70 nm low: keep off
?  black       unknown: measure again

Glass     823,592 pixels
Residues  39,421
Cuts      84,190 steps
Unknown   23,671 pixels
Tilt      13.9 fringes removed

Polish here first:
  125 nm high at 9 o'clock, 42% of the way out
   73 nm high at 2 o'clock, 48% of the way out
   70 nm high at 6 o'clock, 47% of the way out
