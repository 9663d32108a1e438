--seed 1 --size 512 --noise 90
                        -=--?-???-?.???.
                  ?=???????..??????..?.?..????
               ?===????--.????.???..?.??.?.?????.
            ???==??=??==???.......?????..?.???.?..??
          ????=?=?======?=-.....?..??........?.?.?.???
        ==??-?==???==??==-......?.??.?.....??.?.?...??..
      ???-???-==??=====?-...+?+++?++++++?++...?.???.???.??
     ???---?.-?=??=??---....++++??+?++++?+++++?.?....??.?.?
    ?-?.?...?.??.................?....+++++++++?..????.??.??
   ?-?..???+?+?+?+................?....????+*++++???...??....
  ??.?..??++******+....................?...++++++?+...????..??
 ?-.?.+?**?#?##?*??.....?.?......?...........++?++++..?.????.?.
 ??????+**##?###*++....................?.....?+++++??.?..?....?
-???..+?**?##?##*+.............................++++?+.......?.??
-?....+++**####*+.??..........++++?.............+???+.?..?..????
??...?..++??*#*?+...?.......++++++?..?..........++?++...?....?.?
?--?..??.??+?+??............+++++++.............++++....?.?.????
??.........++++...?.?...........+?..............++++...??....??-
????.??.?...+?++................................?+++.....?...??-
 ??.????..?.??++++...??..........?.............?++?..??.??..???
 ?..???......+++++..?.....?..............?....+.++.?...?...????
  -???....??..++??++................?......++?+?..??.-?.?-????
   .??....??....++++++..................++**#**++.??...--????
    ??.?.?..??....++?++?++.??..........+**?##????.---?.??-??
     ?.????.?..??..+?+?++++?++?++?+.?+?+??****+....---??-=?
      ?.???...?........++?+++++++?.+??.+?.++....?--???--??
        ?????...?.????...?.?........??.....???.-???--??=
          ...???.???..?.....?.??..?..?????--???-?--???
            -.????.....??...?.?..???.?--?---??----??
               .??.??.?..??..?....?..????????-???
                  ?-??.?...???????.?-?---=???=
                        --?-??-?????????

#  red         over 105 nm high: polish most
*  orange      70 to 105 nm high: polish
+  yellow      35 to 70 nm high: polish lightly
.  pale green  within 35 nm: leave alone
-  light blue  35 to 70 nm low: keep off
=  dark blue   over 70 nm low: keep off
?  black       unknown: measure again

Glass     205,892 pixels
Residues  13,913
Cuts      34,665 steps
Unknown   10,503 pixels
Tilt      8.4 fringes removed

Polish here first:
  147 nm high at 10 o'clock, 62% of the way out
  125 nm high at 5 o'clock, 61% of the way out
   71 nm high at 1 o'clock, 56% of the way out
