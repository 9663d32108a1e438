--seed 15 --size 512 --noise 97
                        ?????-???.??????
                  ?????????????.???????.?????-
               ??-???.??.???????????..???.?.??.?-
            ??-???.??.??????.??.???.....?..?.???...?
          ??-.-.??....?????.???.???.?.?.???..?.???..-?
        ??????.???..??..??...?..?.?....?.?..??..??.?.???
      ?==?????.?.??..?..??.??+?+++++????.??..??????????-?=
     ???-?.???.???.?.?.+?++?+++?++??+?+++?*+??++???????????
    =??-???????..?.?.+?+?+..?????...+++?*?###**?+.???.????-?
   ???-.??.???.....++++?..............??*##?##???+.?.-???????
  =??????.??.???..........?..?....?....+??###????++.???...???=
 ??-?-????????..?+..???...??.....??....+??**####???..?????.-???
 =?--?????.?..??..??..?....?......??......+++?*?+++.????.????-?
??????-???..????......?............??..?.....?+++??.?..???.-????
?-???...??...+...?...?.?..?....?.+..?.....??.?...?.?.....-??????
?????????....++..........??..++++?++.?...?.....???......?-?-????
???????.?....+?+.?..........+++++?+......??.......?....-???-????
???????.?.?..+?+.?.??....?....+++........???..??.?...?-??-???-??
????.???.??..????..?.?.......?....................?..?-.?????=??
 ?????..?.?...+?+?.....?.........?.....?.?...???.?..??-?--?-???
 =?-????.?.?..?....?..??--?.?........??....?.?....??..?-?-?????
  ???????.????.?.....--?----..?....+?+++???.?....??-?---?-????
   ?-.?..?.?.?.......?.?-?--....++*??*?*?**++??...?-???-?-??=
    ?-??..????.?.-...?........??*######??#**??..???.????????
     ???..?....???-?--?.....++*#??#####?##*?.?..?..-?????==
      ?.?.???.???????-????.?.??##?###?#??**+.??...?-?-????
        ???.???.???..?..??..???*???*?*?**????....?-?????
          ???.???.??.??.?...?..?++++???++?.?...???????
            -?????.?????????....????????????.???-???
               ?.???????.???????.?.??????.???-???
                  ?.???????..???.??.??????-??-
                        ?..??.???-.-????

#  red         over 105 nm high: polish most
*  orange      70 to 105 nm high: polish
+  yellow      35 to 70 nm high: polish lightly
.  pale green  within 35 nm: leave alone
-  light blue  35 to 70 nm low: keep off
=  dark blue   over 70 nm low: keep off
?  black       unknown: measure again

Glass     205,892 pixels
Residues  17,278
Cuts      48,492 steps
Unknown   17,498 pixels
Tilt      9.5 fringes removed

Polish here first:
  173 nm high at 6 o'clock, 55% of the way out
  141 nm high at 2 o'clock, 59% of the way out
   54 nm high at the center
