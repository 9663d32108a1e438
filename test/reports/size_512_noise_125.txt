--size 512 --noise 125
                        ????????????????
                  ????????????????????????????
               ??????????????????????????????????
            ???????????????.????????????????????????
          ??????????????????.?????????????????????????
        ????????????????????.???????????????????????????
      ???????????????????..???????????????????????????????
     ?????????????????-??????+?????????????????????????????
    ????????????????????????...?.???..+?????????????????????
   ???????????????????..???????????...???????????????????????
  ??????????????????????.?????????????????????????????????????
 ???????????????????.??????..?..??????????????????+????????????
 ?????????????????????????????..????????..?????????????????????
???????????????????????.?.?.??.????.??..?..?.???????????????????
??????????????????.???????.??.+?????..?.????..??????????????????
??????????????*?????????.?.?????+???.????.??????????????????????
???????????????????..?????.??.?+??.??....??.??.?..??????????????
?????????????????????.???..?.?????.?...??-??.?...???????????????
?????????????????.?.???..???..??????..??-??????.???.?.??????????
 ??????????????????????.????.????????.??-??????????????????????
 ?????????????++??????.?.???????????-??????????????????????????
  ?????????????????????.????-??..??-?-?-????.?????????????????
   ????????????.????????.??????.????????????**???????????????
    ?????????????.????????.?????????????????????????????????
     ??????????????????????????????????????????????????????
      ???????????????????????.????????..??????????????????
        ?????????????????????.??.?.?????????????????????
          ??????????????????????????-?????????????????
            ????????????????????????????????????????
               ??????????????????????????????????
                  ????????????????????????????
                        ????????????????

#  red         over 105 nm high: polish most
*  orange      70 to 105 nm high: polish
+  yellow      35 to 70 nm high: polish lightly
.  pale green  within 35 nm: leave alone
-  light blue  35 to 70 nm low: keep off
=  dark blue   over 70 nm low: keep off
?  black       unknown: measure again

Glass     205,892 pixels
Residues  29,090
Cuts      106,700 steps
Unknown   118,585 pixels
Tilt      unknown

Most of the map is unknown. Don't polish until you have cleaner fringes.
