--size 512 --noise 120
                        ????????????????
                  ????????????????????????????
               ??????????????????????????????????
            ???????????????+????????????????????????
          ??????????????????+????*????????????????????
        ????????????????????*????*??????????????????????
      ???????????????-???++???????????????????????????????
     ????????.????????.??????#?????????????????????????????
    ???????+?+??????????????*+??+???**##????????????????????
   ????????*??????????++??????+????+++???????#???????????????
  ?????????????#????????.?????.???.??????+????*???????????????
 ???????##?????????++????.?..?..???????..???+???*?*???????????.
 ??????????????????????.??.???..?????.??..?????????????????????
????????#??##??????..??.....??+????.?...?..?.????????+??????????
????.????#????????+?.??.??.?+++??+??+...????..??????????????????
??????????????#?????????.?.+?+?++???.???...???..????????????????
???????????????????..?????.??+?+??++?....??.??.?.+???.??????????
?????????.???+???.???.???..?..??????...??.??.?...???????????????
????????????+????.?.??...??...??????..??.-?????.???.?.??????????
 ????????.????????????..??.?.???????..??-??????????????????????
 ??????...????++??????...??.???.????-???????.??????????????????
  ?????????????????????.????-----??-?-?-?.??.?.???????????????
   ????????????.????????.???-??--?-???????+?*+???????=???????
    ?????????????.????????.????????.????????????????=???????
     ????????.????.??????.?????????????????????.?=?????????
      ???????????????????????.????????..???.??????????????
        ?????????????????????.??.?-?????-???????????????
          ??????????????????????????=?????????????????
            ????????????????????????????????????????
               ??????????????????????????????????
                  ????????????????????????????
                        ????????????????

#  red         over 105 nm high: polish most
*  orange      70 to 105 nm high: polish
+  yellow      35 to 70 nm high: polish lightly
.  pale green  within 35 nm: leave alone
-  light blue  35 to 70 nm low: keep off
=  dark blue   over 70 nm low: keep off
?  black       unknown: measure again

Glass     205,892 pixels
Residues  27,095
Cuts      95,855 steps
Unknown   82,541 pixels
Tilt      8.5 fringes removed

Most of the map is unknown. Don't polish until you have cleaner fringes.
