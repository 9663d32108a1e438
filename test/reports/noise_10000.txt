--noise 10000
                        ????????????????
                  ????????????????????????????
               ??????????????????????????????????
            ????????????????????????????????????????
          ????????????????????????????????????????????
        ????????????????????????????????????????????????
      ????????????????????????????????????????????????????
     ??????????????????????????????????????????????????????
    ????????????????????????????????????????????????????????
   ??????????????????????????????????????????????????????????
  ????????????????????????????????????????????????????????????
 ??????????????????????????????????????????????????????????????
 ??????????????????????????????????????????????????????????????
????????????????????????????????????????????????????????????????
????????????????????????????????????????????????????????????????
????????????????????????????????????????????????????????????????
????????????????????????????????????????????????????????????????
????????????????????????????????????????????????????????????????
????????????????????????????????????????????????????????????????
 ??????????????????????????????????????????????????????????????
 ??????????????????????????????????????????????????????????????
  ????????????????????????????????????????????????????????????
   ??????????????????????????????????????????????????????????
    ????????????????????????????????????????????????????????
     ??????????????????????????????????????????????????????
      ????????????????????????????????????????????????????
        ????????????????????????????????????????????????
          ????????????????????????????????????????????
            ????????????????????????????????????????
               ??????????????????????????????????
                  ????????????????????????????
                        ????????????????

#  red         over 105 nm high: polish most
*  orange      70 to 105 nm high: polish
+  yellow      35 to 70 nm high: polish lightly
.  pale green  within 35 nm: leave alone
-  light blue  35 to 70 nm low: keep off
=  dark blue   over 70 nm low: keep off
?  black       unknown: measure again

Glass     3,294,288 pixels
Residues  1,096,201
Cuts      5,365,562 steps
Unknown   3,293,609 pixels
Tilt      unknown

Most of the map is unknown. Don't polish until you have cleaner fringes.
