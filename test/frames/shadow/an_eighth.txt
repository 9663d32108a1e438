a.pgm b.pgm c.pgm d.pgm --zones
                       ??????????????????
                  ????????============????????
               ?????========================?????
            ????-===============================????
          ???.-------=======================------.???
        ???......--------===============--------.....???
      ???..........--------------------------..........???
     ??+++............--------------------............+++??
    ??*++++...............------------..............++++**??
   ??***+++++......................................++++****??
  ??#****+++++....................................++++****##??
 ??###****+++++..................................++++****####??
 ??###****++++++..............????..............+++++****####??
??#####****+++++...........??????????..........+++++****######??
??#####****++++++.........????????????.........+++++****######??
??#####****++++++........??????????????.......++++++****######??
??#####****+++++.........??????????????........+++++****######??
??####*****+++++..........????????????.........+++++****######??
??####****+++++............??????????..........+++++****######??
 ??##****+++++...++++++.......????..............+++++****####??
 ??#****++++++++++++++++++.......................+++++***####??
  ??***+++++..++++*******++.......................+++++***##??
   ??*++++....+++*********++....------.............++++****??
    ??+++......+++*******++....----------............++++*??
     ??..........+++++++++....--------------..........+++??
      ???...................---========--------........???
        ???..----.......----===============------....???
          ???---==============================-----???
            ????================================????
               ?????========================?????
                  ????????============????????
                       ??????????????????

#  red         over 105 nm high: polish most
*  orange      70 to 105 nm high: polish
+  yellow      35 to 70 nm high: polish lightly
.  pale green  within 35 nm: leave alone
-  light blue  35 to 70 nm low: keep off
=  dark blue   over 70 nm low: keep off
?  black       unknown: measure again

Glass     12,892 pixels
Residues  0
Cuts      0 steps
Unknown   1,732 pixels
Tilt      5.0 fringes removed

Polish here first:
  166 nm high at 3 o'clock, 92% of the way out
  145 nm high at 9 o'clock, 93% of the way out
  101 nm high at 7 o'clock, 52% of the way out

Zones, from the center out:
    0-10%  unknown  measure again
   10-20%  unknown  measure again
   20-30%    -5 nm  leave alone
   30-40%     1 nm  leave alone
   40-50%     7 nm  leave alone
   50-60%     8 nm  leave alone
   60-70%     4 nm  leave alone
   70-80%    -2 nm  leave alone
   80-90%    -6 nm  leave alone
  90-100%  unknown  measure again
