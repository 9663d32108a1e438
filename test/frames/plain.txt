a.pgm b.pgm c.pgm d.pgm
                        ###*************
                   ###***********************#
               ###******+++++++++++++++++++*****#
            ###****++++++................++++++*****
          ###***+++++.........................++++****#
        ###***++++..............................++++***#
       ##***++++...........------------........+++++++***#
     ###***+++.........----------------.....++++++++++++**#
    ###**+++.......-------===========--...+++*****+++++++**##
   ###**++....---====--===============-...++*******+++++++**##
  ###**++...-=========================-...++******++++..+++**#
 ###***+...-===========================-....+++++++......++***#
 ###**++..-=============================--...............+++***
####**++..-===============================---.............+++**#
###***++..--=================??????===========------......+++**#
###**+++...--===============????????=============----.....+++**#
###**+++.....--=============????????=============----.....+++**#
###***++......---============???????=============----.....+++**#
###***++......----==============================----......+++**#
 ??????+.......----=============================----......++***
 ###***++......-------=======================??????......+++**#
  ###**+++...........----==================??????????...+++***#
   ###**+++..............--================???????????..++***#
    ###**+++.....+++++.....--============-????????????+++***#
     ###**++++++++++++++....---------------???????????++***
      ###***+++++++*++++.....------------...????????+++**#
        ##****++++++++++.........................++++***
         ###*****+++++++........?..............++++****
            ###****+++++..................++++++****
               ##*****++++++++++++++++++++++******
                  ##*******++++++++++++********
                        *****************

#  red         over 105 nm high: polish most
*  orange      70 to 105 nm high: polish
+  yellow      35 to 70 nm high: polish lightly
.  pale green  within 35 nm: leave alone
-  light blue  35 to 70 nm low: keep off
=  dark blue   over 70 nm low: keep off
?  black       unknown: measure again

Glass     14,536 pixels
Residues  0
Cuts      0 steps
Unknown   678 pixels
Tilt      7.2 fringes removed

Polish here first:
  148 nm high at 9 o'clock, 100% of the way out
  140 nm high at 8 o'clock, 98% of the way out
  133 nm high at 10 o'clock, 98% of the way out
