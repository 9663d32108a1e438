a.pgm b.pgm c.pgm d.pgm --faint 10 --zones
                       ##################
                  ############################
               ##################################
            ########################################
          #################**++...++*#################
        ##############+..==============-.+##############
      #############.-======================..*############
     ###########+.============================.+###########
    ##########*.================================.+##########
   ##########.====================================.*#########
  #########*.======================================-+#########
 #########*.========================================-+#########
 #########.==========================================.*########
#########+-===========================================.#########
#########.=========================?==================.#########
#########.============================================.*########
#########.============================================.#########
#########.============================================.#########
#########+============================================+#########
 #########.==========================================.#########
 #########*-========================================.*#########
  #########*-======================================.*#########
   #########*.====================================.*#########
    ##########+-================================-+##########
     ###########+-============================-+###########
      ############*.-======================-.*############
        ##############+.-==============-.+##############
          #################**++++++**#################
            ########################################
               ##################################
                  ############################
                       ##################

#  red         over 105 nm high: polish most
*  orange      70 to 105 nm high: polish
+  yellow      35 to 70 nm high: polish lightly
.  pale green  within 35 nm: leave alone
-  light blue  35 to 70 nm low: keep off
=  dark blue   over 70 nm low: keep off
?  black       unknown: measure again

Glass     12,892 pixels
Residues  0
Cuts      0 steps
Unknown   1 pixels
Tilt      3.1 fringes removed

Polish here first:
  1409 nm high at 4 o'clock, 99% of the way out
  1376 nm high at 11 o'clock, 100% of the way out
  1370 nm high at 5 o'clock, 100% of the way out

Zones, from the center out:
    0-10% -1420 nm  keep off
   10-20% -1360 nm  keep off
   20-30% -1239 nm  keep off
   30-40% -1063 nm  keep off
   40-50%  -831 nm  keep off
   50-60%  -548 nm  keep off
   60-70%  -212 nm  keep off
   70-80%   180 nm  polish most
   80-90%   631 nm  polish most
  90-100%  1147 nm  polish most
