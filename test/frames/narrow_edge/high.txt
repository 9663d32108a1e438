a.pgm b.pgm c.pgm d.pgm --zones
                       ##################
                  ####*+................+*####
               ###+.........--------------...+###
            ##*.....................----------...*##
          ##+................................----..+##
        ##+..........................................+##
      ##+..............................................+##
     ##..................................................##
    #*....................................................*#
   #*......................................................*#
  #*........................................................*#
 ##.............++++++.......................................##
 #+............++++++++......................................+#
##..............+++++++.......................................##
##...............++++.........................................##
#*............................................................*#
#*............................................................*#
#*.--------...................................................##
##..-------------.............................................##
 #+.----------------.........................................*#
 ##.------------------.......................................##
  #*.-------------------....................................*#
   #+.------------------...................................*#
    #*.-----------------..................................*#
     #*..---------------.................................##
      ##+.-------------................................+##
        ##..---------................................+##
          ##+..----................................+##
            ##*.................................+###
               ###+..........................*###
                  ####*++..............+*#####
                       ##################

#  red         over 105 nm high: polish most
*  orange      70 to 105 nm high: polish
+  yellow      35 to 70 nm high: polish lightly
.  pale green  within 35 nm: leave alone
-  light blue  35 to 70 nm low: keep off
=  dark blue   over 70 nm low: keep off
?  black       unknown: measure again

Glass     12,892 pixels
Residues  0
Cuts      0 steps
Unknown   0 pixels
Tilt      2.5 fringes removed

Polish here first:
  318 nm high at 5 o'clock, 100% of the way out
  311 nm high at 4 o'clock, 99% of the way out
  307 nm high at 7 o'clock, 100% of the way out

Zones, from the center out:
    0-10%   -30 nm  leave alone
   10-20%   -30 nm  leave alone
   20-30%   -26 nm  leave alone
   30-40%   -21 nm  leave alone
   40-50%   -20 nm  leave alone
   50-60%   -23 nm  leave alone
   60-70%   -28 nm  leave alone
   70-80%   -30 nm  leave alone
   80-90%   -30 nm  leave alone
  90-100%   113 nm  polish most
