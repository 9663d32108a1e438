d.pgm c.pgm b.pgm a.pgm --refocus
                        ###*##****#######
                   #**+++.............+++**##
               #**+.....--------------......++*##
             #*+...-------------------------....+*##
          #*+...---=---------------------------....+*#
        #*...---=--------..................-------...+*#
       #+..---=------.........................-------..+##
     #*+..-----------...........................------..+*#
    #*+..--------------...........................------..+#
   #*..-----------====---..........................------..+#
  #*..-----------======--....+++++++++..............------..+*
 #*+..-----...---======--....++++++++++++............------..+#
 #*..-----.....---------....++++++++++++++............------..*
##+..-----.........-.......++++++++++++++++...........---==-..+#
#*+.-----................+++++++++++++++++++..........----=--..#
#*..-----............+++++++++++++++++++++++..........----=--..*
#*..-----..........+++++++++++++++++++++++++..........---===-..*
#*+.-----...........++++++++++++++++++++++++..........---==--..*
##+..----...........+++++++++++++++++++++++...........---==--.+#
 #*..-----............++++++++++++++++++++...........---===-..+#
 #*+..----.............+++++++++++++++++............----==--.+*
  #*..-----................++++++++++..............----==--..*#
   #*..------.....................................----==--..*#
    #*...------.................................-----==--.+*#
     #*+..-------.............................------=--..+*#
      ##+..---------........................----------..+#
        #*...-----------.................-----------..+*#
          #*+..----------------------------------...+*#
            #*+...----------------------------...+*##
               #*+....--------------------....+*##
                  #**++..................++**#
                       ##*************###

#  red         over 105 nm high: polish most
*  orange      70 to 105 nm high: polish
+  yellow      35 to 70 nm high: polish lightly
.  pale green  within 35 nm: leave alone
-  light blue  35 to 70 nm low: keep off
=  dark blue   over 70 nm low: keep off
?  black       unknown: measure again

Glass     14,329 pixels
Residues  0
Cuts      0 steps
Unknown   0 pixels
Tilt      3.2 fringes removed
Focus     0.6 fringes removed

Polish here first:
  161 nm high at 9 o'clock, 100% of the way out
  158 nm high at 1 o'clock, 100% of the way out
  144 nm high at 2 o'clock, 99% of the way out
