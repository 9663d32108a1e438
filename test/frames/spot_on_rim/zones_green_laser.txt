a.pgm b.pgm c.pgm d.pgm --zones --wavelength 532
                        +++++++++++++++++
                   ++++++..............++++++
               ++++..........................++++
             +++................................++++
          +++............---------------...........+++
        +++.........-----================-----........++
       ++........---==========================---......+++
     +++.......---======---------------==========--......++
    ++.......---=====---...............--=========--......++
   ++.......--====---......+++++++++++....--=======--......++
  ++......---====--....++++++++++++++++++....-======--......++
 ++.......--====--...++++++++++++++++++++++...--=====--......++
 ++......--====--...+++++++++++++++++++++++++...--====-......++
++.......-====--...+++++++++++++++++++++++++++...--===--......++
++......--====-...++++++++++++++++++++++++++++...--===--......++
++......--====-...+++++++++++++++++++++++++++++..--====-......++
++......-=====-...+++++++++++++++++++++++++++++..--====-......++
++......-=====--..++++++++++++++++++++++++++++...--====-......++
++......-======-...+++++++++++++++++++++++++++...--===--......++
 ++......-======-...+++++++++++++++++++++++++...--====-.......++
 ++......-======--...+++++++++++++++++++++++...--====--......++
  ++......--=====--...++++++++++++++++++++....--====--......+++
   ++......--=====---.....++++++++++++......--=====--......+++
    ++.......--=====----................---======---......+++
     ++........--======-----........----=======---.......+++
      +++........---=========------===========--........++
        ++.........----====================---........+++
          ++...........-------------------..........+++
            +++..................................++++
               +++............................++++
                  +++++...................++++
                       ++++++++++++++++++

#  red         over 105 nm high: polish most
*  orange      70 to 105 nm high: polish
+  yellow      35 to 70 nm high: polish lightly
.  pale green  within 35 nm: leave alone
-  light blue  35 to 70 nm low: keep off
=  dark blue   over 70 nm low: keep off
?  black       unknown: measure again

Glass     14,329 pixels
Residues  0
Cuts      0 steps
Unknown   0 pixels
Tilt      5.4 fringes removed

Polish here first:
   67 nm high at the center
   58 nm high at 4 o'clock, 100% of the way out
   57 nm high at 1 o'clock, 100% of the way out

Zones, from the center out:
    0-10%    67 nm  polish lightly
   10-20%    65 nm  polish lightly
   20-30%    63 nm  polish lightly
   30-40%    59 nm  polish lightly
   40-50%    32 nm  leave alone
   50-60%   -47 nm  keep off
   60-70%   -84 nm  keep off
   70-80%   -45 nm  keep off
   80-90%    13 nm  leave alone
  90-100%    40 nm  polish lightly
