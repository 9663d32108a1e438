a.pgm b.pgm c.pgm d.pgm
                        +++++++++++++++++
                   ++++++++++......++++++++++
               ++++++......................++++++
             +++++.............................+++++
          ++++..........-----------------.........++++
        ++++.......----=====================--.......+++
       +++.......--============================--.....++++
     ++++......--=========------------===========--.....+++
    +++......--=======---..............--==========-.....+++
   +++.....--======--.....++++++++++++....-=========-.....+++
  +++.....--======-....+++++*********++++...--=======-.....+++
 +++.....--======-...++++**************++++...--======-.....+++
 +++.....-======-..++++*******************+++..--=====--.....++
+++.....--=====-..++++*********************+++..--=====-.....+++
+++.....-=====--..+++***********************++...-=====--.....++
+++.....-=====--..+++***********************+++..--====--.....++
+++.....-=====--..+++***********************+++..--====--.....++
+++.....-======-..+++***********************+++..-=====--.....++
+++.....-======--..+++*********************+++...-=====-.....+++
 ++.....-=======-..++++*******************+++...-=====--.....+++
 +++.....-=======-..+++++***************++++...-======-.....+++
  +++.....-=======-...++++++********++++++...--======-......+++
   +++.....--======--....++++++++++++++....--=======-......+++
    +++.....--========--................--========--......+++
     +++......--=========----......---==========--......++++
      +++.......--============================--.......+++
        +++........--=======================--.......++++
          +++..........-----=========-----.........++++
            ++++................................+++++
               ++++..........................+++++
                  +++++++..............+++++++
                       ++++++++++++++++++

#  red         over 105 nm high: polish most
*  orange      70 to 105 nm high: polish
+  yellow      35 to 70 nm high: polish lightly
.  pale green  within 35 nm: leave alone
-  light blue  35 to 70 nm low: keep off
=  dark blue   over 70 nm low: keep off
?  black       unknown: measure again

Glass     14,329 pixels
Residues  0
Cuts      0 steps
Unknown   0 pixels
Tilt      5.4 fringes removed

Polish here first:
   80 nm high at the center
   69 nm high at 4 o'clock, 100% of the way out
   68 nm high at 1 o'clock, 100% of the way out
