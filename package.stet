stet 55 sha384:26ddffcae810c9e652173bd82c143449b901fbec22662ef3d37be99e9c436ea6b13803723d2f2c6d0cbd96cded67af8a

// The program can only touch the frames and pictures that its command line names.
limits src/main.stet
  may read $1, $2, $3, $4
  may edit $--map, $--fringes
