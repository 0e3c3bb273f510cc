stet 55 sha384:26ddffcae810c9e652173bd82c143449b901fbec22662ef3d37be99e9c436ea6b13803723d2f2c6d0cbd96cded67af8a

// All that this program may access. If its code needs more, stet check says what to add.
limits src/main.stet
  may read args
  may edit $--out
  may connect to args, $--to:6454
  only src/main, test/judged, test/wire may use files
  only src/main, src/play, test/wire may use network
  // An aim that hasn't been steadied would make a lamp blink when someone passes under it.
  only src/aiming, src/angles may use src/angles.aim, src/angles.aim_batch
