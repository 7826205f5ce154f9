stet 55 sha384:26ddffcae810c9e652173bd82c143449b901fbec22662ef3d37be99e9c436ea6b13803723d2f2c6d0cbd96cded67af8a

// All that this program may access. If its code needs more, stet check says what to add.
limits src/main.stet
  may edit $--out, tile
  only src/main may use files

  // The tile can't depend on the clock, on chance or on how many threads there are.
  only src/main may use ports
  nobody may use tasks

  // A lock waits a random time between tries. A claim on main rules out any other use.
  only src/main may use Random

// The scripts that are written in Stet don't ship.
limits test/fallbacks.stet
  only test/fallbacks may use ports

limits test/plain.stet
  only test/plain may use ports
