stet 55 sha384:26ddffcae810c9e652173bd82c143449b901fbec22662ef3d37be99e9c436ea6b13803723d2f2c6d0cbd96cded67af8a

// All that this program may access. If its code needs more, stet check says what to add.
limits src/main.stet
  may edit $1
  // The student's sheet has no way to work out an answer.
  only src/puzzles may use src/fewest.stet, src/most.stet
  only src/sets may use src/random_piles.stet
  only src/fewest may use src/bounds.stet
  only src/booklet, src/puzzles, src/sets, src/sums may use src/levels.stet
  only src/booklet, src/key, src/sets, src/sums, src/working may use src/puzzles.stet
  only src/main may use src/sets.stet
