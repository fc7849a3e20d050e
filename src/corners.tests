import ./piles { Height }
import ./rays { obstruction_by_rays, same_corner_by_rays, shows_added_crate }
import ./samples { each_pile, pile, scattered_pile }

test "hidden tops are those that no ray reaches" (floor: Floor, tallest: Height, seed: u32) {
  subject = scattered_pile(floor, tallest, seed)
  for corner in Corner.all {
    expect obstruction(subject, corner) == obstruction_by_rays(subject, corner)
  }
}

test "a tower hides the top behind it, and half of each one beside it" {
  expect obstruction(pile("12/11"), :front_right) == Obstruction { hidden: 1, half_hidden: 2 }
  expect obstruction(pile("12/11"), :back_left) == Obstruction { hidden: 0, half_hidden: 0 }
}

test "the best corner is the one opposite a tower" {
  expect best_corner(pile("11/31")) == :front_right
  expect best_corner(pile("11/13")) == :front_left
  expect best_corner(pile("31/11")) == :back_right
  expect best_corner(pile("13/11")) == :back_left
}

test "ties go to the front right" { expect best_corner(pile("22/22")) == :front_right }

// These are the fewest and the most in puzzle 3 of seed 7.
test "a pile gives up a tie, to take the other's best corner" {
  (fewest, most) = (pile("1101/1401/1131"), pile("1101/1401/1331"))
  expect best_corner(fewest) == :front_left and best_corner(most) == :front_right
  expect best_same_corner(fewest, most) == Corner.front_left
  expect best_same_corner(most, fewest) == Corner.front_left
}

test "there's no same corner if either pile would show less from it" {
  expect best_same_corner(pile("11/31"), pile("13/11")) is none

  // In puzzle 7 of seed 7, the back left hides no more of either pile, but half-hides more of one.
  expect best_same_corner(pile("1144/0311/0021"), pile("1344/0333/0022")) is none
}

test "ties for the same corner go front right, front left, back right, back left" {
  level = pile("22/22")
  expect best_same_corner(level, level) == Corner.front_right
  expect best_same_corner(level, pile("12/21")) == Corner.front_right
  expect best_same_corner(level, pile("21/12")) == Corner.front_left
  expect best_same_corner(level, pile("33/11")) == Corner.back_right
  expect best_same_corner(level, pile("13/11")) == Corner.back_left
}

test "the same corner is the first that rays find best for both piles" (
  floor: Floor,
  tallest: Height,
  seeds: (u32, u32),
) {
  (one, other) = (scattered_pile(floor, tallest, seeds.0), scattered_pile(floor, tallest, seeds.1))
  expect best_same_corner(one, other) == same_corner_by_rays(one, other)
}

test "turning doesn't mirror a pile" {
  expect turned(pile("123/456"), :front_left) == pile("41/52/63")
}

test "an added crate that shows by half a top isn't hidden" {
  expect hides_added_crates(pile("13/11"), pile("13/21"), :front_right)
  expect not hides_added_crates(pile("13/11"), pile("23/11"), :front_right)
  expect not hides_added_crates(pile("13/11"), pile("13/21"), :back_left)
}

test "added crates are hidden just when no ray reaches a top or a side of one" {
  (floor, corner) = (Floor { width: 3, depth: 2 }, each(Corner.all))
  each_pile(floor, 3, larger => {
    for row, heights in larger.heights {
      for file, height in heights {
        for lower in 0..height {
          var smaller = larger
          smaller.heights[row][file] = lower
          expect hides_added_crates(smaller, larger, corner)
            != shows_added_crate(smaller, larger, corner)
        }
      }
    }
  })
}
