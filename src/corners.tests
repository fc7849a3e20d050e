import ./piles { Height }
import ./rays { clear_rays }
import ./samples { pile, scattered_pile }

fn obstruction_by_rays(subject: Pile, corner: Corner) -> Obstruction {
  var found = Obstruction { hidden: 0, half_hidden: 0 }
  for row, heights in subject.heights {
    for file, height in heights {
      if height == 0 { continue }
      seen = clear_rays(subject, corner, row, file)
      if seen == 0 { found.hidden += 1 } else if seen < 4 { found.half_hidden += 1 }
    }
  }

  found
}

test "hidden tops are those that no ray reaches" (floor: Floor, tallest: Height, seed: u32) {
  subject = scattered_pile(floor, tallest, seed)
  for corner in Corner.all {
    expect obstruction(subject, corner) == obstruction_by_rays(subject, corner)
  }
}

test "a tower hides the top behind it, and half of each one beside it" {
  expect obstruction(pile("12/11"), :front_right) == Obstruction { hidden: 1, half_hidden: 2 }
  expect obstruction(pile("12/11"), :back_left) == Obstruction { hidden: 0, half_hidden: 0 }
}

test "the best corner is the one opposite a tower" {
  expect best_corner(pile("11/31")) == :front_right
  expect best_corner(pile("11/13")) == :front_left
  expect best_corner(pile("31/11")) == :back_right
  expect best_corner(pile("13/11")) == :back_left
}

test "ties go to the front right" { expect best_corner(pile("22/22")) == :front_right }

test "turning doesn't mirror a pile" {
  expect turned(pile("123/456"), :front_left) == pile("41/52/63")
}
