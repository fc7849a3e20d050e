import ./samples { pile }

test "a puzzle holds both extremes" {
  puzzle = Puzzle(pile("32/31"))
  expect puzzle.fewest == pile("32/31")
  expect puzzle.most == pile("32/32")
}
