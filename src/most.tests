import ./samples { pile }

expect largest_pile(pile("311/121/112").views()) == pile("322/222/222")

test "an empty square stays empty" {
  expect largest_pile(pile("310/014").views()) == pile("310/014")
  expect largest_pile(pile("301/133").views()) == pile("303/333")
}
