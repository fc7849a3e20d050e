import ./model { level_name, most_shares }
import ./piles { Floor, Height }
import ./samples { each_pile, pile, scattered_pile }
import ./sets { Recipe, make_set }

fn written(puzzle: Puzzle) -> List<Text> { Sums(puzzle).lines().map(line => line.words) }

test "a hard puzzle, number 11 of seed 7, has every kind of line" {
  expect written(make_set(Recipe { width: 4, depth: 3, height: 4, seed: 7 }, 11)[10]) == [
    "Bottom layer: 10",
    "Height 4: 1 front + 2 side − 1 shared = 2, adding 2 × 3 = 6",
    "Height 3: 1 front + 1 side − 0 shared = 2, adding 2 × 2 = 4",
    "Height 2: 1 front + 0 side − 0 shared = 1, adding 1 × 1 = 1",
    "Fewest: 10 + 6 + 4 + 1 = 21",
    "Most: 10 + 10 + 4 = 24",
    "Ignoring the gaps gives 19",
  ]
}

test "a height in neither view has no line, and nor have the gaps unless they matter" {
  expect written(Puzzle(pile("550/552/001"))) == [
    "Bottom layer: 6",
    "Height 5: 2 front + 2 side − 2 shared = 2, adding 2 × 4 = 8",
    "Height 2: 1 front + 0 side − 0 shared = 1, adding 1 × 1 = 1",
    "Fewest: 6 + 8 + 1 = 15",
    "Most: 10 + 12 + 1 = 23",
  ]
}

// Writes the sums from the rules in NOTES.md, and ends them at the counts of the key's piles.
fn expect_right_sums(puzzle: Puzzle) {
  views = puzzle.views
  bottom = views.top.flat_map(row => row).count(is_covered => is_covered)
  var expected: List<Text> = ["Bottom layer: {bottom}"]
  var terms = "{bottom}", total = bottom, careless = bottom
  for height in reverse 2..=9 {
    front = views.front.count(number => number == height)
    side = views.side.count(number => number == height)
    if front + side == 0 { continue }

    shared = most_shares(views, height)
    needed = front + side - shared
    added = needed * (height - 1)
    counts = "{front} front + {side} side − {shared} shared = {needed}"
    expected.push("Height {height}: {counts}, adding {needed} × {height - 1} = {added}")
    terms.add(" + {added}")
    total += added
    careless += max(front, side) * (height - 1)
  }

  expect total == puzzle.fewest.crate_count()
  expect (careless < total) == (level_name(views) == "hard")
  rows = puzzle.most.heights.map(row => "{row.sum()}").join(" + ")
  expected.push("Fewest: {terms} = {total}")
  expected.push("Most: {rows} = {puzzle.most.crate_count()}")
  if careless < total { expected.push("Ignoring the gaps gives {careless}") }
  expect written(puzzle) == expected
}

test "every small pile's sums are right" {
  (width, depth, tallest) = each((3, 3, 2), (2, 3, 4))
  each_pile(Floor { width, depth }, tallest, candidate => expect_right_sums(Puzzle(candidate)))
}

test "so are any pile's" (floor: Floor, tallest: Height, seed: u32) {
  expect_right_sums(Puzzle(scattered_pile(floor, tallest, seed)))
}
