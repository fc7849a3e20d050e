import ./model { level_name }
import ./piles { Floor, Height }
import ./puzzles { Puzzle }
import ./samples { each_pile, pile, scattered_pile }

fn level(plan: Str) -> Level { Puzzle(pile(plan)).level() }

test "a puzzle is easy if its crossings are all covered, whatever other gaps it has" {
  expect level("22/22") == :easy
  expect level("30/12") == :easy
}

test "lines of height 1 don't cross" { expect level("210/101") == :easy }

test "a puzzle is medium if a crossing is uncovered, but that costs no share" {
  expect level("22/20") == :medium
  expect level("02/22") == :medium
}

test "a puzzle is hard if the gaps cost a share" {
  expect level("02/23") == :hard
  expect level("222/200/200") == :hard
}

test "every small pile has the level that the definition gives" {
  (width, depth, tallest) = each((3, 3, 2), (3, 2, 4), (2, 4, 2))
  each_pile(Floor { width, depth }, tallest, candidate => {
    expect Puzzle(candidate).level().name == level_name(candidate.views())
  })
}

test "so does any pile" (floor: Floor, tallest: Height, seed: u32) {
  candidate = scattered_pile(floor, tallest, seed)
  expect Puzzle(candidate).level().name == level_name(candidate.views())
}
