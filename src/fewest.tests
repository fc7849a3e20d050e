import ./most { largest_pile }
import ./piles { Floor }
import ./samples { each_pile, pile, scattered_pile }

fn fewest(plan: Str) -> Int { smallest_pile(pile(plan).views()).pile.crate_count() }

test "a solid cube needs one peak in each line" { expect fewest("333/333/333") == 9 + 3 * 2 }

test "a row gives up its first file to a row that has no other" {
  expect smallest_pile(pile("33/30").views()).pile == pile("13/30")
}

test "lines of one height need a peak each if they cross on an empty square" {
  expect fewest("02/23") == 7
}

test "an empty floor, and empty lines" {
  expect fewest("00/00") == 0
  expect fewest("202/000/202") == 6
}

test "the counts are those that trying every pile finds" {
  set_time_limit(120s)
  (width, depth, tallest) = each((3, 3, 3), (4, 2, 3), (2, 3, 5), (4, 4, 1), (1, 4, 4))

  var counts = Map<Text, (Views, Int, Int)>()
  each_pile(Floor { width, depth }, tallest, candidate => {
    views = candidate.views()
    count = candidate.crate_count()
    edit found = counts.get_or_insert("{views}", (views, count, count))
    found.1 = min(found.1, count)
    found.2 = max(found.2, count)
  })

  for _, (views, least, greatest) in counts {
    expect smallest_pile(views).pile.crate_count() == least
    expect largest_pile(views).crate_count() == greatest
  }
}

test "the search passes its own checks on any floor" (floor: Floor, tallest: Height, seed: u32) {
  original = scattered_pile(floor, tallest, seed)
  smallest = smallest_pile(original.views()).pile
  expect smallest.views() == original.views()
  expect smallest.crate_count() <= original.crate_count()
}
