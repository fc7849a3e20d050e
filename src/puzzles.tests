import ./samples { pile }

const usual = Recipe { width: 4, depth: 3, height: 4, seed: 1 }

fn views_of(set: [Puzzle]) -> List<Views> { set.map(puzzle => puzzle.views) }

// Whether every covered square can be reached from any other, by steps across their edges.
fn is_one_patch(top: [List<Bool>]) -> Bool {
  var left = List<(Int, Int)>()
  for row, squares in top {
    for file, is_covered in squares {
      if is_covered { left.push((row, file)) }
    }
  }

  var reached: List<(Int, Int)> = [left.pop() else return false]
  while reached.pop() is some((row, file)) {
    for square in copy left {
      if (square.0 - row).abs() + (square.1 - file).abs() == 1 { reached.push(square) }
    }

    left.retain(square => not reached.has(square))
  }

  left.is_empty()
}

expect not is_one_patch(pile("10/01").views().top)

test "a puzzle holds both extremes" {
  puzzle = Puzzle(pile("32/31"))
  expect puzzle.fewest == pile("32/31")
  expect puzzle.most == pile("32/32")
}

test "a puzzle is one pile of the size asked for, with two different answers" (recipe: Recipe) {
  for puzzle in make_set(recipe, 4) {
    views = puzzle.views
    expect views.floor == Floor { width: recipe.width, depth: recipe.depth }
    expect views.front.max() == recipe.height
    expect not views.front.has(0) and not views.side.has(0)
    expect is_one_patch(views.top)
    expect puzzle.fewest.crate_count() < puzzle.most.crate_count()
  }
}

test "every size has a page of puzzles" {
  recipe = Recipe { width: each(2..=9), depth: each(2..=9), height: each(2..=9), seed: 0 }
  expect make_set(recipe, 4).size == 4
}

test "a set has no repeats" {
  set = make_set(Recipe { width: 3, depth: 2, height: 3, seed: 5 }, 100)
  expect Set.of(views_of(set)).size == 100
}

test "a seed always gives the same puzzles, however many are asked for" {
  expect views_of(make_set(usual, 3)) == views_of(make_set(usual, 9))[..3]
  expect views_of(make_set(usual, 3)) != views_of(make_set(Recipe { ..usual, seed: 2 }, 3))
}

// They are the solid block, and the four blocks that lack a corner.
test "the smallest size has only five puzzles" {
  smallest = Recipe { width: 2, depth: 2, height: 2, seed: 1 }
  expect make_set(smallest, 5).size == 5
  expect make_set(smallest, 6) fails TooFew { found: 5 }
}
