import ./corners { Corner }
import ./model { level_name }
import ./piles { Height }
import ./rays { same_corner_by_rays }
import ./samples { each_pile, pile, ungraded_set }

const usual = Recipe { width: 4, depth: 3, height: 4, seed: 1 }

fn views_of(set: [Puzzle]) -> List<Views> { set.map(puzzle => puzzle.views) }

// Returns how many squares the top view covers.
fn cover_of(views: Views) -> Int { views.top.sum(row => row.count(is_covered => is_covered)) }

fn levels_of(set: [Puzzle]) -> List<Text> { set.map(puzzle => "{level_name(puzzle.views)}") }

// The levels that a grade asks of a set's first twelve puzzles.
fn twelve_levels(grade: Grade) -> List<Text> {
  page = if grade is :mixed { "easy medium medium hard " } else { "{grade.name} ".repeat(4) }
  page.repeat(3).words().map(word => "{word}")
}

// Whether every covered square can be reached from any other, by steps across their edges.
fn is_one_patch(top: [List<Bool>]) -> Bool {
  var left = List<(Int, Int)>()
  for row, squares in top {
    for file, is_covered in squares {
      if is_covered { left.push((row, file)) }
    }
  }

  var reached: List<(Int, Int)> = [left.pop() else return false]
  while reached.pop() is some((row, file)) {
    for square in copy left {
      if (square.0 - row).abs() + (square.1 - file).abs() == 1 { reached.push(square) }
    }

    left.retain(square => not reached.has(square))
  }

  left.is_empty()
}

expect not is_one_patch(pile("10/01").views().top)

// What NOTES.md promises of each puzzle.
fn expect_as_promised(puzzle: Puzzle, recipe: Recipe) {
  views = puzzle.views
  expect views.floor == Floor { width: recipe.width, depth: recipe.depth }
  expect views.front.max() == recipe.height
  expect not views.front.has(0) and not views.side.has(0)
  expect is_one_patch(views.top)

  covered = cover_of(views)
  expect covered * 5 >= recipe.width * recipe.depth * 3
  if recipe.width * recipe.depth >= 8 { expect covered < recipe.width * recipe.depth }

  spread = puzzle.most.crate_count() - puzzle.fewest.crate_count()
  expect spread > 0
  expect spread + 1 >= recipe.width or spread + 1 >= recipe.depth

  expect (puzzle.same_corner is not none) == recipe.same_corner
}

// ## Which puzzles a set may have

test "a puzzle is one pile of the size asked for, with answers well apart" (recipe: Recipe) {
  for puzzle in ungraded_set(recipe, 4) { expect_as_promised(puzzle, recipe) }
}

test "every size has a page of such puzzles" {
  (width, depth, height) = (each(2..=9), each(2..=9), each(2..=9))
  recipe = Recipe { width, depth, height, seed: 0, same_corner: each(false, true) }
  set = make_set(recipe, 4)
  expect set.size == 4
  for puzzle in set { expect_as_promised(puzzle, recipe) }
}

// On a low pile the answers are often close, and a long set comes down to both limits.
test "a long set reaches the least cover and the least spread, and goes no lower" {
  (width, depth, least_cover, least_spread) = each((4, 4, 10, 3), (5, 3, 9, 2), (3, 7, 13, 2))
  set = make_set(Recipe { width, depth, height: 2, seed: 1 }, 300)
  covers = set.map(puzzle => cover_of(puzzle.views))
  expect covers.min() == least_cover
  expect set.map(puzzle => puzzle.most.crate_count() - puzzle.fewest.crate_count()).min()
    == least_spread
}

// Returns the views of every puzzle that NOTES.md's rules allow, by trying every pile.
fn allowed_views(floor: Floor, height: Height) -> Set<Views> {
  area = floor.width * floor.depth
  var counts = Map<Views, List<Int>>()
  each_pile(floor, height, subject => {
    counts.get_or_insert(subject.views(), []).push(subject.crate_count())
  })

  var allowed = Set<Views>()
  for views, crates in counts {
    covered = cover_of(views)
    spread = crates.sorted()[crates.size - 1] - crates.sorted()[0]
    if views.front.has(height)
        and not views.front.has(0)
        and not views.side.has(0)
        and is_one_patch(views.top)
        and covered * 5 >= area * 3
        and (area < 8 or covered < area)
        and spread + 1 >= min(floor.width, floor.depth) {
      allowed.add(views)
    }
  }

  allowed
}

// A rule that nobody has written down would make the set run out early.
test "on floors either side of 8 squares, it makes just the puzzles that the written rules allow" {
  (width, depth) = each((2, 2), (2, 3), (3, 2), (2, 4), (4, 2), (3, 3))
  allowed = allowed_views(Floor { width, depth }, 2)
  recipe = Recipe { width, depth, height: 2, seed: 1 }
  expect Set.of(views_of(make_set(recipe, allowed.size))) == allowed
  expect make_set(recipe, allowed.size + 1) fails TooFew { found: allowed.size, level: none }
}

test "a set has no repeats" {
  same_corner = each(false, true)
  set = make_set(Recipe { width: 3, depth: 2, height: 3, seed: 5, same_corner }, 100)
  expect Set.of(views_of(set)).size == 100
}

// ## Seeds

// A tutor may have only the seed at the foot of an old sheet.
test "a seed gives the puzzle that it always has" {
  expect make_set(Recipe { ..usual, seed: 7 }, 1)[0].views == pile("0030/3333/4434").views()
}

test "another seed gives other puzzles" {
  expect views_of(make_set(usual, 3)) != views_of(make_set(Recipe { ..usual, seed: 2 }, 3))
}

test "a longer set begins with the same puzzles and corners" {
  grade: Grade? = each(none, :easy, :medium, :hard, :mixed)
  recipe = Recipe { ..usual, seed: each(1, 7), grade, same_corner: each(false, true) }
  longest = make_set(recipe, 12)
  for count in 1..=12 { expect make_set(recipe, count) == longest[..count] }
}

// Seed 13 misses 20,000 times before its first puzzle.
test "so does a set of rare puzzles, which keeps every other rule too" {
  set_time_limit(120s)
  low = Recipe { width: 4, depth: 4, height: 2, seed: 13, grade: :hard }
  set = make_set(low, 12)
  expect levels_of(set) == twelve_levels(:hard)
  for puzzle in set { expect_as_promised(puzzle, low) }
  expect make_set(low, 2) == set[..2]
}

// ## Levels

test "a graded set has its levels, and keeps every other rule" (recipe: Recipe, grade: Grade) {
  // Smaller sizes may not have the level at all.
  roomy = Recipe {
    ..recipe,
    width: max(recipe.width, 3),
    depth: max(recipe.depth, 3),
    height: max(recipe.height, 3),
    grade,
  }

  set = make_set(roomy, 6)
  expect levels_of(set) == twelve_levels(grade)[..6]
  expect Set.of(views_of(set)).size == 6
  for puzzle in set { expect_as_promised(puzzle, roomy) }
}

// test/levels.sh makes twelve at every size. These are the sizes where each level is rarest.
test "the rarest levels have twelve puzzles" {
  (width, depth, height) = each((3, 3, 3), (9, 3, 3), (3, 3, 9), (9, 9, 3))
  (grade, same_corner) = (each(Grade.all), each(false, true))
  set = make_set(Recipe { width, depth, height, seed: 1, grade, same_corner }, 12)
  expect levels_of(set) == twelve_levels(grade)
  expect Set.of(views_of(set)).size == 12
}

// ## The same corner for both piles

const same_corner_seven = Recipe { ..usual, seed: 7, same_corner: true }

test "seed 7 has the same four puzzles in a same-corner set" {
  set = make_set(same_corner_seven, 4)
  expect views_of(set) == views_of(make_set(Recipe { ..usual, seed: 7 }, 4))
  expect set.filter_map(puzzle => puzzle.same_corner?.label)
    == ["front right", "front left", "front left", "front right"]
}

test "a same-corner set passes over just the puzzles that have no corner best for both piles" {
  var expected = List<(Views, Corner?)>()
  for puzzle in make_set(Recipe { ..usual, seed: 7 }, 400) {
    corner = same_corner_by_rays(puzzle.fewest, puzzle.most)
    if corner is not none { expected.push((puzzle.views, corner)) }
  }

  expect expected.size == 276
  expect make_set(same_corner_seven, 276).map(puzzle => (puzzle.views, puzzle.same_corner))
    == expected
}

// ## Running out

// They are the solid block, and the four blocks that lack a corner.
test "the smallest size has only five puzzles" {
  smallest = Recipe { width: 2, depth: 2, height: 2, seed: 1, same_corner: each(false, true) }
  expect make_set(smallest, 5).size == 5
  expect make_set(smallest, 6) fails TooFew { found: 5, level: none }
}

test "when a level runs out, only that level's puzzles are counted" {
  smallest = Recipe { width: 2, depth: 2, height: 2, seed: 1, same_corner: each(false, true) }
  expect make_set(Recipe { ..smallest, grade: :easy }, 2) fails TooFew {
    found: 1,
    level: some(:easy),
  }

  expect make_set(Recipe { ..smallest, grade: :medium }, 5) fails TooFew {
    found: 4,
    level: some(:medium),
  }

  expect make_set(Recipe { ..smallest, grade: :mixed }, 4) fails TooFew {
    found: 0,
    level: some(:hard),
  }
}

// Here the set runs out with puzzles still to be found, none of which has a corner best for both.
test "a same-corner set runs out when only other puzzles are left" {
  small = Recipe { width: 3, depth: 3, height: 2, seed: 1 }
  usable = make_set(small, 496)
    .count(puzzle => { same_corner_by_rays(puzzle.fewest, puzzle.most) is not none })

  expect usable < 496
  expect make_set(Recipe { ..small, same_corner: true }, 496) fails TooFew {
    found: usable,
    level: none,
  }
}

test "it only gives up after 20,000 misses in a row, and not in all" {
  expect make_set(Recipe { width: 3, depth: 3, height: 2, seed: 1 }, 496).size == 496
}
