// Sets of different puzzles, which are made from a seed.
import random
import ./levels { Grade, Level, is_of_level }
import ./piles { Floor, Views, crates_in, max_height, max_span }
import ./puzzles { Puzzle }
import ./random_piles { random_pile }

// If the floor or the pile were just 1 in any direction, only one pile would fit the views.
pub type FloorLength = Int where 2 <= it <= max_span
pub type Layers = Int where 2 <= it <= max_height

// Everything that decides a set's puzzles.
pub data Recipe {
  width: FloorLength,
  depth: FloorLength,
  height: Layers,
  seed: u64,
  grade: Grade? = none,  // without one, the puzzles may have any level
  same_corner: Bool = false,
}

// The recipe's size ran out of new puzzles after this many. If a level ran out, only those of that
// level are counted.
pub data TooFew { found: Int, level: Level? = none }

// We take it that no new puzzles are left after this many piles in a row have given none.
const max_misses = 20_000

// Whether there's sure to be another puzzle, of any level, for a set that has this many. Misses
// prove nothing then: on a 4 by 4 floor and 2 high, a hard one often takes more piles than that.
fn is_sure_of_more(recipe: Recipe, set_size: Int) -> Bool {
  shorter_side = min(recipe.width, recipe.depth)
  set_size < 12 and (shorter_side >= 4 or (shorter_side == 3 and recipe.height >= 3))
}

// The puzzle has the recipe's floor and exactly its height, and its answers differ by at least one
// less than the floor's shorter side. On a floor of 8 squares or more, its top view has a gap.
spec fn is_as_asked(puzzle: Puzzle, recipe: Recipe) -> Bool {
  spread = crates_in(puzzle.most) - crates_in(puzzle.fewest)
  puzzle.views.floor == Floor { width: recipe.width, depth: recipe.depth }
    and puzzle.views.front.has(recipe.height)
    and every height in puzzle.views.front { height <= recipe.height }
    and (spread + 1 >= recipe.width or spread + 1 >= recipe.depth)
    and (recipe.width * recipe.depth < 8 or any row in puzzle.views.top { row.has(false) })
}

// The puzzle at this position in a set has the level that the grade asks for.
spec fn is_as_graded(puzzle: Puzzle, position: Int, grade: Grade?) -> Bool {
  level: Level = match grade {
    none => return true
    some(:easy) => :easy
    some(:medium) => :medium
    some(:hard) => :hard
    some(:mixed) => if position % 4 == 0 {
      :easy
    } else if position % 4 == 3 {
      :hard
    } else {
      :medium
    }
  }

  is_of_level(puzzle.views, puzzle.partners, level)
}

spec fn all_differ(set: [Puzzle]) -> Bool {
  every later in 0..set.size {
    every earlier in 0..later { set[earlier].views != set[later].views }
  }
}

// Returns `count` different puzzles. A larger count gives the same ones first.
pub fn make_set(recipe: Recipe, count: Int) -> List<Puzzle> {
  require count >= 0

  // A tutor is never told that a size has run out, where she's been promised twelve of each level.
  spec shorter_side = min(recipe.width, recipe.depth)
  claim if count <= 12 and shorter_side >= (if recipe.height == 2 { 4 } else { 3 }) { succeeds }

  claim if succeeds { result.size == count and all_differ(result) }
  claim if succeeds {
    every puzzle in result { is_as_asked(puzzle, recipe) }
  }

  claim if succeeds {
    every position, puzzle in result { is_as_graded(puzzle, position, recipe.grade) }
  }

  claim if succeeds {
    every puzzle in result { (puzzle.same_corner is not none) == recipe.same_corner }
  }

  var rng = random.new(recipe.seed), set = List<Puzzle>(), seen = Set<Views>()
  while set.size < count {
    invariant every puzzle in set { is_as_asked(puzzle, recipe) and seen.has(puzzle.views) }

    // `seen` has the whole set's views, so a puzzle that isn't in it is new.
    invariant all_differ(set)

    level = recipe.grade?.level_at(set.size)
    may_give_up = not is_sure_of_more(recipe, set.size)
    next = next_puzzle(recipe, level, seen, may_give_up, edit rng)
      else fail TooFew { found: set.count(puzzle => has_level(puzzle, level)), level }
    seen.add(next.views)
    set.push(next)
  }

  set
}

// Tries random piles until one gives a puzzle that the set can use, or returns none if it gives up.
fn next_puzzle(
  recipe: Recipe,
  level: Level?,
  seen: Set<Views>,
  may_give_up: Bool,
  edit rng: random.Rng,
) -> Puzzle? {
  claim result is not none or may_give_up
  claim if result is some(puzzle) {
    is_as_asked(puzzle, recipe)
      and not seen.has(puzzle.views)
      and (puzzle.same_corner is not none) == recipe.same_corner
      and if level is some(due) { is_of_level(puzzle.views, puzzle.partners, due) }
  }

  floor = Floor { width: recipe.width, depth: recipe.depth }
  var misses = 0
  while misses < max_misses or not may_give_up {
    candidate = Puzzle(random_pile(floor, recipe.height, edit rng))
    if accepted(candidate, recipe, level, seen) is some(puzzle) { return puzzle }
    misses += 1
  }

  none
}

// Returns the puzzle as the set would hold it, or none if the set can't use it. The corner comes
// last, since it's the slowest to find.
fn accepted(take puzzle: Puzzle, recipe: Recipe, level: Level?, seen: Set<Views>) -> Puzzle? {
  if seen.has(puzzle.views) or not is_worth_asking(puzzle, recipe) or not has_level(puzzle, level) {
    return none
  }

  if recipe.same_corner { puzzle.with_same_corner() } else { puzzle }
}

fn has_level(puzzle: Puzzle, level: Level?) -> Bool { level is none or puzzle.level() == level }

// A puzzle has to be as tall as was asked for, with answers that are further apart on a larger
// floor.
fn is_worth_asking(puzzle: Puzzle, recipe: Recipe) -> Bool {
  spread = puzzle.most.crate_count() - puzzle.fewest.crate_count()
  puzzle.views.front.has(recipe.height) and spread >= min(recipe.width, recipe.depth) - 1
}
