// Piles and puzzles for the other tests.
import random
import ./piles { Floor, Height, Pile, Span }
import ./puzzles { Puzzle }
import ./sets { Recipe, make_set }

// Reads a floor plan such as "310/021", which lists the front row first.
pub fn pile(plan: Str) -> Pile {
  heights = plan.split('/').map(row => row.bytes.map(digit => Height(Int(digit - '0'))))
  Pile { floor: Floor { width: Span(heights[0].size), depth: Span(heights.size) }, heights }
}

// Calls `visit` with every pile on the floor that's at most `tallest` high.
pub fn each_pile(floor: Floor, tallest: Height, visit: fn(Pile)) {
  choices = tallest + 1
  for code in 0..choices.pow(floor.width * floor.depth) {
    heights = List.filled_by(floor.depth, row => List.filled_by(floor.width, file => {
      Height(code / choices.pow(row * floor.width + file) % choices)
    }))

    visit(Pile { floor, heights })
  }
}

// Returns a pile of any shape, even with empty lines or separate parts. Low piles have many lines
// of one height, and sparse ones have few squares where those cross.
pub fn scattered_pile(floor: Floor, tallest: Height, seed: u32) -> Pile {
  var rng = random.new(seed)
  density = rng.float()
  heights = List.filled_by(floor.depth, _ => List.filled_by(floor.width, _ => {
    Height(if rng.chance(density) { rng.between(0, tallest) } else { 0 })
  }))

  Pile { floor, heights }
}

// Returns puzzles for a generated recipe, without its grade, since small sizes lack some levels.
pub fn ungraded_set(recipe: Recipe, count: Int) -> List<Puzzle> {
  make_set(Recipe { ..recipe, grade: none }, count)
}
