// The pages that show why each puzzle's answers are what they are.
import markup
import ./piles { Height, Square, max_height }
import ./plans { Grid }
import ./puzzles { Puzzle }
import ./shares { are_in_different_lines, shared_squares, shares_in, uncovered_crossings }
import ./sums { Sums }
import ./svg { Lettering, Point }

// The plan is larger than the key's, so that a ring fits around a digit on the largest floor.
const plan_center = Point { x: 54.0, y: 28.0 }
const plan_size = 38.0
const largest_square = 8.0

// A band has room for twelve lines, which is the most that a puzzle can need.
const sums_left = 84.0
const first_baseline = 7.0
const line_spacing = 4.25

pub fn page(set: [Puzzle], first_number: Int, footer: Str) -> Text {
  heading = svg.Heading {
    title: "Count the Stacked Crates",
    aside: "Working",
    instructions: [
      "For the fewest, start with one crate on each square that the top view covers. That’s the bottom layer.",
      "Each front number (below the plan) and side number (beside it) needs a column that tall in its line.",
      "Where equal numbers above 1 meet, one shared column (a ring) can do for both, but not on a gap (a cross).",
      "Share as many as you can, with no two in one line. Each column adds its height, less its bottom crate.",
      "For the most, build each covered square up to the smaller of its two numbers. Add the rows, front to back.",
    ],
    footer,
  }

  svg.page(heading, first_number, set.map(puzzle => band(puzzle)))
}

fn band(puzzle: Puzzle) -> Html {
  style = Lettering { size: 3.6, anchor: :start }
  level = svg.text(Point { x: svg.left_margin, y: 12.5 }, puzzle.level().title, style)
  "{svg.group("level", [level])}{marked_plan(puzzle)}{written_sums(puzzle)}"
}

fn marked_plan(puzzle: Puzzle) -> Html {
  grid = Grid(puzzle.views.floor, plan_center, plan_size, largest_square)
  rings = ringed_squares(puzzle).map(square => ring(grid, square))
  crosses = uncovered_crossings(puzzle.views).map(square => cross(grid, square))
  "{plans.draw(puzzle.fewest, grid)}{svg.group("rings", rings)}{svg.group("crosses", crosses)}"
}

// The square is a crossing, and the key's smallest pile has a column there that serves both
// numbers.
spec fn is_shared_column(puzzle: Puzzle, square: Square) -> Bool {
  views = puzzle.views
  if not (0 <= square.row < views.floor.depth and 0 <= square.file < views.floor.width) {
    return false
  }

  height = puzzle.fewest.heights[square.row][square.file]
  height >= 2 and height == views.front[square.file] and height == views.side[square.row]
}

fn ringed_squares(puzzle: Puzzle) -> List<Square> {
  claim every square in result { is_shared_column(puzzle, square) }
  claim are_in_different_lines(result)

  // Each height has as many rings as its line of the sums has shares.
  claim every height in 2..=max_height {
    result.count(square => puzzle.views.front.get(square.file) == Height(height))
      == shares_in(puzzle.views, puzzle.partners, height)
  }

  shared_squares(puzzle.views, puzzle.partners)
}

// Both marks are in plain ink, and differ in shape, so that they survive a photocopier.
const mark_thickness = 0.35

fn ring(grid: Grid, square: Square) -> Html {
  svg.circle(grid.middle(square.row, square.file), grid.unit * 0.4, svg.ink, mark_thickness)
}

fn cross(grid: Grid, square: Square) -> Html {
  middle = grid.middle(square.row, square.file)
  reach = grid.unit * 0.27
  strokes = [reach, -reach].map(rise => {
    from = Point { x: middle.x - reach, y: middle.y + rise }
    svg.line(from, Point { x: middle.x + reach, y: middle.y - rise }, svg.ink, mark_thickness)
  })

  "{strokes}"
}

fn written_sums(puzzle: Puzzle) -> Html {
  var parts = List<Html>()
  for index, line in Sums(puzzle).lines() {
    at = Point { x: sums_left, y: first_baseline + line_spacing * F64(index) }
    style = Lettering { size: 3.3, anchor: :start, is_bold: line.is_answer }
    parts.push(svg.text(at, line.words, style))
  }

  svg.group("sums", parts)
}
