// The tutor's pages, which show each puzzle's two extreme piles beside their floor plans.
import markup
import ./corners { Corner, obstruction }
import ./isometric
import ./piles { Pile }
import ./plans { Grid }
import ./puzzles { Puzzle }
import ./svg { Heading, Lettering, Point }

// The drawing and the plan both lie between these lines of a band.
const figure_top = 10.0
const figure_bottom = 52.5
const drawing_width = 46.0
const plan_size = 30.0
const largest_square = 7.0

pub fn page(set: [Puzzle], first_number: Int, footer: Str) -> Text {
  heading = Heading {
    title: "Count the Stacked Crates",
    aside: "Answer key",
    instructions: [
      "A floor plan gives each column’s height. The numbers below it are the front view, and those beside it the side view.",
      "Its arrow shows where the pile is seen from. A student may find a different pile with just as few crates.",
    ],
    footer,
  }

  svg.page(heading, first_number, set.map(puzzle => band(puzzle)))
}

fn band(puzzle: Puzzle) -> Html {
  (fewest_corner, most_corner) = puzzle.corners()
  fewest = answer("Fewest", puzzle.fewest, fewest_corner, 20.0)
  most = answer("Most", puzzle.most, most_corner, 110.0)
  if puzzle.hides_added_crates() {
    "{fewest}{most}{added_crates_hidden_note()}"
  } else {
    "{fewest}{most}"
  }
}

// It's between the two counts and above them, so it's clear of them however wide the font is.
fn added_crates_hidden_note() -> Html {
  words = "Added crates hidden: compare the plans"
  svg.text(Point { x: 108.0, y: 3.1 }, words, Lettering { size: 2.8 })
}

fn answer(title: Str, pile: Pile, corner: Corner, left: F64) -> Html {
  drawing_center = left + drawing_width / 2.0
  plan_center = left + 65.0
  note = Lettering { size: 2.8, fill: svg.soft_ink }
  caption = svg.group("caption", [
    svg.text(Point { x: left + 43.0, y: 7.0 }, "{title}: {pile.crate_count()} crates", Lettering {
      size: 4.2,
      is_bold: true,
    }),
    svg.text(Point { x: drawing_center, y: 58.5 }, viewpoint(pile, corner), note),
    svg.text(Point { x: plan_center, y: 58.5 }, "floor plan", note),
  ])

  base = Point { x: drawing_center, y: figure_bottom }
  drawing = isometric.draw(pile, corner, base, drawing_width, figure_bottom - figure_top)
  plan = floor_plan(pile, corner, Point { x: plan_center, y: (figure_top + figure_bottom) / 2.0 })
  "{caption}{drawing}{plan}"
}

// Warns of hidden tops, so that nobody takes the drawing to disagree with the plan.
fn viewpoint(pile: Pile, corner: Corner) -> Text {
  hidden = obstruction(pile, corner).hidden
  if hidden == 0 { return "from the {corner.label}" }
  "from the {corner.label}, {hidden.with_noun("top", "tops")} hidden"
}

// The front is at the bottom, as in the sheet's top view, whichever corner the drawing is from.
fn floor_plan(pile: Pile, corner: Corner, center: Point) -> Html {
  grid = Grid(pile.floor, center, plan_size, largest_square)
  "{plans.draw(pile, grid)}{arrow(corner, grid)}"
}

// Points at the plan's corner from outside it, tip first.
fn arrow(corner: Corner, grid: Grid) -> Html {
  (rightward, downward) = match corner {
    :front_right => (1.0, 1.0)
    :front_left => (-1.0, 1.0)
    :back_right => (1.0, -1.0)
    :back_left => (-1.0, -1.0)
  }

  points = [(1.0, 1.0), (4.6, 2.3), (3.2, 3.2), (2.3, 4.6)].map(((x, y)) => Point {
    x: grid.center.x + rightward * (grid.half_width + x),
    y: grid.center.y + downward * (grid.half_depth + y),
  })

  svg.group("arrow", [svg.polygon(points, "#b8402a", "#b8402a")])
}
