import ./puzzles { Recipe, make_set }
import ./reading { attribute, groups, number, words }
import ./samples { pile }

// Reads the digits of a floor plan by where they are, as in "310/021", with the bottom row first.
fn read_plan(shapes: [Text]) -> Text {
  squares = shapes
    .filter(shape => shape.starts_with("<rect"))
    .sorted_by(square => (-number(square, "y"), number(square, "x")))
  var rows = List<Text>()
  for row in squares.chunks_by(square => attribute(square, "y")) {
    rows.push(row.map(square => digit_in(square, shapes)).join(""))
  }

  rows.join("/")
}

fn digit_in(square: Str, shapes: [Text]) -> Text {
  size = number(square, "width")
  inside = shapes.filter(shape => {
    shape.starts_with("<text")
      and 0.0 < number(shape, "x") - number(square, "x") < size
      and 0.0 < number(shape, "y") - number(square, "y") < size
  })

  if inside.is_empty() { "0" } else { words(inside).join("") }
}

test "a worked example" {
  printed = page([Puzzle(pile("330/212"))], 1, "")
  expect groups(printed, "plan").map(plan => read_plan(plan)) == ["330/112", "330/222"]
  expect groups(printed, "caption").map(caption => words(caption)[0])
    == ["Fewest: 10 crates", "Most: 12 crates"]
  expect words(groups(printed, "margins")[0]) == ["3", "3", "2", "3", "2", "front"]
}

test "the count, the plan and the drawing all show the same pile" (recipe: Recipe) {
  puzzle = make_set(recipe, 1)[0]
  printed = page([puzzle], 1, "")
  for at, (title, expected, left) in [
    ("Fewest", puzzle.fewest, 20.0),
    ("Most", puzzle.most, 110.0),
  ] {
    planned = pile(read_plan(groups(printed, "plan")[at]))
    expect planned == expected

    corner = best_corner(planned)
    expect words(groups(printed, "caption")[at])
      == ["{title}: {planned.crate_count()} crates", viewpoint(planned, corner), "floor plan"]

    base = Point { x: left + drawing_width / 2.0, y: figure_bottom }
    drawn = isometric.draw(planned, corner, base, drawing_width, figure_bottom - figure_top)
    expect groups(printed, "crates")[at] == groups(drawn.xml(), "crates")[0]
  }
}

test "the arrow is at the corner that the caption names" {
  corner = each(Corner.all)
  plan = floor_plan(pile("1"), corner, Point { x: 0.0, y: 0.0 }).xml()
  tip = attribute(groups(plan, "arrow")[0][0], "points").cut(' ').0
  x = if corner.label.ends_with("right") { "4.5" } else { "-4.5" }
  y = if corner.label.starts_with("front") { "4.5" } else { "-4.5" }
  expect tip == "{x},{y}"
}

test "the caption says how many tops are hidden" {
  expect viewpoint(pile("12/11"), :back_left) == "from the back left"
  expect viewpoint(pile("12/11"), :front_right) == "from the front right, 1 top hidden"
}
