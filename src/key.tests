import ./corners { best_corner }
import ./rays { obstruction_by_rays, same_corner_by_rays, shows_added_crate }
import ./reading {
  all_words, attribute, bands, digit_center, digit_in, frame, groups, number, read_plan, vertices,
  words,
}
import ./samples { pile, ungraded_set }
import ./sets { Recipe, make_set }

test "a worked example" {
  printed = page([Puzzle(pile("330/212"))], 1, "")
  expect groups(printed, "plan").map(plan => read_plan(plan)) == ["330/112", "330/222"]
  expect groups(printed, "caption").map(caption => words(caption)[0])
    == ["Fewest: 10 crates", "Most: 12 crates"]
  expect words(groups(printed, "margins")[0]) == ["3", "3", "2", "3", "2", "front"]
}

test "the count, the plan and the drawing all show the same pile" (recipe: Recipe) {
  puzzle = ungraded_set(recipe, 1)[0]
  printed = page([puzzle], 1, "")
  for at, (title, expected, left) in [
    ("Fewest", puzzle.fewest, 20.0),
    ("Most", puzzle.most, 110.0),
  ] {
    planned = pile(read_plan(groups(printed, "plan")[at]))
    expect planned == expected

    corner = puzzle.same_corner else best_corner(planned)
    expect words(groups(printed, "caption")[at])
      == ["{title}: {planned.crate_count()} crates", viewpoint(planned, corner), "floor plan"]

    base = Point { x: left + drawing_width / 2.0, y: figure_bottom }
    drawn = isometric.draw(planned, corner, base, drawing_width, figure_bottom - figure_top)
    expect groups(printed, "crates")[at] == groups(drawn.xml(), "crates")[0]
  }
}

test "the arrow is at the corner that the caption names" {
  corner = each(Corner.all)
  plan = floor_plan(pile("1"), corner, Point { x: 0.0, y: 0.0 }).xml()
  tip = attribute(groups(plan, "arrow")[0][0], "points").cut(' ').0
  x = if corner.label.ends_with("right") { "4.5" } else { "-4.5" }
  y = if corner.label.starts_with("front") { "4.5" } else { "-4.5" }
  expect tip == "{x},{y}"
}

test "the caption says how many tops are hidden" {
  expect viewpoint(pile("12/11"), :back_left) == "from the back left"
  expect viewpoint(pile("12/11"), :front_right) == "from the front right, 1 top hidden"
}

// One of a puzzle's two answers, as a reader finds it on the page.
data Printed {
  caption: List<Text>,
  floor: List<Text>,
  crates: List<Text>,
  plan: List<Text>,
  margins: List<Text>,
  arrow: List<Text>,
}

// Returns the eight answers on a full page of the key.
fn printed_answers(recipe: Recipe) -> List<Printed> {
  printed = page(ungraded_set(recipe, 4), 1, "")
  [captions, floors, crates, plans, margins, arrows] = [
    "caption", "floor", "crates", "plan", "margins", "arrow",
  ].map(name => groups(printed, name)) else panic("there are six names")
  List.filled_by(8, at => Printed {
    caption: captions[at],
    floor: floors[at],
    crates: crates[at],
    plan: plans[at],
    margins: margins[at],
    arrow: arrows[at],
  })
}

test "the arrow, the caption and the drawing all have the best corner" (recipe: Recipe) {
  for printed in printed_answers(recipe) {
    plan = frame(printed.plan)
    [tip, .., tail] = vertices(printed.arrow[0]) else panic("an arrow has two ends")
    (end, y) = if tip.y > plan.bottom { ("front", plan.bottom) } else { ("back", plan.top) }
    (side, x) = if tip.x > plan.right { ("right", plan.right) } else { ("left", plan.left) }
    expect (tip.x - x).abs() < 1.5 and (tip.y - y).abs() < 1.5
    expect (tail.x - x).abs() > (tip.x - x).abs() and (tail.y - y).abs() > (tip.y - y).abs()
    expect Set.of(words(printed.floor)) == Set<Text>.of([end, side])

    planned = pile(read_plan(printed.plan))
    corner = Corner.from_name("{end}_{side}") else panic("the arrow is at a corner")
    hidden = obstruction_by_rays(planned, corner).hidden
    expect Corner.all.all(other => hidden <= obstruction_by_rays(planned, other).hidden)
    expect words(printed.caption)[1]
      == "from the {end} {side}" + match hidden {
        0 => ""
        1 => ", 1 top hidden"
        else => ", {hidden} tops hidden"
      }
  }
}

test "in a same-corner set, both answers have the first corner that's best for both" (
  recipe: Recipe,
) {
  for pair in printed_answers(Recipe { ..recipe, same_corner: true }).chunks(2) {
    planned = pair.map(printed => pile(read_plan(printed.plan)))
    corner = same_corner_by_rays(planned[0], planned[1]) else panic("no corner is best for both")
    for printed in pair {
      expect words(printed.caption)[1].cut(',').0 == "from the {corner.label}"
      expect words(printed.floor) == [corner.left_edge, corner.right_edge]

      tip = vertices(printed.arrow[0])[0]
      expect (tip.y > frame(printed.plan).bottom) == corner.label.starts_with("front")
      expect (tip.x > frame(printed.plan).right) == corner.label.ends_with("right")
    }
  }
}

test "the numbers around a plan are level with the lines that they describe" (recipe: Recipe) {
  for printed in printed_answers(recipe) {
    plan = frame(printed.plan)
    unit = (plan.right - plan.left) / F64(recipe.width)
    views = pile(read_plan(printed.plan)).views()
    below = printed.margins.filter(text => digit_center(text).y > plan.bottom)
    beside = printed.margins.filter(text => digit_center(text).x > plan.right)
    expect below.size == recipe.width + 1 and beside.size == recipe.depth
    expect words(below)[recipe.width] == "front"

    for file, height in views.front {
      expect words(below)[file] == "{height}"
      expect (digit_center(below[file]).x - plan.left - unit * (F64(file) + 0.5)).abs() < 0.2
    }

    for row, height in views.side {
      expect words(beside)[row] == "{height}"
      expect (plan.bottom - digit_center(beside[row]).y - unit * (F64(row) + 0.5)).abs() < 0.2
    }
  }
}

test "a plan's square has the color of its column's top" (recipe: Recipe) {
  for printed in printed_answers(recipe) {
    for square in printed.plan.filter(shape => shape.starts_with("<rect")) {
      height = pile(digit_in(square, printed.plan)).heights[0][0]
      expect attribute(square, "fill") == isometric.height_color(height)
    }
  }
}

test "each drawing is beside its own plan, and below its own count" (recipe: Recipe) {
  for at, printed in printed_answers(recipe) {
    (left, right) = if at % 2 == 0 { (svg.left_margin, 108.0) } else { (108.0, svg.right_margin) }

    drawing = frame(printed.floor + printed.crates)
    plan = frame(printed.plan + printed.arrow)
    count = digit_center(printed.caption[0])
    expect left < drawing.left and drawing.right < frame(printed.plan).left and plan.right < right
    expect drawing.left < count.x < plan.right
    expect count.y < min(drawing.top, plan.top) and max(drawing.bottom, plan.bottom) < 56.0
  }
}

test "each answer has the number of its puzzle" (recipe: Recipe) {
  set = ungraded_set(recipe, 4)
  printed = bands(page(set, 9, ""))
  expect printed.map(part => all_words(part)[0]) == ["9", "10", "11", "12"]
  for at, puzzle in set {
    expect groups(printed[at], "plan").map(plan => pile(read_plan(plan)))
      == [puzzle.fewest, puzzle.most]
  }
}

const hidden_words = "Added crates hidden: compare the plans"

// Checks a puzzle's words against its printed plans and captions, and returns whether it has them.
fn expect_words_if_hidden(puzzle: Puzzle) -> Bool {
  printed = page([puzzle], 1, "")
  plans = groups(printed, "plan").map(plan => pile(read_plan(plan)))
  corners = groups(printed, "caption").map(caption => {
    Corner.all.first_where(corner => words(caption)[1].contains(corner.label))
      else panic("a caption names a corner")
  })

  is_hidden = corners[0] == corners[1] and not shows_added_crate(plans[0], plans[1], corners[0])
  expect all_words(printed).count(line => line == hidden_words) == Int(is_hidden)
  is_hidden
}

// They're hidden in under one puzzle in a hundred, so this takes long sets.
test "the key says that the added crates are hidden just when one corner shows none of them" {
  set_time_limit(120s)
  same_corner = each(false, true)
  var hidden = 0
  for (width, depth, height) in [(4, 3, 4), (3, 3, 3), (2, 5, 9), (5, 2, 6), (4, 4, 3), (3, 3, 5)] {
    set = make_set(Recipe { width, depth, height, seed: 1, same_corner }, 1000)
    hidden += set.count(puzzle => expect_words_if_hidden(puzzle))
  }

  expect hidden > 0
}

test "a key of any size has those words just where they're due" (recipe: Recipe) {
  for puzzle in ungraded_set(recipe, 4) { _ = expect_words_if_hidden(puzzle) }
}

// A letter rises at most three quarters of its size above its baseline, and drops a quarter.
test "those words are below the band's rule, and above both answers, at every size" {
  note = added_crates_hidden_note().xml()
  (baseline, size) = (number(note, "y"), number(note, "font-size"))
  expect baseline - size * 0.75 > 0.5

  recipe = Recipe { width: each(2..=9), depth: each(2..=9), height: each(2..=9), seed: 1 }
  shapes = band(make_set(recipe, 1)[0]).xml().lines().map(line => "{line}")
  expect baseline + size * 0.25 < frame(shapes).top - 1.0
  for text in shapes.filter(shape => shape.starts_with("<text") and shape != note.trim()) {
    expect baseline + size * 0.25 < number(text, "y") - number(text, "font-size") * 0.75
  }
}
