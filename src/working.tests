import ./key
import ./model { level_name, most_shares }
import ./piles { Floor, Height, Pile }
import ./reading {
  all_words, attribute, bands, digit_center, frame, groups, is_near, number, read_plan, words,
}
import ./samples { pile, scattered_pile, ungraded_set }
import ./sets { Recipe, make_set }

// Returns the (row, file) of the square that a mark is in the middle of, going by the printed plan.
fn square_at(band: Str, point: Point) -> (Int, Int) {
  shapes = groups(band, "plan")[0]
  plan = frame(shapes)
  unit = number(shapes[0], "width")
  row = ((plan.bottom - point.y) / unit).floor()
  file = ((point.x - plan.left) / unit).floor()
  expect is_near(point, Point {
    x: plan.left + unit * (file + 0.5),
    y: plan.bottom - unit * (row + 0.5),
  })

  (
    row.to_int(0, 8) else panic("it's off the plan"),
    file.to_int(0, 8) else panic("it's off the plan"),
  )
}

fn read_rings(band: Str) -> List<(Int, Int)> {
  groups(band, "rings")[0].map(circle => {
    square_at(band, Point { x: number(circle, "cx"), y: number(circle, "cy") })
  })
}

// A cross is a rising stroke and a falling one, with the same middle.
fn read_crosses(band: Str) -> List<(Int, Int)> {
  groups(band, "crosses")[0].chunks(2).map(strokes => {
    expect number(strokes[0], "y1") > number(strokes[0], "y2")
    expect number(strokes[1], "y1") < number(strokes[1], "y2")
    squares = strokes.map(stroke => square_at(band, Point {
      x: (number(stroke, "x1") + number(stroke, "x2")) / 2.0,
      y: (number(stroke, "y1") + number(stroke, "y2")) / 2.0,
    }))

    expect squares[0] == squares[1]
    squares[0]
  })
}

test "a hard puzzle, number 11 of seed 7, has its level, plan, ring, cross and sums" {
  set = make_set(Recipe { width: 4, depth: 3, height: 4, seed: 7 }, 11)
  printed = bands(page(set[8..], 9, ""))[2]
  expect all_words(printed)[..2] == ["11", "Hard"]
  expect read_plan(groups(printed, "plan")[0]) == "1243/1141/1030"
  expect words(groups(printed, "margins")[0]) == ["1", "2", "4", "3", "4", "4", "3", "front"]
  expect read_rings(printed) == [(0, 2)]
  expect read_crosses(printed) == [(2, 3)]
  expect words(groups(printed, "sums")[0])[4] == "Fewest: 10 + 6 + 4 + 1 = 21"
}

// Checks a puzzle's part of the working against its part of the key.
fn expect_to_explain(printed: Str, answer: Str) {
  plan = read_plan(groups(answer, "plan")[0])
  expect read_plan(groups(printed, "plan")[0]) == plan
  expect words(groups(printed, "margins")[0]) == words(groups(answer, "margins")[0])

  fewest = pile(plan)
  views = fewest.views()
  expect words(groups(printed, "level")[0])[0].lower_ascii() == level_name(views)
  expect read_crosses(printed) == model.uncovered_crossings(views)

  rings = read_rings(printed)
  expect Set.of(rings.map(square => square.0)).size == rings.size
  expect Set.of(rings.map(square => square.1)).size == rings.size
  for (row, file) in rings {
    height = fewest.heights[row][file]
    expect height >= 2 and height == views.front[file] and height == views.side[row]
  }

  lines = words(groups(printed, "sums")[0])
  for height in 2..=9 {
    ringed = rings.count(((row, file)) => fewest.heights[row][file] == height)
    expect ringed == most_shares(views, height)
    if lines.first_where(line => line.starts_with("Height {height}:")) is some(line) {
      expect line.contains("− {ringed} shared")
    }
  }

  for caption in groups(answer, "caption") {
    [title, count, ..] =
      words(caption)[0].words().map(word => "{word}") else panic("it has a count")
    expect lines.count(line => line.starts_with(title) and line.ends_with(" = {count}")) == 1
  }
}

test "each puzzle's working explains the key's answer of the same number" (recipe: Recipe) {
  set = ungraded_set(recipe, 4)
  printed = bands(page(set, 9, ""))
  expect printed.map(part => all_words(part)[0]) == ["9", "10", "11", "12"]
  for at, answer in bands(key.page(set, 9, "")) {
    expect_to_explain(printed[at], answer)
    expect words(groups(printed[at], "sums")[0]) == Sums(set[at]).lines().map(line => line.words)
  }
}

// These piles have more gaps than a set's do, so they're more often hard.
test "so does the working for any pile" (floor: Floor, tallest: Height, seed: u32) {
  set = [Puzzle(scattered_pile(floor, tallest, seed))]
  expect_to_explain(page(set, 1, ""), key.page(set, 1, ""))
}

test "the marks are dark lines inside their squares, and a ring clears its digit" {
  floor = Floor { width: each(2..=9), depth: each(2, 9) }
  var heights = List.filled(floor.depth, List.filled(floor.width, Height(2)))
  heights[0][0] = 0
  printed = page([Puzzle(Pile { floor, heights })], 1, "")
  plan = groups(printed, "plan")[0]
  unit = number(plan[0], "width")
  digit = number(plan[plan.size - 1], "font-size")
  rings = groups(printed, "rings")[0]
  strokes = groups(printed, "crosses")[0]
  expect rings.size == min(floor.width, floor.depth) and strokes.size == 2
  for mark in rings + strokes {
    expect attribute(mark, "stroke") == "#2b2622" and number(mark, "stroke-width") >= 0.3
  }

  // A digit's corners are less than half its size from its middle.
  for circle in rings {
    (radius, edge) = (number(circle, "r"), number(circle, "stroke-width") / 2.0)
    expect attribute(circle, "fill") == "none"
    expect digit * 0.46 < radius - edge and radius + edge < unit / 2.0
  }

  for stroke in strokes {
    expect unit / 2.0 < number(stroke, "x2") - number(stroke, "x1") < unit
  }
}

test "the longest sums and the largest plan stay in their band" {
  longest = Puzzle(
    pile(
      "911111111/181111111/117111111/111611111/111151111/111114111/111111321/211111101/111111111"
    )
  )
  printed = bands(page([longest, longest], 1, ""))
  tops = printed.map(
    part => part.cut_text("translate(0 ").1?.cut(')').0.to_float() else panic("a band has a top")
  )
  lines = groups(printed[0], "sums")[0]
  expect lines.size == 12

  var taken_down_to = 0.0
  margins = groups(printed[0], "margins")[0]
  for line in lines {
    (baseline, size) = (number(line, "y"), number(line, "font-size"))
    expect taken_down_to < baseline - size * 0.95
    expect margins.all(text => digit_center(text).x + 3.0 < number(line, "x"))
    taken_down_to = baseline + size * 0.25
  }

  expect taken_down_to < tops[1] - tops[0]
  expect margins.all(text => number(text, "y") + 1.0 < tops[1] - tops[0])
}

// Returns the least number that the heading promises a mark for, where two of it meet.
fn least_marked(printed: Str) -> Int {
  rule = printed.cut_text(">Where equal numbers above ").1 else panic("the heading has no rule")
  (rule.cut(' ').0.to_int() else panic("{rule} has no number")) + 1
}

test "a student who follows the heading puts the marks where the plan has them" (recipe: Recipe) {
  printed = page(ungraded_set(recipe, 4), 1, "")
  least = least_marked(printed)
  for part in bands(printed) {
    views = pile(read_plan(groups(part, "plan")[0])).views()
    var on_columns = List<(Int, Int)>(), on_gaps = List<(Int, Int)>()
    for row, side in views.side {
      for file, front in views.front {
        if front != side or front < least { continue }
        if views.top[row][file] { on_columns.push((row, file)) } else { on_gaps.push((row, file)) }
      }
    }

    expect read_crosses(part) == on_gaps

    // There are only such rings, and no room for another.
    rings = read_rings(part)
    expect rings.all(square => on_columns.has(square))
    expect on_columns.all(((row, file)) => rings.any(square => square.0 == row or square.1 == file))
  }
}
