import ./puzzles { Recipe, make_set }
import ./reading { attribute, groups, number, words }
import ./samples { pile }

// Returns a view's squares as they lie on the paper, from the top down, with # for a crate.
fn picture(shapes: [Text]) -> List<Text> {
  squares = shapes
    .filter(shape => shape.starts_with("<rect"))
    .sorted_by(square => (number(square, "y"), number(square, "x")))
  var rows = List<Text>()
  for row in squares.chunks_by(square => attribute(square, "y")) {
    rows.push(
      row.map(square => if attribute(square, "fill") == crate_fill { "#" } else { "." }).join("")
    )
  }

  rows
}

test "the three views face the way that their labels say" {
  views = groups(page([pile("310/021").views()], 1, ""), "view")
  expect views.map(view => words(view))
    == [["Front", "left", "right"], ["Right side", "front", "back"], ["Top", "front"]]
  expect picture(views[0]) == ["#..", "##.", "###"]
  expect picture(views[1]) == ["#.", "##", "##"]
  expect picture(views[2]) == [".##", "##."]
}

test "the heavy line goes around the outside, and around a hole" {
  top = groups(page([pile("111/101/111").views()], 1, ""), "view")[2]
  expect top.count(shape => shape.starts_with("<line")) == 12 + 4
}

fn outline_of(rows: [Text]) -> List<Int> {
  List.filled_by(rows[0].size, file => rows.count(row => row[file] == '#'))
}

test "the printed views are the puzzle's" (recipe: Recipe) {
  views = make_set(recipe, 1)[0].views
  printed = groups(page([views], 1, ""), "view").map(view => picture(view))
  expect outline_of(printed[0]) == views.front.map(height => Int(height))
  expect outline_of(printed[1]) == views.side.map(height => Int(height))
  expect printed[2].reversed().map(row => row.bytes.map(mark => mark == '#')) == views.top
}

test "puzzles are numbered on from the page before" {
  views = pile("21/12").views()
  printed = words(page([views, views], 5, "").lines().map(line => "{line}"))
  expect printed.filter(word => word.to_int() is not none) == ["5", "6"]
}
