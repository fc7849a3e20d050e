import ./reading { all_words, attribute, bands, frame, groups, is_near, number, words }
import ./samples { pile, ungraded_set }
import ./sets { Recipe }

// Returns a view's squares as they lie on the paper, from the top down, with # for a crate.
fn picture(shapes: [Text]) -> List<Text> {
  squares = shapes
    .filter(shape => shape.starts_with("<rect"))
    .sorted_by(square => (number(square, "y"), number(square, "x")))
  var rows = List<Text>()
  for row in squares.chunks_by(square => attribute(square, "y")) {
    rows.push(
      row.map(square => if attribute(square, "fill") == crate_fill { "#" } else { "." }).join("")
    )
  }

  rows
}

test "the three views face the way that their labels say" {
  views = groups(page([pile("310/021").views()], 1, ""), "view")
  expect views.map(view => words(view))
    == [["Front", "left", "right"], ["Right side", "front", "back"], ["Top", "front"]]
  expect picture(views[0]) == ["#..", "##.", "###"]
  expect picture(views[1]) == ["#.", "##", "##"]
  expect picture(views[2]) == [".##", "##."]
}

// With front and back swapped, a student would be solving another puzzle than the key's.
test "each label is below its view, at the end that it names" (recipe: Recipe) {
  for view in groups(full_page(recipe).1, "view") {
    around = frame(view)
    middle = (around.left + around.right) / 2.0
    labels = view.filter(shape => shape.starts_with("<text"))
    for label in labels[1..] {
      expect 0.0 < number(label, "y") - number(label, "font-size") - around.bottom < 3.0
      x = number(label, "x")
      match (words(view)[0][..], words([label])[0][..]) {
        ("Front", "left") | ("Right side", "front") => expect x < around.left + 0.2
        ("Front", "right") | ("Right side", "back") => expect x > around.right - 0.2
        else => expect (x - middle).abs() < 0.2
      }
    }
  }
}

test "each answer has a box of its own, below its name and clear of the views" (recipe: Recipe) {
  for band in bands(full_page(recipe).1) {
    views = frame(groups(band, "view").flat_map(view => view))
    var taken_down_to = 0.0
    for answer in groups(band, "answer") {
      box = frame(answer)
      baseline = number(answer[0], "y")
      expect taken_down_to < baseline - number(answer[0], "font-size") and baseline < box.top
      expect views.right < box.left
      taken_down_to = box.bottom
    }
  }
}

test "the heavy line goes around the outside, and around a hole" {
  top = groups(page([pile("111/101/111").views()], 1, ""), "view")[2]
  expect top.count(shape => shape.starts_with("<line")) == 12 + 4
}

fn outline_of(rows: [Text]) -> List<Int> {
  List.filled_by(rows[0].size, file => rows.count(row => row[file] == '#'))
}

fn full_page(recipe: Recipe) -> (List<Views>, Text) {
  set = ungraded_set(recipe, 4).map(puzzle => puzzle.views)
  printed = page(set, 1, "the footer")
  (set, printed)
}

test "the printed views are the puzzles', in order" (recipe: Recipe) {
  (set, whole) = full_page(recipe)
  for at, views in set {
    printed = groups(bands(whole)[at], "view").map(view => picture(view))
    expect outline_of(printed[0]) == views.front.map(height => Int(height))
    expect outline_of(printed[1]) == views.side.map(height => Int(height))
    expect printed[2].reversed().map(row => row.bytes.map(mark => mark == '#')) == views.top

    // Nothing in an outline floats.
    for rows in printed[..2] {
      for below in 1..rows.size {
        for file, mark in rows[below - 1].bytes { expect mark == '.' or rows[below][file] == '#' }
      }
    }
  }
}

test "a sheet has these words and no others, whatever its puzzles are" (recipe: Recipe) {
  expect all_words(full_page(recipe).1).join("|")
    == [
      "Count the Stacked Crates|Name ______________________",
      "Each puzzle shows one pile of crates from three directions. Every crate stands on the floor or squarely on another.",
      "What is the fewest crates that the pile could have? What is the most?",
      "1|Front|left|right|Right side|front|back|Top|front|Fewest|Most",
      "2|Front|left|right|Right side|front|back|Top|front|Fewest|Most",
      "3|Front|left|right|Right side|front|back|Top|front|Fewest|Most",
      "4|Front|left|right|Right side|front|back|Top|front|Fewest|Most",
      "the footer",
    ].join("|")
}

// Returns every line of the file that isn't in one of the views.
fn outside_views(printed: Str) -> List<Text> {
  var lines = List<Text>(), is_in_view = false
  for line in printed.lines() {
    if line == "</g>" { is_in_view = false }
    if not is_in_view { lines.push(line) }
    if line == "<g class='view'>" { is_in_view = true }
  }

  lines
}

// A hint needn't be in words. It could be a mark, a color, or a comment in the file.
test "outside the views, every sheet is the same" (recipe: Recipe) {
  lone_crate = pile("1").views()
  plainest = page(List.filled(4, lone_crate), 1, "the footer")
  expect outside_views(full_page(recipe).1) == outside_views(plainest)
}

// Returns the sides of a rectangle, each as its two ends.
fn edges(square: Str) -> List<(Point, Point)> {
  around = frame(["{square}"])
  corners = [
    Point { x: around.left, y: around.top },
    Point { x: around.right, y: around.top },
    Point { x: around.right, y: around.bottom },
    Point { x: around.left, y: around.bottom },
  ]
  List.filled_by(4, at => (corners[at], corners[(at + 1) % 4]))
}

fn is_same_edge(a: (Point, Point), b: (Point, Point)) -> Bool {
  (is_near(a.0, b.0) and is_near(a.1, b.1)) or (is_near(a.0, b.1) and is_near(a.1, b.0))
}

test "a view is only its words, its squares, and a line around the filled ones" (recipe: Recipe) {
  for view in groups(page([ungraded_set(recipe, 1)[0].views], 1, ""), "view") {
    filled = view.filter(shape => shape.starts_with("<rect") and shape.contains(crate_fill))
    blanks = view.filter(shape => shape.starts_with("<rect") and shape.contains(`fill="none"`))
    lines = view
      .filter(shape => shape.starts_with("<line"))
      .map(
        line => (
          Point { x: number(line, "x1"), y: number(line, "y1") },
          Point { x: number(line, "x2"), y: number(line, "y2") },
        )
      )
    expect view.size == words(view).size + filled.size + blanks.size + lines.size

    seams = filled.flat_map(square => edges(square))
    border = seams.filter(edge => seams.count(other => is_same_edge(edge, other)) == 1)
    expect lines.size == border.size
    expect border.all(edge => lines.any(line => is_same_edge(edge, line)))
  }
}

test "the views are side by side, in squares of one size" (recipe: Recipe) {
  views = groups(page([ungraded_set(recipe, 1)[0].views], 1, ""), "view")
  unit = number(views[0].filter(shape => shape.starts_with("<rect"))[0], "width")
  var taken_up_to = svg.left_margin
  for at, (across, up) in [
    (recipe.width, recipe.height),
    (recipe.depth, recipe.height),
    (recipe.width, recipe.depth),
  ] {
    around = frame(views[at])
    expect (around.right - around.left - unit * F64(across)).abs() < 0.2
    expect (around.bottom - around.top - unit * F64(up)).abs() < 0.2
    expect around.left > taken_up_to and 8.0 < around.top and around.bottom < 56.0
    expect around.left < number(views[at][0], "x") < around.right
    taken_up_to = around.right
  }
}

test "the puzzles go down the page without overlapping" {
  printed = bands(page(List.filled(4, pile("1").views()), 1, ""))
  expect printed.map(part => "{part.cut('>').0.trim()}")
    == [37, 98, 159, 220].map(top => "transform='translate(0 {top})'")
}

test "puzzles are numbered on from the page before" {
  views = pile("21/12").views()
  printed = all_words(page([views, views], 5, ""))
  expect printed.filter(word => word.to_int() is not none) == ["5", "6"]
}
