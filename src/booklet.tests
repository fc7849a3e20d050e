import ./reading { attribute, frame, number }
import ./samples { ungraded_set }

// Returns a full page each of the sheet, the key and the working.
fn full_pages(recipe: Recipe) -> List<Text> {
  var pages = List<Text>()
  each_page(recipe, ungraded_set(recipe, 4), true, (_, page) => pages.push(page))
  expect pages.size == 3
  pages
}

test "every page asks for A4 paper, and is just that size" (recipe: Recipe) {
  for page in full_pages(recipe) {
    expect page.contains("@page \{ size: A4; margin: 0 }")

    root = page.lines()[0]
    expect attribute(root, "width") == "210mm" and attribute(root, "height") == "297mm"
    expect attribute(root, "viewBox") == "0 0 210 297"
  }
}

// Returns points that span a shape. Words have just the point that they're anchored at.
fn extremes(shape: Str) -> List<(F64, F64)> {
  match shape.cut(' ').0 {
    "<text" => [(number(shape, "x"), number(shape, "y"))]
    "<line" => [1, 2].map(end => (number(shape, "x{end}"), number(shape, "y{end}")))
    "<circle" => [-1.0, 1.0].map(way => {
      reach = way * number(shape, "r")
      (number(shape, "cx") + reach, number(shape, "cy") + reach)
    })
    "<rect" | "<polygon" => {
      around = frame(["{shape}"])
      [(around.left, around.top), (around.right, around.bottom)]
    }
    else => []
  }
}

// A printer can't reach the edge of its paper.
test "everything is at least a centimetre inside the paper" (recipe: Recipe) {
  for page in full_pages(recipe) {
    (_, some(content)) = page.cut_text(`fill="white"/>`) else panic("a page has a background")

    // How far down the page each of the groups that we're in has been moved.
    var shifts = List<F64>()
    for line in content.lines() {
      if line.starts_with("<g ") {
        shift = line.cut_text("translate(0 ").1 else "0"
        shifts.push(shift.cut(')').0.to_float() else panic("{line} has an odd transform"))
      }

      if line == "</g>" { _ = shifts.pop() }
      for (x, y) in extremes(line) {
        expect 10.0 <= x <= 200.0 and 10.0 <= y + shifts.sum() <= 287.0
      }
    }
  }
}

// The digits on a drawing shrink with its crates, but the plan beside it has them all.
test "writing is at least 2.4 mm, or 1.3 mm on a drawing's tops" (recipe: Recipe) {
  for page in full_pages(recipe) {
    var is_in_drawing = false
    for line in page.lines() {
      if line.starts_with("<g ") or line == "</g>" { is_in_drawing = line == "<g class='crates'>" }
      if not line.starts_with("<text") { continue }
      expect number(line, "font-size") >= if is_in_drawing { 1.3 } else { 2.4 }
    }
  }
}
