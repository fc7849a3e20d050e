// Reads a page back, so that tests can check what's really printed. Each shape is on its own line.
import ./svg { Point }

// Returns the lines of each group with this name. The group mustn't have others inside it.
pub fn groups(page: Str, name: Str) -> List<List<Text>> {
  var found = List<List<Text>>(), is_inside = false
  for line in page.lines() {
    if line == "<g class='{name}'>" {
      found.push([])
      is_inside = true
    } else if line == "</g>" {
      is_inside = false
    } else if is_inside {
      found[found.size - 1].push(line)
    }
  }

  found
}

pub fn attribute(shape: Str, name: Str) -> Text {
  (_, some(rest)) = shape.cut_text(" {name}=\"") else panic("no {name} in {shape}")
  rest.cut('"').0
}

pub fn number(shape: Str, name: Str) -> F64 {
  attribute(shape, name).to_float() else panic("{name} isn't a number in {shape}")
}

// Returns what each of the texts among these shapes says.
pub fn words(shapes: [Text]) -> List<Text> {
  var found = List<Text>()
  for shape in shapes {
    if shape.starts_with("<text") and shape.cut('>').1 is some(rest) { found.push(rest.cut('<').0) }
  }

  found
}

// Returns a polygon's corners.
pub fn vertices(polygon: Str) -> List<Point> {
  attribute(polygon, "points").words().map(pair => {
    [x, y] = pair.split(',').filter_map(part => part.to_float()) else panic("{pair} isn't a point")
    Point { x, y }
  })
}

// Returns the middle of a centered digit, which is about a third of its size above its baseline.
pub fn digit_center(text: Str) -> Point {
  Point { x: number(text, "x"), y: number(text, "y") - number(text, "font-size") / 3.0 }
}

// Whether two points are the same to a reader, within a fifth of a millimetre.
pub fn is_near(a: Point, b: Point) -> Bool { (a.x - b.x).abs() < 0.2 and (a.y - b.y).abs() < 0.2 }

// Returns the part of a page that each puzzle has, in order.
pub fn bands(page: Str) -> List<Text> {
  page.split_text("<g class='puzzle'").map(band => "{band}")[1..]
}

// Returns everything that's written on a page, or on a part of one.
pub fn all_words(page: Str) -> List<Text> { words(page.lines().map(line => "{line}")) }

// The smallest upright rectangle around some shapes.
pub data Frame { left: F64, right: F64, top: F64, bottom: F64 }

// Only rectangles and polygons count.
pub fn frame(shapes: [Text]) -> Frame {
  var points = List<Point>()
  for shape in shapes {
    if shape.starts_with("<polygon") { points.append(vertices(shape)) }
    if not shape.starts_with("<rect") { continue }
    (x, y) = (number(shape, "x"), number(shape, "y"))
    points.push(Point { x, y })
    points.push(Point { x: x + number(shape, "width"), y: y + number(shape, "height") })
  }

  xs = points.map(point => point.x).sorted_by(x => x)
  ys = points.map(point => point.y).sorted_by(y => y)
  Frame { left: xs[0], right: xs[xs.size - 1], top: ys[0], bottom: ys[ys.size - 1] }
}

// Reads the digits of a floor plan by where they are, as in "310/021", with the bottom row first.
pub fn read_plan(shapes: [Text]) -> Text {
  squares = shapes
    .filter(shape => shape.starts_with("<rect"))
    .sorted_by(square => (-number(square, "y"), number(square, "x")))
  var rows = List<Text>()
  for row in squares.chunks_by(square => attribute(square, "y")) {
    rows.push(row.map(square => digit_in(square, shapes)).join(""))
  }

  rows.join("/")
}

pub fn digit_in(square: Str, shapes: [Text]) -> Text {
  size = number(square, "width")
  inside = shapes.filter(shape => {
    shape.starts_with("<text")
      and 0.0 < number(shape, "x") - number(square, "x") < size
      and 0.0 < number(shape, "y") - number(square, "y") < size
  })

  if inside.is_empty() { "0" } else { words(inside).join("") }
}
