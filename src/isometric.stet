// Draws a pile in three dimensions, as seen from one corner of its floor.
import markup
import ./corners { Corner, hidden_halves, turned }
import ./piles { Height, Pile }
import ./svg { Lettering, Point }

// A column's top has the color of its square in the floor plan. That tells apart two tops that
// line up in the drawing but are at different heights. All of them are pale enough to write on.
pub table height_color(height: Height) -> Str {
  0 => "#f4f2ee"
  1 => "#fff1c9"
  2 => "#c9e6b3"
  3 => "#a5d5ee"
  4 => "#f7b2a3"
  5 => "#d3bdf0"
  6 => "#ffd666"
  7 => "#8adbc6"
  8 => "#f7b5d9"
  9 => "#b3bfe6"
}

const left_face = "#d9ae6e"
const right_face = "#ad7f45"
const crate_edge = "#4d3a22"

// How far a step along the floor moves across the page, and up or down it, in crates.
const step_across = 3.0.sqrt() / 2.0
const step_down = 0.5

const largest_crate = 7.5

// `origin` is where the floor's leftmost corner is on the page.
type Camera { origin: Point, unit: F64 }

fn Camera.project(self, row: F64, file: F64, level: F64) -> Point {
  Point {
    x: @origin.x + (file + row) * step_across * @unit,
    y: @origin.y + ((file - row) * step_down - level) * @unit,
  }
}

// Projects a shape whose corners are each (row, file, level).
fn Camera.shape(self, corners: [(Int, Int, Int)]) -> List<Point> {
  corners.map(((row, file, level)) => @project(F64(row), F64(file), F64(level)))
}

fn Camera.tile(self, row: Int, file: Int, level: Int) -> List<Point> {
  @shape([
    (row, file, level),
    (row, file + 1, level),
    (row + 1, file + 1, level),
    (row + 1, file, level),
  ])
}

// Fits the drawing into a box that stands on the point `base`. The scale depends only on the
// floor and the tallest column, so a puzzle's two piles have crates of the same size.
pub fn draw(pile: Pile, corner: Corner, base: Point, box_width: F64, box_height: F64) -> Html {
  facing = turned(pile, corner)
  width = F64(facing.floor.width)
  span = width + F64(facing.floor.depth)
  tallest = F64(pile.views().front.max() else panic("a floor has a file"))
  unit = min(
    largest_crate,
    min(box_width / (span * step_across), box_height / (span * step_down + tallest)),
  )
  origin = Point {
    x: base.x - span * step_across * unit / 2.0,
    y: base.y - width * step_down * unit,
  }

  camera = Camera { origin, unit }

  // Nearer columns are painted later, over those that they hide.
  var columns = List<Html>()
  for row in reverse 0..facing.floor.depth {
    for file in 0..facing.floor.width { columns.append(column(facing, row, file, camera)) }
  }

  "{floor(facing, corner, camera)}{svg.group("crates", columns)}"
}

fn floor(facing: Pile, corner: Corner, camera: Camera) -> Html {
  var parts = List<Html>()
  for row in 0..facing.floor.depth {
    for file in 0..facing.floor.width {
      parts.push(svg.polygon(camera.tile(row, file, 0), height_color(0), svg.faint_ink))
    }
  }

  width = F64(facing.floor.width)
  left = camera.project(0.0, width / 2.0, 0.0)
  right = camera.project(F64(facing.floor.depth) / 2.0, width, 0.0)
  style = Lettering { size: 2.8, fill: svg.soft_ink }
  parts.push(svg.text(Point { x: left.x - 1.8, y: left.y + 3.1 }, corner.left_edge, Lettering {
    ..style,
    degrees: 30,
  }))

  parts.push(svg.text(Point { x: right.x + 1.8, y: right.y + 3.1 }, corner.right_edge, Lettering {
    ..style,
    degrees: -30,
  }))

  svg.group("floor", parts)
}

fn column(facing: Pile, row: Int, file: Int, camera: Camera) -> List<Html> {
  height = facing.heights[row][file]
  if height == 0 { return [] }

  var parts = List<Html>()
  for low in 0..height {
    high = low + 1
    left = [(row, file, low), (row, file + 1, low), (row, file + 1, high), (row, file, high)]
    right = [
      (row, file + 1, low),
      (row + 1, file + 1, low),
      (row + 1, file + 1, high),
      (row, file + 1, high),
    ]
    parts.push(svg.polygon(camera.shape(left), left_face, crate_edge))
    parts.push(svg.polygon(camera.shape(right), right_face, crate_edge))
  }

  parts.push(svg.polygon(camera.tile(row, file, height), height_color(height), crate_edge))
  parts.append(contour(facing, row, file, camera))

  // Half a digit could be misread.
  if hidden_halves(facing, row, file) == 0 {
    center = camera.project(F64(row) + 0.5, F64(file) + 0.5, F64(height))
    parts.push(svg.centered_text(center, "{height}", Lettering { size: camera.unit * 0.55 }))
  }

  parts
}

// Draws the column's far edges heavily wherever it stands clear of what's behind it. Otherwise a
// near column would seem to touch a distant one that happens to line up with it.
fn contour(facing: Pile, row: Int, file: Int, camera: Camera) -> List<Html> {
  height = facing.heights[row][file]
  to_left = if file > 0 { facing.heights[row][file - 1] } else { 0 }
  behind = if row + 1 < facing.floor.depth { facing.heights[row + 1][file] } else { 0 }

  var lines = List<Html>()
  for (neighbor, edge_row, edge_file) in [(to_left, row, file), (behind, row + 1, file + 1)] {
    if neighbor >= height { continue }
    path = camera.shape([
      (edge_row, edge_file, neighbor),
      (edge_row, edge_file, height),
      (row + 1, file, height),
    ])
    for at in 0..2 {
      lines.push(svg.line(path[at], path[at + 1], svg.ink, 0.2 + camera.unit * 0.06))
    }
  }

  lines
}
