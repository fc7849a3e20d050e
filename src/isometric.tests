import ./corners { Obstruction, obstruction }
import ./piles { Floor }
import ./reading { attribute, digit_center, groups, is_near, number, vertices, words }
import ./rays { clear_rays }
import ./samples { pile, scattered_pile }

data Face { points: List<Point>, fill: Text }

fn drawing(subject: Pile, corner: Corner) -> Text {
  draw(subject, corner, Point { x: 25.0, y: 40.0 }, 50.0, 40.0).xml()
}

// Returns a group's polygons, in the order that they're painted.
fn faces(picture: Str, name: Str) -> List<Face> {
  groups(picture, name)[0]
    .filter(shape => shape.starts_with("<polygon"))
    .map(shape => Face { points: vertices(shape), fill: attribute(shape, "fill") })
}

fn Face.is_top(self) -> Bool { @fill != left_face and @fill != right_face }

fn Face.center(self) -> Point {
  Point { x: (@points[0].x + @points[2].x) / 2.0, y: (@points[0].y + @points[2].y) / 2.0 }
}

fn Face.covers(self, spot: Point) -> Bool {
  var on_left = 0
  for at, from in @points {
    to = @points[(at + 1) % 4]
    if (to.x - from.x) * (spot.y - from.y) > (to.y - from.y) * (spot.x - from.x) { on_left += 1 }
  }

  on_left == 0 or on_left == 4
}

test "the drawing hides just the tops that were counted" (
  floor: Floor,
  tallest: Height,
  seed: u32,
  corner: Corner,
) {
  subject = scattered_pile(floor, tallest, seed)
  picture = drawing(subject, corner)
  painted = faces(picture, "crates")

  var found = Obstruction { hidden: 0, half_hidden: 0 }, in_full_view = 0
  for at, face in painted {
    if not face.is_top() { continue }
    center = face.center()
    offset = (center.x - face.points[0].x) / 3.0
    covered = [-offset, offset].count(shift => {
      painted[at + 1..].any(later => later.covers(Point { x: center.x + shift, y: center.y }))
    })

    match covered {
      0 => in_full_view += 1
      1 => found.half_hidden += 1
      else => found.hidden += 1
    }
  }

  expect found == obstruction(subject, corner)
  expect words(groups(picture, "crates")[0]).size == in_full_view
}

// Where someone at a corner would see each point of a pile, given where its floor is drawn.
data Sight { floor: Floor, rightward: F64, backward: F64, middle: Point, unit: F64 }

fn Sight.new(picture: Str, floor: Floor, corner: Corner) -> Sight {
  tiles = faces(picture, "floor")
  Sight {
    floor,
    rightward: if corner is :front_right | :back_right { 1.0 } else { -1.0 },
    backward: if corner is :back_left | :back_right { 1.0 } else { -1.0 },
    middle: Point {
      x: tiles.map(tile => tile.center().x).sum() / F64(tiles.size),
      y: tiles.map(tile => tile.center().y).sum() / F64(tiles.size),
    },
    unit: tiles[0].points[1].y - tiles[0].points[3].y,
  }
}

fn Sight.spot(self, row: F64, file: F64, level: Int) -> Point {
  x = file - F64(@floor.width) / 2.0
  y = row - F64(@floor.depth) / 2.0
  Point {
    x: @middle.x + (y * @rightward - x * @backward) * 0.866 * @unit,
    y: @middle.y + ((x * @rightward + y * @backward) * 0.5 - F64(level)) * @unit,
  }
}

// The level square that's this high above a square of the floor.
fn Sight.tile(self, row: Int, file: Int, level: Int) -> List<Point> {
  [(0, 0), (0, 1), (1, 0), (1, 1)].map(((y, x)) => @spot(F64(row + y), F64(file + x), level))
}

// The two sides of a crate that face the eye.
fn Sight.sides(self, row: Int, file: Int, level: Int) -> List<List<Point>> {
  near_row = F64(row) + max(@backward, 0.0)
  near_file = F64(file) + max(@rightward, 0.0)
  square = [(0, 0), (0, 1), (1, 0), (1, 1)]
  [
    square.map(((x, z)) => @spot(near_row, F64(file + x), level + z)),
    square.map(((y, z)) => @spot(F64(row + y), near_file, level + z)),
  ]
}

fn Face.has_corners(self, spots: [Point]) -> Bool {
  @points.size == spots.size and spots.all(spot => @points.any(point => is_near(point, spot)))
}

test "each crate and floor square is where someone at that corner would see it" (
  floor: Floor,
  tallest: Height,
  seed: u32,
  corner: Corner,
) {
  subject = scattered_pile(floor, tallest, seed)
  picture = drawing(subject, corner)
  sight = Sight(picture, floor, corner)
  tiles = faces(picture, "floor")
  tops = faces(picture, "crates").filter(face => face.is_top())
  sides = faces(picture, "crates").filter(face => not face.is_top())

  var column_count = 0
  for row, heights in subject.heights {
    for file, height in heights {
      square = sight.tile(row, file, 0)
      expect tiles.any(tile => tile.has_corners(square))
      if height == 0 { continue }
      column_count += 1
      lid = sight.tile(row, file, height)
      expect tops.any(top => top.fill == height_color(height) and top.has_corners(lid))
      for level in 0..height {
        for side in sight.sides(row, file, level) {
          expect sides.any(face => face.has_corners(side))
        }
      }
    }
  }

  expect tiles.size == floor.width * floor.depth
  expect tops.size == column_count
  expect sides.count(face => face.fill == left_face) == subject.crate_count()
  expect sides.count(face => face.fill == right_face) == subject.crate_count()
}

test "each top in full view has its height in its middle, and there are no other digits" (
  floor: Floor,
  tallest: Height,
  seed: u32,
  corner: Corner,
) {
  subject = scattered_pile(floor, tallest, seed)
  picture = drawing(subject, corner)
  sight = Sight(picture, floor, corner)
  digits = groups(picture, "crates")[0].filter(shape => shape.starts_with("<text"))

  var in_full_view = 0
  for row, heights in subject.heights {
    for file, height in heights {
      if height == 0 or clear_rays(subject, corner, row, file) < 4 { continue }
      in_full_view += 1
      middle = sight.spot(F64(row) + 0.5, F64(file) + 0.5, height)
      expect words(digits.filter(digit => is_near(digit_center(digit), middle))) == ["{height}"]
    }
  }

  expect digits.size == in_full_view
}

test "no digit is painted over" (floor: Floor, tallest: Height, seed: u32, corner: Corner) {
  var digits = List<Point>()
  for shape in groups(drawing(scattered_pile(floor, tallest, seed), corner), "crates")[0] {
    if shape.starts_with("<text") { digits.push(digit_center(shape)) }
    if not shape.starts_with("<polygon") { continue }
    face = Face { points: vertices(shape), fill: attribute(shape, "fill") }
    expect not digits.any(digit => face.covers(digit))
  }
}

expect Set.of(List.filled_by(10, height => "{height_color(height)}")).size == 10

test "the largest pile stays in its box" {
  picture = drawing(pile("999999999/".repeat(8) + "999999999"), :front_right)
  for face in faces(picture, "crates") {
    expect face.points.all(spot => 0.0 <= spot.x <= 50.0 and 0.0 <= spot.y <= 40.0)
  }
}

test "the floor's near edges are named from left to right" {
  edges = Corner.all.map(corner => words(groups(drawing(pile("1"), corner), "floor")[0]).join(" "))
  expect edges == ["front right", "left front", "right back", "back left"]
}

test "each of those names is just below the middle of its edge" {
  corner = each(Corner.all)
  picture = drawing(pile("111/111"), corner)
  sight = Sight(picture, Floor { width: 3, depth: 2 }, corner)
  for name in groups(picture, "floor")[0].filter(shape => shape.starts_with("<text")) {
    middle = match words([name])[0] {
      "front" => sight.spot(0.0, 1.5, 0)
      "back" => sight.spot(2.0, 1.5, 0)
      "left" => sight.spot(1.0, 0.0, 0)
      else => sight.spot(1.0, 3.0, 0)
    }

    expect (number(name, "x") - middle.x).abs() < 3.0 and 0.0 < number(name, "y") - middle.y < 4.0
  }
}

test "heavy lines part columns of different heights, and not those that are level" {
  (plan, expected) = each(("1", 4), ("11", 6), ("12", 8), ("21", 6))
  shapes = groups(drawing(pile(plan), :front_right), "crates")[0]
  expect shapes.count(shape => shape.starts_with("<line")) == expected
}

// A line anywhere else would cross a digit, or look like the edge of a crate that isn't there.
test "a heavy line is along a top's far edge, or straight down from one end of it" (
  floor: Floor,
  tallest: Height,
  seed: u32,
  corner: Corner,
) {
  // The corners of the polygon that was painted last, from left to right.
  var top = List<Point>()
  for shape in groups(drawing(scattered_pile(floor, tallest, seed), corner), "crates")[0] {
    if shape.starts_with("<polygon") { top = vertices(shape).sorted_by(point => point.x) }
    if not shape.starts_with("<line") { continue }

    [upper, lower] = [1, 2]
        .map(end => Point { x: number(shape, "x{end}"), y: number(shape, "y{end}") })
        .sorted_by(point => point.y)
      else panic("a line has two ends")
    farthest = top.sorted_by(point => point.y)[0]
    expect [top[0], top[3]].any(side => {
      (upper == farthest and lower == side) or (upper == side and lower.x == side.x)
    })
  }
}
