import ./corners { Obstruction, obstruction }
import ./piles { Floor }
import ./reading { attribute, groups, words }
import ./samples { pile, scattered_pile }

data Face { points: List<Point>, fill: Text }

fn drawing(subject: Pile, corner: Corner) -> Text {
  draw(subject, corner, Point { x: 25.0, y: 40.0 }, 50.0, 40.0).xml()
}

// Returns a group's polygons, in the order that they're painted.
fn faces(picture: Str, name: Str) -> List<Face> {
  groups(picture, name)[0].filter(shape => shape.starts_with("<polygon")).map(shape => Face {
    points: attribute(shape, "points").words().map(pair => point(pair)),
    fill: attribute(shape, "fill"),
  })
}

fn point(pair: Str) -> Point {
  [x, y] = pair.split(',').filter_map(part => part.to_float()) else panic("{pair} isn't a point")
  Point { x, y }
}

fn Face.is_top(self) -> Bool { @fill != left_face and @fill != right_face }

fn Face.center(self) -> Point {
  Point { x: (@points[0].x + @points[2].x) / 2.0, y: (@points[0].y + @points[2].y) / 2.0 }
}

fn Face.covers(self, spot: Point) -> Bool {
  var on_left = 0
  for at, from in @points {
    to = @points[(at + 1) % 4]
    if (to.x - from.x) * (spot.y - from.y) > (to.y - from.y) * (spot.x - from.x) { on_left += 1 }
  }

  on_left == 0 or on_left == 4
}

test "the drawing hides just the tops that were counted" (
  floor: Floor,
  tallest: Height,
  seed: u32,
  corner: Corner,
) {
  subject = scattered_pile(floor, tallest, seed)
  picture = drawing(subject, corner)
  painted = faces(picture, "crates")

  var found = Obstruction { hidden: 0, half_hidden: 0 }, in_full_view = 0
  for at, face in painted {
    if not face.is_top() { continue }
    center = face.center()
    offset = (center.x - face.points[0].x) / 3.0
    covered = [-offset, offset].count(shift => {
      painted[at + 1..].any(later => later.covers(Point { x: center.x + shift, y: center.y }))
    })

    match covered {
      0 => in_full_view += 1
      1 => found.half_hidden += 1
      else => found.hidden += 1
    }
  }

  expect found == obstruction(subject, corner)
  expect words(groups(picture, "crates")[0]).size == in_full_view
}

test "each column stands where someone at that corner would see it" (
  floor: Floor,
  tallest: Height,
  seed: u32,
  corner: Corner,
) {
  subject = scattered_pile(floor, tallest, seed)
  picture = drawing(subject, corner)
  tiles = faces(picture, "floor")
  tops = faces(picture, "crates").filter(face => face.is_top())
  middle_x = tiles.map(tile => tile.center().x).sum() / F64(tiles.size)
  middle_y = tiles.map(tile => tile.center().y).sum() / F64(tiles.size)
  unit = tiles[0].points[1].y - tiles[0].points[3].y

  rightward = if corner is :front_right | :back_right { 1.0 } else { -1.0 }
  backward = if corner is :back_left | :back_right { 1.0 } else { -1.0 }
  var column_count = 0
  for row, heights in subject.heights {
    for file, height in heights {
      if height == 0 { continue }
      column_count += 1
      x = F64(file) - F64(floor.width - 1) / 2.0
      y = F64(row) - F64(floor.depth - 1) / 2.0
      across = (y * rightward - x * backward) * 0.866
      down = (x * rightward + y * backward) * 0.5 - F64(height)
      expect tops.any(top => {
        top.fill == height_color(height)
          and (top.center().x - middle_x - across * unit).abs() < unit / 10.0
          and (top.center().y - middle_y - down * unit).abs() < unit / 10.0
      })
    }
  }

  expect tops.size == column_count
  expect faces(picture, "crates").count(face => face.fill == left_face) == subject.crate_count()
}

test "the largest pile stays in its box" {
  picture = drawing(pile("999999999/".repeat(8) + "999999999"), :front_right)
  for face in faces(picture, "crates") {
    expect face.points.all(spot => 0.0 <= spot.x <= 50.0 and 0.0 <= spot.y <= 40.0)
  }
}

test "the floor's near edges are named from left to right" {
  edges = Corner.all.map(corner => words(groups(drawing(pile("1"), corner), "floor")[0]).join(" "))
  expect edges == ["front right", "left front", "right back", "back left"]
}

test "heavy lines part columns of different heights, and not those that are level" {
  (plan, expected) = each(("1", 4), ("11", 6), ("12", 8), ("21", 6))
  shapes = groups(drawing(pile(plan), :front_right), "crates")[0]
  expect shapes.count(shape => shape.starts_with("<line")) == expected
}
