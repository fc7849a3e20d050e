// Floor plans, which give the height of each of a pile's columns. The front is at the bottom, as in
// the sheet's top view.
import markup
import ./isometric
import ./piles { Floor, Pile }
import ./svg { Lettering, Point }

// Where a plan lies on the page. `unit` is the side of one square.
pub data Grid { center: Point, unit: F64, half_width: F64, half_depth: F64 }

// Returns the largest grid for the floor that's at most `size` each way.
pub fn Grid.new(floor: Floor, center: Point, size: F64, largest_square: F64) -> Grid {
  unit = min(largest_square, size / F64(max(floor.width, floor.depth)))
  Grid {
    center,
    unit,
    half_width: unit * F64(floor.width) / 2.0,
    half_depth: unit * F64(floor.depth) / 2.0,
  }
}

fn Grid.left(self) -> F64 { @center.x - @half_width }
fn Grid.front(self) -> F64 { @center.y + @half_depth }

fn Grid.top_left(self, row: Int, file: Int) -> Point {
  Point { x: @left() + @unit * F64(file), y: @front() - @unit * F64(row + 1) }
}

pub fn Grid.middle(self, row: Int, file: Int) -> Point {
  corner = @top_left(row, file)
  Point { x: corner.x + @unit / 2.0, y: corner.y + @unit / 2.0 }
}

// Draws the plan, with the front view's numbers below it and the side view's beside it.
pub fn draw(pile: Pile, grid: Grid) -> Html { "{squares(pile, grid)}{margins(pile, grid)}" }

fn squares(pile: Pile, grid: Grid) -> Html {
  digit = Lettering { size: min(4.0, grid.unit * 0.72) }
  var blanks = List<Html>(), columns = List<Html>()
  for row, heights in pile.heights {
    for file, height in heights {
      top_left = grid.top_left(row, file)
      color = isometric.height_color(height)
      if height == 0 {
        blanks.push(svg.rectangle(top_left, grid.unit, grid.unit, color, svg.faint_ink))
        continue
      }

      columns.push(svg.rectangle(top_left, grid.unit, grid.unit, color, svg.ink))
      columns.push(svg.centered_text(grid.middle(row, file), "{height}", digit))
    }
  }

  svg.group("plan", blanks + columns)
}

fn margins(pile: Pile, grid: Grid) -> Html {
  views = pile.views()
  note = Lettering { size: 2.8, fill: svg.soft_ink }
  var parts = List<Html>()
  for file, height in views.front {
    at = Point { x: grid.left() + grid.unit * (F64(file) + 0.5), y: grid.front() + 2.4 }
    parts.push(svg.centered_text(at, "{height}", note))
  }

  for row, height in views.side {
    at = Point {
      x: grid.center.x + grid.half_width + 2.2,
      y: grid.front() - grid.unit * (F64(row) + 0.5),
    }

    parts.push(svg.centered_text(at, "{height}", note))
  }

  parts.push(svg.centered_text(Point { x: grid.center.x, y: grid.front() + 5.8 }, "front", note))
  svg.group("margins", parts)
}
