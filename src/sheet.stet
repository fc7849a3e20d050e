// The student's pages. They're drawn from the views alone, so they can't give a pile away.
import markup
import ./piles { Height, Views }
import ./svg { Heading, Lettering, Point }

const crate_fill = "#f0d3a0"
const crate_seam = "#a98a58"

// Each view stands on this line, within a square of this size.
const ground = 50.0
const view_size = 38.0
const largest_crate = 9.5

pub fn page(puzzles: [Views], first_number: Int, footer: Str) -> Text {
  heading = Heading {
    title: "Count the Stacked Crates",
    aside: "Name ______________________",
    instructions: [
      "Each puzzle shows one pile of crates from three directions. Every crate stands on the floor or squarely on another.",
      "What is the fewest crates that the pile could have? What is the most?",
    ],
    footer,
  }

  svg.page(heading, first_number, puzzles.map(views => band(views)))
}

// Which of a view's squares are filled, as `[row][file]` with the bottom row first.
type PrintedView = List<List<Bool>>

fn band(views: Views) -> Html {
  tallest = views.front.max() else panic("a floor has a file")
  unit =
    min(largest_crate, view_size / F64(max(tallest, max(views.floor.width, views.floor.depth))))

  // From the right, the front row is on the left.
  svg.group("question", [
    view("Front", silhouette(views.front, tallest), 44.0, unit, [
      (:start, "left"),
      (:end, "right"),
    ]),
    view("Right side", silhouette(views.side, tallest), 91.0, unit, [
      (:start, "front"),
      (:end, "back"),
    ]),
    view("Top", views.top, 138.0, unit, [(:middle, "front")]),
    answer_box("Fewest", 18.0),
    answer_box("Most", 38.0),
  ])
}

fn silhouette(outline: [Height], tallest: Height) -> PrintedView {
  List.filled_by(tallest, level => outline.map(height => height > level))
}

// `bearings` go below the view, to say which way it faces.
fn view(
  title: Str,
  squares: PrintedView,
  center: F64,
  unit: F64,
  bearings: [(svg.Anchor, Str)],
) -> Html {
  width = unit * F64(squares[0].size)
  origin = Point { x: center - width / 2.0, y: ground }

  var parts: List<Html> = [
    svg.text(Point { x: center, y: 7.0 }, title, Lettering { size: 3.6, is_bold: true }),
    shape(squares, origin, unit),
  ]

  // The words need this much room, even below a narrow view.
  reach = max(width, 15.0) / 2.0
  for (anchor, word) in bearings {
    x = match anchor {
      :start => center - reach
      :middle => center
      :end => center + reach
    }

    style = Lettering { size: 2.8, anchor, fill: svg.soft_ink }
    parts.push(svg.text(Point { x, y: ground + 4.5 }, word, style))
  }

  svg.group("view", parts)
}

// Rules the shape into squares that can be counted, and draws a heavy line around it.
fn shape(squares: PrintedView, origin: Point, unit: F64) -> Html {
  var blanks = List<Html>(), crates = List<Html>(), border = List<Html>()
  for row, line in squares {
    for file, is_filled in line {
      top_left = grid_point(origin, unit, row + 1, file)
      if not is_filled {
        blanks.push(svg.rectangle(top_left, unit, unit, "none", "#e4dfd7"))
        continue
      }

      crates.push(svg.rectangle(top_left, unit, unit, crate_fill, crate_seam))
      for side in Side.all {
        if squares.get(row + side.up)?.get(file + side.across) == true { continue }
        from = grid_point(origin, unit, row + max(side.up, 0), file + max(side.across, 0))
        to = grid_point(origin, unit, row + 1 + min(side.up, 0), file + 1 + min(side.across, 0))
        border.push(svg.line(from, to, svg.ink, 0.6))
      }
    }
  }

  "{blanks}{crates}{border}"
}

// The sides of a square, each with the step to the square beyond it.
table Side | up: Int | across: Int {
  lower    | -1      | 0
  upper    | 1       | 0
  left     | 0       | -1
  right    | 0       | 1
}

fn grid_point(origin: Point, unit: F64, row: Int, file: Int) -> Point {
  Point { x: origin.x + unit * F64(file), y: origin.y - unit * F64(row) }
}

fn answer_box(label: Str, top: F64) -> Html {
  width = 22.0
  left = svg.right_margin - width
  svg.group("answer", [
    svg.text(Point { x: left, y: top - 2.0 }, label, Lettering {
      size: 3.6,
      anchor: :start,
      is_bold: true,
    }),
    svg.rectangle(Point { x: left, y: top }, width, 12.0, "none", svg.ink),
  ])
}
