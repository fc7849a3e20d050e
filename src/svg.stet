// The few SVG shapes that the pages are made of, and the A4 page itself. Lengths are in
// millimetres.
import markup

pub data Point { x: F64, y: F64 }

pub const puzzles_per_page = 4
pub const left_margin = 14.0
pub const right_margin = 196.0
const instruction_spacing = 5.0
const last_band_bottom = 281.0

pub const ink = "#2b2622"
pub const soft_ink = "#6f675e"
pub const faint_ink = "#c9c2b8"

pub table Anchor {
  start
  middle
  end
}

fn mm(length: F64) -> Text { "{(length * 100.0).round() / 100.0}" }

fn point_list(points: [Point]) -> Text {
  points.map(point => "{mm(point.x)},{mm(point.y)}").join(" ")
}

pub fn polygon(points: [Point], fill: Str, stroke: Str, thickness: F64 = 0.2) -> Html {
  """
    <polygon points="{point_list(points)}" fill="{fill}" stroke="{stroke}" stroke-width="{mm(thickness)}"/>

    """
}

pub fn rectangle(top_left: Point, width: F64, height: F64, fill: Str, stroke: Str) -> Html {
  """
    <rect x="{mm(top_left.x)}" y="{mm(top_left.y)}" width="{mm(width)}" height="{mm(height)}" fill="{fill}" stroke="{stroke}" stroke-width="0.2"/>

    """
}

pub fn line(from: Point, to: Point, stroke: Str, thickness: F64) -> Html {
  """
    <line x1="{mm(from.x)}" y1="{mm(from.y)}" x2="{mm(to.x)}" y2="{mm(to.y)}" stroke="{stroke}" stroke-width="{mm(thickness)}"/>

    """
}

pub fn circle(center: Point, radius: F64, stroke: Str, thickness: F64) -> Html {
  """
    <circle cx="{mm(center.x)}" cy="{mm(center.y)}" r="{mm(radius)}" fill="none" stroke="{stroke}" stroke-width="{mm(thickness)}"/>

    """
}

pub data Lettering {
  size: F64,
  anchor: Anchor = :middle,
  fill: Str = ink,
  is_bold: Bool = false,
  degrees: Int = 0,  // clockwise
}

// `at` is on the baseline.
pub fn text(at: Point, words: Str, style: Lettering) -> Html {
  weight = if style.is_bold { "bold" } else { "normal" }
  """
    <text x="{mm(at.x)}" y="{mm(at.y)}" transform="rotate({style.degrees} {mm(at.x)} {mm(at.y)})" font-size="{mm(style.size)}" font-weight="{weight}" text-anchor="{style.anchor.name}" fill="{style.fill}">{words}</text>

    """
}

// Not every viewer has `dominant-baseline`, so this lowers the baseline by half a digit's height.
pub fn centered_text(center: Point, words: Str, style: Lettering) -> Html {
  text(Point { x: center.x, y: center.y + style.size * 0.36 }, words, style)
}

pub fn group(name: Str, parts: [Html]) -> Html { "<g class='{name}'>\n{parts}</g>\n" }

// What a page says besides its puzzles.
pub data Heading { title: Str, aside: Str, instructions: List<Text>, footer: Str }

// Each band is one puzzle, drawn as if its top were at 0. They're numbered from `first_number`.
pub fn page(heading: Heading, first_number: Int, bands: [Html]) -> Text {
  require bands.size <= puzzles_per_page

  var parts = List<Html>()
  parts.push(text(Point { x: left_margin, y: 19.0 }, heading.title, Lettering {
    size: 7.0,
    anchor: :start,
    is_bold: true,
  }))

  parts.push(text(Point { x: right_margin, y: 19.0 }, heading.aside, Lettering {
    size: 3.4,
    anchor: :end,
  }))

  for index, sentence in heading.instructions {
    at = Point { x: left_margin, y: 26.5 + instruction_spacing * F64(index) }
    parts.push(text(at, sentence, Lettering { size: 3.3, anchor: :start }))
  }

  // The bands divide up the room that the instructions leave.
  first_band_top = 27.0 + instruction_spacing * F64(heading.instructions.size)
  band_height = (last_band_bottom - first_band_top) / F64(puzzles_per_page)
  for index, band in bands {
    rule = line(Point { x: left_margin, y: 0.0 }, Point { x: right_margin, y: 0.0 }, faint_ink, 0.3)
    number = text(Point { x: left_margin, y: 7.0 }, "{first_number + index}", Lettering {
      size: 5.0,
      anchor: :start,
      is_bold: true,
    })

    top = first_band_top + band_height * F64(index)
    parts.push("<g class='puzzle' transform='translate(0 {mm(top)})'>\n{rule}{number}{band}</g>\n")
  }

  parts.push(text(Point { x: right_margin, y: 286.0 }, heading.footer, Lettering {
    size: 2.8,
    anchor: :end,
    fill: soft_ink,
  }))

  content: Html = """
    <title>{heading.title}</title>
    <rect width="210" height="297" fill="white"/>
    {parts}
    """
  "{a4_opening}{content.xml()}</svg>\n"
}

// A browser takes its paper from `@page`, and not from the picture's size. This is plain text,
// since an Html can't have a style inside an svg.
const a4_opening = """
  <svg xmlns="http://www.w3.org/2000/svg" width="210mm" height="297mm" viewBox="0 0 210 297" font-family="Helvetica, Arial, sans-serif" stroke-linejoin="round" stroke-linecap="round">
  <style>@page \{ size: A4; margin: 0 }</style>

  """
