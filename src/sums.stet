// The sums that lead to a puzzle's two answers, as the working gives them.
import ./puzzles { Puzzle }
import ./shares { Tally, tallies }

pub data Sums {
  bottom_layer: Int,
  heights: List<Tally>,
  fewest: Int,
  rows: List<Int>,  // the crates in each row of the largest pile, from front to back
  most: Int,
  ignoring_gaps: Int?,  // only for a hard puzzle
}

// The totals come from adding up their terms, and not from counting the key's piles.
pub fn Sums.new(puzzle: Puzzle) -> Sums {
  bottom_layer = puzzle.views.top.sum(row => row.count(is_covered => is_covered))
  heights = tallies(puzzle.views, puzzle.partners)
  rows = puzzle.most.heights.map(row => row.sum())
  ignoring_gaps = bottom_layer + heights.sum(tally => tally.ignoring_gaps().added())
  Sums {
    bottom_layer,
    heights,
    fewest: bottom_layer + heights.sum(tally => tally.added()),
    rows,
    most: rows.sum(),
    ignoring_gaps: if puzzle.level() is :hard { ignoring_gaps } else { none },
  }
}

// `is_answer` marks the two lines that end at the key's counts.
pub data Line { words: Text, is_answer: Bool = false }

pub fn Sums.lines(self) -> List<Line> {
  var lines: List<Line> = [Line { words: "Bottom layer: {@bottom_layer}" }]
  for tally in @heights { lines.push(Line { words: height_line(tally) }) }

  terms = [@bottom_layer] + @heights.map(tally => tally.added())
  lines.push(Line { words: "Fewest: {addition(terms)} = {@fewest}", is_answer: true })
  lines.push(Line { words: "Most: {addition(@rows)} = {@most}", is_answer: true })
  if @ignoring_gaps is some(count) {
    lines.push(Line { words: "Ignoring the gaps gives {count}" })
  }

  lines
}

fn height_line(tally: Tally) -> Text {
  columns = tally.columns()
  "Height {tally.height}: {tally.front} front + {tally.side} side − {tally.shared} shared = {columns}"
    + ", adding {columns} × {tally.height - 1} = {tally.added()}"
}

fn addition(terms: [Int]) -> Text { terms.map(term => "{term}").join(" + ") }
