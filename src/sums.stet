// The sums that lead to a puzzle's two answers, as the working gives them.
import ./levels { is_of_level }
import ./piles { crates_in }
import ./puzzles { Puzzle }
import ./shares { Tally, adds, are_tallies_of, covered_squares, tallies }

pub data Sums {
  bottom_layer: Int,
  heights: List<Tally>,
  fewest: Int,
  rows: List<Int>,  // the crates in each row of the largest pile, from front to back
  most: Int,
  ignoring_gaps: Int?,  // only for a hard puzzle
}

// The totals come from adding up their terms, and not from counting the key's piles.
pub fn Sums.new(puzzle: Puzzle) -> Sums {
  claim result.bottom_layer == covered_squares(puzzle.views)
  claim are_tallies_of(puzzle.views, puzzle.partners, result.heights)
  claim result.fewest
    == result.bottom_layer + result.heights.sum(tally => adds(tally, tally.shared))
  claim result.fewest == crates_in(puzzle.fewest)
  claim result.rows.size == puzzle.most.heights.size
    and every row, crates in result.rows { crates == puzzle.most.heights[row].sum() }
  claim result.most == result.rows.sum() and result.most == crates_in(puzzle.most)

  // A puzzle is hard exactly when a student who ignores the gaps gets too few.
  spec careless =
    result.bottom_layer + result.heights.sum(tally => adds(tally, min(tally.front, tally.side)))
  claim is_of_level(puzzle.views, puzzle.partners, :hard) == (careless < crates_in(puzzle.fewest))
  claim if result.ignoring_gaps is some(count) {
    count == careless and count < result.fewest
  } else {
    careless == result.fewest
  }

  bottom_layer = puzzle.views.top.sum(row => row.count(is_covered => is_covered))
  heights = tallies(puzzle.views, puzzle.partners)
  proof gaps_cost_crates(heights)
  rows = puzzle.most.heights.map(row => row.sum())
  prove rows.sum() == puzzle.most.crate_count()
  ignoring_gaps = bottom_layer + heights.sum(tally => tally.ignoring_gaps().added())
  Sums {
    bottom_layer,
    heights,
    fewest: bottom_layer + heights.sum(tally => tally.added()),
    rows,
    most: rows.sum(),
    ignoring_gaps: if puzzle.level() is :hard { ignoring_gaps } else { none },
  }
}

// `is_answer` marks the two lines that end at the key's counts.
pub data Line { words: Text, is_answer: Bool = false }

pub fn Sums.lines(self) -> List<Line> {
  var lines: List<Line> = [Line { words: "Bottom layer: {@bottom_layer}" }]
  for tally in @heights { lines.push(Line { words: height_line(tally) }) }

  terms = [@bottom_layer] + @heights.map(tally => tally.added())
  lines.push(Line { words: "Fewest: {addition(terms)} = {@fewest}", is_answer: true })
  lines.push(Line { words: "Most: {addition(@rows)} = {@most}", is_answer: true })
  if @ignoring_gaps is some(count) {
    lines.push(Line { words: "Ignoring the gaps gives {count}" })
  }

  lines
}

fn height_line(tally: Tally) -> Text {
  columns = tally.columns()
  "Height {tally.height}: {tally.front} front + {tally.side} side − {tally.shared} shared = {columns}"
    + ", adding {columns} × {tally.height - 1} = {tally.added()}"
}

fn addition(terms: [Int]) -> Text { terms.map(term => "{term}").join(" + ") }

// Every share that's lost costs a crate or more, and none is ever gained.
proof fn gaps_cost_crates(heights: [Tally]) {
  require every tally in heights {
    tally.height >= 2 and tally.shared <= min(tally.front, tally.side)
  }

  decreases heights.size

  spec careless = heights.sum(tally => adds(tally, min(tally.front, tally.side)))
  spec careful = heights.sum(tally => adds(tally, tally.shared))
  claim careless <= careful
  claim (careless < careful) == any tally in heights { tally.shared < min(tally.front, tally.side) }

  if heights.size > 0 { gaps_cost_crates(heights[..heights.size - 1]) }
}
