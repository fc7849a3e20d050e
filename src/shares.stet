// How many columns of each height a pile needs, and how many of those can do two jobs.
//
// Each number in the front and side views needs a column that tall in its line. Where a front and
// a side number are equal, one column on the square between them can serve both, and is *shared*.
part proofs/shares

import ./piles { Height, Square, Views, max_height, max_span }

// For each file, the row that it shares its peak with.
pub type Partners = List<Int?>

// Each file's partner meets it on a covered square and has the same number, and no row is used
// twice.
pub spec fn is_sharing(views: Views, partners: [Int?]) -> Bool {
  partners.size == views.floor.width
    and every file in 0..partners.size {
      if partners[file] is some(row) {
        0 <= row < views.floor.depth
          and views.top[row][file]
          and views.side[row] == views.front[file]
      }
    }
    and every row in 0..views.floor.depth { partners.count(partner => partner == row) <= 1 }
}

pub spec fn is_paired(partners: [Int?], file: Int) -> Bool {
  0 <= file < partners.size and partners[file] is not none
}

// How many files of this height share their peak with a row.
pub spec fn shares_in(views: Views, partners: [Int?], height: Int) -> Int {
  range_list(0, views.floor.width)
    .count(file => views.front[file] == height and is_paired(partners, file))
}

// No other way to share has more columns of any height.
pub spec fn is_best_sharing(views: Views, partners: [Int?]) -> Bool {
  is_sharing(views, partners) and every other: Partners {
    every height: Height {
      if is_sharing(views, other) {
        shares_in(views, other, height) <= shares_in(views, partners, height)
      }
    }
  }
}

// Wherever two lines are paired, the pile has a column as tall as their number.
pub spec fn has_shared_columns(views: Views, partners: [Int?], heights: [List<Height>]) -> Bool {
  every file in 0..partners.size {
    if partners[file] is some(row) {
      0 <= row < heights.size
        and file < heights[row].size
        and file < views.front.size
        and heights[row][file] == views.front[file]
    }
  }
}

pub spec fn covered_squares(views: Views) -> Int {
  views.top.sum(row => row.count(is_covered => is_covered))
}

// The crates above the bottom layer in the peaks that are at least `least` tall: one peak for each
// row, and one for each file that doesn't share a row's.
pub spec fn crates_above(views: Views, partners: [Int?], least: Int) -> Int {
  range_list(0, views.floor.depth)
      .sum(row => if views.side[row] >= least { views.side[row] - 1 } else { 0 })
    + range_list(0, views.floor.width).sum(file => {
      if views.front[file] >= least and not is_paired(partners, file) {
        views.front[file] - 1
      } else {
        0
      }
    })
}

// Whether the square's front and side numbers are equal, and more than the bottom layer gives.
fn is_crossing(views: Views, row: Int, file: Int) -> Bool {
  views.front[file] == views.side[row] and views.front[file] >= 2
}

pub spec fn is_uncovered_crossing(views: Views, row: Int, file: Int) -> Bool {
  0 <= row < views.floor.depth
    and 0 <= file < views.floor.width
    and views.front[file] == views.side[row]
    and views.side[row] >= 2
    and not views.top[row][file]
}

// Returns the crossings that the top view leaves bare, where no column can be shared.
pub fn uncovered_crossings(views: Views) -> List<Square> {
  claim every square in result { is_uncovered_crossing(views, square.row, square.file) }
  claim every row in 0..views.floor.depth {
    every file in 0..views.floor.width {
      if is_uncovered_crossing(views, row, file) { result.has(Square { row, file }) }
    }
  }

  var found = List<Square>()
  for row, squares in views.top {
    for file, is_covered in squares {
      if is_crossing(views, row, file) and not is_covered { found.push(Square { row, file }) }
    }
  }

  found
}

// The square is where a file meets its partner, at a height of 2 or more.
pub spec fn is_share(views: Views, partners: [Int?], square: Square) -> Bool {
  0 <= square.file < views.floor.width
    and square.file < partners.size
    and partners[square.file] == square.row
    and views.front[square.file] >= 2
}

pub spec fn are_in_different_lines(squares: [Square]) -> Bool {
  every later in 0..squares.size {
    every earlier in 0..later {
      squares[earlier].row != squares[later].row and squares[earlier].file != squares[later].file
    }
  }
}

// Returns a square for each share. Lines of height 1 are paired too, but that saves no crates.
pub fn shared_squares(views: Views, partners: Partners) -> List<Square> {
  proved require is_sharing(views, partners)
  claim every square in result { is_share(views, partners, square) }
  claim are_in_different_lines(result)
  claim every height in 2..=max_height {
    result.count(square => views.front.get(square.file) == Height(height))
      == shares_in(views, partners, height)
  }

  proof partners_differ(views, partners)
  var found = List<Square>()
  for file, partner in partners {
    invariant every square in found { is_share(views, partners, square) and square.file < file }
    invariant every height in 2..=max_height {
      found.count(square => views.front.get(square.file) == Height(height))
        == range_list(0, file)
          .count(done => views.front[done] == height and is_paired(partners, done))
    }

    if partner is some(row) and is_crossing(views, row, file) { found.push(Square { row, file }) }
  }

  found
}

// How often a height is in the front view and in the side view, and how many shares it has.
pub data Tally { height: Height, front: Count, side: Count, shared: Count }

type Count = Int where 0 <= it <= max_span

// The crates that a tally's columns add, if it has this many shares.
pub spec fn adds(tally: Tally, shared: Int) -> Int {
  (tally.front + tally.side - shared) * (tally.height - 1)
}

// Returns how many columns of this height the pile needs.
pub fn Tally.columns(self) -> Int { @front + @side - @shared }

// Returns how many crates those columns have above the bottom layer.
pub fn Tally.added(self) -> Int {
  claim result == adds(self, @shared)

  @columns() * (@height - 1)
}

// Returns the tally of a student who takes every crossing to be covered.
pub fn Tally.ignoring_gaps(self) -> Tally { Tally { ..self, shared: min(@front, @side) } }

pub spec fn times_in(outline: [Height], height: Int) -> Int {
  range_list(0, outline.size).count(line => outline[line] == height)
}

// The tally has the views' counts for its height, and as many shares as `partners` gives it.
pub spec fn is_tally_of(views: Views, partners: [Int?], tally: Tally) -> Bool {
  tally.front == times_in(views.front, tally.height)
    and tally.side == times_in(views.side, tally.height)
    and tally.shared == shares_in(views, partners, tally.height)
}

fn tally(views: Views, partners: Partners, height: Height) -> Tally {
  proved require is_sharing(views, partners)
  claim result.height == height and is_tally_of(views, partners, result)
  claim result.shared <= result.front and result.shared <= result.side

  proof shares_are_limited(views, partners, height)
  var shared = 0
  for file, partner in partners {
    invariant shared == range_list(0, file)
      .count(done => views.front[done] == height and is_paired(partners, done))

    if partner is not none and views.front[file] == height { shared += 1 }
  }

  Tally {
    height,
    front: views.front.count(number => number == height),
    side: views.side.count(number => number == height),
    shared,
  }
}

// There's a tally for each height of 2 or more in either view and for no other, tallest first.
pub spec fn are_tallies_of(views: Views, partners: [Int?], found: [Tally]) -> Bool {
  (every tally in found {
    tally.height >= 2 and tally.front + tally.side > 0 and is_tally_of(views, partners, tally)
  })
    and (every at in 1..found.size { found[at].height < found[at - 1].height })
    and every height in 2..=max_height {
      if times_in(views.front, height) + times_in(views.side, height) > 0 {
        any tally in found { tally.height == height }
      }
    }
}

// Returns a tally for each height of 2 or more in either view, tallest first.
pub fn tallies(views: Views, partners: Partners) -> List<Tally> {
  proved require is_sharing(views, partners)
  claim are_tallies_of(views, partners, result)
  claim every tally in result { tally.shared <= tally.front and tally.shared <= tally.side }
  claim result.sum(tally => adds(tally, tally.shared)) == crates_above(views, partners, 2)

  var found = List<Tally>()
  for height in reverse 2..max_height + 1 {
    invariant found.sum(tally => adds(tally, tally.shared)) == crates_above(views, partners, height)

    counted = tally(views, partners, height)
    proof one_more_height(views, partners, counted)
    if counted.front + counted.side > 0 { found.push(counted) }
  }

  found
}
