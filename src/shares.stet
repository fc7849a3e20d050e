// How many columns of each height a pile needs, and how many of those can do two jobs.
//
// Each number in the front and side views needs a column that tall in its line. Where a front and
// a side number are equal, one column on the square between them can serve both, and is *shared*.
part proofs/shares

import ./piles { Height, Square, Views, max_height, max_span }

// For each file, the row that it shares its peak with.
pub type Partners = List<Int?>

// Whether the square's front and side numbers are equal, and more than the bottom layer gives.
fn is_crossing(views: Views, row: Int, file: Int) -> Bool {
  views.front[file] == views.side[row] and views.front[file] >= 2
}

// Returns the crossings that the top view leaves bare, where no column can be shared.
pub fn uncovered_crossings(views: Views) -> List<Square> {
  claim every square in result { is_uncovered_crossing(views, square.row, square.file) }
  claim every row in 0..views.floor.depth {
    every file in 0..views.floor.width {
      if is_uncovered_crossing(views, row, file) { result.has(Square { row, file }) }
    }
  }

  var found = List<Square>()
  for row, squares in views.top {
    for file, is_covered in squares {
      if is_crossing(views, row, file) and not is_covered { found.push(Square { row, file }) }
    }
  }

  found
}

// Returns a square for each share. Lines of height 1 are paired too, but that saves no crates.
pub fn shared_squares(views: Views, partners: Partners) -> List<Square> {
  proved require is_sharing(views, partners)
  claim every square in result { is_share(views, partners, square) }
  claim are_in_different_lines(result)
  claim every height in 2..=max_height {
    result.count(square => views.front.get(square.file) == Height(height))
      == shares_in(views, partners, height)
  }

  proof partners_differ(views, partners)
  var found = List<Square>()
  for file, partner in partners {
    invariant every square in found { is_share(views, partners, square) and square.file < file }
    invariant every height in 2..=max_height {
      found.count(square => views.front.get(square.file) == Height(height))
        == range_list(0, file)
          .count(done => views.front[done] == height and is_paired(partners, done))
    }

    if partner is some(row) and is_crossing(views, row, file) { found.push(Square { row, file }) }
  }

  found
}

// How often a height is in the front view and in the side view, and how many shares it has.
pub data Tally { height: Height, front: Count, side: Count, shared: Count }

type Count = Int where 0 <= it <= max_span

// Returns how many columns of this height the pile needs.
pub fn Tally.columns(self) -> Int { @front + @side - @shared }

// Returns how many crates those columns have above the bottom layer.
pub fn Tally.added(self) -> Int {
  claim result == adds(self, @shared)

  @columns() * (@height - 1)
}

// Returns the tally of a student who takes every crossing to be covered.
pub fn Tally.ignoring_gaps(self) -> Tally { Tally { ..self, shared: min(@front, @side) } }

fn tally(views: Views, partners: Partners, height: Height) -> Tally {
  proved require is_sharing(views, partners)
  claim result.height == height and is_tally_of(views, partners, result)
  claim result.shared <= result.front and result.shared <= result.side

  proof shares_are_limited(views, partners, height)
  var shared = 0
  for file, partner in partners {
    invariant shared == range_list(0, file)
      .count(done => views.front[done] == height and is_paired(partners, done))

    if partner is not none and views.front[file] == height { shared += 1 }
  }

  Tally {
    height,
    front: views.front.count(number => number == height),
    side: views.side.count(number => number == height),
    shared,
  }
}

// Returns a tally for each height of 2 or more in either view, tallest first.
pub fn tallies(views: Views, partners: Partners) -> List<Tally> {
  proved require is_sharing(views, partners)
  claim are_tallies_of(views, partners, result)
  claim every tally in result { tally.shared <= tally.front and tally.shared <= tally.side }
  claim result.sum(tally => adds(tally, tally.shared)) == crates_above(views, partners, 2)

  var found = List<Tally>()
  for height in reverse 2..max_height + 1 {
    invariant found.sum(tally => adds(tally, tally.shared)) == crates_above(views, partners, height)

    counted = tally(views, partners, height)
    proof one_more_height(views, partners, counted)
    if counted.front + counted.side > 0 { found.push(counted) }
  }

  found
}
