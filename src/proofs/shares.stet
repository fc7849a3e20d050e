// What shares are, and the proof that adding crates up by height gives the same as adding them up
// by line.
part of shares

// Each file's partner meets it on a covered square and has the same number, and no row is used
// twice.
pub spec fn is_sharing(views: Views, partners: [Int?]) -> Bool {
  partners.size == views.floor.width
    and every file in 0..partners.size {
      if partners[file] is some(row) {
        0 <= row < views.floor.depth
          and views.top[row][file]
          and views.side[row] == views.front[file]
      }
    }
    and every row in 0..views.floor.depth { partners.count(partner => partner == row) <= 1 }
}

pub spec fn is_paired(partners: [Int?], file: Int) -> Bool {
  0 <= file < partners.size and partners[file] is not none
}

pub spec fn shares_in(views: Views, partners: [Int?], height: Int) -> Int {
  range_list(0, views.floor.width)
    .count(file => views.front[file] == height and is_paired(partners, file))
}

// No other way to share has more columns of any height.
pub spec fn is_best_sharing(views: Views, partners: [Int?]) -> Bool {
  is_sharing(views, partners) and every other: Partners {
    every height: Height {
      if is_sharing(views, other) {
        shares_in(views, other, height) <= shares_in(views, partners, height)
      }
    }
  }
}

// How many lines of this height there are, apart from those that are left out.
pub spec fn lines_outside(outline: [Height], left_out: Set<Int>, height: Int) -> Int {
  range_list(0, outline.size).count(line => outline[line] == height and not left_out.has(line))
}

// Whether the file has this height, and is paired with a row that isn't left out.
pub spec fn is_paired_outside(
  views: Views,
  partners: [Int?],
  left_out: Set<Int>,
  height: Int,
  file: Int,
) -> Bool {
  0 <= file < views.floor.width
    and file < partners.size
    and views.front[file] == height
    and partners[file] is some(row)
    and not left_out.has(row)
}

// Each of those files has a row of its own.
pub proof fn pairs_need_rows(views: Views, partners: [Int?], left_out: Set<Int>, height: Int) {
  require is_sharing(views, partners)
  claim range_list(0, views.floor.width)
      .count(file => is_paired_outside(views, partners, left_out, height, file))
    <= lines_outside(views.side, left_out, height)

  rows = range_list(0, views.floor.depth)
  files = range_list(0, views.floor.width)
  prove every row in 0..views.floor.depth {
    files.sum(file => pairing(views, partners, left_out, height, row, file))
      <= Int(views.side[row] == height and not left_out.has(row))
  } by {
    prove files.sum(file => pairing(views, partners, left_out, height, row, file))
      <= partners.count(partner => partner == row)
  }

  prove every file in 0..views.floor.width {
    Int(is_paired_outside(views, partners, left_out, height, file))
      <= rows.sum(row => pairing(views, partners, left_out, height, row, file))
  } by {
    if is_paired_outside(views, partners, left_out, height, file)
        and partners[file] is some(partner) {
      prove pairing(views, partners, left_out, height, partner, file) == 1
    }
  }

  sum_by_rows_or_columns(
    rows,
    files,
    (row, file) => pairing(views, partners, left_out, height, row, file),
    row => files.sum(file => pairing(views, partners, left_out, height, row, file)),
    file => rows.sum(row => pairing(views, partners, left_out, height, row, file)),
  )
}

spec fn pairing(
  views: Views,
  partners: [Int?],
  left_out: Set<Int>,
  height: Int,
  row: Int,
  file: Int,
) -> Int {
  Int(is_paired_outside(views, partners, left_out, height, file) and partners[file] == row)
}

proof fn shares_are_limited(views: Views, partners: [Int?], height: Int) {
  require is_sharing(views, partners)
  claim shares_in(views, partners, height) <= times_in(views.front, height)
  claim shares_in(views, partners, height) <= times_in(views.side, height)

  pairs_need_rows(views, partners, Set(), height)
}

pub spec fn times_in(outline: [Height], height: Int) -> Int {
  range_list(0, outline.size).count(line => outline[line] == height)
}

// The tally has the views' counts for its height, and as many shares as `partners` gives it.
pub spec fn is_tally_of(views: Views, partners: [Int?], tally: Tally) -> Bool {
  tally.front == times_in(views.front, tally.height)
    and tally.side == times_in(views.side, tally.height)
    and tally.shared == shares_in(views, partners, tally.height)
}

// There's a tally for each height of 2 or more in either view and for no other, tallest first.
pub spec fn are_tallies_of(views: Views, partners: [Int?], found: [Tally]) -> Bool {
  (every tally in found {
    tally.height >= 2 and tally.front + tally.side > 0 and is_tally_of(views, partners, tally)
  })
    and (every at in 1..found.size { found[at].height < found[at - 1].height })
    and every height in 2..=max_height {
      if times_in(views.front, height) + times_in(views.side, height) > 0 {
        any tally in found { tally.height == height }
      }
    }
}

pub spec fn is_uncovered_crossing(views: Views, row: Int, file: Int) -> Bool {
  0 <= row < views.floor.depth
    and 0 <= file < views.floor.width
    and views.front[file] == views.side[row]
    and views.side[row] >= 2
    and not views.top[row][file]
}

// The crates above the bottom layer in the peaks that are at least `least` tall: one peak for each
// row, and one for each file that doesn't share a row's.
pub spec fn crates_above(views: Views, partners: [Int?], least: Int) -> Int {
  range_list(0, views.floor.depth)
      .sum(row => if views.side[row] >= least { views.side[row] - 1 } else { 0 })
    + range_list(0, views.floor.width).sum(file => {
      if views.front[file] >= least and not is_paired(partners, file) {
        views.front[file] - 1
      } else {
        0
      }
    })
}

pub spec fn covered_squares(views: Views) -> Int {
  views.top.sum(row => row.count(is_covered => is_covered))
}

// The crates that a tally's columns add, if it has this many shares.
pub spec fn adds(tally: Tally, shared: Int) -> Int {
  (tally.front + tally.side - shared) * (tally.height - 1)
}

proof fn one_more_height(views: Views, partners: [Int?], tally: Tally) {
  require is_tally_of(views, partners, tally)
  claim crates_above(views, partners, tally.height)
    == crates_above(views, partners, tally.height + 1) + adds(tally, tally.shared)

  rows_of_one_height(views, tally.height, views.floor.depth)
  files_of_one_height(views, partners, tally.height, views.floor.width)
}

proof fn rows_of_one_height(views: Views, height: Int, depth: Int) {
  require 0 <= depth <= views.floor.depth
  decreases depth

  spec rows = range_list(0, depth)
  claim rows.sum(row => if views.side[row] >= height { views.side[row] - 1 } else { 0 })
    == rows.sum(row => if views.side[row] >= height + 1 { views.side[row] - 1 } else { 0 })
      + rows.count(row => views.side[row] == height) * (height - 1)

  if depth > 0 { rows_of_one_height(views, height, depth - 1) }
}

proof fn files_of_one_height(views: Views, partners: [Int?], height: Int, width: Int) {
  require 0 <= width <= views.floor.width
  decreases width

  spec files = range_list(0, width)
  claim files.sum(file => if views.front[file] >= height and not is_paired(partners, file) {
    views.front[file] - 1
  } else {
    0
  })
    == files.sum(file => if views.front[file] >= height + 1 and not is_paired(partners, file) {
      views.front[file] - 1
    } else {
      0
    })
      + (
        files.count(file => views.front[file] == height)
          - files.count(file => views.front[file] == height and is_paired(partners, file))
      ) * (height - 1)

  if width > 0 { files_of_one_height(views, partners, height, width - 1) }
}

// Wherever two lines are paired, the pile has a column as tall as their number.
pub spec fn has_shared_columns(views: Views, partners: [Int?], heights: [List<Height>]) -> Bool {
  every file in 0..partners.size {
    if partners[file] is some(row) {
      0 <= row < heights.size
        and file < heights[row].size
        and file < views.front.size
        and heights[row][file] == views.front[file]
    }
  }
}

pub proof fn only_partner(partners: [Int?], row: Int) {
  require partners.count(partner => partner == row) <= 1
  claim every file in 0..partners.size {
    if partners[file] == row { partners.find(row) == file }
  }
}

proof fn partners_differ(views: Views, partners: [Int?]) {
  require is_sharing(views, partners)
  claim every later in 0..partners.size {
    every earlier in 0..later {
      partners[later] is none or partners[earlier] != partners[later]
    }
  }

  prove every file in 0..partners.size {
    if partners[file] is some(row) { partners.find(row) == file }
  } by {
    if partners[file] is some(row) { only_partner(partners, row) }
  }
}

pub spec fn is_share(views: Views, partners: [Int?], square: Square) -> Bool {
  0 <= square.file < views.floor.width
    and square.file < partners.size
    and partners[square.file] == square.row
    and views.front[square.file] >= 2
}

pub spec fn are_in_different_lines(squares: [Square]) -> Bool {
  every later in 0..squares.size {
    every earlier in 0..later {
      squares[earlier].row != squares[later].row and squares[earlier].file != squares[later].file
    }
  }
}
