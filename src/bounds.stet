// Reasons why no pile with three views can have fewer than some number of crates.
//
// Every covered square holds a crate. Every row and file also needs a *peak*, a column as tall as
// its outline. If we pick lines of which no two can share a peak, each of their peaks adds its own
// crates above that bottom layer.
part proofs/bounds

import ./piles { Height, Pile, Views, casts, crates_in, grid_sum, max_height, max_span }

// A choice of rows and files.
pub data Lines { rows: Set<Int>, files: Set<Int> }

// Whether one column can be the peak of both its row and its file.
pub fn can_share_peak(views: Views, row: Int, file: Int) -> Bool {
  views.top[row][file] and views.side[row] == views.front[file]
}

pub spec fn share_no_peak(views: Views, lines: Lines) -> Bool {
  every row in 0..views.floor.depth {
    every file in 0..views.floor.width {
      not (lines.rows.has(row) and lines.files.has(file) and can_share_peak(views, row, file))
    }
  }
}

// Returns a number of crates that every pile with these views needs, or none if two of the lines
// can share a peak.
pub fn crates_needed(views: Views, lines: Lines) -> Int? {
  claim if share_no_peak(views, lines) { result is some(needed) and needed == bound(views, lines) }
  claim if result is some(needed) {
    every pile: Pile {
      if casts(pile, views) { needed <= crates_in(pile) }
    }
  }

  for row in 0..views.floor.depth {
    for file in 0..views.floor.width {
      is_crossing = lines.rows.has(row) and lines.files.has(file)
      if is_crossing and can_share_peak(views, row, file) { return none }
    }
  }

  prove share_no_peak(views, lines)
  prove every pile: Pile {
    if casts(pile, views) { bound(views, lines) <= crates_in(pile) }
  } by {
    peaks_add_up(pile, views, lines)
  }

  bottom_layer = views.top.sum(row => row.count(is_covered => is_covered))
  prove 0 <= bottom_layer <= views.top.size * max_span
  prove bottom_layer
    == grid_sum(views.floor.depth, views.floor.width, (row, file) => covering(views, row, file))
  bottom_layer + above_bottom(views.side, lines.rows) + above_bottom(views.front, lines.files)
}

// Returns how many crates the chosen lines' peaks have above the bottom layer.
fn above_bottom(outline: [Height], chosen: Set<Int>) -> Int {
  claim result == range_list(0, outline.size).sum(line => rise(outline, chosen, line))
  claim 0 <= result <= outline.size * max_height

  var total = 0
  for line, height in outline {
    if chosen.has(line) and height > 0 { total += height - 1 }
  }

  total
}

pub spec fn rise(outline: [Height], chosen: Set<Int>, line: Int) -> Int {
  if chosen.has(line) and outline[line] > 0 { outline[line] - 1 } else { 0 }
}

pub spec fn covering(views: Views, row: Int, file: Int) -> Int {
  if views.top[row][file] { 1 } else { 0 }
}

pub spec fn bound(views: Views, lines: Lines) -> Int {
  grid_sum(views.floor.depth, views.floor.width, (row, file) => covering(views, row, file))
    + range_list(0, views.side.size).sum(row => rise(views.side, lines.rows, row))
    + range_list(0, views.front.size).sum(file => rise(views.front, lines.files, file))
}
