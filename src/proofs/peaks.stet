// The proof that the stacked peaks cast the views, with no more crates than any pile needs.
part of fewest

// Nothing is covered on an empty line, and every other line has a square that can hold its peak.
spec fn has_room_for_peaks(views: Views) -> Bool {
  every row in 0..views.floor.depth {
    every file in 0..views.floor.width {
      if views.top[row][file] { views.side[row] > 0 and views.front[file] > 0 }
    }
  }
    and every row in 0..views.floor.depth {
      views.side[row] == 0 or any file in 0..views.floor.width {
        views.top[row][file] and views.front[file] >= views.side[row]
      }
    }
    and every file in 0..views.floor.width {
      views.front[file] == 0 or any row in 0..views.floor.depth {
        views.top[row][file] and views.side[row] >= views.front[file]
      }
    }
}

// The columns cover just the top view's squares, and stay inside both outlines.
spec fn is_inside(views: Views, heights: [List<Height>]) -> Bool {
  heights.size == views.floor.depth
    and (every row in heights { row.size == views.floor.width })
    and every row in 0..views.floor.depth {
      every file in 0..views.floor.width {
        (heights[row][file] > 0) == views.top[row][file]
          and heights[row][file] <= views.side[row]
          and heights[row][file] <= views.front[file]
      }
    }
}

spec fn row_reaches(heights: [List<Height>], row: Int, peak: Int) -> Bool {
  0 <= row < heights.size and any file in 0..heights[row].size { heights[row][file] == peak }
}

spec fn file_reaches(heights: [List<Height>], file: Int, peak: Int) -> Bool {
  any row in 0..heights.size { 0 <= file < heights[row].size and heights[row][file] == peak }
}

spec fn total(heights: [List<Height>]) -> Int { heights.sum(row => row.sum()) }

// The crates above the bottom layer in a row's peak, and in a file's if it has one to itself.
spec fn row_extra(views: Views, row: Int) -> Int {
  if 0 <= row < views.floor.depth { max(views.side[row] - 1, 0) } else { 0 }
}

spec fn file_extra(views: Views, partners: [Int?], file: Int) -> Int {
  is_alone = 0 <= file < views.floor.width and file < partners.size and partners[file] is none
  if is_alone { max(views.front[file] - 1, 0) } else { 0 }
}

// The crates that it takes to cover the top view, and stack the first rows' and files' peaks.
spec fn stacked(views: Views, partners: [Int?], depth: Int, width: Int) -> Int {
  grid_sum(views.floor.depth, views.floor.width, (row, file) => covering(views, row, file))
    + range_list(0, depth).sum(row => row_extra(views, row))
    + range_list(0, width).sum(file => file_extra(views, partners, file))
}

// A row's peak, if it's shared with this file and the file is one of the lines.
spec fn lent(views: Views, partners: [Int?], lines: Lines, row: Int, file: Int) -> Int {
  is_lent = 0 <= file < partners.size and partners[file] == row and lines.files.has(file)
  if is_lent { row_extra(views, row) } else { 0 }
}

// Each peak that was stacked is counted in the bound, for its row or for its file.
proof fn peaks_are_needed(views: Views, partners: [Int?], lines: Lines) {
  require pairs_fit(views, partners), has_every_peak(views, partners, lines)
  claim stacked(views, partners, views.floor.depth, views.floor.width) <= bound(views, lines)

  rows = range_list(0, views.floor.depth)
  files = range_list(0, views.floor.width)
  prove every row in 0..views.floor.depth {
    row_extra(views, row)
      <= rise(views.side, lines.rows, row)
        + files.sum(file => lent(views, partners, lines, row, file))
  } by {
    row_is_counted(views, partners, lines, row)
  }

  prove every file in 0..views.floor.width {
    file_extra(views, partners, file) + rows.sum(row => lent(views, partners, lines, row, file))
      <= rise(views.front, lines.files, file)
  } by {
    file_is_counted(views, partners, lines, file)
  }

  prove rows.sum(row => row_extra(views, row))
    <= rows.sum(row => rise(views.side, lines.rows, row))
      + rows.sum(row => files.sum(file => lent(views, partners, lines, row, file)))
  prove files.sum(file => file_extra(views, partners, file))
      + files.sum(file => rows.sum(row => lent(views, partners, lines, row, file)))
    <= files.sum(file => rise(views.front, lines.files, file))
  sum_by_rows_or_columns(
    rows,
    files,
    (row, file) => lent(views, partners, lines, row, file),
    row => files.sum(file => lent(views, partners, lines, row, file)),
    file => rows.sum(row => lent(views, partners, lines, row, file)),
  )
}

proof fn row_is_counted(views: Views, partners: [Int?], lines: Lines, row: Int) {
  require pairs_fit(views, partners),
    has_every_peak(views, partners, lines),
    0 <= row < views.floor.depth
  claim row_extra(views, row)
    <= rise(views.side, lines.rows, row)
      + range_list(0, views.floor.width).sum(file => lent(views, partners, lines, row, file))

  if not lines.rows.has(row) and partners.find(row) is some(partner) {
    prove lent(views, partners, lines, row, partner) == row_extra(views, row)
  }
}

proof fn file_is_counted(views: Views, partners: [Int?], lines: Lines, file: Int) {
  require pairs_fit(views, partners),
    has_every_peak(views, partners, lines),
    0 <= file < views.floor.width
  claim file_extra(views, partners, file)
      + range_list(0, views.floor.depth).sum(row => lent(views, partners, lines, row, file))
    <= rise(views.front, lines.files, file)
}

// The working counts the same crates as were stacked.
proof fn stacked_by_height(views: Views, partners: [Int?]) {
  require partners.size == views.floor.width
  claim stacked(views, partners, views.floor.depth, views.floor.width)
    == covered_squares(views) + crates_above(views, partners, 2)

  prove covered_squares(views)
    == grid_sum(views.floor.depth, views.floor.width, (row, file) => covering(views, row, file))
}
