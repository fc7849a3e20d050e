// The proof that peaks which can't be shared each add their own crates to a pile.
part of bounds

// The crates of one column that are counted for its row, and those that are counted for its file.
spec fn for_row(pile: Pile, views: Views, lines: Lines, row: Int, file: Int) -> Int {
  if not is_on_floor(pile, views, row, file) { return 0 }
  if pile.heights[row][file] == views.side[row] { rise(views.side, lines.rows, row) } else { 0 }
}

spec fn for_file(pile: Pile, views: Views, lines: Lines, row: Int, file: Int) -> Int {
  if not is_on_floor(pile, views, row, file) { return 0 }
  if pile.heights[row][file] == views.front[file] {
    rise(views.front, lines.files, file)
  } else {
    0
  }
}

spec fn is_on_floor(pile: Pile, views: Views, row: Int, file: Int) -> Bool {
  pile.floor == views.floor and 0 <= row < views.floor.depth and 0 <= file < views.floor.width
}

proof fn peaks_add_up(pile: Pile, views: Views, lines: Lines) {
  require casts(pile, views), share_no_peak(views, lines)
  claim bound(views, lines) <= crates_in(pile)

  rows_have_peaks(pile, views, lines)
  files_have_peaks(pile, views, lines)
  none_counted_twice(pile, views, lines, views.floor.depth)
}

// In the first `depth` rows, the three counts add up to no more crates than there are.
proof fn none_counted_twice(pile: Pile, views: Views, lines: Lines, depth: Int) {
  require casts(pile, views), share_no_peak(views, lines), 0 <= depth <= views.floor.depth
  decreases depth

  spec files = range_list(0, views.floor.width)
  claim grid_sum(depth, views.floor.width, (row, file) => covering(views, row, file))
      + grid_sum(depth, views.floor.width, (row, file) => for_row(pile, views, lines, row, file))
      + grid_sum(depth, views.floor.width, (row, file) => for_file(pile, views, lines, row, file))
    <= grid_sum(depth, views.floor.width, (row, file) => pile.heights[row][file])

  if depth > 0 {
    none_counted_twice(pile, views, lines, depth - 1)
    prove files.sum(file => covering(views, depth - 1, file))
        + files.sum(file => for_row(pile, views, lines, depth - 1, file))
        + files.sum(file => for_file(pile, views, lines, depth - 1, file))
      <= files.sum(file => pile.heights[depth - 1][file])
  }
}

proof fn rows_have_peaks(pile: Pile, views: Views, lines: Lines) {
  require casts(pile, views)
  claim range_list(0, views.side.size).sum(row => rise(views.side, lines.rows, row)) <= grid_sum(
    views.floor.depth,
    views.floor.width,
    (row, file) => for_row(pile, views, lines, row, file),
  )

  prove every row in 0..views.floor.depth {
    rise(views.side, lines.rows, row)
      <= range_list(0, views.floor.width).sum(file => for_row(pile, views, lines, row, file))
  } by {
    term_within_sum(
      views.floor.width,
      rise(views.side, lines.rows, row),
      file => for_row(pile, views, lines, row, file),
    )
  }
}

proof fn files_have_peaks(pile: Pile, views: Views, lines: Lines) {
  require casts(pile, views)
  claim range_list(0, views.front.size).sum(file => rise(views.front, lines.files, file))
    <= grid_sum(
      views.floor.depth,
      views.floor.width,
      (row, file) => for_file(pile, views, lines, row, file),
    )

  prove every file in 0..views.floor.width {
    rise(views.front, lines.files, file)
      <= range_list(0, views.floor.depth).sum(row => for_file(pile, views, lines, row, file))
  } by {
    term_within_sum(
      views.floor.depth,
      rise(views.front, lines.files, file),
      row => for_file(pile, views, lines, row, file),
    )
  }

  sum_by_rows_or_columns(
    range_list(0, views.floor.depth),
    range_list(0, views.floor.width),
    (row, file) => for_file(pile, views, lines, row, file),
    row => range_list(0, views.floor.width).sum(file => for_file(pile, views, lines, row, file)),
    file => range_list(0, views.floor.depth).sum(row => for_file(pile, views, lines, row, file)),
  )
}

proof fn term_within_sum(size: Int, term: Int, amount: fn(Int) -> Int) {
  require every at in 0..size { amount(at) >= 0 }, any at in 0..size { amount(at) == term }
  claim term <= range_list(0, size).sum(amount)
}
