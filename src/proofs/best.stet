// The proof that no height could have more shares than the search gave it.
//
// The lines that `unshared_lines` leaves out are one of each of our pairs, and any pair at all has
// to use one of them.
part of fewest

spec fn left_out(views: Views, lines: Lines, height: Int) -> Int {
  lines_outside(views.side, lines.rows, height) + lines_outside(views.front, lines.files, height)
}

proof fn pairs_are_best(views: Views, partners: [Int?], lines: Lines) {
  require is_sharing(views, partners),
    share_no_peak(views, lines),
    has_every_peak(views, partners, lines)
  claim is_best_sharing(views, partners)

  prove every other: Partners {
    every height: Height {
      if is_sharing(views, other) {
        shares_in(views, other, height) <= shares_in(views, partners, height)
      }
    }
  } by {
    any_pair_uses_one(views, other, lines, height)
    each_has_a_pair(views, partners, lines, height)
  }
}

proof fn any_pair_uses_one(views: Views, partners: [Int?], lines: Lines, height: Int) {
  require share_no_peak(views, lines)
  claim if is_sharing(views, partners) {
    shares_in(views, partners, height) <= left_out(views, lines, height)
  }

  if is_sharing(views, partners) { pairs_need_rows(views, partners, lines.rows, height) }
}

// Whether this row and file are a pair of this height, whose file is one of the lines.
spec fn kept(
  views: Views,
  partners: [Int?],
  lines: Lines,
  height: Int,
  row: Int,
  file: Int,
) -> Int {
  is_pair = 0 <= file < views.floor.width and file < partners.size and partners[file] == row
  Int(is_pair and views.front[file] == height and lines.files.has(file))
}

proof fn each_has_a_pair(views: Views, partners: [Int?], lines: Lines, height: Int) {
  require is_sharing(views, partners), has_every_peak(views, partners, lines)
  claim left_out(views, lines, height) <= shares_in(views, partners, height)

  rows = range_list(0, views.floor.depth)
  files = range_list(0, views.floor.width)
  prove every row in 0..views.floor.depth {
    Int(views.side[row] == height and not lines.rows.has(row))
      <= files.sum(file => kept(views, partners, lines, height, row, file))
  } by {
    if views.side[row] == height
        and not lines.rows.has(row)
        and partners.find(row) is some(partner) {
      prove kept(views, partners, lines, height, row, partner) == 1
    }
  }

  prove every file in 0..views.floor.width {
    Int(views.front[file] == height and not lines.files.has(file))
        + rows.sum(row => kept(views, partners, lines, height, row, file))
      <= Int(views.front[file] == height and is_paired(partners, file))
  }

  prove lines_outside(views.side, lines.rows, height)
    <= rows.sum(row => files.sum(file => kept(views, partners, lines, height, row, file)))
  prove lines_outside(views.front, lines.files, height)
      + files.sum(file => rows.sum(row => kept(views, partners, lines, height, row, file)))
    <= shares_in(views, partners, height)
  sum_by_rows_or_columns(
    rows,
    files,
    (row, file) => kept(views, partners, lines, height, row, file),
    row => files.sum(file => kept(views, partners, lines, height, row, file)),
    file => rows.sum(row => kept(views, partners, lines, height, row, file)),
  )
}
