// The proofs that no two shares use one line, and that adding crates up by height gives the same as
// adding them up by line.
part of shares

// How many lines of this height there are, apart from those that are left out.
pub spec fn lines_outside(outline: [Height], left_out: Set<Int>, height: Int) -> Int {
  range_list(0, outline.size).count(line => outline[line] == height and not left_out.has(line))
}

// Whether the file has this height, and is paired with a row that isn't left out.
pub spec fn is_paired_outside(
  views: Views,
  partners: [Int?],
  left_out: Set<Int>,
  height: Int,
  file: Int,
) -> Bool {
  0 <= file < views.floor.width
    and file < partners.size
    and views.front[file] == height
    and partners[file] is some(row)
    and not left_out.has(row)
}

// Each of those files has a row of its own.
pub proof fn pairs_need_rows(views: Views, partners: [Int?], left_out: Set<Int>, height: Int) {
  require is_sharing(views, partners)
  claim range_list(0, views.floor.width)
      .count(file => is_paired_outside(views, partners, left_out, height, file))
    <= lines_outside(views.side, left_out, height)

  rows = range_list(0, views.floor.depth)
  files = range_list(0, views.floor.width)
  prove every row in 0..views.floor.depth {
    files.sum(file => pairing(views, partners, left_out, height, row, file))
      <= Int(views.side[row] == height and not left_out.has(row))
  } by {
    prove files.sum(file => pairing(views, partners, left_out, height, row, file))
      <= partners.count(partner => partner == row)
  }

  prove every file in 0..views.floor.width {
    Int(is_paired_outside(views, partners, left_out, height, file))
      <= rows.sum(row => pairing(views, partners, left_out, height, row, file))
  } by {
    if is_paired_outside(views, partners, left_out, height, file)
        and partners[file] is some(partner) {
      prove pairing(views, partners, left_out, height, partner, file) == 1
    }
  }

  sum_by_rows_or_columns(
    rows,
    files,
    (row, file) => pairing(views, partners, left_out, height, row, file),
    row => files.sum(file => pairing(views, partners, left_out, height, row, file)),
    file => rows.sum(row => pairing(views, partners, left_out, height, row, file)),
  )
}

spec fn pairing(
  views: Views,
  partners: [Int?],
  left_out: Set<Int>,
  height: Int,
  row: Int,
  file: Int,
) -> Int {
  Int(is_paired_outside(views, partners, left_out, height, file) and partners[file] == row)
}

proof fn shares_are_limited(views: Views, partners: [Int?], height: Int) {
  require is_sharing(views, partners)
  claim shares_in(views, partners, height) <= times_in(views.front, height)
  claim shares_in(views, partners, height) <= times_in(views.side, height)

  pairs_need_rows(views, partners, Set(), height)
}

proof fn one_more_height(views: Views, partners: [Int?], tally: Tally) {
  require is_tally_of(views, partners, tally)
  claim crates_above(views, partners, tally.height)
    == crates_above(views, partners, tally.height + 1) + adds(tally, tally.shared)

  rows_of_one_height(views, tally.height, views.floor.depth)
  files_of_one_height(views, partners, tally.height, views.floor.width)
}

proof fn rows_of_one_height(views: Views, height: Int, depth: Int) {
  require 0 <= depth <= views.floor.depth
  decreases depth

  spec rows = range_list(0, depth)
  claim rows.sum(row => if views.side[row] >= height { views.side[row] - 1 } else { 0 })
    == rows.sum(row => if views.side[row] >= height + 1 { views.side[row] - 1 } else { 0 })
      + rows.count(row => views.side[row] == height) * (height - 1)

  if depth > 0 { rows_of_one_height(views, height, depth - 1) }
}

proof fn files_of_one_height(views: Views, partners: [Int?], height: Int, width: Int) {
  require 0 <= width <= views.floor.width
  decreases width

  spec files = range_list(0, width)
  claim files.sum(file => if views.front[file] >= height and not is_paired(partners, file) {
    views.front[file] - 1
  } else {
    0
  })
    == files.sum(file => if views.front[file] >= height + 1 and not is_paired(partners, file) {
      views.front[file] - 1
    } else {
      0
    })
      + (
        files.count(file => views.front[file] == height)
          - files.count(file => views.front[file] == height and is_paired(partners, file))
      ) * (height - 1)

  if width > 0 { files_of_one_height(views, partners, height, width - 1) }
}

pub proof fn only_partner(partners: [Int?], row: Int) {
  require partners.count(partner => partner == row) <= 1
  claim every file in 0..partners.size {
    if partners[file] == row { partners.find(row) == file }
  }
}

proof fn partners_differ(views: Views, partners: [Int?]) {
  require is_sharing(views, partners)
  claim every later in 0..partners.size {
    every earlier in 0..later {
      partners[later] is none or partners[earlier] != partners[later]
    }
  }

  prove every file in 0..partners.size {
    if partners[file] is some(row) { partners.find(row) == file }
  } by {
    if partners[file] is some(row) { only_partner(partners, row) }
  }
}
