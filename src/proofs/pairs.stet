// The proof that the search pairs as many rows with files as it can.
part of fewest

// Each file's partner is a row that can share its peak.
spec fn pairs_fit(views: Views, partners: [Int?]) -> Bool {
  partners.size == views.floor.width and every file in 0..partners.size {
    if partners[file] is some(row) { 0 <= row < views.floor.depth and can_pair(views, row, file) }
  }
}

spec fn can_pair(views: Views, row: Int, file: Int) -> Bool {
  0 <= row < views.floor.depth
    and 0 <= file < views.floor.width
    and can_share_peak(views, row, file)
}

spec fn times_paired(partners: [Int?], row: Int) -> Int {
  partners.count(partner => partner == row)
}

// Whether the row could only pair with these files.
spec fn is_confined(views: Views, row: Int, files: SpecSet<Int>) -> Bool {
  every file in 0..views.floor.width {
    if can_pair(views, row, file) { files.has(file) }
  }
}

// All these files are taken, by rows that could only move to others of them. So a row that's
// confined to them can't be paired, however the others are moved.
spec fn is_dead_end(views: Views, partners: [Int?], files: SpecSet<Int>) -> Bool {
  every file in 0..partners.size {
    if files.has(file) {
      partners[file] is some(row) and is_confined(views, row, files)
    }
  }
}

spec fn agree_on(files: SpecSet<Int>, a: [Int?], b: [Int?]) -> Bool {
  a.size == b.size and every file in 0..a.size {
    if files.has(file) { a[file] == b[file] }
  }
}

// The search has tried every file that the row could pair with.
spec fn is_spent(views: Views, row: Int, tried: Set<Int>) -> Bool {
  every file in 0..views.floor.width {
    if can_pair(views, row, file) { tried.has(file) }
  }
}

// Each file that was tried since `before` is taken, by a row that has nowhere else to go.
spec fn tried_in_vain(views: Views, partners: [Int?], before: Set<Int>, tried: Set<Int>) -> Bool {
  every file in 0..partners.size {
    if tried.has(file) and not before.has(file) {
      partners[file] is some(row) and is_spent(views, row, tried)
    }
  }
}

spec fn untried(views: Views, tried: Set<Int>) -> Int {
  range_list(0, views.floor.width).count(file => not tried.has(file))
}

proof fn trying_leaves_fewer(views: Views, before: Set<Int>, tried: Set<Int>, file: Int) {
  require 0 <= file < views.floor.width, not before.has(file), tried.has(file)
  require every other in 0..views.floor.width {
    if before.has(other) { tried.has(other) }
  }

  claim 0 <= untried(views, tried) < untried(views, before)

  prove every done in 0..=views.floor.width {
    range_list(0, done).count(other => not tried.has(other)) + Int(file < done)
      <= range_list(0, done).count(other => not before.has(other))
  }
}

// The first `depth` rows are paired, but for those that are confined to this dead end.
spec fn is_stuck(views: Views, partners: [Int?], dead_end: SpecSet<Int>, depth: Int) -> Bool {
  is_dead_end(views, partners, dead_end) and every row in 0..depth {
    times_paired(partners, row) > 0 or is_confined(views, row, dead_end)
  }
}

// No row has two partners, and no more pairs can be made.
spec fn is_maximum(views: Views, partners: [Int?]) -> Bool {
  pairs_fit(views, partners)
    and (every row in 0..views.floor.depth { times_paired(partners, row) <= 1 })
    and any dead_end: SpecSet<Int> { is_stuck(views, partners, dead_end, views.floor.depth) }
}

spec fn widened(views: Views, files: SpecSet<Int>, tried: Set<Int>) -> SpecSet<Int> {
  claim every file in 0..views.floor.width {
    result.has(file) == (files.has(file) or tried.has(file))
  }

  SpecSet.of(range_list(0, views.floor.width).filter(file => files.has(file) or tried.has(file)))
}

// The lines have every unpaired row and file, and one or the other of each pair.
spec fn has_every_peak(views: Views, partners: [Int?], lines: Lines) -> Bool {
  (every row in 0..views.floor.depth { partners.has(row) or lines.rows.has(row) })
    and every file in 0..partners.size {
      lines.files.has(file) or (partners[file] is some(row) and lines.rows.has(row))
    }
}
