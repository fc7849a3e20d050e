// The pile with the fewest crates that casts three views.
//
// It has one crate on each covered square, and a peak in each row and file. Crates are saved
// wherever one column is the peak of both, so we pair as many rows with files as we can. Taking the
// first pairs that fit isn't enough, because gaps in the top view rule some pairs out.
part proofs/best, proofs/pairs, proofs/peaks

import ./bounds { Lines, bound, can_share_peak, covering, crates_needed, rise, share_no_peak }
import ./piles { Height, Pile, Views, casts, crates_in, grid_sum }
import ./shares {
  Partners, covered_squares, crates_above, has_shared_columns, is_best_sharing, is_paired,
  is_paired_outside, is_sharing, lines_outside, only_partner, pairs_need_rows, shares_in,
}

// The pile, and the pairs of lines that share a peak in it.
pub data Smallest { pile: Pile, partners: Partners }

pub fn smallest_pile(views: Views) -> Smallest {
  proved require any pile: Pile { casts(pile, views) }
  claim terminates
  claim never panics except ["deep recursion"]
  claim casts(result.pile, views)
  claim every other: Pile {
    if casts(other, views) { crates_in(result.pile) <= crates_in(other) }
  }

  claim is_best_sharing(views, result.partners)
  claim has_shared_columns(views, result.partners, result.pile.heights)
  claim crates_in(result.pile) == covered_squares(views) + crates_above(views, result.partners, 2)

  // This is all that the search needs of the views being some pile's.
  prove has_room_for_peaks(views)
  partners = pair_lines(views)
  pile = stack_peaks(views, partners)

  prove every lines: Lines {
    if has_every_peak(views, partners, lines) { crates_in(pile) <= bound(views, lines) }
  } by {
    peaks_are_needed(views, partners, lines)
  }

  // Both checks are proved to pass. They stay, since a wrong key is worse than none.
  if pile.views() != views { panic("the smallest pile doesn't cast its views") }
  unshared = unshared_lines(views, partners)
  if crates_needed(views, unshared) != pile.crate_count() {
    panic("the smallest pile couldn't be shown to be the smallest")
  }

  proof pairs_are_best(views, partners, unshared)
  proof peaks_are_needed(views, partners, unshared)
  proof stacked_by_height(views, partners)
  Smallest { pile, partners }
}

// Returns a maximum matching, by Kuhn's algorithm.
fn pair_lines(views: Views) -> Partners {
  claim never panics except ["deep recursion"]
  claim is_maximum(views, result)

  var partners: Partners = List.filled(views.floor.width, none)
  spec var dead_end = SpecSet<Int>()
  for row in 0..views.floor.depth {
    invariant pairs_fit(views, partners) and is_stuck(views, partners, dead_end, row)
    invariant every other in 0..views.floor.depth {
      times_paired(partners, other) <= Int(other < row)
    }

    var tried = Set<Int>()
    _ = find_partner(views, row, edit partners, edit tried)
    spec dead_end = if times_paired(partners, row) > 0 {
      dead_end
    } else {
      widened(views, dead_end, tried)
    }
  }

  partners
}

// Pairs the row with a file that hasn't been tried, moving other rows to new files if that helps.
// If it can't, it leaves `partners` alone and returns false.
fn find_partner(views: Views, row: Int, edit partners: Partners, edit tried: Set<Int>) -> Bool {
  proved require 0 <= row < views.floor.depth and pairs_fit(views, partners)
  decreases untried(views, tried)
  claim terminates
  claim never panics except ["deep recursion"]
  claim pairs_fit(views, partners)
  claim every file in 0..views.floor.width {
    if (old tried).has(file) { tried.has(file) and partners[file] == (old partners)[file] }
  }

  // A success gives this row one more partner, and every other row has as many as it had.
  claim every other in 0..views.floor.depth {
    times_paired(partners, other)
      == times_paired(old partners, other) + Int(result and other == row)
  }

  claim if not result {
    partners == old partners
      and is_spent(views, row, tried)
      and tried_in_vain(views, partners, old tried, tried)
  }

  // A dead end stays as it is, so a row that once failed never needs another try.
  claim every files: SpecSet<Int> {
    if is_dead_end(views, old partners, files) {
      agree_on(files, partners, old partners) and not (result and is_confined(views, row, files))
    }
  }

  for file in 0..views.floor.width {
    invariant partners == old partners and tried_in_vain(views, partners, old tried, tried)
    invariant every other in 0..views.floor.width {
      if (old tried).has(other) { tried.has(other) }
    }

    invariant every earlier in 0..file {
      if can_pair(views, row, earlier) { tried.has(earlier) }
    }

    if tried.has(file) or not can_share_peak(views, row, file) { continue }
    tried.add(file)
    proof trying_leaves_fewer(views, old tried, tried, file)
    if partners[file] is some(rival) and not find_partner(views, rival, edit partners, edit tried) {
      continue
    }

    partners[file] = row
    return true
  }

  false
}

// Puts a peak where each pair crosses, and each other line's peak wherever it fits.
fn stack_peaks(views: Views, partners: Partners) -> Pile {
  proved require has_room_for_peaks(views) and is_maximum(views, partners)
  claim never panics
  claim casts(result, views) and has_shared_columns(views, partners, result.heights)
  claim crates_in(result) <= stacked(views, partners, views.floor.depth, views.floor.width)

  var heights = views.top.map(row => row.map(is_covered => Height(if is_covered { 1 } else { 0 })))
  for row, height in views.side {
    invariant is_inside(views, heights)
    invariant total(heights) <= stacked(views, partners, row, 0)
    invariant every done in 0..row { row_reaches(heights, done, views.side[done]) }
    invariant every file in 0..views.floor.width {
      if partners[file] is some(done) and done < row { heights[done][file] == views.front[file] }
    }

    // The row has at most one partner, so its peak goes on the square that they share.
    proof only_partner(partners, row)
    if height == 0 { continue }
    file = partners.find(row) else hiding_place(views.top[row], views.front, height)
    heights[row][file] = height
  }

  for file, height in views.front {
    invariant is_inside(views, heights)
    invariant total(heights) <= stacked(views, partners, views.floor.depth, file)

    // The shared columns were stacked with the rows, and stay as they are.
    invariant has_shared_columns(views, partners, heights)

    // Columns only grow here, so each row keeps its peak.
    invariant every row in 0..views.floor.depth { row_reaches(heights, row, views.side[row]) }

    // A file has its peak once we've passed it, or from the start if it shares a row's.
    invariant every other in 0..views.floor.width {
      if other < file or partners[other] is not none {
        file_reaches(heights, other, views.front[other])
      }
    }

    if height == 0 or partners[file] is not none { continue }
    row = hiding_place(views.top.map(squares => squares[file]), views.side, height)
    spec before = heights
    heights[row][file] = height
    prove heights[row].sum() == before[row].sum() + height - before[row][file]
  }

  prove total(heights)
    == grid_sum(views.floor.depth, views.floor.width, (row, file) => heights[row][file])
  Pile { floor: views.floor, heights }
}

// Returns a covered square along a line where a peak wouldn't stick out of the outline across it.
fn hiding_place(covered: [Bool], across: [Height], peak: Height) -> Int {
  proved require covered.size == across.size
  proved require any at in 0..covered.size { covered[at] and across[at] >= peak }
  claim never panics
  claim 0 <= result < covered.size and covered[result] and across[result] >= peak

  for at, is_covered in covered {
    if is_covered and across[at] >= peak { return at }
  }

  panic("no pile has these views")
}

// Picks one line for each peak, so that no two can share one. By König's theorem, we can take the
// files that no unpaired row competes for, and all the rows but those files' partners.
fn unshared_lines(views: Views, take partners: Partners) -> Lines {
  proved require is_maximum(views, partners)
  claim never panics except ["deep recursion"]
  claim share_no_peak(views, result) and has_every_peak(views, old partners, result)

  var contested = Set<Int>(), lines = Lines { rows: Set(), files: Set() }
  for row in 0..views.floor.depth {
    invariant partners == old partners
      and is_maximum(views, partners)
      and tried_in_vain(views, partners, Set(), contested)
    invariant every earlier in 0..row { partners.has(earlier) or lines.rows.has(earlier) }
    invariant every other in 0..views.floor.depth {
      if lines.rows.has(other) { is_spent(views, other, contested) }
    }

    if partners.has(row) { continue }
    prove times_paired(partners, row) == 0
    lines.rows.add(row)

    // No more pairs can be made, so this only marks the files that it tries.
    _ = find_partner(views, row, edit partners, edit contested)
  }

  for file, partner in partners {
    invariant every row in 0..views.floor.depth { partners.has(row) or lines.rows.has(row) }
    invariant every row in 0..views.floor.depth {
      if lines.rows.has(row) { is_spent(views, row, contested) }
    }

    invariant every other in 0..views.floor.width {
      not (lines.files.has(other) and contested.has(other))
    }

    invariant every earlier in 0..file {
      lines.files.has(earlier) or (partners[earlier] is some(row) and lines.rows.has(row))
    }

    if contested.has(file) {
      lines.rows.add(partner else panic("a free file would have made another pair"))
    } else {
      lines.files.add(file)
    }
  }

  lines
}
