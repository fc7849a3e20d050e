// How hard a puzzle is, which depends on what the gaps in its top view do to the fewest.
import ./piles { Views }
import ./shares { Partners, is_crossing, tallies }

pub table Level | title: Str {
  easy          | "Easy"
  medium        | "Medium"
  hard          | "Hard"
}

// `partners` has to pair as many lines as can be paired.
pub fn level_of(views: Views, partners: Partners) -> Level {
  if tallies(views, partners).any(tally => tally.shared < min(tally.front, tally.side)) {
    return :hard
  }

  for row, squares in views.top {
    for file, is_covered in squares {
      if is_crossing(views, row, file) and not is_covered { return :medium }
    }
  }

  :easy
}
