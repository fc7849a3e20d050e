// How hard a puzzle is, which depends on what the gaps in its top view do to the fewest.
import ./piles { Views, max_height }
import ./shares {
  Partners, is_best_sharing, is_uncovered_crossing, shares_in, tallies, times_in,
  uncovered_crossings,
}

pub table Level | title: Str {
  easy          | "Easy"
  medium        | "Medium"
  hard          | "Hard"
}

// What the tutor can ask of a set.
pub type Grade = easy | medium | hard | mixed

// Returns the level of the puzzle at this position in a set, counting from 0.
pub fn Grade.level_at(self, position: Size) -> Level {
  match self {
    :easy => :easy
    :medium => :medium
    :hard => :hard
    :mixed => mixed_page[position % mixed_page.size]
  }
}

const mixed_page: [Level; 4] = [:easy, :medium, :medium, :hard]

// The levels' definition, given a way to share that has every height's shares.
pub spec fn is_of_level(views: Views, partners: [Int?], level: Level) -> Bool {
  is_short = any height in 2..=max_height {
    shares_in(views, partners, height) < times_in(views.front, height)
      and shares_in(views, partners, height) < times_in(views.side, height)
  }

  has_gap = any row in 0..views.floor.depth {
    any file in 0..views.floor.width { is_uncovered_crossing(views, row, file) }
  }

  match level {
    :hard => is_short
    :medium => not is_short and has_gap
    :easy => not is_short and not has_gap
  }
}

pub fn level_of(views: Views, partners: Partners) -> Level {
  proved require is_best_sharing(views, partners)
  claim is_of_level(views, partners, result)

  if tallies(views, partners).any(tally => tally.shared < min(tally.front, tally.side)) {
    return :hard
  }

  if uncovered_crossings(views).is_empty() { :easy } else { :medium }
}
