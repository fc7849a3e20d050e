// How hard a puzzle is, which depends on what the gaps in its top view do to the fewest.
import ./piles { Views }
import ./shares { Partners, tallies, uncovered_crossings }

pub table Level | title: Str {
  easy          | "Easy"
  medium        | "Medium"
  hard          | "Hard"
}

// What the tutor can ask of a set.
pub type Grade = easy | medium | hard | mixed

// Returns the level of the puzzle at this position in a set, counting from 0.
pub fn Grade.level_at(self, position: Size) -> Level {
  match self {
    :easy => :easy
    :medium => :medium
    :hard => :hard
    :mixed => mixed_page[position % mixed_page.size]
  }
}

const mixed_page: [Level; 4] = [:easy, :medium, :medium, :hard]

// `partners` has to pair as many lines as can be paired.
pub fn level_of(views: Views, partners: Partners) -> Level {
  if tallies(views, partners).any(tally => tally.shared < min(tally.front, tally.side)) {
    return :hard
  }

  if uncovered_crossings(views).is_empty() { :easy } else { :medium }
}
