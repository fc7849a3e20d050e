// A solved puzzle: its three views, its two extreme piles, and the corners that they're drawn from.
import ./corners { Corner, best_corner, best_same_corner, hides_added_crates, is_best_corner }
import ./fewest { smallest_pile }
import ./levels { Level, level_of }
import ./most { largest_pile }
import ./piles { Pile, Views, casts, crates_in }
import ./shares { Partners, covered_squares, crates_above, has_shared_columns, is_best_sharing }
import ./sight { are_added_crates_hidden }

pub type Puzzle {
  pub readonly views: Views,
  pub readonly fewest: Pile,
  pub readonly most: Pile,
  pub readonly partners: Partners,           // the lines that share a peak in `fewest`
  pub readonly same_corner: Corner? = none,  // where both piles are seen from, if that was asked
}
  claim casts(@fewest, @views) and casts(@most, @views)
  // A student can't build a pile that fits the views and is outside the key's range.
  claim every pile: Pile {
    if casts(pile, @views) { crates_in(@fewest) <= crates_in(pile) <= crates_in(@most) }
  }
  // The partners have every height's shares, and account for each crate in the smallest pile.
  claim is_best_sharing(@views, @partners)
    and has_shared_columns(@views, @partners, @fewest.heights)
  claim crates_in(@fewest) == covered_squares(@views) + crates_above(@views, @partners, 2)
  // Using the same corner never hides more of either pile than its own best corner would.
  claim if @same_corner is some(corner) {
    is_best_corner(@fewest, corner) and is_best_corner(@most, corner)
  }

// Returns the puzzle that this pile's views pose.
pub fn Puzzle.new(pile: Pile) -> Puzzle {
  claim casts(pile, result.views)

  // Every pile's puzzle is solved. The search only recurses once for each file of the floor.
  claim terminates
  claim never panics except ["deep recursion"]

  views = pile.views()
  smallest = smallest_pile(views)
  Puzzle { views, fewest: smallest.pile, most: largest_pile(views), partners: smallest.partners }
}

pub fn Puzzle.level(self) -> Level { level_of(@views, @partners) }

// Returns the puzzle with one corner for both piles. It's none if no corner is best for both, since
// any would then hide more of one pile than it has to.
pub fn Puzzle.with_same_corner(take self) -> Puzzle? {
  corner = try best_same_corner(@fewest, @most)
  Puzzle { ..self, same_corner: corner }
}

// Returns the corners that the key draws `fewest` and `most` from.
pub fn Puzzle.corners(self) -> (Corner, Corner) {
  claim is_best_corner(@fewest, result.0) and is_best_corner(@most, result.1)
  claim if @same_corner is not none { result.0 == result.1 }

  if @same_corner is some(corner) { return (corner, corner) }
  (best_corner(@fewest), best_corner(@most))
}

// Whether the key draws both piles from one corner, and none of the crates that `most` adds shows.
pub fn Puzzle.hides_added_crates(self) -> Bool {
  claim result
    == (@corners().0 == @corners().1 and are_added_crates_hidden(@fewest, @most, @corners().1))

  (fewest_corner, most_corner) = @corners()
  fewest_corner == most_corner and hides_added_crates(@fewest, @most, most_corner)
}
