// Which column tops show in an isometric drawing from each corner of the floor.
part proofs/corners

import ./piles { Floor, Pile }
import ./sight {
  Showing, are_added_crates_hidden, crate, height_at, is_behind_another, is_blocked,
  is_hidden_above, is_in_column, one_top, showing, sky, tops,
}

// `turns` is how many quarter turns bring the corner to the front right. The two edges are those
// that meet there, as they appear in the drawing. Ties go to the corner that's listed first.
pub table Corner | turns: Int | left_edge: Str | right_edge: Str | label: Str {
  front_right    | 0          | "front"        | "right"         | "front right"
  front_left     | 1          | "left"         | "front"         | "front left"
  back_right     | 3          | "right"        | "back"          | "back right"
  back_left      | 2          | "back"         | "left"          | "back left"
}

// How many column tops don't show at all, and how many show by half.
pub data Obstruction { hidden: Int, half_hidden: Int }

// No corner hides fewer tops, and none that hides as many hides fewer in part.
pub spec fn is_best_corner(pile: Pile, corner: Corner) -> Bool {
  every rival: Corner {
    tops(pile, corner, :hidden) < tops(pile, rival, :hidden)
      or (tops(pile, corner, :hidden) == tops(pile, rival, :hidden)
        and tops(pile, corner, :in_part) <= tops(pile, rival, :in_part))
  }
}

pub fn best_corner(pile: Pile) -> Corner {
  claim is_best_corner(pile, result)

  Corner.all.min_by(corner => {
    found = obstruction(pile, corner)
    (found.hidden, found.half_hidden)
  }) else panic("a floor has corners")
}

// Returns the first corner that's best for both piles, if any is.
pub fn best_same_corner(one: Pile, other: Pile) -> Corner? {
  claim if result is some(chosen) {
    is_best_corner(one, chosen) and is_best_corner(other, chosen)
  }

  claim every corner: Corner {
    if is_best_corner(one, corner) and is_best_corner(other, corner) {
      result is some(chosen) and Int(chosen) <= Int(corner)
    }
  }

  least_for_one = obstruction(one, best_corner(one))
  least_for_other = obstruction(other, best_corner(other))
  Corner.all.first_where(corner => {
    obstruction(one, corner) == least_for_one and obstruction(other, corner) == least_for_other
  })
}

pub fn obstruction(pile: Pile, corner: Corner) -> Obstruction {
  claim result.hidden == tops(pile, corner, :hidden)
  claim result.half_hidden == tops(pile, corner, :in_part)

  facing = turned(pile, corner)
  var found = Obstruction { hidden: 0, half_hidden: 0 }
  for row, heights in facing.heights {
    invariant found.hidden == tops_in_rows(facing, :hidden, row)
    invariant found.half_hidden == tops_in_rows(facing, :in_part, row)

    for file, height in heights {
      invariant found.hidden
        == tops_in_rows(facing, :hidden, row) + tops_in_row(facing, :hidden, row, file)
      invariant found.half_hidden
        == tops_in_rows(facing, :in_part, row) + tops_in_row(facing, :in_part, row, file)

      if height == 0 { continue }
      halves = hidden_halves(facing, row, file)
      if halves == 2 { found.hidden += 1 } else if halves == 1 { found.half_hidden += 1 }
    }
  }

  found
}

// Whether no part of any crate that `larger` adds to `smaller` shows from this corner. Only the
// tops need looking at, since whatever covers a column's top covers its sides too.
pub fn hides_added_crates(smaller: Pile, larger: Pile, corner: Corner) -> Bool {
  proved require smaller.floor == larger.floor
  claim result == are_added_crates_hidden(smaller, larger, corner)

  before = turned(smaller, corner)
  after = turned(larger, corner)
  proof added_tops_decide(smaller, larger, corner, before, after)
  for row, heights in after.heights {
    for file, height in heights {
      if height > before.heights[row][file] and hidden_halves(after, row, file) < 2 { return false }
    }
  }

  true
}

// Returns the pile, turned so that this corner is at the front right.
pub fn turned(pile: Pile, corner: Corner) -> Pile {
  claim every way: Showing { tops(result, :front_right, way) == tops(pile, corner, way) }
  claim is_turned(pile, corner, corner.turns, result, :front_right)

  var facing = pile
  spec var eye = corner
  for turn in 0..corner.turns {
    invariant eye.turns == corner.turns - turn
    invariant every way: Showing { tops(facing, eye, way) == tops(pile, corner, way) }

    // It isn't only the counts that stay the same: each column's top looks as it did.
    invariant is_turned(pile, corner, turn, facing, eye)

    spec before = facing
    facing = quarter_turn(facing)
    prove every way: Showing { tops(facing, moved(eye), way) == tops(before, eye, way) } by {
      turn_keeps_tops(before, facing, eye, way)
    }

    proof one_more_turn(pile, corner, turn, before, eye, facing)
    spec eye = moved(eye)
  }

  facing
}

// Turns the pile anticlockwise, as seen from above.
fn quarter_turn(pile: Pile) -> Pile {
  claim is_quarter_turn(pile, result)

  floor = Floor { width: pile.floor.depth, depth: pile.floor.width }
  heights = List.filled_by(floor.depth, row => {
    List.filled_by(floor.width, file => pile.heights[floor.width - 1 - file][row])
  })

  Pile { floor, heights }
}

// From the front right, a line of sight rises by one crate for each diagonal step toward the eye.
// The columns on that diagonal can cover both halves of a top, and those beside it one half.
pub fn hidden_halves(pile: Pile, row: Int, file: Int) -> Int {
  proved require 0 <= row < pile.floor.depth and 0 <= file < pile.floor.width
  claim result == match showing(pile, :front_right, row, file) {
    :whole => 0
    :in_part => 1
    :hidden => 2
  }

  proof halves_decide(pile, row, file)
  var is_left_hidden = false, is_right_hidden = false
  for step in 1..=row + 1 {
    invariant is_left_hidden == any earlier in 1..step { covers_left(pile, row, file, earlier) }
    invariant is_right_hidden == any earlier in 1..step { covers_right(pile, row, file, earlier) }

    level = pile.heights[row][file] + step
    if reaches(pile, row - step, file + step, level) { return 2 }
    if reaches(pile, row - step, file + step - 1, level) { is_left_hidden = true }
    if reaches(pile, row - step + 1, file + step, level) { is_right_hidden = true }
  }

  [is_left_hidden, is_right_hidden].count(is_hidden => is_hidden)
}

fn reaches(pile: Pile, row: Int, file: Int, level: Int) -> Bool {
  0 <= row < pile.floor.depth and 0 <= file < pile.floor.width and pile.heights[row][file] >= level
}
