// What an eye at a corner sees of a pile, for claims. It's plain geometry, and shares nothing with
// the code that counts hidden tops.
//
// A point is `x` from the floor's left edge, `y` from its front edge and `z` above it, all in
// thousandths of a crate. The eye is far away, along a diagonal of the crates, as it is in an
// isometric drawing.
import ./corners { Corner }
import ./piles { Pile, grid_sum, max_height }

pub const crate = 1000

// A ray that has risen this far is above any pile.
pub const sky = max_height * crate

pub type Showing = whole | in_part | hidden

// Returns how many of the pile's column tops show in this way.
pub spec fn tops(pile: Pile, corner: Corner, way: Showing) -> Int {
  grid_sum(pile.floor.depth, pile.floor.width, (row, file) => one_top(pile, corner, way, row, file))
}

pub spec fn one_top(pile: Pile, corner: Corner, way: Showing, row: Int, file: Int) -> Int {
  if height_at(pile, row, file) > 0 and showing(pile, corner, row, file) == way { 1 } else { 0 }
}

// Looks at every point inside the edges of a column's top.
pub spec fn showing(pile: Pile, corner: Corner, row: Int, file: Int) -> Showing {
  if every x in 1..crate {
    every y in 1..crate { is_blocked(pile, corner, row, file, x, y) }
  } {
    :hidden
  } else if any x in 1..crate {
    any y in 1..crate { is_blocked(pile, corner, row, file, x, y) }
  } {
    :in_part
  } else {
    :whole
  }
}

// Whether the ray from a point on a column's top to the eye meets a crate. Here `x` and `y` are
// measured from the top's front left corner.
pub spec fn is_blocked(pile: Pile, corner: Corner, row: Int, file: Int, x: Int, y: Int) -> Bool {
  any rise in 1..=sky { meets_crate(pile, corner, row, file, x, y, rise) }
}

pub spec fn meets_crate(
  pile: Pile,
  corner: Corner,
  row: Int,
  file: Int,
  x: Int,
  y: Int,
  rise: Int,
) -> Bool {
  is_in_pile(
    pile,
    file * crate + x + if corner is :front_right | :back_right { rise } else { -rise },
    row * crate + y + if corner is :back_left | :back_right { rise } else { -rise },
    height_at(pile, row, file) * crate + rise,
  )
}

// Whether no part of the crates that `larger` adds to `smaller` can be seen.
pub spec fn are_added_crates_hidden(smaller: Pile, larger: Pile, corner: Corner) -> Bool {
  every row in 0..larger.floor.depth {
    every file in 0..larger.floor.width {
      is_hidden_above(larger, corner, row, file, height_at(smaller, row, file))
    }
  }
}

// Looks at every point inside a column's crates above this level, and on its top.
pub spec fn is_hidden_above(pile: Pile, corner: Corner, row: Int, file: Int, level: Int) -> Bool {
  every z in level * crate + 1..=height_at(pile, row, file) * crate {
    every x in 1..crate {
      every y in 1..crate { is_behind_another(pile, corner, row, file, x, y, z) }
    }
  }
}

// Whether the ray to the eye from a point in a column meets some other column.
pub spec fn is_behind_another(
  pile: Pile,
  corner: Corner,
  row: Int,
  file: Int,
  x: Int,
  y: Int,
  z: Int,
) -> Bool {
  any rise in 1..=sky {
    any other_row in 0..pile.floor.depth {
      any other_file in 0..pile.floor.width {
        (other_row != row or other_file != file)
          and is_in_column(
            pile,
            other_row,
            other_file,
            file * crate + x + if corner is :front_right | :back_right { rise } else { -rise },
            row * crate + y + if corner is :back_left | :back_right { rise } else { -rise },
            z + rise,
          )
      }
    }
  }
}

pub spec fn is_in_pile(pile: Pile, x: Int, y: Int, z: Int) -> Bool {
  any row in 0..pile.floor.depth {
    any file in 0..pile.floor.width { is_in_column(pile, row, file, x, y, z) }
  }
}

pub spec fn is_in_column(pile: Pile, row: Int, file: Int, x: Int, y: Int, z: Int) -> Bool {
  file * crate <= x <= (file + 1) * crate
    and row * crate <= y <= (row + 1) * crate
    and 0 <= z <= height_at(pile, row, file) * crate
}

pub spec fn height_at(pile: Pile, row: Int, file: Int) -> Int {
  is_on_floor = 0 <= row < pile.floor.depth and 0 <= file < pile.floor.width
  if is_on_floor { pile.heights[row][file] } else { 0 }
}
