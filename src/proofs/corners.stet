// The proof that the counts of hidden tops are what an eye would see.
part of corners

// Whether a column that's `step` squares nearer the front right covers a top's left half, or its
// right half.
spec fn covers_left(pile: Pile, row: Int, file: Int, step: Int) -> Bool {
  level = height_at(pile, row, file) + step
  height_at(pile, row - step, file + step) >= level
    or height_at(pile, row - step, file + step - 1) >= level
}

spec fn covers_right(pile: Pile, row: Int, file: Int, step: Int) -> Bool {
  level = height_at(pile, row, file) + step
  height_at(pile, row - step, file + step) >= level
    or height_at(pile, row - step + 1, file + step) >= level
}

spec fn is_left_covered(pile: Pile, row: Int, file: Int) -> Bool {
  any step in 1..row + 2 { covers_left(pile, row, file, step) }
}

spec fn is_right_covered(pile: Pile, row: Int, file: Int) -> Bool {
  any step in 1..row + 2 { covers_right(pile, row, file, step) }
}

proof fn halves_decide(pile: Pile, row: Int, file: Int) {
  require 0 <= row < pile.floor.depth, 0 <= file < pile.floor.width

  spec left = is_left_covered(pile, row, file)
  spec right = is_right_covered(pile, row, file)
  claim (showing(pile, :front_right, row, file) == :hidden) == (left and right)
  claim (showing(pile, :front_right, row, file) == :whole) == (not left and not right)

  prove every x in 1..crate {
    every y in 1..crate {
      is_blocked(pile, :front_right, row, file, x, y)
        == ((left and y <= crate - x) or (right and y >= crate - x))
    }
  } by {
    point_follows_half(pile, row, file, x, y)
  }

  point_follows_half(pile, row, file, 1, 1)
  point_follows_half(pile, row, file, crate - 1, crate - 1)
}

// A ray leaves the top by its front edge if it starts in the left half, and otherwise by its right.
proof fn point_follows_half(pile: Pile, row: Int, file: Int, x: Int, y: Int) {
  require 0 <= row < pile.floor.depth, 0 <= file < pile.floor.width, 0 < x < crate, 0 < y < crate

  spec is_covered = (is_left_covered(pile, row, file) and y <= crate - x)
    or (is_right_covered(pile, row, file) and y >= crate - x)
  claim is_blocked(pile, :front_right, row, file, x, y) == is_covered

  prove every step in 1..row + 2 {
    if (covers_left(pile, row, file, step) and y <= crate - x)
        or (covers_right(pile, row, file, step) and y >= crate - x) {
      is_blocked(pile, :front_right, row, file, x, y)
    }
  } by {
    cover_blocks(pile, row, file, x, y, step)
  }

  prove every rise in 1..=sky {
    if meets_crate(pile, :front_right, row, file, x, y, rise) { is_covered }
  } by {
    prove every other_row in 0..pile.floor.depth {
      every other_file in 0..pile.floor.width {
        if is_in_column(
          pile,
          other_row,
          other_file,
          file * crate + x + rise,
          row * crate + y - rise,
          height_at(pile, row, file) * crate + rise,
        ) {
          is_covered
        }
      }
    } by {
      blocker_covers(pile, row, file, x, y, rise, other_row, other_file)
    }
  }
}

// The ray meets the covering column where it first comes over it.
proof fn cover_blocks(pile: Pile, row: Int, file: Int, x: Int, y: Int, step: Int) {
  require 0 <= row < pile.floor.depth, 0 <= file < pile.floor.width, 0 < x < crate, 0 < y < crate
  require step >= 1
  require (covers_left(pile, row, file, step) and y <= crate - x)
    or (covers_right(pile, row, file, step) and y >= crate - x)
  claim is_blocked(pile, :front_right, row, file, x, y)

  level = height_at(pile, row, file) + step
  if height_at(pile, row - step, file + step) >= level {
    column_blocks(
      pile,
      row,
      file,
      x,
      y,
      (step - 1) * crate + max(y, crate - x),
      row - step,
      file + step,
    )
  } else if covers_left(pile, row, file, step) and y <= crate - x {
    column_blocks(pile, row, file, x, y, (step - 1) * crate + y, row - step, file + step - 1)
  } else {
    column_blocks(pile, row, file, x, y, step * crate - x, row - step + 1, file + step)
  }
}

proof fn column_blocks(
  pile: Pile,
  row: Int,
  file: Int,
  x: Int,
  y: Int,
  rise: Int,
  other_row: Int,
  other_file: Int,
) {
  require rise >= 1
  require is_in_column(
    pile,
    other_row,
    other_file,
    file * crate + x + rise,
    row * crate + y - rise,
    height_at(pile, row, file) * crate + rise,
  )
  claim is_blocked(pile, :front_right, row, file, x, y)

  prove meets_crate(pile, :front_right, row, file, x, y, rise)
}

// A ray only passes over the columns on its diagonal, and those beside it on its own side.
proof fn blocker_covers(
  pile: Pile,
  row: Int,
  file: Int,
  x: Int,
  y: Int,
  rise: Int,
  other_row: Int,
  other_file: Int,
) {
  require 0 <= row < pile.floor.depth, 0 <= file < pile.floor.width, 0 < x < crate, 0 < y < crate
  require rise >= 1, other_row >= 0
  require is_in_column(
    pile,
    other_row,
    other_file,
    file * crate + x + rise,
    row * crate + y - rise,
    height_at(pile, row, file) * crate + rise,
  )
  claim (is_left_covered(pile, row, file) and y <= crate - x)
    or (is_right_covered(pile, row, file) and y >= crate - x)

  step = max(row - other_row, other_file - file)
  prove -1 <= (row - other_row) - (other_file - file) <= 1
  prove 1 <= step <= row + 1
  prove height_at(pile, other_row, other_file) >= height_at(pile, row, file) + step
  prove (covers_left(pile, row, file, step) and y <= crate - x)
    or (covers_right(pile, row, file, step) and y >= crate - x)
}
