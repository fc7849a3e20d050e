// The proof that the counts of hidden tops are what an eye would see.
part of corners

// Whether a column that's `step` squares nearer the front right covers a top's left half, or its
// right half.
spec fn covers_left(pile: Pile, row: Int, file: Int, step: Int) -> Bool {
  level = height_at(pile, row, file) + step
  height_at(pile, row - step, file + step) >= level
    or height_at(pile, row - step, file + step - 1) >= level
}

spec fn covers_right(pile: Pile, row: Int, file: Int, step: Int) -> Bool {
  level = height_at(pile, row, file) + step
  height_at(pile, row - step, file + step) >= level
    or height_at(pile, row - step + 1, file + step) >= level
}

spec fn is_left_covered(pile: Pile, row: Int, file: Int) -> Bool {
  any step in 1..row + 2 { covers_left(pile, row, file, step) }
}

spec fn is_right_covered(pile: Pile, row: Int, file: Int) -> Bool {
  any step in 1..row + 2 { covers_right(pile, row, file, step) }
}

proof fn halves_decide(pile: Pile, row: Int, file: Int) {
  require 0 <= row < pile.floor.depth, 0 <= file < pile.floor.width

  spec left = is_left_covered(pile, row, file)
  spec right = is_right_covered(pile, row, file)
  claim (showing(pile, :front_right, row, file) == :hidden) == (left and right)
  claim (showing(pile, :front_right, row, file) == :whole) == (not left and not right)

  prove every x in 1..crate {
    every y in 1..crate {
      is_blocked(pile, :front_right, row, file, x, y)
        == ((left and y <= crate - x) or (right and y >= crate - x))
    }
  } by {
    point_follows_half(pile, row, file, x, y)
  }
}

// A ray leaves the top by its front edge if it starts in the left half, and otherwise by its right.
proof fn point_follows_half(pile: Pile, row: Int, file: Int, x: Int, y: Int) {
  require 0 <= row < pile.floor.depth, 0 <= file < pile.floor.width, 0 < x < crate, 0 < y < crate

  spec is_covered = (is_left_covered(pile, row, file) and y <= crate - x)
    or (is_right_covered(pile, row, file) and y >= crate - x)
  claim is_blocked(pile, :front_right, row, file, x, y) == is_covered

  prove every step in 1..row + 2 {
    if (covers_left(pile, row, file, step) and y <= crate - x)
        or (covers_right(pile, row, file, step) and y >= crate - x) {
      is_blocked(pile, :front_right, row, file, x, y)
    }
  } by {
    cover_blocks(pile, row, file, x, y, step)
  }
}

// The ray meets the covering column where it first comes over it.
proof fn cover_blocks(pile: Pile, row: Int, file: Int, x: Int, y: Int, step: Int) {
  require 0 <= row < pile.floor.depth, 0 <= file < pile.floor.width, 0 < x < crate, 0 < y < crate
  require step >= 1
  require (covers_left(pile, row, file, step) and y <= crate - x)
    or (covers_right(pile, row, file, step) and y >= crate - x)
  claim is_blocked(pile, :front_right, row, file, x, y)

  level = height_at(pile, row, file) + step
  if height_at(pile, row - step, file + step) >= level {
    column_blocks(
      pile,
      row,
      file,
      x,
      y,
      (step - 1) * crate + max(y, crate - x),
      row - step,
      file + step,
    )
  } else if covers_left(pile, row, file, step) and y <= crate - x {
    column_blocks(pile, row, file, x, y, (step - 1) * crate + y, row - step, file + step - 1)
  } else {
    column_blocks(pile, row, file, x, y, step * crate - x, row - step + 1, file + step)
  }
}

// Names the point that blocks a ray, and the column that it's in.
proof fn column_blocks(
  pile: Pile,
  row: Int,
  file: Int,
  x: Int,
  y: Int,
  rise: Int,
  other_row: Int,
  other_file: Int,
) {
  require rise >= 1
  require is_in_column(
    pile,
    other_row,
    other_file,
    file * crate + x + rise,
    row * crate + y - rise,
    height_at(pile, row, file) * crate + rise,
  )
  claim is_blocked(pile, :front_right, row, file, x, y)
}

// How many tops show in this way from the front right, in the first `depth` rows.
spec fn tops_in_rows(pile: Pile, way: Showing, depth: Int) -> Int {
  range_list(0, depth).sum(row => tops_in_row(pile, way, row, pile.floor.width))
}

spec fn tops_in_row(pile: Pile, way: Showing, row: Int, width: Int) -> Int {
  range_list(0, width).sum(file => one_top(pile, :front_right, way, row, file))
}

// Where a corner is after a quarter turn of the pile.
spec fn moved(corner: Corner) -> Corner {
  match corner {
    :back_right => :back_left
    :back_left => :front_left
    :front_left => :front_right
    :front_right => :back_right
  }
}

spec fn is_quarter_turn(before: Pile, after: Pile) -> Bool {
  after.floor.width == before.floor.depth
    and after.floor.depth == before.floor.width
    and every row in 0..before.floor.depth {
      every file in 0..before.floor.width {
        height_at(after, file, before.floor.depth - 1 - row) == height_at(before, row, file)
      }
    }
}

// Turning the pile and the eye together doesn't change what shows.
proof fn turn_keeps_tops(before: Pile, after: Pile, corner: Corner, way: Showing) {
  require is_quarter_turn(before, after)
  claim tops(after, moved(corner), way) == tops(before, corner, way)

  depth = before.floor.depth
  width = before.floor.width
  prove every file in 0..width {
    range_list(0, depth).sum(row => one_top(after, moved(corner), way, file, row))
      == range_list(0, depth).sum(row => one_top(before, corner, way, row, file))
  } by {
    prove every row in 0..depth {
      one_top(after, moved(corner), way, file, depth - 1 - row)
        == one_top(before, corner, way, row, file)
    } by {
      turn_keeps_showing(before, after, corner, row, file)
    }

    sum_backward(
      depth,
      row => one_top(after, moved(corner), way, file, row),
      row => one_top(before, corner, way, row, file),
    )
  }

  prove tops(after, moved(corner), way) == range_list(0, width)
      .sum(file => range_list(0, depth).sum(row => one_top(before, corner, way, row, file))) by {
    sum_same(
      range_list(0, width),
      file => range_list(0, depth).sum(row => one_top(after, moved(corner), way, file, row)),
      file => range_list(0, depth).sum(row => one_top(before, corner, way, row, file)),
    )
  }

  sum_by_rows_or_columns(
    range_list(0, depth),
    range_list(0, width),
    (row, file) => one_top(before, corner, way, row, file),
    row => range_list(0, width).sum(file => one_top(before, corner, way, row, file)),
    file => range_list(0, depth).sum(row => one_top(before, corner, way, row, file)),
  )
}

proof fn sum_backward(size: Int, backward: fn(Int) -> Int, forward: fn(Int) -> Int) {
  require size >= 0, every at in 0..size { backward(size - 1 - at) == forward(at) }
  claim range_list(0, size).sum(backward) == range_list(0, size).sum(forward)

  prove every done in 0..=size {
    range_list(size - done, size).sum(backward) == range_list(0, done).sum(forward)
  }
}

proof fn turn_keeps_showing(before: Pile, after: Pile, corner: Corner, row: Int, file: Int) {
  require is_quarter_turn(before, after),
    0 <= row < before.floor.depth,
    0 <= file < before.floor.width

  spec new_file = before.floor.depth - 1 - row
  claim showing(after, moved(corner), file, new_file) == showing(before, corner, row, file)

  prove every x in 1..crate {
    every y in 1..crate {
      is_blocked(before, corner, row, file, x, y)
        == is_blocked(after, moved(corner), file, new_file, crate - y, x)
    }
  }
}

// The row and the file that a square is in, after up to three quarter turns of its floor.
spec fn turned_row(floor: Floor, turns: Int, row: Int, file: Int) -> Int {
  match turns {
    0 => row
    1 => file
    2 => floor.depth - 1 - row
    else => floor.width - 1 - file
  }
}

spec fn turned_file(floor: Floor, turns: Int, row: Int, file: Int) -> Int {
  match turns {
    0 => file
    1 => floor.depth - 1 - row
    2 => floor.width - 1 - file
    else => row
  }
}

// Each column has moved with its square, and its top looks from `eye` as it did from `corner`.
spec fn is_turned(pile: Pile, corner: Corner, turns: Int, facing: Pile, eye: Corner) -> Bool {
  facing.floor.width == (if turns % 2 == 0 { pile.floor.width } else { pile.floor.depth })
    and facing.floor.depth == (if turns % 2 == 0 { pile.floor.depth } else { pile.floor.width })
    and every row in 0..pile.floor.depth {
      every file in 0..pile.floor.width { has_moved(pile, corner, turns, facing, eye, row, file) }
    }
}

spec fn has_moved(
  pile: Pile,
  corner: Corner,
  turns: Int,
  facing: Pile,
  eye: Corner,
  row: Int,
  file: Int,
) -> Bool {
  new_row = turned_row(pile.floor, turns, row, file)
  new_file = turned_file(pile.floor, turns, row, file)
  height_at(facing, new_row, new_file) == height_at(pile, row, file)
    and showing(facing, eye, new_row, new_file) == showing(pile, corner, row, file)
}

proof fn one_more_turn(
  pile: Pile,
  corner: Corner,
  turns: Int,
  before: Pile,
  eye: Corner,
  after: Pile,
) {
  require 0 <= turns < 3,
    is_turned(pile, corner, turns, before, eye),
    is_quarter_turn(before, after)
  claim is_turned(pile, corner, turns + 1, after, moved(eye))

  prove every row in 0..pile.floor.depth {
    every file in 0..pile.floor.width {
      has_moved(pile, corner, turns + 1, after, moved(eye), row, file)
    }
  } by {
    turn_keeps_showing(
      before,
      after,
      eye,
      turned_row(pile.floor, turns, row, file),
      turned_file(pile.floor, turns, row, file),
    )
  }
}

// The column is no taller than it was, or its top is hidden.
spec fn hides_added_top(smaller: Pile, larger: Pile, corner: Corner, row: Int, file: Int) -> Bool {
  height_at(larger, row, file) <= height_at(smaller, row, file)
    or showing(larger, corner, row, file) == :hidden
}

spec fn hides_added_tops(smaller: Pile, larger: Pile, corner: Corner) -> Bool {
  every row in 0..larger.floor.depth {
    every file in 0..larger.floor.width { hides_added_top(smaller, larger, corner, row, file) }
  }
}

proof fn added_tops_decide(smaller: Pile, larger: Pile, corner: Corner, before: Pile, after: Pile) {
  require smaller.floor == larger.floor
  require is_turned(smaller, corner, corner.turns, before, :front_right)
  require is_turned(larger, corner, corner.turns, after, :front_right)
  claim are_added_crates_hidden(smaller, larger, corner)
    == hides_added_tops(before, after, :front_right)

  floor = larger.floor
  prove every row in 0..floor.depth {
    every file in 0..floor.width {
      is_hidden_above(larger, corner, row, file, height_at(smaller, row, file)) == hides_added_top(
        before,
        after,
        :front_right,
        turned_row(floor, corner.turns, row, file),
        turned_file(floor, corner.turns, row, file),
      )
    }
  } by {
    top_decides(larger, corner, row, file, height_at(smaller, row, file))
  }

  // Turning the rest of the way round takes each square back to where it came from.
  back = (4 - corner.turns) % 4
  prove every row in 0..after.floor.depth {
    every file in 0..after.floor.width {
      if are_added_crates_hidden(smaller, larger, corner) {
        hides_added_top(before, after, :front_right, row, file)
      }
    }
  } by {
    old_row = turned_row(after.floor, back, row, file)
    old_file = turned_file(after.floor, back, row, file)
    prove turned_row(floor, corner.turns, old_row, old_file) == row
      and turned_file(floor, corner.turns, old_row, old_file) == file
  }
}

// A ray from lower down a column passes right below one from its top, and no crate floats.
proof fn top_decides(pile: Pile, corner: Corner, row: Int, file: Int, level: Int) {
  require 0 <= row < pile.floor.depth, 0 <= file < pile.floor.width, level >= 0
  claim is_hidden_above(pile, corner, row, file, level)
    == (height_at(pile, row, file) <= level or showing(pile, corner, row, file) == :hidden)

  top = height_at(pile, row, file) * crate
  prove every x in 1..crate {
    every y in 1..crate {
      is_blocked(pile, corner, row, file, x, y)
        == is_behind_another(pile, corner, row, file, x, y, top)
    }
  }
}
