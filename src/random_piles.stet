// The random piles that puzzles are made from.
//
// A seed has to give the same puzzles as it always has, so the order of the calls to `rng` matters.
part proofs/gaps

import random
import ./piles { Floor, Height, Pile, Square }

// Gives each line a ceiling of its own. Without those, nearly every line of a large floor would
// have a column of full height, and the outlines would be plain rectangles.
pub fn random_pile(floor: Floor, tallest: Height, edit rng: random.Rng) -> Pile {
  proved require floor.width >= 2 and floor.depth >= 2 and tallest >= 2
  claim result.floor == floor
  claim every row in result.heights {
    every height in row { height <= tallest }
  }

  claim if floor.width * floor.depth >= 8 {
    any row in 0..floor.depth {
      any file in 0..floor.width { result.heights[row][file] == 0 }
    }
  }

  covered = random_footprint(floor, edit rng)
  row_ceilings = random_ceilings(floor.depth, tallest, edit rng)
  file_ceilings = random_ceilings(floor.width, tallest, edit rng)

  var heights = List.filled(floor.depth, List.filled(floor.width, Height(0)))
  for square in covered {
    invariant every row in 0..floor.depth {
      every file in 0..floor.width { covered.has(Square { row, file }) or heights[row][file] == 0 }
    }

    ceiling = min(row_ceilings[square.row], file_ceilings[square.file])
    height = if rng.chance(0.6) { ceiling } else { rng.between(1, ceiling) }
    heights[square.row][square.file] = height
  }

  Pile { floor, heights }
}

fn random_ceilings(lines: Int, tallest: Height, edit rng: random.Rng) -> List<Int> {
  claim every ceiling in result { ceiling <= tallest }

  var ceilings = List<Int>()
  for _ in 0..lines { ceilings.push(rng.between(1, tallest)) }
  ceilings[rng.below(lines)] = tallest
  ceilings
}

// Grows one patch of squares until it reaches all four edges of the floor and covers at least
// three fifths of it. On a floor of 8 squares or more, it stops with a gap left.
fn random_footprint(floor: Floor, edit rng: random.Rng) -> List<Square> {
  proved require floor.width >= 2 and floor.depth >= 2
  claim if floor.width * floor.depth >= 8 { leaves_gap(floor, result) }

  area = floor.width * floor.depth
  least_size = rng.between((area * 3).ceil_div(5), area - area / 8)

  var patch = List<Square>(), rows = Set<Int>(), files = Set<Int>()
  var fringe: List<Square> = [Square { row: rng.below(floor.depth), file: rng.below(floor.width) }]
  while patch.size < least_size or rows.size < floor.depth or files.size < floor.width {
    invariant if area >= 8 { leaves_gap(floor, patch) }
    invariant every square in patch { rows.has(square.row) and files.has(square.file) }

    added = fringe.swap_remove(rng.below(fringe.size))
    proof room_for_one_more(floor, patch, rows, files, added)
    patch.push(added)
    rows.add(added.row)
    files.add(added.file)
    for next in neighbors(added) {
      is_on_floor = 0 <= next.row < floor.depth and 0 <= next.file < floor.width
      if is_on_floor and not patch.has(next) { fringe.push_unique(next) }
    }
  }

  patch
}

// Returns the four squares that touch this one's edges, whether or not they're on the floor.
fn neighbors(square: Square) -> [Square; 4] {
  [
    Square { ..square, row: square.row - 1 },
    Square { ..square, row: square.row + 1 },
    Square { ..square, file: square.file - 1 },
    Square { ..square, file: square.file + 1 },
  ]
}
