// The proof that a growing patch stops before it covers the floor.
part of random_piles

spec fn leaves_gap(floor: Floor, patch: [Square]) -> Bool {
  any row in 0..floor.depth {
    any file in 0..floor.width { not patch.has(Square { row, file }) }
  }
}

// A patch only grows while it's two squares short of the floor, or misses a whole line.
proof fn room_for_one_more(
  floor: Floor,
  patch: [Square],
  rows: Set<Int>,
  files: Set<Int>,
  next: Square,
) {
  require floor.width >= 2, floor.depth >= 2
  require every square in patch { rows.has(square.row) and files.has(square.file) }
  claim if patch.size + 1 < floor.width * floor.depth
      or rows.size < floor.depth
      or files.size < floor.width {
    leaves_gap(floor, patch + [next])
  }

  grown = patch + [next]
  if not leaves_gap(floor, grown) {
    covering_takes_area(floor, grown)
    prove every row in 0..floor.depth { rows.has(row) }

    prove every file in 0..floor.width { files.has(file) }

    pigeonhole(range_list(0, floor.depth), row => row, rows.keys())
    pigeonhole(range_list(0, floor.width), file => file, files.keys())
  }
}

proof fn covering_takes_area(floor: Floor, patch: [Square]) {
  require not leaves_gap(floor, patch)
  claim patch.size >= floor.width * floor.depth

  area = floor.width * floor.depth
  numbers = patch.map(square => square.row * floor.width + square.file)
  prove every number in 0..area { numbers.has(number) } by {
    prove patch.has(Square { row: number / floor.width, file: number % floor.width })
  }

  pigeonhole(range_list(0, area), number => number, numbers)
}
