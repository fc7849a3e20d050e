import ./samples { pile }

fn needed(plan: Str, rows: [Int], files: [Int]) -> Int? {
  crates_needed(pile(plan).views(), Lines { rows: Set.of(rows), files: Set.of(files) })
}

test "with no lines, only the bottom layer counts" { expect needed("310/024", [], []) == 4 }

test "each line adds its peak" {
  expect needed("310/024", [0], []) == 6
  expect needed("310/024", [0], [1, 2]) == 10
}

test "lines that can share a peak give no bound" { expect needed("310/024", [0], [0]) is none }

test "lines of one height can't share a peak where they cross on an empty square" {
  expect needed("02/22", [0], [0]) == 5
}
