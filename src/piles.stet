// Piles of crates on a floor grid, and how they look from the front, the side and the top.
//
// Rows are numbered from the front of the floor to the back, and files from left to right.
// A "column" is always a stack of crates.

pub const max_span = 9
pub const max_height = 9

pub type Span = Int where 1 <= it <= max_span
pub type Height = Int where 0 <= it <= max_height

pub data Floor { width: Span, depth: Span }
pub data Square { row: Int, file: Int }

// A pile is just the height of each column, as `heights[row][file]`, so no crate can float.
pub data Pile { floor: Floor, heights: List<List<Height>> }
  where heights.size == floor.depth and every row in heights { row.size == floor.width }

// `front` is the outline's height at each file, and `side` at each row. `top[row][file]` says
// whether that square is covered.
pub data Views { floor: Floor, front: List<Height>, side: List<Height>, top: List<List<Bool>> }
  where front.size == floor.width and side.size == floor.depth,
    top.size == floor.depth and every row in top { row.size == floor.width }

// Whether the pile has exactly these views: it covers the same squares, nothing sticks out of an
// outline, and something reaches each part of one.
pub spec fn casts(pile: Pile, views: Views) -> Bool {
  pile.floor == views.floor
    and every row in 0..views.floor.depth {
      every file in 0..views.floor.width {
        (pile.heights[row][file] > 0) == views.top[row][file]
          and pile.heights[row][file] <= views.side[row]
          and pile.heights[row][file] <= views.front[file]
      }
    }
    and every row in 0..views.floor.depth {
      any file in 0..views.floor.width { pile.heights[row][file] == views.side[row] }
    }
    and every file in 0..views.floor.width {
      any row in 0..views.floor.depth { pile.heights[row][file] == views.front[file] }
    }
}

// Returns the sum of `amount(row, file)` over the first `depth` rows of a floor.
pub spec fn grid_sum(depth: Int, width: Int, amount: fn(Int, Int) -> Int) -> Int {
  range_list(0, depth).sum(row => range_list(0, width).sum(file => amount(row, file)))
}

pub spec fn crates_in(pile: Pile) -> Int {
  grid_sum(pile.floor.depth, pile.floor.width, (row, file) => pile.heights[row][file])
}

pub fn Pile.crate_count(self) -> Int {
  claim result == crates_in(self)

  @heights.sum(row => row.sum())
}

pub fn Pile.views(self) -> Views {
  claim casts(self, result)

  Views {
    floor: @floor,
    front: List.filled_by(@floor.width, file => tallest(@heights.map(row => row[file]))),
    side: @heights.map(row => tallest(row)),
    top: @heights.map(row => row.map(height => height > 0)),
  }
}

fn tallest(line: [Height]) -> Height {
  require line.size > 0
  claim line.has(result) and every height in line { height <= result }

  line.max() else panic("a floor is at least one square each way")
}
