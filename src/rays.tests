// What an eye at a corner can see, found by following rays to it.
import ./corners { Corner, Obstruction }
import ./piles { Pile }

// Returns the corners that hide the fewest tops, and of those the fewest in part. They're in the
// order that breaks ties.
fn best_by_rays(subject: Pile) -> List<Corner> {
  corners: List<Corner> = [:front_right, :front_left, :back_right, :back_left]
  costs = corners.map(corner => {
    found = obstruction_by_rays(subject, corner)
    (corner, (found.hidden, found.half_hidden))
  })

  costs.filter(((_, cost)) => costs.all(((_, other)) => cost <= other)).map(((corner, _)) => corner)
}

// Returns the first corner that's best for both piles, if any is.
pub fn same_corner_by_rays(one: Pile, other: Pile) -> Corner? {
  best_for_other = best_by_rays(other)
  best_by_rays(one).first_where(corner => best_for_other.has(corner))
}

pub fn obstruction_by_rays(subject: Pile, corner: Corner) -> Obstruction {
  var found = Obstruction { hidden: 0, half_hidden: 0 }
  for row, heights in subject.heights {
    for file, height in heights {
      if height == 0 { continue }
      seen = clear_rays(subject, corner, row, file)
      if seen == 0 { found.hidden += 1 } else if seen < 4 { found.half_hidden += 1 }
    }
  }

  found
}

// Looks at four points on a top, two on either side of each diagonal, and counts those that show.
pub fn clear_rays(subject: Pile, corner: Corner, row: Int, file: Int) -> Int {
  [(3, 5), (7, 5), (5, 3), (5, 7)].count(((x, y)) => can_see(subject, corner, row, file, x, y))
}

// Follows a ray from a point on a column's top to the eye, in tenths of a crate. The odd numbers
// keep it off the crates' edges.
fn can_see(subject: Pile, corner: Corner, row: Int, file: Int, x: Int, y: Int) -> Bool {
  rightward = if corner is :front_right | :back_right { 1 } else { -1 }
  backward = if corner is :back_left | :back_right { 1 } else { -1 }
  for distance in 2..100 by 2 {
    ray_file = (file * 10 + x + rightward * distance).floor_div(10)
    ray_row = (row * 10 + y + backward * distance).floor_div(10)
    height = subject.heights.get(ray_row)?.get(ray_file) else return true
    if height * 10 > subject.heights[row][file] * 10 + distance { return false }
  }

  true
}

// Whether any part of a crate that `larger` has, and `smaller` lacks, can be seen.
pub fn shows_added_crate(smaller: Pile, larger: Pile, corner: Corner) -> Bool {
  for row, heights in larger.heights {
    for file, height in heights {
      for level in smaller.heights[row][file]..height {
        if shows_crate(larger, corner, row, file, level) { return true }
      }
    }
  }

  false
}

// A crate looks like six triangles, each of which is either covered or clear. A ray from one of
// these points inside it, in sixths of a crate, leaves through each, and never touches an edge.
const crate_points = [(1, 3, 5), (1, 5, 3), (3, 1, 5), (3, 5, 1), (5, 1, 3), (5, 3, 1)]

fn shows_crate(subject: Pile, corner: Corner, row: Int, file: Int, level: Int) -> Bool {
  rightward = if corner is :front_right | :back_right { 1 } else { -1 }
  backward = if corner is :back_left | :back_right { 1 } else { -1 }
  crate_points.any(((x, y, z)) => {
    for distance in 2..60 by 2 {
      ray_file = file + (3 + rightward * (x - 3 + distance)).floor_div(6)
      ray_row = row + (3 + backward * (y - 3 + distance)).floor_div(6)
      ray_level = level + (z + distance) / 6
      if (ray_row, ray_file, ray_level) == (row, file, level) { continue }
      height = subject.heights.get(ray_row)?.get(ray_file) else return true
      if ray_level < height { return false }
    }

    true
  })
}
