// What an eye at a corner can see, found by following rays to it.
import ./corners { Corner }
import ./piles { Pile }

// Looks at four points on a top, two on either side of each diagonal, and counts those that show.
pub fn clear_rays(subject: Pile, corner: Corner, row: Int, file: Int) -> Int {
  [(3, 5), (7, 5), (5, 3), (5, 7)].count(((x, y)) => can_see(subject, corner, row, file, x, y))
}

// Follows a ray from a point on a column's top to the eye, in tenths of a crate. The odd numbers
// keep it off the crates' edges.
fn can_see(subject: Pile, corner: Corner, row: Int, file: Int, x: Int, y: Int) -> Bool {
  rightward = if corner is :front_right | :back_right { 1 } else { -1 }
  backward = if corner is :back_left | :back_right { 1 } else { -1 }
  for distance in 2..100 by 2 {
    ray_file = (file * 10 + x + rightward * distance).floor_div(10)
    ray_row = (row * 10 + y + backward * distance).floor_div(10)
    height = subject.heights.get(ray_row)?.get(ray_file) else return true
    if height * 10 > subject.heights[row][file] * 10 + distance { return false }
  }

  true
}
