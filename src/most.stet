// The pile with the most crates that casts three views.
import ./piles { Height, Pile, Views, casts, crates_in }

// Stacks each covered square as high as both outlines allow.
pub fn largest_pile(views: Views) -> Pile {
  claim every other: Pile {
    if casts(other, views) {
      casts(result, views) and crates_in(other) <= crates_in(result)
    }
  }

  heights = List.filled_by(views.floor.depth, row => {
    List.filled_by(views.floor.width, file => headroom(views, row, file))
  })

  Pile { floor: views.floor, heights }
}

fn headroom(views: Views, row: Int, file: Int) -> Height {
  if views.top[row][file] { min(views.side[row], views.front[file]) } else { 0 }
}
