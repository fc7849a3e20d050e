// Shares and levels, worked out from their definitions by trying every choice. It's slow, and
// mustn't use the code that it checks.
import ./piles { Views }

// Returns the most shared columns of this height that can stand with no two in one line.
pub fn most_shares(views: Views, height: Int) -> Int {
  // Each way to place them in the rows so far, as a bit for each file that it uses.
  var ways = Set<u32>.of([0])
  for row, side in views.side {
    for used in ways.keys() {
      for file, front in views.front {
        if front == height and side == height and views.top[row][file] {
          ways.add(used | (u32(1) << file))
        }
      }
    }
  }

  ways.map(used => Int(used.count_ones())).max() else panic("placing none is a way")
}

// Returns each uncovered crossing as (row, file), from the front left.
pub fn uncovered_crossings(views: Views) -> List<(Int, Int)> {
  var found = List<(Int, Int)>()
  for row, side in views.side {
    for file, front in views.front {
      if front == side and front > 1 and not views.top[row][file] { found.push((row, file)) }
    }
  }

  found
}

pub fn level_name(views: Views) -> Str {
  for height in 2..=9 {
    shares = most_shares(views, height)
    is_short_in_front = shares < views.front.count(number => number == height)
    if is_short_in_front and shares < views.side.count(number => number == height) { return "hard" }
  }

  if uncovered_crossings(views).is_empty() { "easy" } else { "medium" }
}
