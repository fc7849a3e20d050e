// Piles for the other tests.
import ./piles { Floor, Height, Pile, Span }

// Reads a floor plan such as "310/021", which lists the front row first.
pub fn pile(plan: Str) -> Pile {
  heights = plan.split('/').map(row => row.bytes.map(digit => Height(Int(digit - '0'))))
  Pile { floor: Floor { width: Span(heights[0].size), depth: Span(heights.size) }, heights }
}
