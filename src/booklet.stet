// Splits a set of puzzles into pages, and names their files.
import ./key
import ./puzzles { Puzzle }
import ./sets { Recipe }
import ./sheet
import ./svg { puzzles_per_page }
import ./working

// Passes each page to `save`, with its file's name. The name has the whole recipe, so that sets can
// share a folder and a page is never mistaken for one of another set.
pub fn each_page<E>(recipe: Recipe, set: [Puzzle], with_working: Bool, save: fn(Str, Str) fails E) {
  size = "{recipe.width}x{recipe.depth}x{recipe.height}"
  var stem = "{size}", origin = "Size {size}"
  if recipe.grade is some(grade) {
    stem.add("-{grade.name}")
    origin.add(" · level {grade.name}")
  }

  if recipe.same_corner {
    stem.add("-same-corner")
    origin.add(" · same corner")
  }

  stem.add("-seed{recipe.seed}")
  origin.add(" · seed {recipe.seed}")

  for index, on_page in set.chunks(puzzles_per_page) {
    number = index + 1
    first_puzzle = index * puzzles_per_page + 1
    footer = "{origin} · page {number}"
    views = on_page.map(puzzle => puzzle.views)
    save("{stem}-sheet-{number}.svg", sheet.page(views, first_puzzle, footer))
    save("{stem}-key-{number}.svg", key.page(on_page, first_puzzle, footer))
    if with_working {
      save("{stem}-working-{number}.svg", working.page(on_page, first_puzzle, footer))
    }
  }
}
