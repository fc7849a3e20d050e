// crates FOLDER [options]
//
// Makes a set of puzzles, saves its pages in the folder, and lists them.
import cli
import io
import ./booklet
import ./levels { Grade }
import ./sets { FloorLength, Layers, Recipe, TooFew }

// Makes puzzles that show a pile of crates from the front, side and top, and ask for the fewest
// and most crates that it could have. Saves them in FOLDER, as A4 pages in SVG.
data Options {
  folder: cli.File,
  count: Count = 4,        // how many puzzles, at four to a page
  width: FloorLength = 4,  // the floor's squares from left to right
  depth: FloorLength = 3,  // the floor's squares from front to back
  height: Layers = 4,      // the crates in the tallest column
  seed: u64?,              // make the same set again (without this, each run makes a new one)
  working: Bool,           // add a page after each key that shows how to reach its answers
  level: Grade?,           // how hard the puzzles are, where mixed is easy, medium, medium, hard
  // draw each puzzle's two piles from one corner, using only puzzles where one is best for both
  same_corner: Bool,
}

Options is cli.Cli {
  folder as "FOLDER", count as "-n --count", level as "--level"
}

type Count = Int where it >= 1

// A seed that we choose is short enough to copy from a printed page.
const fresh_seeds = 1_000_000

fn run(options: Options) {
  // Any other way to print ends the program if nobody is reading, and leaves the set half saved.
  claim never uses Console.print except [io.write_stdout]

  seed = options.seed else u64(Random.below(fresh_seeds))
  recipe = Recipe {
    width: options.width,
    depth: options.depth,
    height: options.height,
    seed,
    grade: options.level,
    same_corner: options.same_corner,
  }

  set = sets.make_set(recipe, options.count)

  folder = options.folder.path()
  io.make_folders(folder)

  // The pages matter more than their list, so a failure to print it waits until they're saved.
  var listing_error: io.Error? = none
  booklet.each_page(recipe, set, options.working, (name, page) => {
    io.save("{folder}/{name}", page)
    io.write_stdout("{name}\n") catch e { listing_error = e }
  })

  // A reader that stops early, as `head` does, has had all that it wanted.
  if listing_error is some(e) and e.reason is not :closed { fail e }
}

// Says how many puzzles were found, and what to ask for instead.
fn too_few_message(too_few: TooFew, same_corner: Bool) -> LogLine {
  (amount, advice): (LogLine, LogLine) = match too_few {
    // Every size has a page of puzzles, so only a level can come down to one or none.
    TooFew { found, level: none } => ("only {found} different puzzles", "fewer, or a larger size")
    TooFew { found, level: some(level) } => match found {
      0 => ("no {level.name} puzzles", "another level or size")
      1 => ("only 1 {level.name} puzzle", "fewer, or another size")
      else => ("only {found} different {level.name} puzzles", "fewer, or another size")
    }
  }

  condition: LogLine = if same_corner { " with --same-corner" } else { "" }
  "found {amount} of this size{condition}; ask for {advice}"
}

fn main() -> u8 {
  options = cli.read<Options>("crates") catch e { return cli.report(e) }
  run(options) catch e {
    return match e {
      TooFew(too_few) => io.report(2, "crates: {too_few_message(too_few, options.same_corner)}")
      io.Error(reason) => io.report(1, "crates: {reason}")
    }
  }

  0
}
