// These tests run the real main on a simulated machine.
import server/scenarios {
  CommandResult, check_concurrent, main_host, read_file, run_command, start_command, write_file,
}
import ./key
import ./puzzles { Puzzle }
import ./reading { bands, groups, words }
import ./sets { make_set }
import ./sheet
import ./working

const smallest_size = "--width 2 --depth 2 --height 2 --seed 1"
const seed_seven = Recipe { width: 4, depth: 3, height: 4, seed: 7 }

const two_pages = "sheet-1 key-1 sheet-2 key-2"
const three_with_working = "sheet-1 key-1 working-1 sheet-2 key-2 working-2 sheet-3 key-3 working-3"

fn with_tool(scene: fn()) {
  scenarios.run(main, autostart: false, files: [("notes.txt", "mine")], scene)
}

fn saved(path: Str) -> Text { read_file(path) else panic("{path} wasn't saved") }

// Returns the path of every page on the disk, whichever folder it's in.
fn saved_pages() -> List<Text> {
  var paths = List<Text>()
  main_host().edit_disk(disk => { paths = disk.files.keys() })
  paths.filter(path => path.ends_with(".svg"))
}

// The list of these pages, as in "sheet-1 key-1".
fn listed(stem: Str, pages: Str) -> CommandResult {
  CommandResult { stdout: pages.words().map(page => "{stem}-{page}.svg\n").join("") }
}

// Runs the command, and expects it to list these pages. Each has to be drawn from its own four
// puzzles of the set, with `origin` and its number at its foot.
fn expect_pages(options: Str, set: [Puzzle], stem: Str, origin: Str, pages: Str) {
  with_tool(() => {
    expect run_command("out {options}") == listed(stem, pages)
    for page in pages.words() {
      (kind, digits) = page.cut('-')
      number = digits?.to_int() else panic("{page} has no number")
      skipped = (number - 1) * 4
      on_page = set[skipped..].first_items(4)
      footer = "{origin} · page {number}"
      expect saved("out/{stem}-{page}.svg") == match kind {
        // The sheet is drawn from just the views and the footer, so it has no puzzle's level.
        "sheet" => sheet.page(on_page.map(puzzle => puzzle.views), skipped + 1, footer)
        "key" => key.page(on_page, skipped + 1, footer)
        "working" => working.page(on_page, skipped + 1, footer)
        else => panic("{kind} isn't a kind of page")
      }
    }
  })
}

// ## Pages and seeds

test "it saves four puzzles to a page, and lists the pages" with scenarios {
  with_tool(() => {
    expect run_command("out --seed 7 --count 5") == listed("4x3x4-seed7", two_pages)
    expect saved_pages().size == 4
    expect groups(saved("out/4x3x4-seed7-sheet-1.svg"), "view").size == 4 * 3
    expect groups(saved("out/4x3x4-seed7-sheet-2.svg"), "view").size == 3
    expect saved("out/4x3x4-seed7-sheet-2.svg").contains(">Size 4x3x4 · seed 7 · page 2<")
  })
}

test "each page of the key answers the same page of the sheet" with scenarios {
  set = make_set(seed_seven, 6)
  expect_pages("--seed 7 --count 6", set, "4x3x4-seed7", "Size 4x3x4 · seed 7", two_pages)
}

test "the key says so where two counts stand over the same picture" with scenarios {
  (options, stem, puzzle_number) = each(
    ("--seed 11 --same-corner", "4x3x4-same-corner-seed11", 3),
    ("--seed 113", "4x3x4-seed113", 1),
  )
  with_tool(() => {
    expect run_command("out {options}") == listed(stem, "sheet-1 key-1")
    for at, band in bands(saved("out/{stem}-key-1.svg")) {
      expect band.count(">Added crates hidden: compare the plans<") == Int(at + 1 == puzzle_number)
    }
  })
}

test "the seed in a new set's name makes it again" with scenarios {
  with_tool(() => {
    first = run_command("a --width 5 --depth 2 --height 3")
    seed = first.stdout.trim_prefix("5x2x3-seed").cut('-').0
    expect run_command("b --width 5 --depth 2 --height 3 --seed {seed}") == first
    for name in first.stdout.lines() { expect saved("a/{name}") == saved("b/{name}") }
  })
}

// Two runs may have the same seed, one time in a million, so this has three.
test "without a seed, each run makes a new set" with scenarios {
  with_tool(() => {
    expect Set.of(["a", "b", "c"].map(folder => run_command(folder).stdout)).size > 1
  })
}

// ## Reading the options

test "options may come before the folder or after it, and a seed may be any u64" with scenarios {
  seed = "18446744073709551615"
  with_tool(() => {
    expect run_command("--seed {seed} --count=1 sets/week-2 --width 2 --depth 9 --height 3")
      == listed("2x9x3-seed{seed}", "sheet-1 key-1")
    expect bands(saved("sets/week-2/2x9x3-seed{seed}-key-1.svg")).size == 1
  })
}

test "a refusal says what's wanted, and nothing is saved" with scenarios {
  (command, wanted) =
    each(("out --width 10 --seed 1", "--width must be 2 to 9"), ("--seed 7", "FOLDER"))
  with_tool(() => {
    refusal = run_command(command)
    expect refusal.exit_code == 2 and refusal.stdout == "" and refusal.stderr.contains(wanted)
    expect saved_pages().is_empty()
  })
}

test "a number out of range is refused" with scenarios {
  option = each(
    "--count 0",
    "--width 1",
    "--width 10",
    "--depth 1",
    "--depth 10",
    "--height 1",
    "--height 10",
    "--seed -1",
  )
  with_tool(() => {
    refusal = run_command("out {option}")
    expect refusal.exit_code == 2 and refusal.stdout == ""
    expect refusal.stderr.contains(option.cut(' ').0)
  })
}

test "an unknown level is refused" with scenarios {
  level = each("tricky", "Hard", "med", "1")
  with_tool(() => {
    refusal = run_command("out --seed 7 --level {level}")
    expect refusal.exit_code == 2 and refusal.stdout == "" and refusal.stderr.contains("--level")
  })
}

test "--same-corner is in the help, and takes no value" with scenarios {
  with_tool(() => {
    expect run_command("--help").stdout.contains("--same-corner  draw each puzzle's two piles")

    refusal = run_command("out --seed 7 --same-corner=left")
    expect refusal.exit_code == 2 and refusal.stdout == ""
    expect refusal.stderr.contains("--same-corner")
  })
}

// ## Saving and listing

test "a page of the same name is replaced, and other files are left alone" with scenarios {
  with_tool(() => {
    expect run_command("first --seed 7").exit_code == 0
    expect run_command("out --seed 7 --count 5").exit_code == 0
    write_file("out/4x3x4-seed7-key-1.svg", "stale")
    write_file("out/marks.txt", "mine")
    second_page = saved("out/4x3x4-seed7-key-2.svg")

    expect run_command("out --seed 7").exit_code == 0
    expect saved("out/4x3x4-seed7-key-1.svg") == saved("first/4x3x4-seed7-key-1.svg")
    expect saved("out/4x3x4-seed7-key-2.svg") == second_page
    expect saved("out/marks.txt") == "mine"
  })
}

test "a stale page is replaced in a folder that no run has used" with scenarios {
  with_tool(() => {
    write_file("out/4x3x4-seed0-key-1.svg", "stale\n")
    write_file("out/marks.txt", "mine\n")

    expect run_command("out --seed 0 -n 1") == listed("4x3x4-seed0", "sheet-1 key-1")
    expect bands(saved("out/4x3x4-seed0-key-1.svg")).size == 1
    expect saved("out/marks.txt") == "mine\n"
  })
}

test "a shorter run replaces the pages that it lists, and leaves the rest" with scenarios {
  with_tool(() => {
    names = run_command("long --seed 7 -n 8 --working").stdout.lines().map(name => "{name}")
    expect names.size == 6 and run_command("out --seed 7 -n 8 --working").exit_code == 0

    expect run_command("out --seed 7 -n 1") == listed("4x3x4-seed7", "sheet-1 key-1")
    for name in names[..2] { expect bands(saved("out/{name}")).size == 1 }
    for name in names[2..] { expect saved("out/{name}") == saved("long/{name}") }
  })
}

test "a folder that can't be made is reported" with scenarios {
  seed = each("", " --seed 7")
  with_tool(() => {
    failure = run_command("notes.txt" + seed)
    expect failure.exit_code == 1 and failure.stdout == ""
    expect failure.stderr.starts_with("crates: \"notes.txt\": ")
    expect saved("notes.txt") == "mine"
  })
}

test "if a page can't be saved, it stops there, and lists only those before it" with scenarios {
  with_tool(() => {
    // This makes a folder that has the name of the first key.
    write_file("out/4x3x4-seed7-key-1.svg/marks.txt", "mine\n")

    failure = run_command("out --seed 7 --count 5")
    expect failure.exit_code == 1 and failure.stdout == "4x3x4-seed7-sheet-1.svg\n"
    expect failure.stderr.starts_with("crates: \"out/4x3x4-seed7-key-1.svg\": ")
    expect groups(saved("out/4x3x4-seed7-sheet-1.svg"), "view").size == 4 * 3
    expect saved_pages() == ["out/4x3x4-seed7-sheet-1.svg"]
    expect saved("out/4x3x4-seed7-key-1.svg/marks.txt") == "mine\n"
  })
}

// As in `crates out | head -1`.
test "every page is saved, even if nobody reads the list" with scenarios {
  with_tool(() => {
    tool = start_command("out --seed 7 --count 9")
    tool.close_output()
    exit_code = tool.wait_for_exit(10s)
    for number in 1..=3 {
      expect read_file("out/4x3x4-seed7-sheet-{number}.svg") is not none
      expect read_file("out/4x3x4-seed7-key-{number}.svg") is not none
    }

    expect exit_code == 0 and tool.stderr() == ""
  })
}

test "two runs can fill one folder at once" with scenarios {
  with_tool(() => check_concurrent("out --seed 1 -n 1", "out --seed {each(1, 2)} -n 1"))
}

// ## Levels

test "the level asked for is in each page's name and at its foot" with scenarios {
  grade = each(Grade.all)
  expect_pages(
    "--seed 7 --level {grade.name} -n 5",
    make_set(Recipe { ..seed_seven, grade }, 5),
    "4x3x4-{grade.name}-seed7",
    "Size 4x3x4 · level {grade.name} · seed 7",
    two_pages,
  )
}

test "the smallest size has four medium puzzles, and a mixed set of three" with scenarios {
  (level, count) = each(("medium", 4), ("mixed", 3))
  with_tool(() => {
    expect run_command("out {smallest_size} --level {level} -n {count}")
      == listed("2x2x2-{level}-seed1", "sheet-1 key-1")
  })
}

test "a 4 by 4 floor has hard puzzles 2 high, though they're rare" with scenarios {
  set_time_limit(120s)
  (options, stem, pages) = each(
    ("--level hard --seed 13", "hard-seed13", "sheet-1 key-1"),
    (
      "--level hard --seed 4 -n 12 --same-corner",
      "hard-same-corner-seed4",
      "sheet-1 key-1 sheet-2 key-2 sheet-3 key-3",
    ),
    ("--level mixed --seed 13 -n 12 --working", "mixed-seed13", three_with_working),
  )
  with_tool(() => {
    expect run_command("out --width 4 --depth 4 --height 2 {options}")
      == listed("4x4x2-{stem}", pages)
  })
}

// ## The working

test "the working comes after each key, and has the same puzzles" with scenarios {
  expect_pages(
    "--seed 7 --working -n 11",
    make_set(seed_seven, 11),
    "4x3x4-seed7",
    "Size 4x3x4 · seed 7",
    three_with_working,
  )
}

test "the working changes no other page" with scenarios {
  options = "--seed 7 -n 5" + each("", " --level mixed")
  with_tool(() => {
    names = run_command("plain {options}").stdout
    expect names.lines().size == 4 and run_command("out {options} --working").exit_code == 0
    for name in names.lines() { expect saved("out/{name}") == saved("plain/{name}") }
  })
}

test "a mixed set's working has each page's levels in order" with scenarios {
  with_tool(() => {
    expect run_command("out --width 9 --depth 9 --height 9 --seed 1 --level mixed --working -n 12")
      == listed("9x9x9-mixed-seed1", three_with_working)
    for number in 1..=3 {
      page = saved("out/9x9x9-mixed-seed1-working-{number}.svg")
      expect groups(page, "level").flat_map(level => words(level))
        == ["Easy", "Medium", "Medium", "Hard"]
      expect page.contains(">Size 9x9x9 · level mixed · seed 1 · page {number}<")
    }
  })
}

// In puzzle 1, two 1s meet on the gap at the front right.
test "the working's heading promises no cross where two 1s meet" with scenarios {
  with_tool(() => {
    expect run_command("out --seed 6 --working") == listed("4x3x4-seed6", "sheet-1 key-1 working-1")
    expect saved("out/4x3x4-seed6-working-1.svg").contains(
      ">Where equal numbers above 1 meet, one shared column (a ring) can do for both, but not on a gap (a cross).<"
    )
  })
}

// ## The same corner for both piles

test "--same-corner draws seed 7's four puzzles from one corner each" with scenarios {
  with_tool(() => {
    expect run_command("out --seed 7 --same-corner")
      == listed("4x3x4-same-corner-seed7", "sheet-1 key-1")

    captions = groups(saved("out/4x3x4-same-corner-seed7-key-1.svg"), "caption")
    expect captions.map(caption => "{words(caption)[1].cut(',').0}")
      == ["front right", "front left", "front left", "front right"].flat_map(
        corner => List.filled(2, "from the {corner}")
      )

    expect run_command("out --seed 7").exit_code == 0
    expect saved("out/4x3x4-same-corner-seed7-sheet-1.svg")
      == saved("out/4x3x4-seed7-sheet-1.svg").replace("· seed 7", "· same corner · seed 7")
  })
}

test "same corner comes after the level, in each page's name and at its foot" with scenarios {
  expect_pages(
    "--same-corner --level hard --seed 8 -n 5",
    make_set(Recipe { ..seed_seven, seed: 8, grade: :hard, same_corner: true }, 5),
    "4x3x4-hard-same-corner-seed8",
    "Size 4x3x4 · level hard · same corner · seed 8",
    two_pages,
  )
}

test "a same-corner set can be mixed, and have its working" with scenarios {
  expect_pages(
    "--seed 1 --level mixed --working --same-corner",
    make_set(Recipe { ..seed_seven, seed: 1, grade: :mixed, same_corner: true }, 4),
    "4x3x4-mixed-same-corner-seed1",
    "Size 4x3x4 · level mixed · same corner · seed 1",
    "sheet-1 key-1 working-1",
  )
}

test "the largest and smallest sizes have same-corner sets" with scenarios {
  with_tool(() => {
    expect run_command("out --width 9 --depth 9 --height 9 --seed 42 -n 2 --same-corner")
      == listed("9x9x9-same-corner-seed42", "sheet-1 key-1")
    expect run_command("out {smallest_size} -n 5 --same-corner")
      == listed("2x2x2-same-corner-seed1", two_pages)
  })
}

// ## Running out

// Expects the command to say what it found and to save nothing.
fn expect_to_run_out(options: Str, message: Str) {
  with_tool(() => {
    expect run_command("out {options}")
      == CommandResult { exit_code: 2, stderr: "crates: found {message}\n" }
    expect saved_pages().is_empty()
  })
}

test "a set that runs out says how many it found, and names any level and option" with scenarios {
  (options, message) = each(
    ("-n 6", "only 5 different puzzles of this size; ask for fewer, or a larger size"),
    ("-n 4 --level mixed", "no hard puzzles of this size; ask for another level or size"),
    ("-n 2 --level easy", "only 1 easy puzzle of this size; ask for fewer, or another size"),
    (
      "-n 5 --level medium",
      "only 4 different medium puzzles of this size; ask for fewer, or another size",
    ),
    (
      "-n 6 --same-corner",
      "only 5 different puzzles of this size with --same-corner; ask for fewer, or a larger size",
    ),
    (
      "-n 2 --level easy --same-corner",
      "only 1 easy puzzle of this size with --same-corner; ask for fewer, or another size",
    ),
  )
  expect_to_run_out("{smallest_size} {options}", message)
}

test "where a level has no puzzles, it doesn't advise asking for fewer" with scenarios {
  (option, condition) = each(("", ""), (" --same-corner", " with --same-corner"))
  expect_to_run_out(
    "--width 3 --depth 3 --height 2 --level hard --seed 1{option}",
    "no hard puzzles of this size{condition}; ask for another level or size",
  )
}

test "3 by 3 and 2 high has 207 easy puzzles, since none covers the whole floor" with scenarios {
  expect_to_run_out(
    "--width 3 --depth 3 --height 2 --level easy --seed 5 -n 208",
    "only 207 different easy puzzles of this size; ask for fewer, or another size",
  )
}

test "past twelve, it may give up even at a size that's sure of twelve" with scenarios {
  set_time_limit(120s)
  expect_to_run_out(
    "--width 4 --depth 4 --height 2 --level hard --seed 4 -n 13",
    "only 12 different hard puzzles of this size; ask for fewer, or another size",
  )
}

test "whatever runs out, the count reads as English, and the advice works" with scenarios {
  set_time_limit(120s)
  (width, depth, height) = each((2, 2, 2), (2, 2, 3), (3, 2, 2), (2, 3, 2))
  level = each("", " --level easy", " --level medium", " --level hard", " --level mixed")
  corners = each("", " --same-corner")
  size = "--width {width} --depth {depth} --height {height} --seed 1{corners}"
  with_tool(() => {
    refusal = run_command("out {size}{level} -n 1000")
    expect refusal.exit_code == 2 and refusal.stdout == ""

    message = refusal.stderr
    found = message.words().filter_map(word => word.to_int()).first() else 0
    expect message.contains("found no ") == (found == 0)
    expect message.contains(" puzzle of ") == (found == 1)
    expect message.contains(" different ") == (found > 1)

    if message.contains("fewer") {
      expect run_command("out {size}{level} -n {found}").exit_code == 0
    } else {
      expect message.contains("another level")
      expect run_command("out {size} --level easy -n 1").exit_code == 0
    }
  })
}
