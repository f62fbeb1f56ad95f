// These tests run the real main on a simulated machine. Those of --theme, --ban and --from are in
// main_themes.tests, main_bans.tests and main_drafts.tests, which share the helpers here.
import server/scenarios { CommandResult, run_command }

pub fn with_tool(scene: fn()) {
  files = [("words", "a\nat\ncat\ncore\nrat\nCAT\ntoe\n".bytes), ("messy", "at\ndon't\n".bytes)]
  scenarios.run(main, autostart: false, files: files, scene)
}

pub const common_words = """
  ant ants are art arts ate ear ears east eat eats net nets new news now one ore own owns ran rant
  rat rate rates rats sat sea seat sew son star stare tan tar tea tear ten ton tone two wet win wine
  winter wit won
  """

// The scene's file `words` has these words, which are written with spaces between them.
pub fn with_words(words: Str, scene: fn()) {
  with_tool(() => {
    scenarios.write_file("words", words.replace(" ", "\n"))
    scene()
  })
}

// The scene also has the file `ban`, with these lines.
pub fn with_bans(words: Str, lines: Str, scene: fn()) {
  with_words(words, () => {
    scenarios.write_file("ban", lines)
    scene()
  })
}

pub fn refusal(message: Str) -> CommandResult {
  CommandResult { exit_code: 2, stderr: "richest: {message}\n" }
}

pub const improved = "Best found by swapping letters. Another grid may spell more.\n\n1. "

pub const none_fits = CommandResult { exit_code: 3, stdout: "No allowed grid fits.\n" }

// Returns the grids of a report, in order.
pub fn offered_grids(printed: Str) -> List<Text> {
  printed.lines().filter_map(line => {
    if line.words().list() is [_, text, "spells", _, _] { "{text}" } else { none }
  })
}

test "score counts the words in each grid" with scenarios {
  with_tool(() => {
    expect run_command("score words CAT/ore xy") == CommandResult { stdout: "cat/ore 5\nxy 0\n" }
    expect run_command("score words", input: "cat/ore\n\n toe \r\n")
      == CommandResult { stdout: "cat/ore 5\ntoe 1\n" }
    expect run_command("score words cat/ore --min-length 3")
      == CommandResult { stdout: "cat/ore 3\n" }
  })
}

test "score reads lines that span pieces of input, and stops at a bad one" with scenarios {
  with_tool(() => {
    padding = " ".repeat(9000)
    expect run_command("score words", input: "\u{feff}cat{padding}\n{padding}toe")
      == CommandResult { stdout: "cat 3\ntoe 1\n" }
    expect run_command("score words", input: "cat\na1\n{padding}toe\n") == CommandResult {
      ..refusal("a1: expected a letter from A to Z, but found 1"),
      stdout: "cat 3\n",
    }
  })
}

test "a word counts once, however it's listed and however many paths spell it" with scenarios {
  with_tool(() => {
    scenarios.write_file("words", "tat\nTAT\n at \r\ndon't\ntatt\nta\n\ntattat\n")
    scored = run_command("score words TAT/tat at --min-length 3")
    expect scored.exit_code == 0 and scored.stdout == "tat/tat 3\nat 0\n"
    expect scored.stderr.contains("ignoring 1 line")
  })
}

test "score takes grids of any shape from one input" with scenarios {
  large = "winter/stares/eatnow/tonean/ratsew/xxxxxx"
  with_words(common_words, () => {
    expect run_command("score words", input: "sta/ner\n\n TEA \r\n{large}\ns/e/a/t\nab/c\nrat\n")
      == CommandResult {
        ..refusal("ab/c: every row needs the same number of squares"),
        stdout: "sta/ner 21\ntea 1\n{large} 40\ns/e/a/t 3\n",
      }
  })
}

test "the user is told of words that no grid can spell" with scenarios {
  with_tool(() => {
    warning = "richest: ignoring 1 line of the word list with characters other than A to Z\n"
    expect run_command("score messy at") == CommandResult { stdout: "at 1\n", stderr: warning }
  })
}

test "a bad grid or a missing word list is refused" with scenarios {
  with_tool(() => {
    expect run_command("score words ab/c")
      == refusal(`ab/c: every row needs the same number of squares`)
    expect run_command("score words a1")
      == refusal(`a1: expected a letter from A to Z, but found 1`)
    expect run_command("score gone a") == refusal(`"gone": no such file or folder`)
  })
}

test "show lists every word with its path" with scenarios {
  expected = """
    cat/ore/xxx/xxx spells 5 words

      C A T     1  2  3
      O R E     4  5  6
      X X X     7  8  9
      X X X    10 11 12

      core  1-4-5-6
      cat   1-2-3
      rat   5-2-3
      at    2-3
      a     2

    """
  with_tool(() => {
    expect run_command("show words cat/ore/xxx/xxx") == CommandResult { stdout: expected }
    expect run_command("show words x") == CommandResult { stdout: "x spells 0 words\n\n  X    1\n" }
  })
}

test "improve prints the richest grid that it found, and doesn't call it the best" with scenarios {
  expected = """
    Best found by swapping letters. Another grid may spell more.

    1. cat spells 3 words

      C A T    1 2 3

      cat  1-2-3
      at   2-3
      a    2

    """
  with_tool(() => {
    expect run_command("improve words [b-d]..") == CommandResult { stdout: expected }
    expect run_command("improve words [ab")
      == refusal(`"[ab": a set that starts with [ has to end with ]`)
  })
}

test "bound prints a count that no allowed grid is above" with scenarios {
  with_tool(() => {
    expect run_command("bound words [cr]at")
      == CommandResult { stdout: "No allowed grid spells more than 3 words.\n" }
  })
}

test "bound doesn't add up words that need different letters in one square" with scenarios {
  with_words("bat cat hat at", () => {
    expect run_command("bound words [bch]at")
      == CommandResult { stdout: "No allowed grid spells more than 2 words.\n" }
  })
}

test "a range that runs backwards is refused" with scenarios {
  with_tool(() => {
    refused = run_command("bound words [m-a]../...")
    expect refused.exit_code == 2 and refused.stdout == ""
    expect refused.stderr.contains("alphabetical order")
  })
}

test "best accounts for every rival, and prints the leaders with their paths" with scenarios {
  expected = """
    Best possible: no allowed grid spells more than 3 words.
      2,028 allowed
          0 scored
      2,028 ruled out by a bound
          0 skipped as mirror images

    1. cat spells 3 words

      C A T    1 2 3

      cat  1-2-3
      at   2-3
      a    2

    """
  with_tool(() => {
    expect run_command("best words [b-d]..") == CommandResult { stdout: expected }
    expect run_command("best words [cr]at --top 9").stdout.count(" spells 3 words") == 2
  })
}

test "best counts the grids that it scored, and prints a runner-up" with scenarios {
  expected = """
    Best possible: no allowed grid spells more than 10 words.
      16 allowed
       3 scored
      13 ruled out by a bound
       0 skipped as mirror images

    1. ra/te spells 10 words

      R A    1 2
      T E    3 4

      rate  1-2-3-4
      tear  3-4-2-1
      are   2-1-4
      art   2-1-3
      ate   2-3-4
      ear   4-2-1
      eat   4-2-3
      rat   1-2-3
      tar   3-2-1
      tea   3-4-2

    2. sa/te spells 8 words

      S A    1 2
      T E    3 4

      east  4-2-1-3
      eats  4-2-3-1
      seat  1-4-2-3
      ate   2-3-4
      eat   4-2-3
      sat   1-2-3
      sea   1-4-2
      tea   3-4-2

    """
  with_words(common_words, () => {
    expect run_command("best words [rs][ai]/[nt][eo] --top 2") == CommandResult { stdout: expected }
  })
}

test "a search that runs out of time doesn't call its grid the best possible" with scenarios {
  expected = """
    Stopped early, so another grid may spell more than the best found.
      2 allowed
      0 scored
      0 ruled out by a bound
      0 skipped as mirror images
      2 not yet examined

    1. cat spells 3 words

    """
  with_tool(() => {
    stopped = run_command("best words [bc]at --time-limit 0s")
    expect stopped.exit_code == 1 and stopped.stdout.starts_with(expected)
  })
}

test "the largest numbers that the options take are handled" with scenarios {
  most = Int.max_value()
  with_tool(() => {
    stopped = run_command("improve words .. --climbs {most} --seed {most} --time-limit 0s")
    expect stopped.exit_code == 0 and stopped.stdout.starts_with("Best found")
    expect run_command("best words [ab] --top {most} --min-length {most}").exit_code == 0
    expect run_command("best words [ab] --top 0").exit_code == 2
  })
}

test "a seed keeps its grids, whichever way the climbs start" with scenarios {
  (options, expected) = each(
    ("", "eoio/rtnw/saes enot/rtew/sans"),
    ("--theme snow", "asoi/etnw/raes aswi/teno/rats"),
    ("--ban ban", "eies/nwta/sotn oaow/rent/swas"),
    ("--ban ban --from rats/tens/rats", "eipn/nwta/soes eies/nwta/sotn oaow/rent/swas"),
  )

  with_bans(common_words, "rat\nten\n", () => {
    found = run_command("improve words ..../..../.... --climbs 2 --seed 7 --top 3 {options}".trim())
    expect offered_grids(found.stdout).join(" ") == expected
  })
}
