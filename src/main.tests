// These tests run the real main on a simulated machine.
import server/scenarios { CommandResult, run_command }

fn with_tool(scene: fn()) {
  files = [("words", "a\nat\ncat\ncore\nrat\nCAT\ntoe\n".bytes), ("messy", "at\ndon't\n".bytes)]
  scenarios.run(main, autostart: false, files: files, scene)
}

fn refusal(message: Str) -> CommandResult {
  CommandResult { exit_code: 2, stderr: "richest: {message}\n" }
}

test "score counts the words in each grid" with scenarios {
  with_tool(() => {
    expect run_command("score words CAT/ore xy") == CommandResult { stdout: "cat/ore 5\nxy 0\n" }
    expect run_command("score words", input: "cat/ore\n\n toe \r\n")
      == CommandResult { stdout: "cat/ore 5\ntoe 1\n" }
    expect run_command("score words cat/ore --min-length 3")
      == CommandResult { stdout: "cat/ore 3\n" }
  })
}

test "score reads lines that span pieces of input, and stops at a bad one" with scenarios {
  with_tool(() => {
    padding = " ".repeat(9000)
    expect run_command("score words", input: "\u{feff}cat{padding}\n{padding}toe")
      == CommandResult { stdout: "cat 3\ntoe 1\n" }
    expect run_command("score words", input: "cat\na1\n{padding}toe\n") == CommandResult {
      ..refusal("a1: expected a letter from A to Z, but found 1"),
      stdout: "cat 3\n",
    }
  })
}

test "the user is told of words that no grid can spell" with scenarios {
  with_tool(() => {
    warning = "richest: ignoring 1 line of the word list with characters other than A to Z\n"
    expect run_command("score messy at") == CommandResult { stdout: "at 1\n", stderr: warning }
  })
}

test "a bad grid or a missing word list is refused" with scenarios {
  with_tool(() => {
    expect run_command("score words ab/c")
      == refusal(`ab/c: every row needs the same number of squares`)
    expect run_command("score words a1")
      == refusal(`a1: expected a letter from A to Z, but found 1`)
    expect run_command("score gone a") == refusal(`"gone": no such file or folder`)
  })
}

test "show lists every word with its path" with scenarios {
  expected = """
    cat/ore/xxx/xxx spells 5 words

      C A T     1  2  3
      O R E     4  5  6
      X X X     7  8  9
      X X X    10 11 12

      core  1-4-5-6
      cat   1-2-3
      rat   5-2-3
      at    2-3
      a     2

    """
  with_tool(() => {
    expect run_command("show words cat/ore/xxx/xxx") == CommandResult { stdout: expected }
    expect run_command("show words x") == CommandResult { stdout: "x spells 0 words\n\n  X    1\n" }
  })
}

test "improve prints the richest grid that it found, and doesn't call it the best" with scenarios {
  expected = """
    Best found by swapping letters. Another grid may spell more.

    1. cat spells 3 words

      C A T    1 2 3

      cat  1-2-3
      at   2-3
      a    2

    """
  with_tool(() => {
    expect run_command("improve words [b-d]..") == CommandResult { stdout: expected }
    expect run_command("improve words [ab")
      == refusal(`"[ab": a set that starts with [ has to end with ]`)
  })
}

test "bound prints a count that no allowed grid is above" with scenarios {
  with_tool(() => {
    expect run_command("bound words [cr]at")
      == CommandResult { stdout: "No allowed grid spells more than 3 words.\n" }
  })
}

test "best accounts for every rival, and prints the leaders with their paths" with scenarios {
  expected = """
    Best possible: no allowed grid spells more than 3 words.
      2,028 allowed
          0 scored
      2,028 ruled out by a bound
          0 skipped as mirror images

    1. cat spells 3 words

      C A T    1 2 3

      cat  1-2-3
      at   2-3
      a    2

    """
  with_tool(() => {
    expect run_command("best words [b-d]..") == CommandResult { stdout: expected }
    expect run_command("best words [cr]at --top 9").stdout.count(" spells 3 words") == 2
  })
}

test "a search that runs out of time doesn't call its grid the best possible" with scenarios {
  expected = """
    Stopped early, so another grid may spell more than the best found.
      2 allowed
      0 scored
      0 ruled out by a bound
      0 skipped as mirror images
      2 not yet examined

    1. cat spells 3 words

    """
  with_tool(() => {
    stopped = run_command("best words [bc]at --time-limit 0s")
    expect stopped.exit_code == 1 and stopped.stdout.starts_with(expected)
  })
}

test "the largest numbers that the options take are handled" with scenarios {
  most = Int.max_value()
  with_tool(() => {
    stopped = run_command("improve words .. --climbs {most} --seed {most} --time-limit 0s")
    expect stopped.exit_code == 0 and stopped.stdout.starts_with("Best found")
    expect run_command("best words [ab] --top {most} --min-length {most}").exit_code == 0
    expect run_command("best words [ab] --top 0").exit_code == 2
  })
}
