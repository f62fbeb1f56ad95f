// These tests run the real main on a simulated machine.
import random
import server/scenarios { CommandResult, run_command }
import ./model

fn with_tool(scene: fn()) {
  files = [("words", "a\nat\ncat\ncore\nrat\nCAT\ntoe\n".bytes), ("messy", "at\ndon't\n".bytes)]
  scenarios.run(main, autostart: false, files: files, scene)
}

const common_words = """
  ant ants are art arts ate ear ears east eat eats net nets new news now one ore own owns ran rant
  rat rate rates rats sat sea seat sew son star stare tan tar tea tear ten ton tone two wet win wine
  winter wit won
  """

// The scene's file `words` has these words, which are written with spaces between them.
fn with_words(words: Str, scene: fn()) {
  with_tool(() => {
    scenarios.write_file("words", words.replace(" ", "\n"))
    scene()
  })
}

// The scene also has the file `ban`, with these lines.
fn with_bans(words: Str, lines: Str, scene: fn()) {
  with_words(words, () => {
    scenarios.write_file("ban", lines)
    scene()
  })
}

fn refusal(message: Str) -> CommandResult {
  CommandResult { exit_code: 2, stderr: "richest: {message}\n" }
}

test "score counts the words in each grid" with scenarios {
  with_tool(() => {
    expect run_command("score words CAT/ore xy") == CommandResult { stdout: "cat/ore 5\nxy 0\n" }
    expect run_command("score words", input: "cat/ore\n\n toe \r\n")
      == CommandResult { stdout: "cat/ore 5\ntoe 1\n" }
    expect run_command("score words cat/ore --min-length 3")
      == CommandResult { stdout: "cat/ore 3\n" }
  })
}

test "score reads lines that span pieces of input, and stops at a bad one" with scenarios {
  with_tool(() => {
    padding = " ".repeat(9000)
    expect run_command("score words", input: "\u{feff}cat{padding}\n{padding}toe")
      == CommandResult { stdout: "cat 3\ntoe 1\n" }
    expect run_command("score words", input: "cat\na1\n{padding}toe\n") == CommandResult {
      ..refusal("a1: expected a letter from A to Z, but found 1"),
      stdout: "cat 3\n",
    }
  })
}

test "a word counts once, however it's listed and however many paths spell it" with scenarios {
  with_tool(() => {
    scenarios.write_file("words", "tat\nTAT\n at \r\ndon't\ntatt\nta\n\ntattat\n")
    scored = run_command("score words TAT/tat at --min-length 3")
    expect scored.exit_code == 0 and scored.stdout == "tat/tat 3\nat 0\n"
    expect scored.stderr.contains("ignoring 1 line")
  })
}

test "score takes grids of any shape from one input" with scenarios {
  large = "winter/stares/eatnow/tonean/ratsew/xxxxxx"
  with_words(common_words, () => {
    expect run_command("score words", input: "sta/ner\n\n TEA \r\n{large}\ns/e/a/t\nab/c\nrat\n")
      == CommandResult {
        ..refusal("ab/c: every row needs the same number of squares"),
        stdout: "sta/ner 21\ntea 1\n{large} 40\ns/e/a/t 3\n",
      }
  })
}

test "the user is told of words that no grid can spell" with scenarios {
  with_tool(() => {
    warning = "richest: ignoring 1 line of the word list with characters other than A to Z\n"
    expect run_command("score messy at") == CommandResult { stdout: "at 1\n", stderr: warning }
  })
}

test "a bad grid or a missing word list is refused" with scenarios {
  with_tool(() => {
    expect run_command("score words ab/c")
      == refusal(`ab/c: every row needs the same number of squares`)
    expect run_command("score words a1")
      == refusal(`a1: expected a letter from A to Z, but found 1`)
    expect run_command("score gone a") == refusal(`"gone": no such file or folder`)
  })
}

test "show lists every word with its path" with scenarios {
  expected = """
    cat/ore/xxx/xxx spells 5 words

      C A T     1  2  3
      O R E     4  5  6
      X X X     7  8  9
      X X X    10 11 12

      core  1-4-5-6
      cat   1-2-3
      rat   5-2-3
      at    2-3
      a     2

    """
  with_tool(() => {
    expect run_command("show words cat/ore/xxx/xxx") == CommandResult { stdout: expected }
    expect run_command("show words x") == CommandResult { stdout: "x spells 0 words\n\n  X    1\n" }
  })
}

test "improve prints the richest grid that it found, and doesn't call it the best" with scenarios {
  expected = """
    Best found by swapping letters. Another grid may spell more.

    1. cat spells 3 words

      C A T    1 2 3

      cat  1-2-3
      at   2-3
      a    2

    """
  with_tool(() => {
    expect run_command("improve words [b-d]..") == CommandResult { stdout: expected }
    expect run_command("improve words [ab")
      == refusal(`"[ab": a set that starts with [ has to end with ]`)
  })
}

test "bound prints a count that no allowed grid is above" with scenarios {
  with_tool(() => {
    expect run_command("bound words [cr]at")
      == CommandResult { stdout: "No allowed grid spells more than 3 words.\n" }
  })
}

test "bound doesn't add up words that need different letters in one square" with scenarios {
  with_words("bat cat hat at", () => {
    expect run_command("bound words [bch]at")
      == CommandResult { stdout: "No allowed grid spells more than 2 words.\n" }
  })
}

test "a range that runs backwards is refused" with scenarios {
  with_tool(() => {
    refused = run_command("bound words [m-a]../...")
    expect refused.exit_code == 2 and refused.stdout == ""
    expect refused.stderr.contains("alphabetical order")
  })
}

test "best accounts for every rival, and prints the leaders with their paths" with scenarios {
  expected = """
    Best possible: no allowed grid spells more than 3 words.
      2,028 allowed
          0 scored
      2,028 ruled out by a bound
          0 skipped as mirror images

    1. cat spells 3 words

      C A T    1 2 3

      cat  1-2-3
      at   2-3
      a    2

    """
  with_tool(() => {
    expect run_command("best words [b-d]..") == CommandResult { stdout: expected }
    expect run_command("best words [cr]at --top 9").stdout.count(" spells 3 words") == 2
  })
}

test "best counts the grids that it scored, and prints a runner-up" with scenarios {
  expected = """
    Best possible: no allowed grid spells more than 10 words.
      16 allowed
       3 scored
      13 ruled out by a bound
       0 skipped as mirror images

    1. ra/te spells 10 words

      R A    1 2
      T E    3 4

      rate  1-2-3-4
      tear  3-4-2-1
      are   2-1-4
      art   2-1-3
      ate   2-3-4
      ear   4-2-1
      eat   4-2-3
      rat   1-2-3
      tar   3-2-1
      tea   3-4-2

    2. sa/te spells 8 words

      S A    1 2
      T E    3 4

      east  4-2-1-3
      eats  4-2-3-1
      seat  1-4-2-3
      ate   2-3-4
      eat   4-2-3
      sat   1-2-3
      sea   1-4-2
      tea   3-4-2

    """
  with_words(common_words, () => {
    expect run_command("best words [rs][ai]/[nt][eo] --top 2") == CommandResult { stdout: expected }
  })
}

test "a search that runs out of time doesn't call its grid the best possible" with scenarios {
  expected = """
    Stopped early, so another grid may spell more than the best found.
      2 allowed
      0 scored
      0 ruled out by a bound
      0 skipped as mirror images
      2 not yet examined

    1. cat spells 3 words

    """
  with_tool(() => {
    stopped = run_command("best words [bc]at --time-limit 0s")
    expect stopped.exit_code == 1 and stopped.stdout.starts_with(expected)
  })
}

test "the largest numbers that the options take are handled" with scenarios {
  most = Int.max_value()
  with_tool(() => {
    stopped = run_command("improve words .. --climbs {most} --seed {most} --time-limit 0s")
    expect stopped.exit_code == 0 and stopped.stdout.starts_with("Best found")
    expect run_command("best words [ab] --top {most} --min-length {most}").exit_code == 0
    expect run_command("best words [ab] --top 0").exit_code == 2
  })
}

const winter_words = """
    winter  1-2-3-6-5-4
    wine    1-2-3-5
    net     3-5-6
    new     3-5-1
    ten     6-5-3
    wet     1-5-6
    win     1-2-3
    wit     1-2-6

  """

test "show lists the theme words, and the banned words of every file" with scenarios {
  expected = """
    win/ret spells 8 words

      W I N    1 2 3
      R E T    4 5 6

      Theme word winter: 1-2-3-6-5-4
      Theme word snow: missing
      Banned word ire: 2-4-5
      Banned word wet: 1-5-6

    {winter_words}
    """
  with_bans(common_words, "wet\nrat\n", () => {
    scenarios.write_file("more", "twit\nire\nwet\n")
    expect run_command("show words win/ret --theme winter --theme snow --ban ban --ban more")
      == CommandResult { exit_code: 3, stdout: expected }
  })
}

test "show exits with 3 only if the grid doesn't fit, and prints no empty block" with scenarios {
  plain = "xy spells 0 words\n\n  X Y    1 2\n"
  with_bans(common_words, "y\n", () => {
    expect run_command("show words xz --ban ban") == run_command("show words xz")
    expect run_command("show words xy --theme YX --theme yx --min-length 3")
      == CommandResult { stdout: "{plain}\n  Theme word yx: 2-1\n" }
    expect run_command("show words xy --ban ban --min-length 3")
      == CommandResult { exit_code: 3, stdout: "{plain}\n  Banned word y: 2\n" }
    long = "xy".repeat(40)
    expect run_command("show words xy --theme {long}")
      == CommandResult { exit_code: 3, stdout: "{plain}\n  Theme word {long}: missing\n" }
  })
}

test "each ban file has its own last line and byte-order mark" with scenarios {
  with_bans(common_words, "\n X", () => {
    scenarios.write_file("more", "\u{feff}y\r\n")
    shown = run_command("show words xy --ban ban --ban more")
    expect shown.stdout.ends_with("\n\n  Banned word x: 1\n  Banned word y: 2\n")
    expect shown.stderr == ""
  })
}

test "a ban file with a line that isn't a word is refused, by its name and that line"
    with scenarios {
  command = each("show words sta/ner", "improve words .../...", "best words .../...")
  problem = "of this ban file has a character other than A to Z"
  with_bans(common_words, "wet\n\nrat\u{a0}\nf-word\n", () => {
    scenarios.write_file("good", "wet\n")
    scenarios.write_file("more.txt", "rat\nhot dog\n")
    scenarios.write_file("utf16", concat([[0xff, 0xfe], "r\0a\0t\0\n\0"]))
    expect run_command("{command} --ban ban") == refusal("ban: line 3 {problem}")
    expect run_command("{command} --ban good --ban more.txt")
      == refusal("more.txt: line 2 {problem}")
    expect run_command("{command} --ban utf16") == refusal("utf16: line 1 {problem}")
  })
}

test "a ban file may have capitals, blank lines, spaces, CR and a byte-order mark" with scenarios {
  expected = """
    ra/te spells 10 words

      R A    1 2
      T E    3 4

      Banned word rat: 1-2-3
      Banned word tea: 3-4-2

      rate  1-2-3-4
      tear  3-4-2-1
      are   2-1-4
      art   2-1-3
      ate   2-3-4
      ear   4-2-1
      eat   4-2-3
      rat   1-2-3
      tar   3-2-1
      tea   3-4-2

    """
  warning = "richest: ignoring 1 line of the word list with characters other than A to Z\n"
  with_bans("{common_words} don't", "\u{feff}RAT\r\n\r\n  tea \r\n", () => {
    expect run_command("show words ra/te --ban ban")
      == CommandResult { exit_code: 3, stdout: expected, stderr: warning }
  })
}

// Returns a line with no end. Its letters are among those of "ab/cd", which spells any two of them.
fn random_ban_line(edit rng: random.Rng) -> List<u8> {
  word = ["a", "B", "cd", "Da", "bc", "AC", ""][rng.below(7)]
  var line = concat([" ".repeat(rng.below(2)), word, "\t".repeat(rng.below(2))])
  if rng.below(6) == 0 {
    stray = u8(rng.below(256))
    if not stray.is_letter() and stray is not '\n' | '\r' {
      line.insert(rng.below(line.size + 1), stray)
    }
  }

  line
}

test "each line of a ban file is blank or applied, or the first that isn't is named" (seed: u32)
    with scenarios {
  var rng = random.new(seed)
  with_tool(() => {
    var command = "show words ab/cd", banned = Set<Text>(), first_bad: Text? = none
    for name in ["one", "two", "three"].first_items(rng.between(1, 3)) {
      var contents = concat([["", "\u{feff}"][rng.below(2)]])
      for index in 0..rng.below(5) {
        line = random_ban_line(edit rng)

        // A CR and then an LF are one line end.
        ends = if line.is_empty() { ["\r", "\r\n"][..] } else { ["\n", "\r", "\r\n"][..] }
        contents.extend(concat([line, ends[rng.below(ends.size)]]))
        if line.trim().all(byte => byte.is_letter()) {
          if not line.trim().is_empty() { banned.add(line.trim().lower_ascii().utf8_lossy()) }
        } else if first_bad is none {
          first_bad = "richest: {name}: line {index + 1} "
        }
      }

      if rng.below(2) == 0 and contents.last() == '\n' { _ = contents.pop() }
      scenarios.write_file(name, contents)
      command += " --ban {name}"
    }

    shown = run_command(command)
    if first_bad is some(start) {
      expect shown.exit_code == 2 and shown.stdout == "" and shown.stderr.starts_with(start)
    } else {
      expect shown.exit_code == (if banned.is_empty() { 0 } else { 3 }) and shown.stderr == ""
      expect shown.stdout.count("Banned word ") == banned.size
      expect banned.all(word => shown.stdout.contains("Banned word {word}: "))
    }
  })
}

test "a bad theme word or a missing ban file is refused" with scenarios {
  command = "show words cat"
  with_bans(common_words, "rat\n", () => {
    expect run_command("{command} --theme=") == refusal(`"": a theme word can't be empty`)
    expect run_command("{command} --theme a1")
      == refusal("a1: in this theme word, expected a letter from A to Z, but found 1")
    expect run_command("{command} --ban ban --ban gone")
      == refusal(`"gone": no such file or folder`)
    word = each("star", "crate", "rat")
    expect run_command("{command} --theme cat --theme {word} --ban ban")
      == refusal("{word}: this theme word contains the banned word rat, forwards or backwards")
  })
}

test "score and bound take neither option" with scenarios {
  with_bans(common_words, "rat\n", () => {
    command = "{each("score", "bound")} words cat {each("--theme cat", "--ban ban")}"
    expect run_command(command).exit_code == 2
  })
}

test "best ranks only the grids that fit, even if that leaves places free" with scenarios {
  with_bans(common_words, "tew\n", () => {
    command = "best words [sw][ai][nr]/[rs]e[tw] --theme winter --top 5"
    found = run_command(command)
    expect found.exit_code == 0
    expect found.stdout.starts_with(
      "Best possible: no allowed grid that fits spells more than 8 words.\n  32 allowed\n"
    )
    expect found.stdout.contains(" ruled out\n") and found.stdout.ends_with("""
       skipped as mirror images

      1. win/ret spells 8 words

        W I N    1 2 3
        R E T    4 5 6

        Theme word winter: 1-2-3-6-5-4

      {winter_words}
      """)
    expect run_command("{command} --ban ban") == none_fits
  })
}

const none_fits = CommandResult { exit_code: 3, stdout: "No allowed grid fits.\n" }

test "best says so if no grid fits, or if it's stopped before it finds one" with scenarios {
  stopped = """
    Stopped early, before any grid that fits was found.
      456,976 allowed
            0 scored
            0 ruled out
            0 skipped as mirror images
      456,976 not yet examined

    """
  with_bans(common_words, "rat\n", () => {
    command = "best words .... --theme cat --theme cot"
    expect run_command(command) == none_fits
    expect run_command("{command} --time-limit 0s")
      == CommandResult { exit_code: 1, stdout: stopped }
    expect run_command("best words .../.../... --theme star --ban ban")
      == refusal("star: this theme word contains the banned word rat, forwards or backwards")
  })
}

test "an empty ban file still changes how best words its report" with scenarios {
  with_bans(common_words, "", () => {
    expect run_command("best words cat --ban ban").stdout
      .starts_with("Best possible: no allowed grid that fits spells more than 0 words.")
  })
}

test "best knows at once if the theme has more letters than there are squares" with scenarios {
  command = "best words ..../..../..../.... --theme jumping --theme blackout --theme frozen"
  with_words(common_words, () => {
    expect run_command("{command}{each("", " --time-limit 0s")}") == none_fits
  })
}

test "best rules out large families that can't fit without trying each grid" with scenarios {
  every_letter = "abcdefghijklmnopqrstuvwxyz".char_list().map(letter => "{letter}\n").join("")
  with_bans(common_words, every_letter, () => {
    expect run_command("best words ..../..../..../.... --ban ban") == none_fits

    // A and B would both need all the other squares as neighbors.
    theme = "cad eaf gah iab cbd ebf gbh ib".split(' ').map(word => "--theme {word}").join(" ")
    expect run_command("best words .../.../... {theme}") == none_fits
  })
}

test "with a theme, best still sees that the bans leave no grid" with scenarios {
  // In the second, only trying letters shows that two of the three squares have to be alike.
  (lines, corner) = each(("rat\nrot\n", "r[ao]t../....."), ("aa\nbb\n", "[ab][ab].../[ab]...."))
  with_bans(common_words, lines, () => {
    command = "best words {corner}/...../...../..... --ban ban"
    expect run_command("{command}{each("", " --theme winter")}") == none_fits
  })
}

test "best sees that the theme's letters can't each have a square" with scenarios {
  (plain, mixed) = ("[^aeiou]".repeat(5), "[^aeiou][aeiou][^aeiou][aeiou][^aeiou]")
  theme = "--theme winter --theme spring --theme summer --theme fall --theme snow"
  with_words(common_words, () => {
    expect run_command("best words {plain}/{mixed}/{plain}/{mixed}/{plain} {theme}") == none_fits
  })
}

test "theme words may share the squares of their letters" with scenarios {
  expected = """
    ta/es spells 8 words

      T A    1 2
      E S    3 4

      Theme word tea: 1-3-2
      Theme word eat: 3-2-1
      Theme word seat: 4-3-2-1

      east  3-2-4-1
      eats  3-2-1-4
      seat  4-3-2-1
      ate   2-1-3
      eat   3-2-1
      sat   4-2-1
      sea   4-3-2
      tea   1-3-2

    """
  with_words(common_words, () => {
    expect run_command("improve words [at][ae]/[ae]s --theme tea --theme eat --theme seat")
      == CommandResult { stdout: "{improved}{expected}" }
  })
}

const improved = "Best found by swapping letters. Another grid may spell more.\n\n1. "

test "improve places the theme" with scenarios {
  winter = """
    win/ret spells 8 words

      W I N    1 2 3
      R E T    4 5 6

      Theme word winter: 1-2-3-6-5-4

    {winter_words}
    """
  snow = """
    sno/wew spells 8 words

      S N O    1 2 3
      W E W    4 5 6

      Theme word snow: 1-2-3-6
      Theme word we: 4-5

      news  2-5-4-1
      owns  3-6-2-1
      new   2-5-4
      now   2-3-6
      one   3-2-5
      own   3-6-2
      sew   1-5-4
      won   6-3-2

    """
  with_words(common_words, () => {
    expect run_command("improve words [sw][ai][nr]/[rs]e[tw] --theme winter")
      == CommandResult { stdout: "{improved}{winter}" }
    options = "--theme Snow --theme we --theme SNOW --min-length 3"
    expect run_command("improve words s[an][or]/[ew]e[tw] {options}")
      == CommandResult { stdout: "{improved}{snow}" }
  })
}

test "improve avoids a banned word that's unlisted and too short to score" with scenarios {
  expected = """
    san/tew spells 4 words

      S A N    1 2 3
      T E W    4 5 6

      east  5-2-1-4
      eats  5-2-4-1
      nets  3-5-4-1
      seat  1-5-2-4

    """
  with_bans(common_words, "\n ERA \n", () => {
    expect run_command("improve words sa[nr]/[et]ew --ban ban --min-length 4")
      == CommandResult { stdout: "{improved}{expected}" }
  })
}

test "improve says so if it finds no grid that fits" with scenarios {
  expected = "No grid that fits was found by swapping letters. One may still exist.\n"
  with_bans(common_words, "art\n", () => {
    expect run_command("improve words ../.. --theme star --ban ban")
      == CommandResult { exit_code: 1, stdout: expected }
  })
}

test "a seed keeps its grids, whichever way the climbs start" with scenarios {
  (options, expected) = each(
    ("", "eoio/rtnw/saes enot/rtew/sans"),
    ("--theme snow", "asoi/etnw/raes aswi/teno/rats"),
    ("--ban ban", "eies/nwta/sotn oaow/rent/swas"),
    ("--ban ban --from rats/tens/rats", "eipn/nwta/soes eies/nwta/sotn oaow/rent/swas"),
  )

  with_bans(common_words, "rat\nten\n", () => {
    found = run_command("improve words ..../..../.... --climbs 2 --seed 7 --top 3 {options}".trim())
    expect offered_grids(found.stdout).join(" ") == expected
  })
}

test "best doesn't look for a listed word that a ban rules out" with scenarios {
  with_bans("cat dog", "ta\n", () => {
    expect run_command("best words ..../..../..../.... --ban ban").stdout
      .starts_with("Best possible: no allowed grid that fits spells more than 1 word.")
  })
}

test "a theme word with billions of paths doesn't have them all followed" with scenarios {
  (word, all_as) = ("a".repeat(25), List.filled(5, "aaaaa").join("/"))
  with_words(common_words, () => {
    for command in ["improve", "best"] {
      found =
        run_command("{command} words {all_as.replace("a", ".")} --theme {word} --top 2 --climbs 1")
      expect found.exit_code == 0 and found.stdout.contains("1. {all_as} spells 0 words")
    }

    expect run_command("show words b{all_as[1..]} --theme {word}").stdout
      .contains("{word}: missing")
  })
}

test "a draft that nothing beats is printed first" with scenarios {
  expected = """
    ran/tew spells 16 words

      R A N    1 2 3
      T E W    4 5 6

      rate  1-2-4-5
      tear  4-5-2-1
      are   2-1-5
      art   2-1-4
      ate   2-4-5
      ear   5-2-1
      eat   5-2-4
      net   3-5-4
      new   3-5-6
      ran   1-2-3
      rat   1-2-4
      tan   4-2-3
      tar   4-2-1
      tea   4-5-2
      ten   4-5-3
      wet   6-5-4

    """
  with_words(common_words, () => {
    expect run_command("improve words [ors][aeo][nw]/[rt]e[nw] --from ran/tew")
      == CommandResult { stdout: "{improved}{expected}" }
  })
}

test "a draft stays ahead of its ties, and is turned like any other grid" with scenarios {
  expected = """
    eo/tn spells 5 words

      E O    1 2
      T N    3 4

      tone  3-2-4-1
      net   4-1-3
      one   2-4-1
      ten   3-1-4
      ton   3-2-4

    """
  with_words(common_words, () => {
    allowed = "[eont][eont]/[eont][eont]"
    expect run_command("improve words {allowed} --from NT/OE")
      == CommandResult { stdout: "{improved}{expected}" }

    // These are the three puzzles with the same four letters, which all spell the same words.
    for text in ["en/ot", "en/to", "eo/tn"] {
      expect run_command("{each("improve", "best")} words {allowed} --from {text} --top 3").stdout
        .contains("\n1. {text} spells 5 words")
    }
  })
}

test "the last of two drafts counts" with scenarios {
  expected = """
    en/to spells 5 words

      E N    1 2
      T O    3 4

      tone  3-4-2-1
      net   2-1-3
      one   4-2-1
      ten   3-1-2
      ton   3-4-2

    """
  with_words(common_words, () => {
    expect run_command("improve words [eont][eont]/[eont][eont] --from en/ot --from en/to")
      == CommandResult { stdout: "{improved}{expected}" }
  })
}

test "a draft competes for a place" with scenarios {
  expected = """
    sar/tew spells 20 words

      S A R    1 2 3
      T E W    4 5 6

      rates  3-2-4-5-1
      stare  1-4-2-3-5
      east   5-2-1-4
      eats   5-2-4-1
      rate   3-2-4-5
      rats   3-2-4-1
      seat   1-5-2-4
      star   1-4-2-3
      tear   4-5-2-3
      are    2-3-5
      ate    2-4-5
      ear    5-2-3
      eat    5-2-4
      rat    3-2-4
      sat    1-2-4
      sea    1-5-2
      sew    1-5-6
      tar    4-2-3
      tea    4-5-2
      wet    6-5-4

    2. sar/tet spells 19 words

      S A R    1 2 3
      T E T    4 5 6

      rates  3-2-4-5-1
      stare  1-4-2-3-5
      east   5-2-1-4
      eats   5-2-4-1
      rate   3-2-4-5
      rats   3-2-4-1
      seat   1-5-2-4
      star   1-4-2-3
      tear   4-5-2-3
      are    2-3-5
      art    2-3-6
      ate    2-4-5
      ear    5-2-3
      eat    5-2-4
      rat    3-2-4
      sat    1-2-4
      sea    1-5-2
      tar    4-2-3
      tea    4-5-2

    """
  with_words(common_words, () => {
    expect run_command("improve words [st][ae][nr]/[et]e[tw] --from sar/tet --top 2")
      == CommandResult { stdout: "{improved}{expected}" }
  })
}

test "a draft is there even if the run is stopped at once" with scenarios {
  expected = """
    cits/teri/cara/unch spells 1 word

      C I T S     1  2  3  4
      T E R I     5  6  7  8
      C A R A     9 10 11 12
      U N C H    13 14 15 16

      uncharacteristic  13-14-15-16-12-7-10-9-5-6-11-8-4-3-2-1

    """
  accounts = """
    Stopped early, so another grid may spell more than the best found.
      43,608,742,899,428,874,059,776 allowed
                                   0 scored
                                   0 ruled out by a bound
                                   0 skipped as mirror images
      43,608,742,899,428,874,059,776 not yet examined

    """
  with_words("uncharacteristic", () => {
    rest = "words ..../..../..../.... --from unch/cara/teri/cits --time-limit 0s"
    expect run_command("improve {rest}") == CommandResult { stdout: "{improved}{expected}" }
    stopped = run_command("best {rest}")
    expect stopped == CommandResult { exit_code: 1, stdout: "{accounts}\n1. {expected}" }
  })
}

test "best rules grids out by the draft's score" with scenarios {
  with_words("uncharacteristic", () => {
    found = run_command("best words ..../..../..../.... --from unch/cara/teri/cits --climbs 1")
    expect found.exit_code == 0 and found.stdout.contains(" 0 scored\n")
    expect found.stdout.contains(
      " 0 skipped as mirror images\n\n1. cits/teri/cara/unch spells 1 word"
    )
  })
}

test "a draft that fits is printed with its theme" with scenarios {
  expected = """
    aten spells 3 words

      A T E N    1 2 3 4

      Theme word ten: 2-3-4

      ate  1-2-3
      net  4-3-2
      ten  2-3-4

    """
  with_bans(common_words, "wet\n", () => {
    expect run_command("improve words .... --from neta --theme ten --ban ban")
      == CommandResult { stdout: "{improved}{expected}" }
  })
}

test "a draft that isn't a grid of the right shape is refused" with scenarios {
  with_words(common_words, () => {
    command = "{each("improve", "best")} words .../..."
    for text in ["sa/te/nr", "sat", "sa/te"] {
      expect run_command("{command} --from {text}")
        == refusal("{text}: the draft has to be 2 by 3, like the allowed letters")
    }

    expect run_command("{command} --from s.t/ner")
      == refusal("s.t/ner: expected a letter from A to Z, but found .")
    expect run_command("{command} --from=") == refusal(`"": a grid needs at least one square`)
  })
}

test "a draft that's only allowed once it's flipped still counts" with scenarios {
  with_words("uncharacteristic", () => {
    found =
      run_command("improve words c.../..../..../.... --from unch/cara/teri/cits --time-limit 0s")
    expect found.stdout.contains("1. cits/teri/cara/unch spells 1 word") and found.stderr == ""
  })
}

test "a draft that isn't allowed or doesn't fit is never offered, however rich" with scenarios {
  (rest, fault) = each(
    ("[st]a[nt]", "has a letter that its square doesn't allow"),
    ("[rs]a[nt] --theme san", "lacks a theme word or spells a banned word"),
    ("[rs]a[nt] --ban ban", "lacks a theme word or spells a banned word"),
  )

  with_bans(common_words, "ar\n", () => {
    found = run_command("{each("improve", "best")} words {rest} --from rat --top 9")
    expect found.exit_code == 0 and found.stdout.contains("\n1. ")
    expect not found.stdout.contains(". rat ") and not found.stdout.contains(". tar ")
    expect found.stderr
      == "richest: the draft rat {fault}, so it isn't offered, and those that are may spell fewer words\n"
  })
}

test "only improve and best take a draft, and their help shows it" with scenarios {
  with_tool(() => {
    expect run_command("{each("score", "show", "bound")} words cat --from cat").exit_code == 2
    expect run_command("{each("improve", "best")} --help").stdout.contains("  --from GRID ")
  })
}

test "a climb starts from the draft" with scenarios {
  expected = """
    citsiretcarahcnu spells 1 word

      C I T S I R E T C A R A H C N U     1  2  3  4  5  6  7  8  9 10 11 12 13 14 15 16

      uncharacteristic  16-15-14-13-12-11-10-9-8-7-6-5-4-3-2-1

    """
  with_words("uncharacteristic", () => {
    expect run_command("improve words ................ --from uncharacteristiq --climbs 1")
      == CommandResult { stdout: "{improved}{expected}" }

    // Q isn't allowed here, so the draft isn't offered, but its climb still runs.
    expect run_command(
      "improve words {"[^q]".repeat(16)} --from uncharacteristiq --climbs 1"
    ).stdout == "{improved}{expected}"
  })
}

test "a draft that one swap would mend isn't lost" with scenarios {
  changed = """
    uncharacteristicz spells 2 words

      U N C H A R A C T E R I S T I C Z     1  2  3  4  5  6  7  8  9 10 11 12 13 14 15 16 17

      uncharacteristic  1-2-3-4-5-6-7-8-9-10-11-12-13-14-15-16
      cz                16-17

    """
  traded = """
    uncharacteristiczq spells 2 words

      U N C H A R A C T E R I S T I C Z Q     1  2  3  4  5  6  7  8  9 10 11 12 13 14 15 16 17 18

      uncharacteristic  1-2-3-4-5-6-7-8-9-10-11-12-13-14-15-16
      czq               16-17-18

    """
  (word, squares, ending, expected) =
    each(("cz", "[qz]", "q", changed), ("czq", "[qz][qz]", "qz", traded))
  with_bans("uncharacteristic {word}", "cq\n", () => {
    rest = "................{squares} --from uncharacteristic{ending} --ban ban --climbs 1"
    found = run_command("improve words {rest}")
    expect found.exit_code == 0 and found.stdout == "{improved}{expected}"
    expect found.stderr.contains("the draft uncharacteristic{ending} lacks a theme word or spells")
  })
}

test "a draft is mended even if the run is stopped at once" with scenarios {
  expected = """
    uncharacteristic spells 1 word

      U N C H A R A C T E R I S T I C     1  2  3  4  5  6  7  8  9 10 11 12 13 14 15 16

      uncharacteristic  1-2-3-4-5-6-7-8-9-10-11-12-13-14-15-16

    """
  with_words("uncharacteristic", () => {
    found = run_command("improve words u............... --from xncharacteristic --time-limit 0s")
    expect found.exit_code == 0 and found.stdout == "{improved}{expected}"
    expect found.stderr.contains("doesn't allow")
  })
}

// Returns the grids of a report, in order.
fn offered_grids(printed: Str) -> List<Text> {
  printed.lines().filter_map(line => {
    if line.words().list() is [_, text, "spells", _, _] { "{text}" } else { none }
  })
}

test "a draft is only beaten by a richer grid, and never gets a bad one offered" (
  seed: u32,
  is_best: Bool,
  is_stopped: Bool,
) with scenarios {
  puzzle = model.random_puzzle(seed, 100)
  var rng = random.stream(seed, 2)
  (grids, rows) = (puzzle.grids(), puzzle.squares.size / puzzle.columns)
  text = if rng.below(4) == 0 {
    model.random_grid(edit rng, rows, puzzle.columns)
  } else {
    images = model.images(grids[rng.below(grids.size)])
    images[rng.below(images.size)]
  }

  wishes = if rng.below(2) == 0 { model.Wishes {} } else { model.random_wishes(edit rng, text) }
  var command = "{if is_best { "best" } else { "improve" }} words {puzzle.pattern()} --from {text}"
  command += " --climbs 1 --top {rng.between(1, 3)}{if is_stopped { " --time-limit 0s" } else { "" }}"
  for word in wishes.theme { command += " --theme {word}" }
  if not wishes.banned.is_empty() { command += " --ban ban" }
  with_bans(puzzle.words.join(" "), wishes.banned.join("\n"), () => {
    found = run_command(command)
    if found.stderr.contains("contains the banned word") { return }
    offered = offered_grids(found.stdout)
    expect offered.all(each => grids.has(each) and wishes.fit(each))
    counts = wishes.fit(text) and model.images(text).any(image => grids.has(image))
    expect found.stderr.is_empty() == counts
    if not counts { return }

    score = model.score(puzzle.words, text)
    is_first = model.images(text).has(offered[0])
    expect is_first or model.score(puzzle.words, offered[0]) > score
    if is_first and not is_stopped {
      for rival in grids.filter(rival => model.is_one_swap_apart(text, rival)) {
        if grids.has(text) and wishes.fit(rival) {
          expect model.score(puzzle.words, rival) <= score
        }
      }
    }
  })
}

// Returns the letters of a grid along a path that winds through every square.
fn winding_word(text: Str) -> Text {
  rows = text.split('/').map(row => copy row.bytes)
  List
    .filled_by(rows.size, i => if i % 2 == 0 { copy rows[i] } else { rows[i].reversed() })
    .flatten()
    .utf8_lossy()
}

test "a draft is mended by any swap, whatever is wrong with it and however it's turned" (seed: u32)
    with scenarios {
  var rng = random.new(seed)
  (rows, columns) = [(4, 4), (2, 7), (1, 14)][rng.below(3)]
  mended = List.filled_by(rows, _ => model.random_text(edit rng, columns, "abcdefgh")).join("/")
  squares = List.filled_by(mended.size, i => i).filter(i => mended[i] != '/')
  (a, b) = (squares[rng.below(squares.size)], squares[rng.below(squares.size)])
  var letters = copy mended.bytes
  if letters[a] == letters[b] { letters[a] = 'z' } else { letters.swap(a, b) }
  images = model.images(letters.utf8_lossy())
  text = images[rng.below(images.size)]

  // Either a square doesn't allow its letter, or the draft spells a banned word.
  is_banned = rng.below(2) == 0
  allowed = List.filled_by(mended.size, i => {
    if mended[i] == '/' or (i == a and not is_banned) { "{Char(mended[i])}" } else { "[a-hz]" }
  })

  // The ban may happen to catch the mended grid too, or another image of the draft may be allowed.
  is_beside_the_point = if is_banned {
    model.score([winding_word(text)], mended) > 0
  } else {
    images.any(image => image[a] == mended[a])
  }

  if is_beside_the_point { return }

  // The short word draws a climb away, and it would never come upon the long one by chance.
  words: List<Text> = [winding_word(mended), "{mended[..1]}"]
  with_bans(words.join(" "), if is_banned { winding_word(text) } else { "" }, () => {
    found = run_command("improve words {allowed.join("")} --from {text} --ban ban --climbs 1")
    expect found.stderr.contains("so it isn't offered")
    expect model.score(words, offered_grids(found.stdout)[0]) == 2
  })
}
