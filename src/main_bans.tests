// Runs the real main with --ban.
import random
import server/scenarios { CommandResult, run_command }
import ./main { common_words, improved, none_fits, refusal, with_bans, with_tool }

test "each ban file has its own last line and byte-order mark" with scenarios {
  with_bans(common_words, "\n X", () => {
    scenarios.write_file("more", "\u{feff}y\r\n")
    shown = run_command("show words xy --ban ban --ban more")
    expect shown.stdout.ends_with("\n\n  Banned word x: 1\n  Banned word y: 2\n")
    expect shown.stderr == ""
  })
}

test "a ban file with a line that isn't a word is refused, by its name and that line"
    with scenarios {
  command = each("show words sta/ner", "improve words .../...", "best words .../...")
  problem = "of this ban file has a character other than A to Z"
  with_bans(common_words, "wet\n\nrat\u{a0}\nf-word\n", () => {
    scenarios.write_file("good", "wet\n")
    scenarios.write_file("more.txt", "rat\nhot dog\n")
    scenarios.write_file("utf16", concat([[0xff, 0xfe], "r\0a\0t\0\n\0"]))
    expect run_command("{command} --ban ban") == refusal("ban: line 3 {problem}")
    expect run_command("{command} --ban good --ban more.txt")
      == refusal("more.txt: line 2 {problem}")
    expect run_command("{command} --ban utf16") == refusal("utf16: line 1 {problem}")
  })
}

test "a ban file may have capitals, blank lines, spaces, CR and a byte-order mark" with scenarios {
  expected = """
    ra/te spells 10 words

      R A    1 2
      T E    3 4

      Banned word rat: 1-2-3
      Banned word tea: 3-4-2

      rate  1-2-3-4
      tear  3-4-2-1
      are   2-1-4
      art   2-1-3
      ate   2-3-4
      ear   4-2-1
      eat   4-2-3
      rat   1-2-3
      tar   3-2-1
      tea   3-4-2

    """
  warning = "richest: ignoring 1 line of the word list with characters other than A to Z\n"
  with_bans("{common_words} don't", "\u{feff}RAT\r\n\r\n  tea \r\n", () => {
    expect run_command("show words ra/te --ban ban")
      == CommandResult { exit_code: 3, stdout: expected, stderr: warning }
  })
}

// Returns a line with no end. Its letters are among those of "ab/cd", which spells any two of them.
fn random_ban_line(edit rng: random.Rng) -> List<u8> {
  word = ["a", "B", "cd", "Da", "bc", "AC", ""][rng.below(7)]
  var line = concat([" ".repeat(rng.below(2)), word, "\t".repeat(rng.below(2))])
  if rng.below(6) == 0 {
    stray = u8(rng.below(256))
    if not stray.is_letter() and stray is not '\n' | '\r' {
      line.insert(rng.below(line.size + 1), stray)
    }
  }

  line
}

test "each line of a ban file is blank or applied, or the first that isn't is named" (seed: u32)
    with scenarios {
  var rng = random.new(seed)
  with_tool(() => {
    var command = "show words ab/cd", banned = Set<Text>(), first_bad: Text? = none
    for name in ["one", "two", "three"].first_items(rng.between(1, 3)) {
      var contents = concat([["", "\u{feff}"][rng.below(2)]])
      for index in 0..rng.below(5) {
        line = random_ban_line(edit rng)

        // A CR and then an LF are one line end.
        ends = if line.is_empty() { ["\r", "\r\n"][..] } else { ["\n", "\r", "\r\n"][..] }
        contents.extend(concat([line, ends[rng.below(ends.size)]]))
        if line.trim().all(byte => byte.is_letter()) {
          if not line.trim().is_empty() { banned.add(line.trim().lower_ascii().utf8_lossy()) }
        } else if first_bad is none {
          first_bad = "richest: {name}: line {index + 1} "
        }
      }

      if rng.below(2) == 0 and contents.last() == '\n' { _ = contents.pop() }
      scenarios.write_file(name, contents)
      command += " --ban {name}"
    }

    shown = run_command(command)
    if first_bad is some(start) {
      expect shown.exit_code == 2 and shown.stdout == "" and shown.stderr.starts_with(start)
    } else {
      expect shown.exit_code == (if banned.is_empty() { 0 } else { 3 }) and shown.stderr == ""
      expect shown.stdout.count("Banned word ") == banned.size
      expect banned.all(word => shown.stdout.contains("Banned word {word}: "))
    }
  })
}

test "an empty ban file still changes how best words its report" with scenarios {
  with_bans(common_words, "", () => {
    expect run_command("best words cat --ban ban").stdout
      .starts_with("Best possible: no allowed grid that fits spells more than 0 words.")
  })
}

test "best rules out large families that can't fit without trying each grid" with scenarios {
  every_letter = "abcdefghijklmnopqrstuvwxyz".char_list().map(letter => "{letter}\n").join("")
  with_bans(common_words, every_letter, () => {
    expect run_command("best words ..../..../..../.... --ban ban") == none_fits

    // A and B would both need all the other squares as neighbors.
    theme = "cad eaf gah iab cbd ebf gbh ib".split(' ').map(word => "--theme {word}").join(" ")
    expect run_command("best words .../.../... {theme}") == none_fits
  })
}

test "with a theme, best still sees that the bans leave no grid" with scenarios {
  // In the second, only trying letters shows that two of the three squares have to be alike.
  (lines, corner) = each(("rat\nrot\n", "r[ao]t../....."), ("aa\nbb\n", "[ab][ab].../[ab]...."))
  with_bans(common_words, lines, () => {
    command = "best words {corner}/...../...../..... --ban ban"
    expect run_command("{command}{each("", " --theme winter")}") == none_fits
  })
}

test "improve avoids a banned word that's unlisted and too short to score" with scenarios {
  expected = """
    san/tew spells 4 words

      S A N    1 2 3
      T E W    4 5 6

      east  5-2-1-4
      eats  5-2-4-1
      nets  3-5-4-1
      seat  1-5-2-4

    """
  with_bans(common_words, "\n ERA \n", () => {
    expect run_command("improve words sa[nr]/[et]ew --ban ban --min-length 4")
      == CommandResult { stdout: "{improved}{expected}" }
  })
}

test "best doesn't look for a listed word that a ban rules out" with scenarios {
  with_bans("cat dog", "ta\n", () => {
    expect run_command("best words ..../..../..../.... --ban ban").stdout
      .starts_with("Best possible: no allowed grid that fits spells more than 1 word.")
  })
}
