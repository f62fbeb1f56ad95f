// Runs the real main with --theme, alone or with bans.
import server/scenarios { CommandResult, run_command }
import ./main { common_words, improved, none_fits, refusal, with_bans, with_words }

const winter_words = """
    winter  1-2-3-6-5-4
    wine    1-2-3-5
    net     3-5-6
    new     3-5-1
    ten     6-5-3
    wet     1-5-6
    win     1-2-3
    wit     1-2-6

  """

test "show lists the theme words, and the banned words of every file" with scenarios {
  expected = """
    win/ret spells 8 words

      W I N    1 2 3
      R E T    4 5 6

      Theme word winter: 1-2-3-6-5-4
      Theme word snow: missing
      Banned word ire: 2-4-5
      Banned word wet: 1-5-6

    {winter_words}
    """
  with_bans(common_words, "wet\nrat\n", () => {
    scenarios.write_file("more", "twit\nire\nwet\n")
    expect run_command("show words win/ret --theme winter --theme snow --ban ban --ban more")
      == CommandResult { exit_code: 3, stdout: expected }
  })
}

test "show exits with 3 only if the grid doesn't fit, and prints no empty block" with scenarios {
  plain = "xy spells 0 words\n\n  X Y    1 2\n"
  with_bans(common_words, "y\n", () => {
    expect run_command("show words xz --ban ban") == run_command("show words xz")
    expect run_command("show words xy --theme YX --theme yx --min-length 3")
      == CommandResult { stdout: "{plain}\n  Theme word yx: 2-1\n" }
    expect run_command("show words xy --ban ban --min-length 3")
      == CommandResult { exit_code: 3, stdout: "{plain}\n  Banned word y: 2\n" }
    long = "xy".repeat(40)
    expect run_command("show words xy --theme {long}")
      == CommandResult { exit_code: 3, stdout: "{plain}\n  Theme word {long}: missing\n" }
  })
}

test "a bad theme word or a missing ban file is refused" with scenarios {
  command = "show words cat"
  with_bans(common_words, "rat\n", () => {
    expect run_command("{command} --theme=") == refusal(`"": a theme word can't be empty`)
    expect run_command("{command} --theme a1")
      == refusal("a1: in this theme word, expected a letter from A to Z, but found 1")
    expect run_command("{command} --ban ban --ban gone")
      == refusal(`"gone": no such file or folder`)
    word = each("star", "crate", "rat")
    expect run_command("{command} --theme cat --theme {word} --ban ban")
      == refusal("{word}: this theme word contains the banned word rat, forwards or backwards")
  })
}

test "score and bound take neither option" with scenarios {
  with_bans(common_words, "rat\n", () => {
    command = "{each("score", "bound")} words cat {each("--theme cat", "--ban ban")}"
    expect run_command(command).exit_code == 2
  })
}

test "best ranks only the grids that fit, even if that leaves places free" with scenarios {
  with_bans(common_words, "tew\n", () => {
    command = "best words [sw][ai][nr]/[rs]e[tw] --theme winter --top 5"
    found = run_command(command)
    expect found.exit_code == 0
    expect found.stdout.starts_with(
      "Best possible: no allowed grid that fits spells more than 8 words.\n  32 allowed\n"
    )
    expect found.stdout.contains(" ruled out\n") and found.stdout.ends_with("""
       skipped as mirror images

      1. win/ret spells 8 words

        W I N    1 2 3
        R E T    4 5 6

        Theme word winter: 1-2-3-6-5-4

      {winter_words}
      """)
    expect run_command("{command} --ban ban") == none_fits
  })
}

test "best says so if no grid fits, or if it's stopped before it finds one" with scenarios {
  stopped = """
    Stopped early, before any grid that fits was found.
      456,976 allowed
            0 scored
            0 ruled out
            0 skipped as mirror images
      456,976 not yet examined

    """
  with_bans(common_words, "rat\n", () => {
    command = "best words .... --theme cat --theme cot"
    expect run_command(command) == none_fits
    expect run_command("{command} --time-limit 0s")
      == CommandResult { exit_code: 1, stdout: stopped }
    expect run_command("best words .../.../... --theme star --ban ban")
      == refusal("star: this theme word contains the banned word rat, forwards or backwards")
  })
}

test "best knows at once if the theme has more letters than there are squares" with scenarios {
  command = "best words ..../..../..../.... --theme jumping --theme blackout --theme frozen"
  with_words(common_words, () => {
    expect run_command("{command}{each("", " --time-limit 0s")}") == none_fits
  })
}

test "best sees that the theme's letters can't each have a square" with scenarios {
  (plain, mixed) = ("[^aeiou]".repeat(5), "[^aeiou][aeiou][^aeiou][aeiou][^aeiou]")
  theme = "--theme winter --theme spring --theme summer --theme fall --theme snow"
  with_words(common_words, () => {
    expect run_command("best words {plain}/{mixed}/{plain}/{mixed}/{plain} {theme}") == none_fits
  })
}

test "theme words may share the squares of their letters" with scenarios {
  expected = """
    ta/es spells 8 words

      T A    1 2
      E S    3 4

      Theme word tea: 1-3-2
      Theme word eat: 3-2-1
      Theme word seat: 4-3-2-1

      east  3-2-4-1
      eats  3-2-1-4
      seat  4-3-2-1
      ate   2-1-3
      eat   3-2-1
      sat   4-2-1
      sea   4-3-2
      tea   1-3-2

    """
  with_words(common_words, () => {
    expect run_command("improve words [at][ae]/[ae]s --theme tea --theme eat --theme seat")
      == CommandResult { stdout: "{improved}{expected}" }
  })
}

test "improve places the theme" with scenarios {
  winter = """
    win/ret spells 8 words

      W I N    1 2 3
      R E T    4 5 6

      Theme word winter: 1-2-3-6-5-4

    {winter_words}
    """
  snow = """
    sno/wew spells 8 words

      S N O    1 2 3
      W E W    4 5 6

      Theme word snow: 1-2-3-6
      Theme word we: 4-5

      news  2-5-4-1
      owns  3-6-2-1
      new   2-5-4
      now   2-3-6
      one   3-2-5
      own   3-6-2
      sew   1-5-4
      won   6-3-2

    """
  with_words(common_words, () => {
    expect run_command("improve words [sw][ai][nr]/[rs]e[tw] --theme winter")
      == CommandResult { stdout: "{improved}{winter}" }
    options = "--theme Snow --theme we --theme SNOW --min-length 3"
    expect run_command("improve words s[an][or]/[ew]e[tw] {options}")
      == CommandResult { stdout: "{improved}{snow}" }
  })
}

test "improve says so if it finds no grid that fits" with scenarios {
  expected = "No grid that fits was found by swapping letters. One may still exist.\n"
  with_bans(common_words, "art\n", () => {
    expect run_command("improve words ../.. --theme star --ban ban")
      == CommandResult { exit_code: 1, stdout: expected }
  })
}

test "a theme word with billions of paths doesn't have them all followed" with scenarios {
  (word, all_as) = ("a".repeat(25), List.filled(5, "aaaaa").join("/"))
  with_words(common_words, () => {
    for command in ["improve", "best"] {
      found =
        run_command("{command} words {all_as.replace("a", ".")} --theme {word} --top 2 --climbs 1")
      expect found.exit_code == 0 and found.stdout.contains("1. {all_as} spells 0 words")
    }

    expect run_command("show words b{all_as[1..]} --theme {word}").stdout
      .contains("{word}: missing")
  })
}
