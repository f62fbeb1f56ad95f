// Runs the real main with --from.
import random
import server/scenarios { CommandResult, run_command }
import ./main { common_words, improved, offered_grids, refusal, with_bans, with_tool, with_words }
import ./model

test "a draft that nothing beats is printed first" with scenarios {
  expected = """
    ran/tew spells 16 words

      R A N    1 2 3
      T E W    4 5 6

      rate  1-2-4-5
      tear  4-5-2-1
      are   2-1-5
      art   2-1-4
      ate   2-4-5
      ear   5-2-1
      eat   5-2-4
      net   3-5-4
      new   3-5-6
      ran   1-2-3
      rat   1-2-4
      tan   4-2-3
      tar   4-2-1
      tea   4-5-2
      ten   4-5-3
      wet   6-5-4

    """
  with_words(common_words, () => {
    expect run_command("improve words [ors][aeo][nw]/[rt]e[nw] --from ran/tew")
      == CommandResult { stdout: "{improved}{expected}" }
  })
}

test "a draft stays ahead of its ties, and is turned like any other grid" with scenarios {
  expected = """
    eo/tn spells 5 words

      E O    1 2
      T N    3 4

      tone  3-2-4-1
      net   4-1-3
      one   2-4-1
      ten   3-1-4
      ton   3-2-4

    """
  with_words(common_words, () => {
    allowed = "[eont][eont]/[eont][eont]"
    expect run_command("improve words {allowed} --from NT/OE")
      == CommandResult { stdout: "{improved}{expected}" }

    // These are the three puzzles with the same four letters, which all spell the same words.
    for text in ["en/ot", "en/to", "eo/tn"] {
      expect run_command("{each("improve", "best")} words {allowed} --from {text} --top 3").stdout
        .contains("\n1. {text} spells 5 words")
    }
  })
}

test "the last of two drafts counts" with scenarios {
  expected = """
    en/to spells 5 words

      E N    1 2
      T O    3 4

      tone  3-4-2-1
      net   2-1-3
      one   4-2-1
      ten   3-1-2
      ton   3-4-2

    """
  with_words(common_words, () => {
    expect run_command("improve words [eont][eont]/[eont][eont] --from en/ot --from en/to")
      == CommandResult { stdout: "{improved}{expected}" }
  })
}

test "a draft competes for a place" with scenarios {
  expected = """
    sar/tew spells 20 words

      S A R    1 2 3
      T E W    4 5 6

      rates  3-2-4-5-1
      stare  1-4-2-3-5
      east   5-2-1-4
      eats   5-2-4-1
      rate   3-2-4-5
      rats   3-2-4-1
      seat   1-5-2-4
      star   1-4-2-3
      tear   4-5-2-3
      are    2-3-5
      ate    2-4-5
      ear    5-2-3
      eat    5-2-4
      rat    3-2-4
      sat    1-2-4
      sea    1-5-2
      sew    1-5-6
      tar    4-2-3
      tea    4-5-2
      wet    6-5-4

    2. sar/tet spells 19 words

      S A R    1 2 3
      T E T    4 5 6

      rates  3-2-4-5-1
      stare  1-4-2-3-5
      east   5-2-1-4
      eats   5-2-4-1
      rate   3-2-4-5
      rats   3-2-4-1
      seat   1-5-2-4
      star   1-4-2-3
      tear   4-5-2-3
      are    2-3-5
      art    2-3-6
      ate    2-4-5
      ear    5-2-3
      eat    5-2-4
      rat    3-2-4
      sat    1-2-4
      sea    1-5-2
      tar    4-2-3
      tea    4-5-2

    """
  with_words(common_words, () => {
    expect run_command("improve words [st][ae][nr]/[et]e[tw] --from sar/tet --top 2")
      == CommandResult { stdout: "{improved}{expected}" }
  })
}

test "a draft is there even if the run is stopped at once" with scenarios {
  expected = """
    cits/teri/cara/unch spells 1 word

      C I T S     1  2  3  4
      T E R I     5  6  7  8
      C A R A     9 10 11 12
      U N C H    13 14 15 16

      uncharacteristic  13-14-15-16-12-7-10-9-5-6-11-8-4-3-2-1

    """
  accounts = """
    Stopped early, so another grid may spell more than the best found.
      43,608,742,899,428,874,059,776 allowed
                                   0 scored
                                   0 ruled out by a bound
                                   0 skipped as mirror images
      43,608,742,899,428,874,059,776 not yet examined

    """
  with_words("uncharacteristic", () => {
    rest = "words ..../..../..../.... --from unch/cara/teri/cits --time-limit 0s"
    expect run_command("improve {rest}") == CommandResult { stdout: "{improved}{expected}" }
    stopped = run_command("best {rest}")
    expect stopped == CommandResult { exit_code: 1, stdout: "{accounts}\n1. {expected}" }
  })
}

test "best rules grids out by the draft's score" with scenarios {
  with_words("uncharacteristic", () => {
    found = run_command("best words ..../..../..../.... --from unch/cara/teri/cits --climbs 1")
    expect found.exit_code == 0 and found.stdout.contains(" 0 scored\n")
    expect found.stdout.contains(
      " 0 skipped as mirror images\n\n1. cits/teri/cara/unch spells 1 word"
    )
  })
}

test "a draft that fits is printed with its theme" with scenarios {
  expected = """
    aten spells 3 words

      A T E N    1 2 3 4

      Theme word ten: 2-3-4

      ate  1-2-3
      net  4-3-2
      ten  2-3-4

    """
  with_bans(common_words, "wet\n", () => {
    expect run_command("improve words .... --from neta --theme ten --ban ban")
      == CommandResult { stdout: "{improved}{expected}" }
  })
}

test "a draft that isn't a grid of the right shape is refused" with scenarios {
  with_words(common_words, () => {
    command = "{each("improve", "best")} words .../..."
    for text in ["sa/te/nr", "sat", "sa/te"] {
      expect run_command("{command} --from {text}")
        == refusal("{text}: the draft has to be 2 by 3, like the allowed letters")
    }

    expect run_command("{command} --from s.t/ner")
      == refusal("s.t/ner: expected a letter from A to Z, but found .")
    expect run_command("{command} --from=") == refusal(`"": a grid needs at least one square`)
  })
}

test "a draft that's only allowed once it's flipped still counts" with scenarios {
  with_words("uncharacteristic", () => {
    found =
      run_command("improve words c.../..../..../.... --from unch/cara/teri/cits --time-limit 0s")
    expect found.stdout.contains("1. cits/teri/cara/unch spells 1 word") and found.stderr == ""
  })
}

test "a draft that isn't allowed or doesn't fit is never offered, however rich" with scenarios {
  (rest, fault) = each(
    ("[st]a[nt]", "has a letter that its square doesn't allow"),
    ("[rs]a[nt] --theme san", "lacks a theme word or spells a banned word"),
    ("[rs]a[nt] --ban ban", "lacks a theme word or spells a banned word"),
  )

  with_bans(common_words, "ar\n", () => {
    found = run_command("{each("improve", "best")} words {rest} --from rat --top 9")
    expect found.exit_code == 0 and found.stdout.contains("\n1. ")
    expect not found.stdout.contains(". rat ") and not found.stdout.contains(". tar ")
    expect found.stderr
      == "richest: the draft rat {fault}, so it isn't offered, and those that are may spell fewer words\n"
  })
}

test "only improve and best take a draft, and their help shows it" with scenarios {
  with_tool(() => {
    expect run_command("{each("score", "show", "bound")} words cat --from cat").exit_code == 2
    expect run_command("{each("improve", "best")} --help").stdout.contains("  --from GRID ")
  })
}

test "a climb starts from the draft" with scenarios {
  expected = """
    citsiretcarahcnu spells 1 word

      C I T S I R E T C A R A H C N U     1  2  3  4  5  6  7  8  9 10 11 12 13 14 15 16

      uncharacteristic  16-15-14-13-12-11-10-9-8-7-6-5-4-3-2-1

    """
  with_words("uncharacteristic", () => {
    expect run_command("improve words ................ --from uncharacteristiq --climbs 1")
      == CommandResult { stdout: "{improved}{expected}" }

    // Q isn't allowed here, so the draft isn't offered, but its climb still runs.
    expect run_command(
      "improve words {"[^q]".repeat(16)} --from uncharacteristiq --climbs 1"
    ).stdout == "{improved}{expected}"
  })
}

test "a draft that one swap would mend isn't lost" with scenarios {
  changed = """
    uncharacteristicz spells 2 words

      U N C H A R A C T E R I S T I C Z     1  2  3  4  5  6  7  8  9 10 11 12 13 14 15 16 17

      uncharacteristic  1-2-3-4-5-6-7-8-9-10-11-12-13-14-15-16
      cz                16-17

    """
  traded = """
    uncharacteristiczq spells 2 words

      U N C H A R A C T E R I S T I C Z Q     1  2  3  4  5  6  7  8  9 10 11 12 13 14 15 16 17 18

      uncharacteristic  1-2-3-4-5-6-7-8-9-10-11-12-13-14-15-16
      czq               16-17-18

    """
  (word, squares, ending, expected) =
    each(("cz", "[qz]", "q", changed), ("czq", "[qz][qz]", "qz", traded))
  with_bans("uncharacteristic {word}", "cq\n", () => {
    rest = "................{squares} --from uncharacteristic{ending} --ban ban --climbs 1"
    found = run_command("improve words {rest}")
    expect found.exit_code == 0 and found.stdout == "{improved}{expected}"
    expect found.stderr.contains("the draft uncharacteristic{ending} lacks a theme word or spells")
  })
}

test "a draft is mended even if the run is stopped at once" with scenarios {
  expected = """
    uncharacteristic spells 1 word

      U N C H A R A C T E R I S T I C     1  2  3  4  5  6  7  8  9 10 11 12 13 14 15 16

      uncharacteristic  1-2-3-4-5-6-7-8-9-10-11-12-13-14-15-16

    """
  with_words("uncharacteristic", () => {
    found = run_command("improve words u............... --from xncharacteristic --time-limit 0s")
    expect found.exit_code == 0 and found.stdout == "{improved}{expected}"
    expect found.stderr.contains("doesn't allow")
  })
}

test "a draft is only beaten by a richer grid, and never gets a bad one offered" (
  seed: u32,
  is_best: Bool,
  is_stopped: Bool,
) with scenarios {
  puzzle = model.random_puzzle(seed, 100)
  var rng = random.stream(seed, 2)
  (grids, rows) = (puzzle.grids(), puzzle.squares.size / puzzle.columns)
  text = if rng.below(4) == 0 {
    model.random_grid(edit rng, rows, puzzle.columns)
  } else {
    images = model.images(grids[rng.below(grids.size)])
    images[rng.below(images.size)]
  }

  wishes = if rng.below(2) == 0 { model.Wishes {} } else { model.random_wishes(edit rng, text) }
  var command = "{if is_best { "best" } else { "improve" }} words {puzzle.pattern()} --from {text}"
  command += " --climbs 1 --top {rng.between(1, 3)}{if is_stopped { " --time-limit 0s" } else { "" }}"
  for word in wishes.theme { command += " --theme {word}" }
  if not wishes.banned.is_empty() { command += " --ban ban" }
  with_bans(puzzle.words.join(" "), wishes.banned.join("\n"), () => {
    found = run_command(command)
    if found.stderr.contains("contains the banned word") { return }
    offered = offered_grids(found.stdout)
    expect offered.all(each => grids.has(each) and wishes.fit(each))
    counts = wishes.fit(text) and model.images(text).any(image => grids.has(image))
    expect found.stderr.is_empty() == counts
    if not counts { return }

    score = model.score(puzzle.words, text)
    is_first = model.images(text).has(offered[0])
    expect is_first or model.score(puzzle.words, offered[0]) > score
    if is_first and not is_stopped {
      for rival in grids.filter(rival => model.is_one_swap_apart(text, rival)) {
        if grids.has(text) and wishes.fit(rival) {
          expect model.score(puzzle.words, rival) <= score
        }
      }
    }
  })
}

// Returns the letters of a grid along a path that winds through every square.
fn winding_word(text: Str) -> Text {
  rows = text.split('/').map(row => copy row.bytes)
  List
    .filled_by(rows.size, i => if i % 2 == 0 { copy rows[i] } else { rows[i].reversed() })
    .flatten()
    .utf8_lossy()
}

test "a draft is mended by any swap, whatever is wrong with it and however it's turned" (seed: u32)
    with scenarios {
  var rng = random.new(seed)
  (rows, columns) = [(4, 4), (2, 7), (1, 14)][rng.below(3)]
  mended = List.filled_by(rows, _ => model.random_text(edit rng, columns, "abcdefgh")).join("/")
  squares = List.filled_by(mended.size, i => i).filter(i => mended[i] != '/')
  (a, b) = (squares[rng.below(squares.size)], squares[rng.below(squares.size)])
  var letters = copy mended.bytes
  if letters[a] == letters[b] { letters[a] = 'z' } else { letters.swap(a, b) }
  images = model.images(letters.utf8_lossy())
  text = images[rng.below(images.size)]

  // Either a square doesn't allow its letter, or the draft spells a banned word.
  is_banned = rng.below(2) == 0
  allowed = List.filled_by(mended.size, i => {
    if mended[i] == '/' or (i == a and not is_banned) { "{Char(mended[i])}" } else { "[a-hz]" }
  })

  // The ban may happen to catch the mended grid too, or another image of the draft may be allowed.
  is_beside_the_point = if is_banned {
    model.score([winding_word(text)], mended) > 0
  } else {
    images.any(image => image[a] == mended[a])
  }

  if is_beside_the_point { return }

  // The short word draws a climb away, and it would never come upon the long one by chance.
  words: List<Text> = [winding_word(mended), "{mended[..1]}"]
  with_bans(words.join(" "), if is_banned { winding_word(text) } else { "" }, () => {
    found = run_command("improve words {allowed.join("")} --from {text} --ban ban --climbs 1")
    expect found.stderr.contains("so it isn't offered")
    expect model.score(words, offered_grids(found.stdout)[0]) == 2
  })
}
