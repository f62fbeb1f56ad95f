// Why every grid that can win stays open, from one round to the next, until it's settled.
part of search

proof fn whole_family_is_open(words: Trie, leaders: Leaderboard) {
  spec open = [leaders.family]
  claim are_accounted_for(words, leaders.family, leaders, open)

  prove every board: Grid {
    if leaders.family.has(board) { have_puzzle(open, board) }
  } by {
    mirror.puzzle_has_itself(board)
  }
}

proof fn leaders_are_best(words: Trie, leaders: Leaderboard) {
  require are_accounted_for(words, leaders.family, leaders, [])
  claim leaders.demands.are_given or leaders.entries.size > 0
  claim every board: Grid {
    if leaders.family.has(board) and leaders.demands.fit(board) {
      leaders.entries.size > 0
        and score_of(words, board) <= leaders.entries[0].score
        and (leaders.entries.any(entry => same_puzzle(entry.grid, board))
          or (leaders.entries.size == leaders.places
            and every entry in leaders.entries { score_of(words, board) <= entry.score }))
    }
  } by {
    unfold leaders.settles(board, score_of(words, board))
  }

  prove every board: Grid {
    if leaders.family.has(board) { leaders.settles(board, score_of(words, board)) }
  } by {
    unfold are_accounted_for(words, leaders.family, leaders, [])
    unfold have_puzzle([], board)
  }

  first = leaders.family.first_member()
  fit.what_fits(leaders.demands, first)
  unfold leaders.settles(first, score_of(words, first))
}

proof fn leaders_go_on(words: Trie, earlier: Leaderboard, later: Leaderboard, open: [Family]) {
  require later.includes(earlier)
  claim later.family == earlier.family and later.places == earlier.places
  claim later.demands == earlier.demands
  claim if are_accounted_for(words, earlier.family, earlier, open) {
    are_accounted_for(words, later.family, later, open)
  }

  prove every board: Grid {
    if earlier.settles(board, score_of(words, board)) {
      later.settles(board, score_of(words, board))
    }
  } by {
    leaderboard.stays_settled(later, earlier, board, score_of(words, board))
  }
}

proof fn image_is_accounted_for(
  words: Trie,
  members: Family,
  leaders: Leaderboard,
  open: [Family],
  board: Grid,
  image: Grid,
) {
  require are_accounted_for(words, members, leaders, open),
    members.has(image),
    same_puzzle(board, image)
  claim leaders.settles(board, score_of(words, board)) or have_puzzle(open, board)

  mirror.images_score_alike(words, board, image)
  if leaders.settles(image, score_of(words, image)) {
    leaderboard.image_is_settled(leaders, board, image, score_of(words, image))
  } else {
    prove every other: Grid {
      if same_puzzle(image, other) { same_puzzle(board, other) }
    } by {
      mirror.puzzles_chain(board, image, other)
    }
  }
}

proof fn family_is_done(
  words: Trie,
  start: Leaderboard,
  earlier: Leaderboard,
  later: Leaderboard,
  open: [Family],
  round: [Family],
  at: Int,
  ended: Outcome,
) {
  spec (before, after) = (open + round[at..], open + ended.unfinished + round[at + 1..])

  require 0 <= at < round.size, earlier.includes(start), later.includes(earlier)
  require every find in ended.finds { later.settles(find.grid, find.score) }
  require are_accounted_for(words, earlier.family, earlier, before),
    ended.loses_nothing(words, round[at], start)

  claim are_accounted_for(words, later.family, later, after)
  claim later.includes(start) and later.family == earlier.family and later.places == earlier.places
  claim later.demands == earlier.demands

  leaderboard.includes_chain(later, earlier, start)

  prove every board: Grid {
    if have_puzzle(before, board) {
      later.settles(board, score_of(words, board)) or have_puzzle(after, board)
    }
  } by {
    prove every image: Grid {
      if round[at].has(image) and same_puzzle(board, image) {
        later.settles(board, score_of(words, board)) or have_puzzle(ended.unfinished, board)
      }
    } by {
      image_is_accounted_for(words, round[at], later, ended.unfinished, board, image)
    }
  }
}

proof fn open_puzzles_are_not_lost(words: Trie, members: Family, start: Leaderboard) {
  claim every outcome: Outcome {
    if every board: Grid {
      if members.has(board) { have_puzzle(outcome.unfinished, board) }
    } {
      outcome.loses_nothing(words, members, start)
    }
  }
}

spec fn has_all_that_fit(open: [Family], members: Family, leaders: Leaderboard) -> Bool {
  every board: Grid {
    if members.has(board) and leaders.demands.fit(board) {
      any rest in open { rest.has(board) }
    }
  }
}

proof fn fitting_members_are_open(
  words: Trie,
  members: Family,
  leaders: Leaderboard,
  open: [Family],
) {
  require has_all_that_fit(open, members, leaders)
  claim are_accounted_for(words, members, leaders, open)

  prove every board: Grid {
    if members.has(board) {
      leaders.settles(board, score_of(words, board)) or have_puzzle(open, board)
    }
  } by {
    mirror.puzzle_has_itself(board)
  }
}

proof fn only_misfits_are_lost(words: Trie, members: Family, start: Leaderboard) {
  claim every outcome: Outcome {
    if has_all_that_fit(outcome.unfinished, members, start) {
      outcome.loses_nothing(words, members, start)
    }
  } by {
    prove every later: Leaderboard {
      if later.includes(start) { are_accounted_for(words, members, later, outcome.unfinished) }
    } by {
      fitting_members_are_open(words, members, later, outcome.unfinished)
    }
  }
}

proof fn words_are_too_few(words: Trie, members: Family, start: Leaderboard, outcome: Outcome) {
  require words.word_count <= start.score_to_beat()
  claim outcome.loses_nothing(words, members, start)

  prove every later: Leaderboard {
    if later.includes(start) { are_accounted_for(words, members, later, outcome.unfinished) }
  } by {
    prove every board: Grid { later.settles(board, score_of(words, board)) } by {
      rules.score_is_in_range(words, board)
    }
  }
}

proof fn only_member_is_found(words: Trie, members: Family, start: Leaderboard, outcome: Outcome) {
  spec found = outcome.finds[0]

  require every choices in members.allowed { choices.is_power_of_two() }
  require outcome.finds.size == 1,
    members.has(found.grid),
    found.score == score_of(words, found.grid)

  claim outcome.loses_nothing(words, members, start)

  prove every board: Grid {
    if members.has(board) { board == found.grid }
  }
}
