// Why no winning grid is lost as racks are divided, handed to cores and laid out.
part of rack

spec fn Branch.is_sound(self, context: Context) -> Bool { @rack.can_take(context, @rank) }

spec fn Branch.holds(self, context: Context, deal: Deal) -> Bool {
  @rack.goes_on(context, @rank, deal)
}

spec fn Context.are_sound(self, branches: [Branch]) -> Bool {
  every branch in branches { branch.is_sound(self) }
}

spec fn Context.is_waiting(self, deal: Deal, branches: [Branch]) -> Bool {
  opaque
  any branch in branches { branch.holds(self, deal) }
}

spec fn Context.score(self, deal: Deal) -> Int { score_of(@words, deal.board) }

spec fn Context.is_dealt(self, deal: Deal, leaders: Leaderboard, open: [Branch]) -> Bool {
  leaders.settles(deal.board, @score(deal)) or @is_waiting(deal, open)
}

spec fn Context.has_all(self, leaders: Leaderboard, open: [Branch]) -> Bool {
  opaque
  every deal: Deal {
    if @has(deal) { @is_dealt(deal, leaders, open) }
  }
}

// The branches have each of the rack's grids that's above the limit.
spec fn Rack.is_divided(self, context: Context, branches: [Branch], limit: Int) -> Bool {
  opaque
  every deal: Deal {
    if @holds(context, deal) {
      context.score(deal) <= limit or context.is_waiting(deal, branches)
    }
  }
}

spec fn Context.keeps_winners(self, before: [Branch], after: [Branch], limit: Int) -> Bool {
  opaque
  every deal: Deal {
    if @is_waiting(deal, before) { @score(deal) <= limit or @is_waiting(deal, after) }
  }
}

proof fn branches_are_joined(context: Context, deal: Deal, a: [Branch], b: [Branch]) {
  claim context.is_waiting(deal, a + b)
    == (context.is_waiting(deal, a) or context.is_waiting(deal, b))

  prove every i, each in a { (a + b)[i] == each }
  prove every i, each in b { (a + b)[a.size + i] == each }

  unfold context.is_waiting(deal, a)
  unfold context.is_waiting(deal, b)
  unfold context.is_waiting(deal, a + b)
}

proof fn branch_is_added(context: Context, deal: Deal, branches: [Branch], branch: Branch) {
  claim context.is_waiting(deal, branches + [branch])
    == (context.is_waiting(deal, branches) or branch.holds(context, deal))

  branches_are_joined(context, deal, branches, [branch])
  prove [branch][0] == branch
  unfold context.is_waiting(deal, [branch])
}

proof fn low_score_is_settled(context: Context, deal: Deal, leaders: Leaderboard) {
  claim context.score(deal) > leaders.score_to_beat()
    or leaders.settles(deal.board, context.score(deal))

  rules.score_is_in_range(context.words, deal.board)
  leaderboard.loser_is_settled(leaders, deal.board, context.score(deal))
}

proof fn branches_divide_rack(context: Context, rack: Rack, branches: [Branch], limit: Int) {
  require rack.size < context.size, every each in branches { each.rack == rack }
  require every rank in 0..64 {
    rack.loses(context, rank, limit) or any each in branches { each.rank == rank }
  }

  claim rack.is_divided(context, branches, limit)

  prove every deal: Deal {
    if rack.holds(context, deal) {
      context.score(deal) <= limit or context.is_waiting(deal, branches)
    }
  } by {
    prove deal.ranks.size == context.size and 1 <= deal.ranks[rack.size] < 64 by {
      unfold context.has(deal)
    }

    prove rack.goes_on(context, deal.ranks[rack.size], deal)
    unfold rack.loses(context, deal.ranks[rack.size], limit)
    unfold context.is_waiting(deal, branches)
  }

  unfold rack.is_divided(context, branches, limit)
}

proof fn first_branches_have_all(
  context: Context,
  empty: Rack,
  leaders: Leaderboard,
  open: [Branch],
) {
  require empty.size == 0, empty.is_divided(context, open, leaders.score_to_beat())
  claim context.has_all(leaders, open)

  prove every deal: Deal {
    if context.has(deal) { context.is_dealt(deal, leaders, open) }
  } by {
    prove empty.holds(context, deal)
    unfold empty.is_divided(context, open, leaders.score_to_beat())
    low_score_is_settled(context, deal, leaders)
  }

  unfold context.has_all(leaders, open)
}

proof fn nothing_has_moved(context: Context, open: [Branch], limit: Int) {
  claim context.keeps_winners(open, open, limit)

  unfold context.keeps_winners(open, open, limit)
}

proof fn branch_is_moved(
  context: Context,
  start: [Branch],
  open: [Branch],
  branch: Branch,
  jobs: [Branch],
  limit: Int,
) {
  spec (before, after) = (open + [branch] + jobs, open + (jobs + [branch]))

  require context.keeps_winners(start, before, limit)

  claim context.keeps_winners(start, after, limit)

  prove every deal: Deal {
    context.is_waiting(deal, before) == context.is_waiting(deal, after)
  } by {
    branches_are_joined(context, deal, open + [branch], jobs)
    branches_are_joined(context, deal, open, jobs + [branch])
    branch_is_added(context, deal, open, branch)
    branch_is_added(context, deal, jobs, branch)
  }

  unfold context.keeps_winners(start, before, limit)
  unfold context.keeps_winners(start, after, limit)
}

proof fn branch_is_divided(
  context: Context,
  start: [Branch],
  open: [Branch],
  branch: Branch,
  jobs: [Branch],
  rack: Rack,
  parts: [Branch],
  limit: Int,
) {
  spec (before, after) = (open + [branch] + jobs, open + parts + jobs)

  require context.keeps_winners(start, before, limit),
    rack.follows(context, branch.rack, branch.rank),
    rack.is_divided(context, parts, limit)

  claim context.keeps_winners(start, after, limit)

  prove every deal: Deal {
    if context.is_waiting(deal, before) {
      context.score(deal) <= limit or context.is_waiting(deal, after)
    }
  } by {
    branches_are_joined(context, deal, open + [branch], jobs)
    branches_are_joined(context, deal, open + parts, jobs)
    branches_are_joined(context, deal, open, parts)
    branch_is_added(context, deal, open, branch)
    unfold rack.is_divided(context, parts, limit)
  }

  unfold context.keeps_winners(start, before, limit)
  unfold context.keeps_winners(start, after, limit)
}

proof fn round_starts(
  context: Context,
  leaders: Leaderboard,
  before: [Branch],
  open: [Branch],
  jobs: [Branch],
) {
  require context.has_all(leaders, before),
    context.keeps_winners(before, open + jobs, leaders.score_to_beat())
  claim context.has_all(leaders, open + jobs[0..]) and leaders.includes(leaders)

  prove jobs[0..] == jobs
  prove every deal: Deal {
    if context.has(deal) { context.is_dealt(deal, leaders, open + jobs) }
  } by {
    unfold context.has_all(leaders, before)
    unfold context.keeps_winners(before, open + jobs, leaders.score_to_beat())
    low_score_is_settled(context, deal, leaders)
  }

  unfold context.has_all(leaders, open + jobs)
  leaderboard.includes_itself(leaders)
}

spec fn are_settled(finds: [Entry], leaders: Leaderboard) -> Bool {
  every find in finds { leaders.settles(find.grid, find.score) }
}

// Nothing that a job dropped could win a place, once its finds have been offered.
spec fn Progress.loses_nothing(self, context: Context, branch: Branch, start: Leaderboard) -> Bool {
  opaque
  every later: Leaderboard {
    if later.includes(start) and are_settled(@finds, later) {
      every deal: Deal {
        if branch.holds(context, deal) { context.is_dealt(deal, later, @unfinished) }
      }
    }
  }
}

proof fn job_loses_nothing(
  context: Context,
  branch: Branch,
  start: Leaderboard,
  copied: Leaderboard,
  progress: Progress,
) {
  require copied.came_from(start, progress.finds)
  require every deal: Deal {
    if branch.holds(context, deal) { context.is_dealt(deal, copied, progress.unfinished) }
  }

  claim progress.loses_nothing(context, branch, start)

  prove every later: Leaderboard {
    if later.includes(start) and are_settled(progress.finds, later) {
      every deal: Deal {
        if branch.holds(context, deal) { context.is_dealt(deal, later, progress.unfinished) }
      }
    }
  } by {
    leaderboard.copy_is_included(later, copied, start, progress.finds)
    prove every deal: Deal {
      if branch.holds(context, deal) { context.is_dealt(deal, later, progress.unfinished) }
    } by {
      leaderboard.stays_settled(later, copied, deal.board, context.score(deal))
    }
  }

  unfold progress.loses_nothing(context, branch, start)
}

proof fn job_is_done(
  context: Context,
  start: Leaderboard,
  earlier: Leaderboard,
  later: Leaderboard,
  open: [Branch],
  jobs: [Branch],
  at: Int,
  ended: Progress,
) {
  spec after = open + ended.unfinished + jobs[at + 1..]

  require 0 <= at < jobs.size,
    earlier.includes(start),
    later.includes(earlier),
    are_settled(ended.finds, later)
  require context.has_all(earlier, open + jobs[at..]), ended.loses_nothing(context, jobs[at], start)

  claim context.has_all(later, after) and later.includes(start) and later.family == earlier.family

  leaderboard.includes_chain(later, earlier, start)
  prove open + jobs[at..] == open + [jobs[at]] + jobs[at + 1..]
  prove every deal: Deal {
    if context.has(deal) { context.is_dealt(deal, later, after) }
  } by {
    prove context.is_dealt(deal, earlier, open + jobs[at..]) by {
      unfold context.has_all(earlier, open + jobs[at..])
    }

    leaderboard.stays_settled(later, earlier, deal.board, context.score(deal))
    branches_are_joined(context, deal, open + [jobs[at]], jobs[at + 1..])
    branches_are_joined(context, deal, open + ended.unfinished, jobs[at + 1..])
    branches_are_joined(context, deal, open, ended.unfinished)
    branch_is_added(context, deal, open, jobs[at])
    unfold ended.loses_nothing(context, jobs[at], start)
  }

  unfold context.has_all(later, after)
}

spec fn Job.is_for(self, context: Context) -> Bool {
  @leaders.family == context.members
    and @leaders.came_from(@start, @progress.finds)
    and @arranger.plan == context.plan
    and @counter.trie == context.words
    and context.are_sound(@progress.unfinished)
}

spec fn Job.goes_on_from(self, earlier: Job) -> Bool {
  @start == earlier.start
    and @leaders.includes(earlier.leaders)
    and earlier.progress.unfinished.is_prefix_of(@progress.unfinished)
}

// Each of the rack's grids has been dealt with, apart from those of the branches that are `left`.
spec fn Rack.is_dealt(
  self,
  context: Context,
  leaders: Leaderboard,
  open: [Branch],
  left: [Branch],
) -> Bool {
  opaque
  every deal: Deal {
    if @holds(context, deal) {
      context.is_dealt(deal, leaders, open) or context.is_waiting(deal, left)
    }
  }
}

proof fn descent_starts(
  context: Context,
  rack: Rack,
  branches: [Branch],
  leaders: Leaderboard,
  open: [Branch],
) {
  require rack.is_divided(context, branches, leaders.score_to_beat())
  claim rack.is_dealt(context, leaders, open, branches[..branches.size])
    and leaders.includes(leaders)

  prove branches[..branches.size] == branches
  prove every deal: Deal {
    if rack.holds(context, deal) {
      context.is_dealt(deal, leaders, open) or context.is_waiting(deal, branches)
    }
  } by {
    unfold rack.is_divided(context, branches, leaders.score_to_beat())
    low_score_is_settled(context, deal, leaders)
  }

  unfold rack.is_dealt(context, leaders, open, branches)
  leaderboard.includes_itself(leaders)
}

proof fn branch_is_left(context: Context, leaders: Leaderboard, open: [Branch], branch: Branch) {
  require open.last() == branch
  claim every deal: Deal {
    if branch.holds(context, deal) { context.is_dealt(deal, leaders, open) }
  } by {
    unfold context.is_waiting(deal, open)
  }
}

proof fn branch_is_dealt(
  context: Context,
  rack: Rack,
  branches: [Branch],
  at: Int,
  earlier: Leaderboard,
  was_open: [Branch],
  later: Leaderboard,
  open: [Branch],
) {
  require 0 <= at < branches.size,
    rack.is_dealt(context, earlier, was_open, branches[..at + 1]),
    later.includes(earlier),
    was_open.is_prefix_of(open)
  require every deal: Deal {
    if branches[at].holds(context, deal) { context.is_dealt(deal, later, open) }
  }

  claim rack.is_dealt(context, later, open, branches[..at])

  prove branches[..at + 1] == branches[..at] + [branches[at]]
    and open == was_open + open[was_open.size..]
  prove every deal: Deal {
    if rack.holds(context, deal) {
      context.is_dealt(deal, later, open) or context.is_waiting(deal, branches[..at])
    }
  } by {
    unfold rack.is_dealt(context, earlier, was_open, branches[..at + 1])
    branch_is_added(context, deal, branches[..at], branches[at])
    branches_are_joined(context, deal, was_open, open[was_open.size..])
    leaderboard.stays_settled(later, earlier, deal.board, context.score(deal))
  }

  unfold rack.is_dealt(context, later, open, branches[..at])
}

proof fn descent_ends(context: Context, rack: Rack, leaders: Leaderboard, open: [Branch]) {
  require rack.is_dealt(context, leaders, open, [])
  claim every deal: Deal {
    if rack.holds(context, deal) { context.is_dealt(deal, leaders, open) }
  } by {
    unfold rack.is_dealt(context, leaders, open, [])
    unfold context.is_waiting(deal, [])
  }
}

proof fn tiles_are_grouped(context: Context, rack: Rack) {
  spec tiles = rack.tiles[..rack.size]

  require rack.is_tidy(context)

  claim arrange.are_grouped(tiles)

  prove every j in 1..tiles.size {
    every i in 0..j {
      tiles[i] != tiles[j] or context.rank(tiles[j - 1]) == context.rank(tiles[j])
    }
  }
}

spec fn Context.is_laid_out(self, letters: [Letter; max_tiles], leaders: Leaderboard) -> Bool {
  board = Grid { shape: @members.shape, letters: letters[..@size] }
  leaders.settles(board, score_of(@words, board))
}

proof fn grid_is_laid_out(
  context: Context,
  earlier: Leaderboard,
  later: Leaderboard,
  grids: [[Letter; max_tiles]],
  at: Int,
) {
  require 0 <= at < grids.size, later.includes(earlier), context.is_laid_out(grids[at], later)
  require every letters in grids[..at] { context.is_laid_out(letters, earlier) }
  claim every letters in grids[..at + 1] { context.is_laid_out(letters, later) } by {
    board = Grid { shape: context.members.shape, letters: letters[..context.size] }
    leaderboard.stays_settled(later, earlier, board, score_of(context.words, board))
  }
}

proof fn full_rack_makes_grid(context: Context, rack: Rack, deal: Deal) {
  spec tiles = rack.tiles[..rack.size]

  require rack.is_sound(context), rack.size == context.size, rack.holds(context, deal)

  claim context.members.has(deal.board) and is_made_from(deal.board.letters, tiles)
  claim context.score(deal) <= count_spelled(deal.board, rack.made)

  unfold context.has(deal)
  prove deal.ranks == context.ranks_of(tiles)
  prove every letter: Letter {
    deal.board.letters.count_of(letter) <= tiles.count_of(letter)
  } by {
    count_of_positive(deal.board.letters, letter)
    if deal.board.letters.has(letter) {
      rank = context.rank(letter)
      prove rank >= 1
      ranks_are_counted(context, tiles, rank)
      ranks_are_counted(context, deal.board.letters, rank)
      permutation_count_of(deal.ranks, context.ranks_of(deal.board.letters), rank)
    }
  }

  prove context.score(deal) <= rack.limit_for(context, deal) by { unfold rack.has_words(context) }
  to_come = deal.ranks[rack.size..]
  prove every need in rack.needs { not context.is_due(need, deal.board, to_come) } by {
    unfold context.is_due(need, deal.board, to_come)
  }

  prove rack.needs.count(need => context.is_due(need, deal.board, to_come)) == 0
}

proof fn rack_is_laid_out(
  context: Context,
  rack: Rack,
  earlier: Leaderboard,
  later: Leaderboard,
  grids: [[Letter; max_tiles]],
  open: [Branch],
) {
  require rack.is_sound(context), rack.size == context.size, later.includes(earlier)
  require every letters in grids { context.is_laid_out(letters, later) }
  require every board: Grid {
    if board.shape == context.members.shape
        and is_made_from(board.letters, rack.tiles[..rack.size]) {
      count_spelled(board, rack.made) <= earlier.score_to_beat() or arrange.has_puzzle(grids, board)
    }
  }

  claim every deal: Deal {
    if rack.holds(context, deal) { context.is_dealt(deal, later, open) }
  } by {
    full_rack_makes_grid(context, rack, deal)
    low_score_is_settled(context, deal, earlier)
    leaderboard.stays_settled(later, earlier, deal.board, context.score(deal))
    prove every letters in grids {
      if mirror.same_puzzle(deal.board, Grid {
        shape: context.members.shape,
        letters: letters[..context.size],
      }) {
        later.settles(deal.board, context.score(deal))
      }
    } by {
      image = Grid { shape: context.members.shape, letters: letters[..context.size] }
      mirror.images_score_alike(context.words, deal.board, image)
      leaderboard.image_is_settled(later, deal.board, image, context.score(deal))
    }
  }
}

proof fn members_are_settled(context: Context, leaders: Leaderboard) {
  require context.has_all(leaders, [])
  claim are_accounted_for(context.words, context.members, leaders, [])

  prove every board: Grid {
    if context.members.has(board) { leaders.settles(board, score_of(context.words, board)) }
  } by {
    unsorted = context.ranks_of(board.letters)
    deal = Deal { board, ranks: unsorted.sorted() }
    prove every i, letter in board.letters { context.rank(letter) >= 1 } by {
      prove grid.has_letter(context.members.allowed[i], letter)
    }

    permutation_all(deal.ranks, unsorted, rank => 1 <= rank <= context.by_rank.size)
    prove context.has(deal) by { unfold context.has(deal) }
    unfold context.has_all(leaders, [])
    unfold context.is_waiting(deal, [])
  }

  unfold are_accounted_for(context.words, context.members, leaders, [])
}
