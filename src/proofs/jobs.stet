// Why no winning grid is lost as racks are divided, handed to cores and laid out.
part of rack

spec fn Branch.is_sound(self, context: Context) -> Bool { @rack.can_take(context, @rank) }

spec fn Branch.holds(self, context: Context, deal: Deal) -> Bool {
  @rack.goes_on(context, @rank, deal)
}

spec fn Context.are_sound(self, branches: [Branch]) -> Bool {
  every branch in branches { branch.is_sound(self) }
}

spec fn Context.is_waiting(self, deal: Deal, branches: [Branch]) -> Bool {
  opaque
  any branch in branches { branch.holds(self, deal) }
}

spec fn Context.score(self, deal: Deal) -> Int { score_of(@words, deal.board) }

spec fn Context.is_dealt(self, deal: Deal, leaders: Leaderboard, open: [Branch]) -> Bool {
  leaders.settles(deal.board, @score(deal)) or @is_waiting(deal, open)
}

spec fn Context.has_all(self, leaders: Leaderboard, open: [Branch]) -> Bool {
  opaque
  every deal: Deal {
    if @has(deal) { @is_dealt(deal, leaders, open) }
  }
}

// The branches have each of the rack's grids that's above the limit.
spec fn Rack.is_divided(self, context: Context, branches: [Branch], limit: Int) -> Bool {
  opaque
  every deal: Deal {
    if @holds(context, deal) {
      context.score(deal) <= limit or context.is_waiting(deal, branches)
    }
  }
}

spec fn Context.keeps_winners(self, before: [Branch], after: [Branch], limit: Int) -> Bool {
  opaque
  every deal: Deal {
    if @is_waiting(deal, before) { @score(deal) <= limit or @is_waiting(deal, after) }
  }
}

proof fn branches_are_joined(context: Context, deal: Deal, a: [Branch], b: [Branch]) {
  claim context.is_waiting(deal, a + b)
    == (context.is_waiting(deal, a) or context.is_waiting(deal, b))
}

proof fn branches_divide_rack(context: Context, rack: Rack, branches: [Branch], limit: Int) {
  require rack.size < context.size, every each in branches { each.rack == rack }
  require every rank in 0..64 {
    rack.loses(context, rank, limit) or any each in branches { each.rank == rank }
  }

  claim rack.is_divided(context, branches, limit)

  prove every deal: Deal {
    if rack.holds(context, deal) {
      context.score(deal) <= limit or context.is_waiting(deal, branches)
    }
  } by {
    prove deal.ranks.size == context.size and 1 <= deal.ranks[rack.size] < 64
  }
}

proof fn first_branches_have_all(
  context: Context,
  empty: Rack,
  leaders: Leaderboard,
  open: [Branch],
) {
  require empty.size == 0, empty.is_divided(context, open, leaders.score_to_beat())
  claim context.has_all(leaders, open)
}

proof fn branch_is_moved(
  context: Context,
  start: [Branch],
  open: [Branch],
  branch: Branch,
  jobs: [Branch],
  limit: Int,
) {
  spec (before, after) = (open + [branch] + jobs, open + (jobs + [branch]))

  require context.keeps_winners(start, before, limit)

  claim context.keeps_winners(start, after, limit)
}

proof fn branch_is_divided(
  context: Context,
  start: [Branch],
  open: [Branch],
  branch: Branch,
  jobs: [Branch],
  rack: Rack,
  parts: [Branch],
  limit: Int,
) {
  spec (before, after) = (open + [branch] + jobs, open + parts + jobs)

  require context.keeps_winners(start, before, limit),
    rack.follows(context, branch.rack, branch.rank),
    rack.is_divided(context, parts, limit)

  claim context.keeps_winners(start, after, limit)
}

proof fn round_starts(
  context: Context,
  leaders: Leaderboard,
  before: [Branch],
  open: [Branch],
  jobs: [Branch],
) {
  require context.has_all(leaders, before),
    context.keeps_winners(before, open + jobs, leaders.score_to_beat())
  claim context.has_all(leaders, open + jobs[0..]) and leaders.includes(leaders)

  leaderboard.includes_itself(leaders)
}

spec fn are_settled(finds: [Entry], leaders: Leaderboard) -> Bool {
  every find in finds { leaders.settles(find.grid, find.score) }
}

// Nothing that a job dropped could win a place, once its finds have been offered.
spec fn Progress.loses_nothing(self, context: Context, branch: Branch, start: Leaderboard) -> Bool {
  opaque
  every later: Leaderboard {
    if later.includes(start) and are_settled(@finds, later) {
      every deal: Deal {
        if branch.holds(context, deal) { context.is_dealt(deal, later, @unfinished) }
      }
    }
  }
}

proof fn job_loses_nothing(
  context: Context,
  branch: Branch,
  start: Leaderboard,
  copied: Leaderboard,
  progress: Progress,
) {
  require copied.came_from(start, progress.finds)
  require every deal: Deal {
    if branch.holds(context, deal) { context.is_dealt(deal, copied, progress.unfinished) }
  }

  claim progress.loses_nothing(context, branch, start)

  prove every later: Leaderboard {
    if later.includes(start) and are_settled(progress.finds, later) {
      every deal: Deal {
        if branch.holds(context, deal) { context.is_dealt(deal, later, progress.unfinished) }
      }
    }
  } by {
    leaderboard.copy_is_included(later, copied, start, progress.finds)
    prove every deal: Deal {
      if branch.holds(context, deal) { context.is_dealt(deal, later, progress.unfinished) }
    } by {
      leaderboard.stays_settled(later, copied, deal.board, context.score(deal))
    }
  }
}

proof fn job_is_done(
  context: Context,
  start: Leaderboard,
  earlier: Leaderboard,
  later: Leaderboard,
  open: [Branch],
  jobs: [Branch],
  at: Int,
  ended: Progress,
) {
  spec after = open + ended.unfinished + jobs[at + 1..]

  require 0 <= at < jobs.size,
    earlier.includes(start),
    later.includes(earlier),
    are_settled(ended.finds, later)
  require context.has_all(earlier, open + jobs[at..]), ended.loses_nothing(context, jobs[at], start)

  claim context.has_all(later, after) and later.includes(start) and later.family == earlier.family

  leaderboard.includes_chain(later, earlier, start)
  prove every deal: Deal {
    if context.has(deal) { context.is_dealt(deal, later, after) }
  } by {
    leaderboard.stays_settled(later, earlier, deal.board, context.score(deal))
    branches_are_joined(context, deal, open + ended.unfinished, jobs[at + 1..])
  }
}

spec fn Job.is_for(self, context: Context) -> Bool {
  @leaders.family == context.members
    and @leaders.came_from(@start, @progress.finds)
    and @arranger.plan == context.plan
    and @counter.trie == context.words
    and context.are_sound(@progress.unfinished)
}

spec fn Job.goes_on_from(self, earlier: Job) -> Bool {
  @start == earlier.start
    and @leaders.includes(earlier.leaders)
    and earlier.progress.unfinished.is_prefix_of(@progress.unfinished)
}

// Each of the rack's grids has been dealt with, apart from those of the branches that are `left`.
spec fn Rack.is_dealt(
  self,
  context: Context,
  leaders: Leaderboard,
  open: [Branch],
  left: [Branch],
) -> Bool {
  opaque
  every deal: Deal {
    if @holds(context, deal) {
      context.is_dealt(deal, leaders, open) or context.is_waiting(deal, left)
    }
  }
}

proof fn descent_starts(
  context: Context,
  rack: Rack,
  branches: [Branch],
  leaders: Leaderboard,
  open: [Branch],
) {
  require rack.is_divided(context, branches, leaders.score_to_beat())
  claim rack.is_dealt(context, leaders, open, branches[..branches.size])
    and leaders.includes(leaders)

  leaderboard.includes_itself(leaders)
}

proof fn branch_is_dealt(
  context: Context,
  rack: Rack,
  branches: [Branch],
  at: Int,
  earlier: Leaderboard,
  was_open: [Branch],
  later: Leaderboard,
  open: [Branch],
) {
  require 0 <= at < branches.size,
    rack.is_dealt(context, earlier, was_open, branches[..at + 1]),
    later.includes(earlier),
    was_open.is_prefix_of(open)
  require every deal: Deal {
    if branches[at].holds(context, deal) { context.is_dealt(deal, later, open) }
  }

  claim rack.is_dealt(context, later, open, branches[..at])

  prove every deal: Deal {
    if rack.holds(context, deal) {
      context.is_dealt(deal, later, open) or context.is_waiting(deal, branches[..at])
    }
  } by {
    leaderboard.stays_settled(later, earlier, deal.board, context.score(deal))
  }
}

proof fn tiles_are_grouped(context: Context, rack: Rack) {
  spec tiles = rack.tiles[..rack.size]

  require rack.is_tidy(context)

  claim arrange.are_grouped(tiles)
}

spec fn Context.is_laid_out(self, letters: [Letter; max_tiles], leaders: Leaderboard) -> Bool {
  board = Grid { shape: @members.shape, letters: letters[..@size] }
  leaders.settles(board, score_of(@words, board))
}

proof fn grid_is_laid_out(
  context: Context,
  earlier: Leaderboard,
  later: Leaderboard,
  grids: [[Letter; max_tiles]],
  at: Int,
) {
  require 0 <= at < grids.size, later.includes(earlier), context.is_laid_out(grids[at], later)
  require every letters in grids[..at] { context.is_laid_out(letters, earlier) }
  claim every letters in grids[..at + 1] { context.is_laid_out(letters, later) } by {
    board = Grid { shape: context.members.shape, letters: letters[..context.size] }
    leaderboard.stays_settled(later, earlier, board, score_of(context.words, board))
  }
}

proof fn full_rack_makes_grid(context: Context, rack: Rack, deal: Deal) {
  spec tiles = rack.tiles[..rack.size]

  require rack.is_sound(context), rack.size == context.size, rack.holds(context, deal)

  claim context.members.has(deal.board) and is_made_from(deal.board.letters, tiles)
  claim context.score(deal) <= count_spelled(deal.board, rack.made)

  prove deal.ranks == context.ranks_of(tiles)
  prove every letter: Letter {
    deal.board.letters.count_of(letter) <= tiles.count_of(letter)
  } by {
    if deal.board.letters.has(letter) {
      rank = context.rank(letter)
      ranks_are_counted(context, tiles, rank)
      ranks_are_counted(context, deal.board.letters, rank)
    }
  }

  prove context.score(deal) <= rack.limit_for(context, deal)
  to_come = deal.ranks[rack.size..]
  prove every need in rack.needs { not context.is_due(need, deal.board, to_come) }

  prove rack.needs.count(need => context.is_due(need, deal.board, to_come)) == 0
}

proof fn rack_is_laid_out(
  context: Context,
  rack: Rack,
  earlier: Leaderboard,
  later: Leaderboard,
  grids: [[Letter; max_tiles]],
  open: [Branch],
) {
  require rack.is_sound(context), rack.size == context.size, later.includes(earlier)
  require every letters in grids { context.is_laid_out(letters, later) }
  require every board: Grid {
    if board.shape == context.members.shape
        and is_made_from(board.letters, rack.tiles[..rack.size]) {
      count_spelled(board, rack.made) <= earlier.score_to_beat() or arrange.has_puzzle(grids, board)
    }
  }

  claim every deal: Deal {
    if rack.holds(context, deal) { context.is_dealt(deal, later, open) }
  } by {
    full_rack_makes_grid(context, rack, deal)
    prove every letters in grids {
      if mirror.same_puzzle(deal.board, Grid {
        shape: context.members.shape,
        letters: letters[..context.size],
      }) {
        later.settles(deal.board, context.score(deal))
      }
    } by {
      image = Grid { shape: context.members.shape, letters: letters[..context.size] }
      mirror.images_score_alike(context.words, deal.board, image)
      leaderboard.image_is_settled(later, deal.board, image, context.score(deal))
    }
  }
}

proof fn members_are_settled(context: Context, leaders: Leaderboard) {
  require context.has_all(leaders, [])
  claim are_accounted_for(context.words, context.members, leaders, [])

  prove every board: Grid {
    if context.members.has(board) { leaders.settles(board, score_of(context.words, board)) }
  } by {
    unsorted = context.ranks_of(board.letters)
    deal = Deal { board, ranks: unsorted.sorted() }
    prove every i, letter in board.letters { context.rank(letter) >= 1 }

    prove context.has(deal)
  }
}
