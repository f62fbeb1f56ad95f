// Why a branch is only dropped if none of its grids can win a place.
part of branch

// The grids that one call of `descend` has to deal with, which only differ from `anchor` in the
// stage's fields.
spec data Branch {
  words: Trie,
  needed: List<Letters>,
  word_count: Int,
  stage: Stage,
  terms: StageTerms,
  anchor: Grid,
}

spec data State {
  leaders: Leaderboard,
  unfinished: List<Family>,
  scored_count: Int,
  contender_count: Int,
}

spec fn Descent.branch(self, level: Int) -> Branch {
  require 0 <= level < min(@stages.size, @terms.size)

  Branch {
    words: @counter.trie,
    needed: @needed,
    word_count: @word_count,
    stage: @stages[level],
    terms: @terms[level],
    anchor: @board,
  }
}

spec fn Descent.state(self) -> State {
  State {
    leaders: @leaders,
    unfinished: @unfinished,
    scored_count: @scored_count,
    contender_count: @contender_count,
  }
}

spec fn Descent.has_setting_of(self, earlier: Descent) -> Bool {
  @members == earlier.members
    and @word_count == earlier.word_count
    and @stages == earlier.stages
    and @needed == earlier.needed
    and @counter.trie == earlier.counter.trie
    and @start == earlier.start
}

// Says whether only this level's squares and the later levels' terms have changed.
spec fn Descent.is_inside(self, earlier: Descent, level: Int) -> Bool {
  @has_setting_of(earlier)
    and 0 <= level < min(@stages.size, @terms.size)
    and @terms.size == earlier.terms.size
    and every kept in 0..level + 1 { @terms[kept] == earlier.terms[kept] }
    and differ_within(@stages[level].fields, earlier.board, @board)
}

spec fn State.follows(self, earlier: State) -> Bool {
  @leaders.includes(earlier.leaders)
    and earlier.unfinished.is_prefix_of(@unfinished)
    and 0 <= @contender_count - earlier.contender_count <= @scored_count - earlier.scored_count
}

spec fn State.has_no_contender_since(self, earlier: State) -> Bool {
  @unfinished.is_empty() and @contender_count == earlier.contender_count
}

spec fn State.has_scored_none_since(self, earlier: State) -> Bool {
  @unfinished.is_empty() and @scored_count == earlier.scored_count
}

spec fn are_needed(
  needed: Letters,
  members: Family,
  found: Placements,
  field: placement.Field,
) -> Bool {
  choices = members.allowed.get(field.square) else 0
  every letter: grid.Letter {
    if grid.has_letter(choices, letter) and not grid.has_letter(needed, letter) {
      every each in found.all {
        field.value_in(each) != 1 + grid.position_of(choices, letter)
      }
    }
  }
}

// Says whether the rival has each of the grid's letters that some word needs.
spec fn keeps_needed(needed: [Letters], board: Grid, rival: Grid) -> Bool {
  board.shape == rival.shape and every square, letter in board.letters {
    rival.letters.get(square) == letter or not grid.has_letter(needed.get(square) else 0, letter)
  }
}

spec fn Branch.has_true_limits(self) -> Bool {
  opaque
  every board: Grid {
    every rival: Grid {
      if @stage.members.has(board)
          and @stage.members.has(rival)
          and keeps_needed(@needed, board, rival) {
        score_of(@words, board) <= score_of(@words, rival) <= @word_count
      }
    }
  }
}

spec fn Branch.holds(self, lane: Lane, board: Grid) -> Bool {
  @stage.has(lane, board) and differ_within(@stage.fields, @anchor, board)
}

spec fn Branch.has_true_terms(self) -> Bool {
  opaque
  every lane: Lane {
    every board: Grid {
      if @holds(lane, board) { score_of(@words, board) <= @stage.total(@terms, lane, board) }
    }
  }
}

spec fn Branch.is_sound(self) -> Bool {
  @stage.members.has(@anchor)
    and @terms.suit(@stage.later)
    and @has_true_limits()
    and @has_true_terms()
}

spec fn Branch.loses(self, lane: Lane, limit: Int) -> Bool {
  opaque
  every board: Grid {
    if @holds(lane, board) { score_of(@words, board) <= limit }
  }
}

// A rival stands in for a grid if it's sure to spell as much, and only differs in some fields.
spec fn Branch.stands_in(self, fields: Fields, board: Grid, rival: Grid) -> Bool {
  opaque
  @stage.members.has(rival)
    and keeps_needed(@needed, board, rival)
    and differ_within(fields, board, rival)
}

spec fn Branch.is_low(self, lane: Lane, board: Grid, limit: Int) -> Bool {
  min(@stage.total(@terms, lane, board), @word_count) <= limit
}

spec fn Branch.has_low_rival(self, board: Grid, limit: Int) -> Bool {
  opaque
  any rival: Grid {
    any lane: Lane {
      @stands_in(@stage.fields, board, rival)
        and @stage.has(lane, rival)
        and @is_low(lane, rival, limit)
    }
  }
}

// The terms alone rule the lane out, whatever letters the earlier stages have given.
spec fn Branch.is_out(self, lane: Lane, limit: Int) -> Bool {
  opaque
  every board: Grid {
    if @stage.has(lane, board) { @has_low_rival(board, limit) }
  }
}

// The lane's own terms rule it out, whatever letters this stage and the earlier ones have given.
spec fn Branch.is_out_alone(self, lane: Lane, limit: Int) -> Bool {
  opaque
  every board: Grid {
    if @stage.members.has(board) {
      any rival: Grid {
        @stands_in(@stage.later, board, rival) and @is_low(lane, rival, limit)
      }
    }
  }
}

spec fn State.has(self, words: Trie, board: Grid) -> Bool {
  @leaders.settles(board, score_of(words, board)) or any rest in @unfinished { rest.has(board) }
}

spec fn Branch.is_settled(self, lane: Lane, state: State) -> Bool {
  opaque
  every board: Grid {
    if @holds(lane, board) { state.has(@words, board) }
  }
}

spec fn Branch.has_dealt_with(self, lane: Lane, before: State, after: State) -> Bool {
  after.follows(before)
    and @is_settled(lane, after)
    and (not after.has_no_contender_since(before) or @loses(lane, after.leaders.score_to_beat()))
    and (not after.has_scored_none_since(before)
      or @is_out_alone(lane, after.leaders.score_to_beat()))
}

spec fn Branch.is_lost(self, lane: Lane, first: State, now: State) -> Bool {
  @loses(lane, now.leaders.score_to_beat())
    and (not now.has_scored_none_since(first) or @is_out(lane, now.leaders.score_to_beat()))
}

spec fn Branch.is_midway(self, first: State, now: State, end: Int, losing: Lanes) -> Bool {
  opaque
  now.follows(first) and every lane: Lane {
    (not has_bit(losing, lane) or @is_lost(lane, first, now))
      and (lane >= end
        or (@is_settled(lane, now)
          and (has_bit(losing, lane) or not now.has_no_contender_since(first))))
  }
}

spec fn Branch.is_done(self, first: State, now: State) -> Bool {
  opaque
  now.follows(first) and every lane: Lane {
    lane >= @stage.lane_count
      or (@is_settled(lane, now)
        and (@is_lost(lane, first, now) or not now.has_no_contender_since(first)))
  }
}

proof fn branch_begins(branch: Branch, first: State) { claim branch.is_midway(first, first, 0, 0) }

proof fn member_has_lane(used: Stage, board: Grid) {
  require used.members.has(board)
  claim any lane: Lane { used.has(lane, board) }
}

// A stage's fields are those of its digits, and the later ones.
proof fn fields_are_shared_out(used: Stage) {
  claim every field in used.later.list {
    any own in used.fields.list { own.square == field.square }
  }

  claim every digit in used.digits {
    every field in used.later.list { field.square != digit.square }
  }

  claim every field in used.fields.list {
    (any digit in used.digits { digit.square == field.square })
      or any later in used.later.list { later.square == field.square }
  }

  count = used.digits.size
  prove every i in count..used.fields.list.size {
    used.later.list[i - count].square == used.fields.list[i].square
  }
}

proof fn lane_is_kept(used: Stage, lane: Lane, board: Grid, other: Grid) {
  require used.has(lane, board), used.members.has(other)
  claim differ_within(used.later, board, other)
    == (used.has(lane, other) and differ_within(used.fields, board, other))

  fields_are_shared_out(used)
}

proof fn out_lane_loses(branch: Branch, lane: Lane, limit: Int) {
  require branch.is_sound(), branch.is_out(lane, limit)
  claim branch.loses(lane, limit)

  prove every board: Grid {
    if branch.holds(lane, board) { score_of(branch.words, board) <= limit }
  } by {
    prove every rival: Grid {
      every own: Lane {
        if branch.stands_in(branch.stage.fields, board, rival)
            and branch.stage.has(own, rival)
            and branch.is_low(own, rival, limit) {
          score_of(branch.words, board) <= limit
        }
      }
    } by {
      prove branch.holds(own, rival)
    }
  }
}

proof fn lone_lane_is_out(branch: Branch, lane: Lane, limit: Int) {
  require branch.is_out_alone(lane, limit)
  claim branch.is_out(lane, limit)

  prove every board: Grid {
    every rival: Grid {
      if branch.stage.has(lane, board)
          and branch.stands_in(branch.stage.later, board, rival)
          and branch.is_low(lane, rival, limit) {
        branch.has_low_rival(board, limit)
      }
    }
  } by {
    lane_is_kept(branch.stage, lane, board, rival)
  }
}

proof fn low_lane_is_out(branch: Branch, lane: Lane, bound: Int, limit: Int) {
  require every code: Placement { branch.terms.total(branch.stage.later, lane, code) <= bound },
    min(bound, branch.word_count) <= limit
  claim branch.is_out(lane, limit)

  prove every board: Grid {
    if branch.stage.has(lane, board) { branch.has_low_rival(board, limit) }
  }
}

proof fn alike_lane_is_out(branch: Branch, alike: Lanes, lane: Lane, other: Lane, limit: Int) {
  spec (later, members) = (branch.stage.later, branch.stage.members)

  require branch.is_sound(),
    branch.terms.treat_alike(alike),
    has_bit(alike, lane),
    has_bit(alike, other),
    branch.is_out_alone(lane, limit)

  claim branch.is_out(other, limit) and branch.loses(other, limit)

  prove every rival: Grid {
    branch.is_low(lane, rival, limit) == branch.is_low(other, rival, limit)
  } by {
    stage.alike_lanes_add_up_alike(
      branch.terms,
      later,
      alike,
      lane,
      other,
      later.code_of(members, rival),
    )
  }

  lone_lane_is_out(branch, other, limit)
  out_lane_loses(branch, other, limit)
}

spec fn is_losing_rival(
  digit: stage.Digit,
  needed: [Letters],
  lane: Lane,
  losing: Lanes,
  position: Int,
) -> Bool {
  digit.letters.get(digit.position(lane)) is some(letter)
    and not grid.has_letter(needed.get(digit.square) else 0, letter)
    and has_bit(losing, digit.lane_with(lane, position))
}

spec fn has_losing_rival(
  digits: [stage.Digit],
  needed: [Letters],
  lane: Lane,
  losing: Lanes,
) -> Bool {
  any digit in digits {
    any position in 0..digit.letters.size { is_losing_rival(digit, needed, lane, losing, position) }
  }
}

proof fn other_letter_stands_in(
  branch: Branch,
  lane: Lane,
  losing: Lanes,
  at: Int,
  position: Int,
  board: Grid,
) {
  spec used = branch.stage
  spec digit = used.digits[at]

  require 0 <= at < used.digits.size, 0 <= position < digit.letters.size, used.has(lane, board)
  require is_losing_rival(digit, branch.needed, lane, losing, position)

  claim any rival: Grid {
    branch.stands_in(used.fields, board, rival) and used.has(digit.lane_with(lane, position), rival)
  }

  unfold stage.count_lanes(used.digits, used.lane_count, used.members)
  unfold stage.steps_alone(used.digits, used.lane_count, lane, at, position)
  rival = Grid {
    shape: board.shape,
    letters: board.letters.with_item_at(digit.square, digit.letters[position]),
  }

  prove every i, other in used.digits { (i == at) == (other.square == digit.square) }
  prove stage.gives(used.digits, digit.lane_with(lane, position), rival)
  prove branch.stands_in(used.fields, board, rival) by {
    unfold branch.stands_in(used.fields, board, rival)
  }
}

proof fn rival_passes_on(branch: Branch, board: Grid, rival: Grid, limit: Int) {
  spec fields = branch.stage.fields

  require branch.stands_in(fields, board, rival)

  claim if branch.has_low_rival(rival, limit) { branch.has_low_rival(board, limit) }

  prove every next: Grid {
    if branch.stands_in(fields, rival, next) { branch.stands_in(fields, board, next) }
  }
}

proof fn outdone_lane_is_lost(
  branch: Branch,
  first: State,
  now: State,
  lane: Lane,
  losing: Lanes,
  at: Int,
  position: Int,
) {
  spec digit = branch.stage.digits[at]

  require branch.is_sound(), 0 <= at < branch.stage.digits.size, 0 <= position < digit.letters.size
  require is_losing_rival(digit, branch.needed, lane, losing, position),
    branch.is_lost(digit.lane_with(lane, position), first, now)

  claim branch.is_lost(lane, first, now)

  (other, limit, fields) =
    (digit.lane_with(lane, position), now.leaders.score_to_beat(), branch.stage.fields)
  prove every board: Grid {
    if branch.holds(lane, board) { score_of(branch.words, board) <= limit }
  } by {
    other_letter_stands_in(branch, lane, losing, at, position, board)
    prove every rival: Grid {
      if branch.stands_in(fields, board, rival) and branch.stage.has(other, rival) {
        score_of(branch.words, board) <= limit
      }
    } by {
      prove branch.holds(other, rival)
    }
  }

  prove every board: Grid {
    if branch.is_out(other, limit) and branch.stage.has(lane, board) {
      branch.has_low_rival(board, limit)
    }
  } by {
    prove every rival: Grid {
      if branch.stands_in(fields, board, rival) and branch.stage.has(other, rival) {
        branch.has_low_rival(board, limit)
      }
    } by {
      rival_passes_on(branch, board, rival, limit)
    }
  }
}

proof fn losing_lane_is_settled(branch: Branch, lane: Lane, state: State) {
  require branch.loses(lane, state.leaders.score_to_beat())
  claim branch.is_settled(lane, state)
}

proof fn lanes_are_joined(lanes: Lanes, more: Lanes, added: Lane) {
  claim every lane: Lane {
    has_bit(lanes | (u64(1) << added), lane) == (has_bit(lanes, lane) or lane == added)
  }

  claim every lane: Lane {
    has_bit(lanes | (u64(1) << added) | more, lane)
      == (has_bit(lanes, lane) or lane == added or has_bit(more, lane))
  }

  claim has_bit(lanes, added) == (lanes & (u64(1) << added) != 0)
  claim has_bit(more, added) == (more & (u64(1) << added) != 0)
}

proof fn lane_is_dropped(
  branch: Branch,
  first: State,
  now: State,
  lane: Lane,
  losing: Lanes,
  bound: Int,
) {
  spec (limit, digits) = (now.leaders.score_to_beat(), branch.stage.digits)

  require branch.is_sound(), branch.is_midway(first, now, lane, losing)
  require every code: Placement { branch.terms.total(branch.stage.later, lane, code) <= bound }
  require min(bound, branch.word_count) <= limit
    or losing & (u64(1) << lane) != 0
    or has_losing_rival(digits, branch.needed, lane, losing)

  claim branch.is_midway(first, now, lane + 1, losing | (u64(1) << lane))

  if min(bound, branch.word_count) <= limit {
    low_lane_is_out(branch, lane, bound, limit)
    out_lane_loses(branch, lane, limit)
  }

  prove every at, digit in digits {
    every position in 0..digit.letters.size {
      if is_losing_rival(digit, branch.needed, lane, losing, position) {
        branch.is_lost(lane, first, now)
      }
    }
  } by {
    outdone_lane_is_lost(branch, first, now, lane, losing, at, position)
  }

  losing_lane_is_settled(branch, lane, now)
}

proof fn lane_stays_as_it_is(
  branch: Branch,
  first: State,
  before: State,
  after: State,
  lane: Lane,
) {
  spec (limit, higher) = (before.leaders.score_to_beat(), after.leaders.score_to_beat())

  require before.follows(first), after.follows(before)

  claim if branch.is_lost(lane, first, before) { branch.is_lost(lane, first, after) }
  claim if branch.is_settled(lane, before) { branch.is_settled(lane, after) }

  prove if branch.is_out(lane, limit) { branch.is_out(lane, higher) } by {
    prove every board: Grid {
      if branch.has_low_rival(board, limit) { branch.has_low_rival(board, higher) }
    }
  }

  prove every board: Grid {
    if before.has(branch.words, board) { after.has(branch.words, board) }
  } by {
    leaderboard.stays_settled(after.leaders, before.leaders, board, score_of(branch.words, board))
  }
}

proof fn lane_is_done(
  branch: Branch,
  first: State,
  before: State,
  after: State,
  lane: Lane,
  losing: Lanes,
  now_losing: Lanes,
  alike: Lanes,
) {
  spec (bit, limit) = (u64(1) << lane, after.leaders.score_to_beat())

  require branch.is_sound(),
    branch.terms.treat_alike(alike),
    branch.is_midway(first, before, lane, losing),
    branch.has_dealt_with(lane, before, after)
  require now_losing
    == if not after.has_no_contender_since(before) {
      losing
    } else if after.has_scored_none_since(before) and alike & bit != 0 {
      losing | bit | alike
    } else {
      losing | bit
    }

  claim branch.is_midway(first, after, lane + 1, now_losing)

  lanes_are_joined(losing, alike, lane)
  if after.has_scored_none_since(before) { lone_lane_is_out(branch, lane, limit) }
  prove every other: Lane {
    if has_bit(now_losing, other) { branch.is_lost(other, first, after) }
  } by {
    lane_stays_as_it_is(branch, first, before, after, other)
    if after.has_scored_none_since(before) and has_bit(alike, lane) and has_bit(alike, other) {
      alike_lane_is_out(branch, alike, lane, other, limit)
    }
  }

  prove every other: Lane {
    if other <= lane { branch.is_settled(other, after) }
  }
}

proof fn grid_is_scored(branch: Branch, lane: Lane, board: Grid, before: State, after: State) {
  spec score = score_of(branch.words, board)

  require branch.holds(lane, board), branch.stage.later.list.is_empty()
  require after.follows(before),
    after.scored_count > before.scored_count,
    after.leaders.settles(board, score)
  require after.contender_count > before.contender_count or score <= after.leaders.score_to_beat()

  claim branch.has_dealt_with(lane, before, after)

  prove every other: Grid {
    if branch.holds(lane, other) { other == board }
  } by {
    lane_is_kept(branch.stage, lane, board, other)
  }
}

proof fn lane_is_given_back(branch: Branch, lane: Lane, board: Grid, before: State, after: State) {
  spec rest = after.unfinished[before.unfinished.size]

  require branch.holds(lane, board),
    after.unfinished.size == before.unfinished.size + 1,
    before.unfinished.is_prefix_of(after.unfinished)
  require after == State { ..before, unfinished: after.unfinished }
  require every other: Grid {
    if branch.stage.members.has(other) and differ_within(branch.stage.later, board, other) {
      rest.has(other)
    }
  }

  claim branch.has_dealt_with(lane, before, after)

  leaderboard.includes_itself(before.leaders)
  prove every other: Grid {
    if branch.holds(lane, other) { rest.has(other) }
  } by {
    lane_is_kept(branch.stage, lane, board, other)
  }
}

spec fn Branch.is_child_of(self, parent: Branch, lane: Lane) -> Bool {
  @words == parent.words
    and @needed == parent.needed
    and @word_count == parent.word_count
    and @stage.members == parent.stage.members
    and @stage.fields == parent.stage.later
    and parent.holds(lane, @anchor)
    and @terms.suit(@stage.later)
    and every own: Lane {
      every board: Grid {
        if @stage.has(own, board) {
          @stage.total(@terms, own, board) == parent.stage.total(parent.terms, lane, board)
        }
      }
    }
}

proof fn child_is_sound(branch: Branch, lane: Lane, child: Branch) {
  require branch.is_sound(), child.is_child_of(branch, lane)
  claim child.is_sound()
  claim every board: Grid {
    if differ_within(child.stage.fields, child.anchor, board) {
      differ_within(branch.stage.fields, branch.anchor, board)
    }
  }

  prove every own: Lane {
    every board: Grid {
      if child.holds(own, board) {
        score_of(child.words, board) <= child.stage.total(child.terms, own, board)
      }
    }
  } by {
    lane_is_kept(branch.stage, lane, child.anchor, board)
    prove branch.holds(lane, board)
  }
}

proof fn done_branch_has_member(branch: Branch, before: State, after: State, board: Grid) {
  spec limit = after.leaders.score_to_beat()

  require branch.is_done(before, after), branch.stage.members.has(board)

  claim if differ_within(branch.stage.fields, branch.anchor, board) {
    after.has(branch.words, board)
      and (not after.has_no_contender_since(before) or score_of(branch.words, board) <= limit)
  }

  claim if after.has_scored_none_since(before) { branch.has_low_rival(board, limit) }

  member_has_lane(branch.stage, board)
}

proof fn child_is_done(branch: Branch, lane: Lane, child: Branch, before: State, after: State) {
  spec limit = after.leaders.score_to_beat()

  require child.is_child_of(branch, lane), child.is_done(before, after)

  claim branch.has_dealt_with(lane, before, after)

  prove every board: Grid {
    if branch.holds(lane, board) {
      after.has(branch.words, board)
        and (not after.has_no_contender_since(before) or score_of(branch.words, board) <= limit)
    }
  } by {
    lane_is_kept(branch.stage, lane, child.anchor, board)
    done_branch_has_member(child, before, after, board)
  }

  prove every board: Grid {
    if after.has_scored_none_since(before) and branch.stage.members.has(board) {
      any rival: Grid {
        branch.stands_in(branch.stage.later, board, rival) and branch.is_low(lane, rival, limit)
      }
    }
  } by {
    done_branch_has_member(child, before, after, board)
    prove every rival: Grid {
      child.stands_in(child.stage.fields, board, rival)
        == branch.stands_in(branch.stage.later, board, rival)
    }
  }
}

proof fn first_branch_is_sound(
  branch: Branch,
  found: Placements,
  placements: [Placement],
  weights: [i32],
) {
  spec (words, members, fields) = (branch.words, branch.stage.members, found.fields)

  require fields.is_for(members),
    branch.stage.fields == fields,
    found.cover(words, members),
    found.explain(words, members)
  require members.has(branch.anchor),
    branch.terms.suit(branch.stage.later),
    branch.word_count == found.word_ends.size
  require every field in fields.list {
    are_needed(branch.needed.get(field.square) else 0, members, found, field)
  }

  require every code: Placement {
    found.words_had(code) <= term.total_of(fields, placements, weights, code)
  }

  require branch.stage.has_split(branch.terms, placements, weights)

  claim branch.is_sound()

  prove branch.has_true_terms()

  prove every board: Grid {
    every rival: Grid {
      if members.has(board) and members.has(rival) and keeps_needed(branch.needed, board, rival) {
        score_of(words, board) <= score_of(words, rival) <= branch.word_count
      }
    }
  } by {
    prove every each in found.all {
      if placement.has_letters(fields, members, board, each) {
        placement.has_letters(fields, members, rival, each)
      }
    } by {
      unfold placement.has_letters(fields, members, board, each)
    }
  }
}

proof fn members_differ_in_fields(fields: Fields, members: Family, a: Grid, b: Grid) {
  require fields.is_for(members), members.has(a), members.has(b)
  claim differ_within(fields, a, b)

  prove every square, choices in members.allowed {
    if choices.is_power_of_two() { a.letters[square] == b.letters[square] }
  } by {
    placement.one_choice(choices, a.letters[square], b.letters[square])
  }
}

proof fn nothing_is_lost(
  branch: Branch,
  first: State,
  last: State,
  start: Leaderboard,
  outcome: Outcome,
) {
  spec (words, members) = (branch.words, branch.stage.members)

  require branch.stage.fields.is_for(members),
    members.has(branch.anchor),
    branch.is_done(first, last)
  require last.leaders.came_from(start, outcome.finds), outcome.unfinished == last.unfinished

  claim outcome.loses_nothing(words, members, start)

  prove every later: Leaderboard {
    if later.includes(start)
        and every find in outcome.finds { later.settles(find.grid, find.score) } {
      are_accounted_for(words, members, later, outcome.unfinished)
    }
  } by {
    leaderboard.copy_is_included(later, last.leaders, start, outcome.finds)
    prove every board: Grid {
      if members.has(board) {
        later.settles(board, score_of(words, board)) or have_puzzle(outcome.unfinished, board)
      }
    } by {
      members_differ_in_fields(branch.stage.fields, members, branch.anchor, board)
      done_branch_has_member(branch, first, last, board)
      leaderboard.stays_settled(later, last.leaders, board, score_of(words, board))
      mirror.puzzle_has_itself(board)
    }
  }
}
