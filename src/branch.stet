// Branch and bound within one family whose placements fit in memory. It gives the open squares
// letters a stage at a time, and drops each branch whose bound can't win a place on the
// leaderboard.
part proofs/branch

import big { Nat }
import ./bit_set { has_bit }
import ./family { Family }
import ./grid { Grid, Letters }
import ./leaderboard { Entry, Leaderboard }
import ./mirror
import ./placement { Fields, Placement, Placements }
import ./rules { score_of }
import ./scorer { Scorer }
import ./shape
import ./split { have_puzzle }
import ./stage { Lane, Lanes, Stage, StageTerms, differ_within }
import ./tally { Tally }
import ./term
import ./trie { Trie }

// Each of a family's grids is either in the tally or in one of the unfinished families. `finds` has
// those that won a place.
pub data Outcome { finds: List<Entry> = [], tally: Tally = Tally {}, unfinished: List<Family> = [] }

// Each member is either settled, or else it or a mirror image is in one of the `open` families.
pub spec fn are_accounted_for(
  words: Trie,
  members: Family,
  leaders: Leaderboard,
  open: [Family],
) -> Bool {
  opaque
  every board: Grid {
    if members.has(board) {
      leaders.settles(board, score_of(words, board)) or have_puzzle(open, board)
    }
  }
}

// Nothing that was dropped could win a place, once the finds have been offered to the leaderboard
// that the work started from, whatever else has been offered to it meanwhile.
pub spec fn Outcome.loses_nothing(self, words: Trie, members: Family, start: Leaderboard) -> Bool {
  opaque
  every later: Leaderboard {
    if later.includes(start) and every find in @finds { later.settles(find.grid, find.score) } {
      are_accounted_for(words, members, later, @unfinished)
    }
  }
}

// These affect the time and the memory that a search takes, and never the scores that it finds.
pub data Limits {
  max_steps: Size = 4_000_000,  // A family with more paths than this is divided.
  max_work: Size = 20_000_000,  // After adding up about this many terms, the rest is given back.
  max_lanes: Size = stage.max_lanes,
}

// Other work is counted in terms too, at these rough rates.
pub const work_per_branch = 100
const work_per_scored_word = 5

pub fn work_to_score(word_count: Size) -> Int {
  work_per_branch + word_count * work_per_scored_word
}

// Scoring many grids in vain means that the terms overrate them. A branch that's given back gets
// new terms, which are tighter, and which cost about as much as scoring one grid for this many
// placements.
const placements_per_miss = 16
const min_misses = 200

type Descent {
  members: Family,
  word_count: Size,
  stages: List<Stage>,
  terms: List<StageTerms>,  // It has each stage's, for the current branch.
  needed: List<Letters>,    // For each square, it has the letters that some word needs there.
  counter: Scorer,
  leaders: Leaderboard,
  board: Grid,  // It has the letters of the squares that are settled.
  work_left: Int,
  misses_left: Int,
  dropped: List<Size>,  // It counts each stage's dropped lanes.
  scored_count: Size = 0,
  contender_count: Size = 0,  // These are the scored grids that were above the score to beat.
  finds: List<Entry> = [],
  unfinished: List<Family> = [],
  start: ProofOnly<Leaderboard>,
}
  claim @members.has(@board) and stage.are_chained(@stages, @members)
  claim @leaders.came_from(@start, @finds)

// The family has to have an open square. Returns none if it's too large. When its work runs out,
// this gives back the rest as smaller families, so that no core is kept busy for long.
pub fn explore(words: Trie, members: Family, leaders: Leaderboard, limits: Limits) -> Outcome? {
  claim if result is some(outcome) { outcome.loses_nothing(words, members, leaders) }

  // The squares with the most neighbors get the lowest bits, so the search settles them first.
  fields = try Fields.new(members, members.open_squares(), term.max_field_bits)
  if placement.seems_too_large(words, members, fields, limits.max_steps) { return none }
  found = try placement.find_all(words, members, fields, limits.max_steps)
  (word_count, needed) = (found.word_ends.size, needed_letters(members, found))
  misses_left = min_misses + found.all.size / placements_per_miss
  stages = stage.all_for(members, fields, limits.max_lanes)
  var terms = stages.map(_ => StageTerms.new())
  all_terms = term.from_placements(found)
  spec (placements, weights) = (all_terms.placements, all_terms.weights)
  terms[0] = try stages[0].take_terms(all_terms)
  proof leaderboard.includes_itself(leaders)
  var descent = Descent {
    members,
    word_count,
    dropped: List.filled(stages.size, 0),
    stages,
    terms,
    needed,
    counter: Scorer.new(words),
    leaders,
    board: members.first_member(),
    work_left: limits.max_work,
    misses_left,
    start: proof_only(leaders),
  }

  spec (whole, at_first) = (descent.branch(0), descent.state())
  proof first_branch_is_sound(whole, found, placements, weights)
  descent.descend(0)
  spec at_last = descent.state()

  var ruled_out = Nat.zero()
  for level, count in descent.dropped {
    lane_count = Nat.from_u64(u64(descent.stages[level].lane_count))
    ruled_out = ruled_out.mul(lane_count).add(Nat.from_u64(u64(count)))
  }

  tally = Tally { scored: Nat.from_u64(u64(descent.scored_count)), ruled_out }
  outcome = Outcome { finds: descent.finds, tally, unfinished: descent.unfinished }
  proof nothing_is_lost(whole, at_first, at_last, leaders, outcome)
  outcome
}

fn needed_letters(members: Family, found: Placements) -> List<Letters> {
  proved require found.fields.is_for(members)
  claim every field in found.fields.list {
    are_needed(result.get(field.square) else 0, members, found, field)
  }

  var needed = List.filled(members.allowed.size, u32(0))
  for done, field in found.fields.list {
    invariant every earlier in found.fields.list[..done] {
      are_needed(needed.get(earlier.square) else 0, members, found, earlier)
    }

    needed[field.square] = needed_in(field, members, found)
  }

  needed
}

fn needed_in(field: placement.Field, members: Family, found: Placements) -> Letters {
  proved require field.suits(members)
  claim are_needed(result, members, found, field)

  var needed: Letters = 0
  code_bits = (u64(1) << (field.end - field.start)) - 1
  letters = grid.list_letters(members.allowed[field.square])
  prove every each in found.all { field.value_in(each) == (each >> field.start) & code_bits } by {
    placement.value_is_shifted(field.start, field.end, each)
  }

  for position, letter in letters {
    invariant every i in 0..position {
      grid.has_letter(needed, letters[i])
        or every each in found.all { field.value_in(each) != i + 1 }
    }

    if found.all.any(each => (each >> field.start) & code_bits == u64(position + 1)) {
      needed |= u32(1) << letter
    }
  }

  needed
}

// Deals with every grid that differs from `board` only in the squares of this stage and later ones.
fn Descent.descend(edit self, level: Size) {
  spec branch = (old self).branch(level)
  spec at_first = (old self).state()
  proved require level < min(@stages.size, @terms.size) and branch.is_sound()
  claim @is_inside(old self, level)
  claim branch.is_done(at_first, @state())

  proof branch_begins(branch, at_first)
  bounds = @stages[level].bounds(@terms[level])
  @work_left -= @terms[level].size + work_per_branch

  alike = ~@terms[level].particular_lanes()
  var has_descended = false
  var losing: Lanes = 0  // No grid of these lanes is a contender.
  for lane in 0..@stages[level].lane_count {
    invariant @is_inside(old self, level)
    invariant branch.is_midway(at_first, @state(), lane, losing)

    bit = u64(1) << lane
    spec (before, losing_before) = (@state(), losing)
    if min(bounds[lane], @word_count) <= @leaders.score_to_beat()
        or losing & bit != 0
        or @is_outdone(level, lane, losing) {
      proof lane_is_dropped(branch, at_first, before, lane, losing, bounds[lane])
      @dropped[level] += 1
      losing |= bit
      continue
    }

    @stages[level].give_letters(lane, edit @board)
    (scored_before, contenders_before) = (@scored_count, @contender_count)
    spec board = @board
    if level + 1 == @stages.size {
      @score_board()
      proof grid_is_scored(branch, lane, board, before, @state())
    } else if min(@work_left, @misses_left) <= 0 and has_descended {
      @unfinished.push(@narrowed(level))
      proof lane_is_given_back(branch, lane, board, before, @state())
    } else {
      has_descended = true
      @stages[level + 1].narrow(@terms[level], lane, edit @terms[level + 1])
      spec child = @branch(level + 1)
      proof child_is_sound(branch, lane, child)
      @descend(level + 1)
      proof child_is_done(branch, lane, child, before, @state())
    }

    if @contender_count == contenders_before and @unfinished.is_empty() {
      losing |= bit

      // If no grid had to be scored, the terms alone ruled the lane out, and so any with the same.
      if @scored_count == scored_before and alike & bit != 0 { losing |= alike }
    }

    proof lane_is_done(branch, at_first, before, @state(), lane, losing_before, losing, alike)
  }
}

// If no word needs a lane's letter in some square, any other letter there would spell all the same
// words. So the lane can't do better than a losing one that only differs in that square.
fn Descent.is_outdone(self, level: Size, lane: Lane, losing: Lanes) -> Bool {
  claim if result {
    has_losing_rival(@stages[level].digits, @needed, lane, losing)
  }

  for digit in @stages[level].digits {
    position = digit.position_in(lane)
    if grid.has_letter(@needed[digit.square], digit.letters[position]) { continue }
    for other in 0..digit.letters.size {
      if (losing >> (lane + (other - position) * digit.stride)) & 1 == 1 {
        prove is_losing_rival(digit, @needed, lane, losing, other)
        return true
      }
    }
  }

  false
}

// The terms don't cancel every second path of a word, so even a single grid's bound can be too
// high.
fn Descent.score_board(edit self) {
  spec score_had = score_of((old @counter).trie, old @board)
  claim @has_setting_of(old self) and @terms == old @terms and @board == old @board
  claim @state().follows((old self).state()) and @scored_count > old @scored_count
  claim @leaders.settles(@board, score_had)
  claim @contender_count > old @contender_count or score_had <= @leaders.score_to_beat()

  @scored_count += 1
  score = @counter.score(@board)
  @work_left -= work_to_score(score)
  proof leaderboard.includes_itself(@leaders)
  if score <= @leaders.score_to_beat() {
    @misses_left -= 1
    return
  }

  @contender_count += 1
  @work_left -= @leaders.work_per_offer()

  // allow(slow-guard): Few grids are offered, and each should be checked against the family.
  if @leaders.offer(@board, score) {
    proof leaderboard.finds_add_up(@leaders, old @leaders, @start, @finds, Entry {
      grid: @board,
      score,
    })

    @finds.push(Entry { grid: @board, score })
  }
}

// Returns the grids that have the board's letters in the squares of this stage and earlier ones.
fn Descent.narrowed(self, level: Size) -> Family {
  claim every board: Grid {
    if @members.has(board) and differ_within(@stages[level].later, @board, board) {
      result.has(board)
    }
  }

  var members = @members
  later = @stages[level].later.list
  for square, letter in @board.letters {
    invariant members.shape == @members.shape and every other, choices in members.allowed {
      choices == @members.allowed[other]
        or (choices == u32(1) << @board.letters[other]
          and every field in later { field.square != other })
    }

    if later.all(field => field.square != square) { members.allowed[square] = u32(1) << letter }
  }

  members
}
