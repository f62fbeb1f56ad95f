// Branch and bound within one family whose placements fit in memory. It gives the open squares
// letters a stage at a time, and drops each branch whose bound can't win a place on the
// leaderboard.
import big { Nat }
import ./family { Family }
import ./grid { Grid, Letters }
import ./leaderboard { Entry, Leaderboard }
import ./placement { Fields, Placement, Placements }
import ./scorer { Scorer }
import ./stage { Lane, Lanes, Stage, StageTerms }
import ./tally { Tally }
import ./term
import ./trie { Trie }

// Each of a family's grids is either in the tally or in one of the unfinished families. `finds` has
// those that won a place.
pub data Outcome { finds: List<Entry> = [], tally: Tally = Tally {}, unfinished: List<Family> = [] }

// These affect the time and the memory that a search takes, and never the scores that it finds.
pub data Limits {
  max_steps: Size = 4_000_000,  // A family with more paths than this is divided.
  max_work: Size = 20_000_000,  // After adding up about this many terms, the rest is given back.
  max_lanes: Size = stage.max_lanes,
}

// Other work is counted in terms too, at these rough rates.
const work_per_branch = 100
const work_per_scored_word = 5

// Scoring many grids in vain means that the terms overrate them. A branch that's given back gets
// new terms, which are tighter, and which cost about as much as scoring one grid for this many
// placements.
const placements_per_miss = 16
const min_misses = 200

type Descent {
  members: Family,
  word_count: Size,
  stages: List<Stage>,
  terms: List<StageTerms>,  // It has each stage's, for the current branch.
  needed: List<Letters>,    // For each square, it has the letters that some word needs there.
  counter: Scorer,
  leaders: Leaderboard,
  board: Grid,  // It has the letters of the squares that are settled.
  work_left: Int,
  misses_left: Int,
  dropped: List<Size>,  // It counts each stage's dropped lanes.
  scored_count: Size = 0,
  contender_count: Size = 0,  // These are the scored grids that were above the score to beat.
  finds: List<Entry> = [],
  unfinished: List<Family> = [],
}

// The family has to have an open square. Returns none if it's too large. When its work runs out,
// this gives back the rest as smaller families, so that no core is kept busy for long.
pub fn explore(words: Trie, members: Family, leaders: Leaderboard, limits: Limits) -> Outcome? {
  // The squares with the most neighbors get the lowest bits, so the search settles them first.
  fields = try Fields.new(members, members.open_squares(), term.max_field_bits)
  if placement.seems_too_large(words, members, fields, limits.max_steps) { return none }
  found = try placement.find_all(words, members, fields, limits.max_steps)
  (word_count, needed) = (found.word_ends.size, needed_letters(members, found))
  misses_left = min_misses + found.all.size / placements_per_miss
  stages = stage.all_for(members, fields, limits.max_lanes)
  var terms = stages.map(_ => StageTerms.new())
  terms[0] = try stages[0].take_terms(term.from_placements(found))
  var descent = Descent {
    members,
    word_count,
    dropped: List.filled(stages.size, 0),
    stages,
    terms,
    needed,
    counter: Scorer.new(words),
    leaders,
    board: members.first_member(),
    work_left: limits.max_work,
    misses_left,
  }

  descent.descend(0)

  var ruled_out = Nat.zero()
  for level, count in descent.dropped {
    lane_count = Nat.from_u64(u64(descent.stages[level].lane_count))
    ruled_out = ruled_out.mul(lane_count).add(Nat.from_u64(u64(count)))
  }

  tally = Tally { scored: Nat.from_u64(u64(descent.scored_count)), ruled_out }
  Outcome { finds: descent.finds, tally, unfinished: descent.unfinished }
}

fn needed_letters(members: Family, found: Placements) -> List<Letters> {
  var needed = List.filled(members.allowed.size, u32(0))
  for field in found.fields.list {
    code_bits = (u64(1) << (field.end - field.start)) - 1
    for position, letter in grid.list_letters(members.allowed[field.square]) {
      if found.all.any(each => (each >> field.start) & code_bits == u64(position + 1)) {
        needed[field.square] |= u32(1) << letter
      }
    }
  }

  needed
}

// Deals with every grid that differs from `board` only in the squares of this stage and later ones.
fn Descent.descend(edit self, level: Size) {
  bounds = @stages[level].bounds(@terms[level])
  @work_left -= @terms[level].size + work_per_branch

  alike = ~@terms[level].particular_lanes()
  var has_descended = false
  var losing: Lanes = 0  // No grid of these lanes is a contender.
  for lane in 0..@stages[level].lane_count {
    bit = u64(1) << lane
    if min(bounds[lane], @word_count) <= @leaders.score_to_beat()
        or losing & bit != 0
        or @is_outdone(level, lane, losing) {
      @dropped[level] += 1
      losing |= bit
      continue
    }

    for digit in @stages[level].digits {
      @board.letters[digit.square] = digit.letters[digit.position_in(lane)]
    }

    (scored_before, contenders_before) = (@scored_count, @contender_count)
    if level + 1 == @stages.size {
      @score_board()
    } else if min(@work_left, @misses_left) <= 0 and has_descended {
      @unfinished.push(@narrowed(level))
    } else {
      has_descended = true
      @stages[level + 1].narrow(@terms[level], lane, edit @terms[level + 1])
      @descend(level + 1)
    }

    if @contender_count == contenders_before and @unfinished.is_empty() {
      losing |= bit

      // If no grid had to be scored, the terms alone ruled the lane out, and so any with the same.
      if @scored_count == scored_before and alike & bit != 0 { losing |= alike }
    }
  }
}

// If no word needs a lane's letter in some square, any other letter there would spell all the same
// words. So the lane can't do better than a losing one that only differs in that square.
fn Descent.is_outdone(self, level: Size, lane: Lane, losing: Lanes) -> Bool {
  for digit in @stages[level].digits {
    position = digit.position_in(lane)
    if grid.has_letter(@needed[digit.square], digit.letters[position]) { continue }
    for other in 0..digit.letters.size {
      if (losing >> (lane + (other - position) * digit.stride)) & 1 == 1 { return true }
    }
  }

  false
}

// The terms don't cancel every second path of a word, so even a single grid's bound can be too
// high.
fn Descent.score_board(edit self) {
  @scored_count += 1
  score = @counter.score(@board)
  @work_left -= work_per_branch + score * work_per_scored_word
  if score <= @leaders.score_to_beat() {
    @misses_left -= 1
    return
  }

  @contender_count += 1

  // allow(slow-guard): Few grids are offered, and each should be checked against the family.
  if @leaders.offer(@board, score) { @finds.push(Entry { grid: @board, score }) }
}

// Returns the grids that have the board's letters in the squares of this stage and earlier ones.
fn Descent.narrowed(self, level: Size) -> Family {
  var members = @members
  for settled in @stages[..=level] {
    for digit in settled.digits {
      members.allowed[digit.square] = u32(1) << @board.letters[digit.square]
    }
  }

  members
}
