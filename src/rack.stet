// Searches a small grid whose squares all allow the same letters, by first choosing its rack, which
// is its letters in no order. A grid can't spell more words than can be made from its rack, and
// that rules out nearly every rack. src/arrange.stet lays out the others.
//
// A rack is built up a tile at a time, from the most common letter to the rarest. A letter's rank
// is its place in that order, counting from 1.
part proofs/needs, proofs/rack, proofs/jobs

import big { Nat }
import parallel
import ./arrange { Arranger, Coded, Plan, code_at, count_spelled, is_code, is_spelled, max_tiles }
import ./bit_set { has_bit }
import ./branch { are_accounted_for, work_per_branch, work_to_score }
import ./family { Family }
import ./grid { Grid, Letter, Letters, Word, alphabet_size }
import ./leaderboard { Entry, Leaderboard }
import ./mirror
import ./row
import ./rules { is_made_from, score_of, spells }
import ./scorer { Scorer }
import ./shape
import ./tally { Tally }
import ./trie { Node, Trie }

// The ranks of the tiles that a word still needs, in order from the lowest bits up, at five bits
// each. Above those is the word's number.
type Need = u64

const rank_bits: Need = (1 << (5 * max_tiles)) - 1
const max_words = 1 << (64 - 5 * max_tiles)

// Each core takes a rack with this many tiles, and all that can be built from it.
const job_tiles = 4
const jobs_per_round = 128

// These affect the time that a search takes and whether it's given up, and never its scores.
pub data Limits {
  // Racks only pay if their bound is close. The leader's may be this many times the score to beat.
  max_looseness: Size = 5,
  max_work_per_word: Size = 60_000,  // Searching by placements takes about as long as this.
  max_job_work: Size = 4_000_000,    // After this, a job gives back the racks that it has left.
}

type Context {
  words: read Trie,
  size: Size,
  plan: Plan,
  by_rank: List<Letter>,  // It starts with rank 1.
  coded: List<Coded>,     // It has each word, by its number.
  // For a number of squares, a count and a rank, this has the ways to fill those squares from that
  // rank on, with at least that many tiles of the rank itself.
  fillings: List<Int>,
  members: ProofOnly<Family>,
}
  claim @size == @members.allowed.size <= max_tiles and @plan.outline == @members.shape
  claim are_ranked(@by_rank, @members)

// The start of a rack. Later tiles can't have a lower rank than its last.
type Rack {
  tiles: [Letter; max_tiles],
  size: Size,
  last_rank: Size,
  last_count: Size,   // This many tiles have the last rank.
  earlier_ways: Int,  // There are this many ways to put the other tiles in the grid.
  made: List<Coded>,  // These words can be made from the tiles.
  needs: List<Need>,  // These could be, with the tiles that are still to come.
}

// The racks that start with this one and then a tile of this rank.
type Branch { rack: Frozen<Rack>, rank: Size }

type Progress {
  finds: List<Entry> = [],
  unfinished: List<Branch> = [],
  scored: Int = 0,
  ruled_out: Int = 0,
  mirrored: Int = 0,
  work: Int = 0,
}

// Deals with every grid of the leaderboard's family, and returns what became of them. Returns none
// if racks don't suit the family or the words, or it was stopped. Its finds stay on the
// leaderboard.
pub fn search(
  words: Trie,
  edit leaders: Leaderboard,
  limits: Limits,
  should_stop: fn() -> Bool,
) -> Tally? {
  claim leaders.includes(old leaders)
  claim if result is not none { are_accounted_for(words, leaders.family, leaders, []) }

  proof leaderboard.includes_itself(leaders)
  if not suits(leaders.family) or words.word_count > max_words { return none }
  (context, empty) = start(words, leaders.family)
  leader = try leaders.entries.first()
  if context.count_made(empty, leader.grid) > limits.max_looseness * leaders.score_to_beat() {
    return none
  }

  spec root = empty
  var total = Progress {}, open = context.branches_of(empty, leaders.score_to_beat(), edit total)
  proof first_branches_have_all(context, root, leaders, open)
  while not open.is_empty() {
    // Each grid is either settled or in an open branch.
    invariant leaders.includes(old leaders) and leaders.family == context.members
    invariant context.are_sound(open) and context.has_all(leaders, open)

    if total.work > limits.max_work_per_word * words.word_count or should_stop() { return none }
    spec before = leaders
    context.run_round(edit leaders, edit open, limits.max_job_work, edit total)
    proof leaderboard.includes_chain(leaders, before, old leaders)
  }

  proof members_are_settled(context, leaders)
  Tally {
    scored: Nat.from_u64(u64(total.scored)),
    ruled_out: Nat.from_u64(u64(total.ruled_out)),
    mirrored: Nat.from_u64(u64(total.mirrored)),
  }
}

fn Context.run_round(
  self,
  edit leaders: Leaderboard,
  edit open: List<Branch>,
  max_job_work: Int,
  edit total: Progress,
) {
  proved require leaders.family == @members and @are_sound(open) and @has_all(leaders, open)
  claim leaders.family == @members and @are_sound(open) and @has_all(leaders, open)
  claim leaders.includes(old leaders)

  jobs = @next_jobs(edit open, leaders.score_to_beat(), edit total)
  results = parallel.map(jobs, job => @run_job(job, leaders, max_job_work))
  proof round_starts(self, leaders, old open, open, jobs)
  for done, result in take results {
    invariant leaders.includes(old leaders) and leaders.family == @members
    invariant @are_sound(open) and @has_all(leaders, open + jobs[done..])

    spec (earlier, was_open, ended) = (leaders, open, result)
    leaders.offer_all(result.finds)
    total.scored += result.scored
    total.ruled_out += result.ruled_out
    total.mirrored += result.mirrored
    total.work += result.work
    open.append(result.unfinished)
    proof job_is_done(self, old leaders, earlier, leaders, was_open, jobs, done, ended)
  }

  prove open + jobs[jobs.size..] == open
}

fn suits(members: Family) -> Bool {
  members.allowed.size <= max_tiles
    and members.allowed.all(choices => choices == members.allowed[0])
}

// Returns what a search has to know, and the rack with no tiles.
fn start(words: Trie, members: Family) -> (Context, Rack) {
  from words
  proved require suits(members)
  claim result.0.words == words and result.0.members == members
  claim result.1.size == 0 and result.1.is_sound(result.0)

  size = members.allowed.size
  var coded = List<Coded>(), times = [0; alphabet_size]
  list_words(
    words,
    words.root(),
    members.allowed[0],
    0,
    0,
    size,
    edit times,
    edit coded,
    proof_only([]),
  )

  by_rank = ranked_letters(members, coded)
  var rank_of = [u32(0); 32]
  for index, letter in by_rank { rank_of[1 + letter] = u32(1 + index) }

  needs = needs_of(coded, rank_of)
  context = Context {
    words,
    size,
    plan: Plan.new(members.shape),
    fillings: count_fillings(by_rank.size),
    by_rank,
    coded,
    members: proof_only(members),
  }

  empty = Rack {
    tiles: [0; max_tiles],
    size: 0,
    last_rank: 1,
    last_count: 0,
    earlier_ways: 1,
    made: [],
    needs,
  }

  proof empty_rack_is_sound(context, empty, rank_of)
  (context, empty)
}

// Returns the family's letters, with those that the words use most first.
fn ranked_letters(members: Family, coded: [Coded]) -> List<Letter> {
  proved require suits(members)
  claim are_ranked(result, members)

  var uses = [0; 32]
  for word in coded {
    for position in 0..max_tiles { uses[Int((word >> (7 * position)) & 31)] += 1 }
  }

  letters = grid.list_letters(members.allowed[0])
  by_rank = letters.sorted_by(letter => -uses[1 + letter])
  by_rank
}

// Lists the words of at most `size` allowed letters that go on from a prefix of `depth` letters.
// `times` has how often the prefix has each letter.
fn list_words(
  words: Trie,
  node: Node,
  allowed: Letters,
  prefix: Coded,
  depth: Size,
  size: Size,
  edit times: [Int; alphabet_size],
  edit coded: List<Coded>,
  spelled: ProofOnly<List<Letter>>,
) {
  spec listing = Listing { words, allowed, size }
  proved require depth == spelled.size < size <= max_tiles and is_code(prefix, spelled)
  proved require words.nodes.get(words.node_of(spelled)) == node
  proved require every letter: Letter { times[letter] == spelled.count_of(letter) }
  claim times == old times and (old coded).is_prefix_of(coded)
  claim listing.has_all(coded, spelled, 0)

  var letters = node.next_letters() & allowed
  proof other_letters_start_nothing(listing, coded, spelled, letters)
  while letters != 0 {
    invariant times == old times
      and (old coded).is_prefix_of(coded)
      and letters & ~node.next_letters() == 0

    spec (before, letters_before) = (coded, letters)
    proof grid.lowest_letter(letters)
    letter = Letter(letters.trailing_zeros())
    letters &= letters - 1
    child = words.nodes[node.child(letter)]
    longer = prefix | (u64(arrange.code_of(letter, times[letter])) << (7 * depth))
    proof letter_is_coded(prefix, spelled, letter, longer)
    prove node.has(letter) and words.node_of(spelled + [letter]) == node.child(letter)
    if child.is_word() { coded.push(longer) }
    if depth + 1 < size and child.next_letters() != 0 {
      times[letter] += 1
      list_words(
        words,
        child,
        allowed,
        longer,
        depth + 1,
        size,
        edit times,
        edit coded,
        proof_only(spelled + [letter]),
      )
      times[letter] -= 1
    }

    proof letter_is_listed(listing, before, coded, spelled, letters_before, letters, letter, longer)
  }
}

simd fn needs_of(coded: [Coded], rank_of: [u32; 32]) -> List<Need> {
  proved require every rank in rank_of { rank < 32 }
  claim result.size == coded.size
    and every number, need in result { is_need(need, number, coded[number], rank_of) }

  var needs = List<Need>()
  needs.reserve(coded.size)
  while needs.size < coded.size {
    spec first = needs.size
    words = coded[needs.size..].first_items(row.lane_count)
    var padded = [u64(0); row.lane_count], ranks = [[u32(0); row.lane_count]; max_tiles]
    padded[..words.size].copy_from(words)
    for position in 0..max_tiles {
      invariant every done in 0..position {
        every lane: row.Lane {
          ranks[done][lane] == rank_of[code_at(padded[lane], done) % 32]
        }
      }

      ranks[position] = row.of(lane => rank_of[Int((padded[lane] >> (7 * position)) & 31)])
    }

    prove every lane: row.Lane { column(ranks, lane) == ranks_in(padded[lane], rank_of) }
    sort_lanes(edit ranks)
    for lane in 0..words.size {
      invariant needs.size == first + lane
        and every number, need in needs { is_need(need, number, coded[number], rank_of) }

      proof ranks_are_small(column(ranks, lane), padded[lane], rank_of)
      need = packed_ranks(ranks, lane) | (u64(needs.size) << (5 * max_tiles))
      needs.push(need)
    }
  }

  needs
}

// Sorts each lane's ranks from the highest down, with the same swaps for all, so that vectors can
// do them.
inline fn sort_lanes(edit ranks: [row.Row; max_tiles]) {
  claim every lane: row.Lane {
    is_sorted_from(column(ranks, lane), column(old ranks, lane), max_tiles - 1, 0)
  }

  for sorted_count in 1..max_tiles {
    invariant every lane: row.Lane {
      is_sorted_from(column(ranks, lane), column(old ranks, lane), sorted_count - 1, 0)
    }

    for at in reverse 0..sorted_count {
      spec before = ranks
      (a, b) = (ranks[at], ranks[at + 1])
      ranks[at] = row.of(lane => max(a[lane], b[lane]))
      ranks[at + 1] = row.of(lane => min(a[lane], b[lane]))
      prove every lane: row.Lane {
        is_sorted_from(column(ranks, lane), column(old ranks, lane), sorted_count, at)
      } by {
        rank_moves_up(
          column(before, lane),
          column(ranks, lane),
          column(old ranks, lane),
          sorted_count,
          at,
        )
      }
    }
  }
}

inline fn packed_ranks(ranks: [row.Row; max_tiles], lane: row.Lane) -> Need {
  proved require every rank in column(ranks, lane) { 0 <= rank < 32 }
  claim result == packed(column(ranks, lane), max_tiles)

  var need: Need = 0
  for position in 0..max_tiles {
    invariant need == packed(column(ranks, lane), position)

    rank = ranks[position][lane]
    need = (need << (5 * Int(rank != 0))) | u64(rank)
  }

  need
}

fn count_fillings(rank_count: Size) -> List<Int> {
  var fillings = List.filled((max_tiles + 1) * (max_tiles + 1) * 32, 0)
  for squares in 1..=max_tiles {
    for rank in 1..=rank_count {
      var ways = 0
      for count in reverse 1..=squares {
        ways += binomial(squares, count) * (rank_count - rank).pow(squares - count)
        fillings[filling_index(squares, count, rank)] = ways
      }
    }
  }

  fillings
}

fn filling_index(squares: Size, count: Size, rank: Size) -> Size {
  (squares * (max_tiles + 1) + count) * 32 + rank
}

fn binomial(n: Size, k: Size) -> Int {
  arrange.factorials[n] / (arrange.factorials[k] * arrange.factorials[n - k])
}

// Counts the words that can be made from a grid's rack.
fn Context.count_made(self, empty: Rack, board: Grid) -> Size {
  var rack: Rack? = none
  for index, letter in @by_rank {
    for _ in 0..board.letters.count(other => other == letter) {
      rack = if rack is some(last) {
        @with_tile(last, index + 1)
      } else {
        @with_tile(empty, index + 1)
      }
    }
  }

  rack?.made.size else panic("the grid has none of its family's letters")
}

// Returns the branches that could have a winning grid, with the most common letter's last.
fn Context.branches_of(
  self,
  take rack: Rack,
  score_to_beat: Int,
  edit progress: Progress,
) -> List<Branch> {
  proved require rack.is_sound(self) and rack.size < @size
  claim @are_sound(result) and (old rack).is_divided(self, result, score_to_beat)
  claim progress.finds == old progress.finds and progress.unfinished == old progress.unfinished

  spec whole = rack
  var ranks = @hopeful_ranks(rack, score_to_beat, edit progress)
  shared = Frozen.of(rack)
  var branches = List<Branch>()
  while ranks != 0 {
    invariant every rank in 0..64 {
      if has_bit(ranks, rank) {
        whole.can_take(self, rank)
      } else {
        whole.loses(self, rank, score_to_beat) or any each in branches { each.rank == rank }
      }
    }

    branches.push(Branch { rack: shared, rank: ranks.trailing_zeros() })
    ranks &= ranks - 1
  }

  branches.reverse()
  proof branches_divide_rack(self, whole, branches, score_to_beat)
  branches
}

// Divides the open branches until there's a round of jobs.
fn Context.next_jobs(
  self,
  edit open: List<Branch>,
  score_to_beat: Int,
  edit progress: Progress,
) -> List<Branch> {
  proved require @are_sound(open)
  claim @are_sound(open)
    and @are_sound(result)
    and @keeps_winners(old open, open + result, score_to_beat)

  var jobs = List<Branch>()
  while jobs.size < jobs_per_round and open.pop() is some(branch) {
    invariant @are_sound(open)
      and @are_sound(jobs)
      and @keeps_winners(old open, open + jobs, score_to_beat)

    spec (rest, taken) = (open, branch)
    if branch.rack.size + 1 >= min(job_tiles, @size) {
      proof branch_is_moved(self, old open, rest, taken, jobs, score_to_beat)
      jobs.push(branch)
    } else {
      rack = @with_tile(branch.rack, branch.rank)
      spec longer = rack
      open.append(@branches_of(rack, score_to_beat, edit progress))
      proof branch_is_divided(
        self,
        old open,
        rest,
        taken,
        jobs,
        longer,
        open[rest.size..],
        score_to_beat,
      )
      prove open == rest + open[rest.size..]
    }
  }

  jobs
}

type Job {
  leaders: Leaderboard,
  arranger: Arranger,
  counter: Scorer,
  max_work: Int,
  progress: Progress,
  start: ProofOnly<Leaderboard>,
}

fn Context.run_job(self, branch: Branch, leaders: Leaderboard, max_work: Int) -> Progress {
  proved require leaders.family == @members and branch.is_sound(self)
  claim @are_sound(result.unfinished) and result.loses_nothing(self, branch, leaders)

  var job = Job {
    leaders,
    arranger: Arranger.new(@plan),
    counter: Scorer.new(@words),
    max_work,
    progress: Progress {},
    start: proof_only(leaders),
  }

  @descend(@with_tile(branch.rack, branch.rank), edit job)
  proof job_loses_nothing(self, branch, leaders, job.leaders, job.progress)
  job.progress
}

fn Context.descend(self, take rack: Rack, edit job: Job) {
  proved require rack.is_sound(self) and job.is_for(self)
  claim job.is_for(self) and job.goes_on_from(old job)
  claim every deal: Deal {
    if (old rack).holds(self, deal) { @is_dealt(deal, job.leaders, job.progress.unfinished) }
  }

  if rack.size == @size { return job.lay_out(rack, proof_only(self)) }
  spec (whole, limit) = (rack, job.leaders.score_to_beat())
  branches = @branches_of(rack, job.leaders.score_to_beat(), edit job.progress)
  proof descent_starts(self, whole, branches, job.leaders, job.progress.unfinished)
  for at, branch in reverse branches {
    // Each of the rack's grids is settled, given back, or in a branch that's still to come.
    invariant job.is_for(self) and job.goes_on_from(old job)
    invariant whole.is_dealt(self, job.leaders, job.progress.unfinished, branches[..at])

    spec (earlier, was_open) = (job.leaders, job.progress.unfinished)
    proof leaderboard.includes_itself(earlier)
    if job.progress.work > job.max_work {
      job.progress.unfinished.push(branch)
    } else {
      @descend(@with_tile(branch.rack, branch.rank), edit job)
    }

    proof branch_is_dealt(
      self, whole, branches, at, earlier, was_open, job.leaders, job.progress.unfinished,
    )
    proof leaderboard.includes_chain(job.leaders, earlier, old job.leaders)
  }
}

fn Job.lay_out(edit self, rack: Rack, context: ProofOnly<Context>) {
  proved require rack.is_sound(context) and rack.size == context.size and @is_for(context)
  claim @is_for(context) and @goes_on_from(old self)
  claim every deal: Deal {
    if rack.holds(context, deal) { context.is_dealt(deal, @leaders, @progress.unfinished) }
  }

  proof tiles_are_grouped(context, rack)
  found = @arranger.arrange(rack.tiles[..rack.size], rack.made, @leaders.score_to_beat())
  @progress.ruled_out += found.ruled_out
  @progress.mirrored += found.mirrored
  @progress.work += found.work + rack.made.size
  proof leaderboard.includes_itself(@leaders)
  for done, letters in found.hopeful {
    invariant @is_for(context) and @goes_on_from(old self)
    invariant every earlier in found.hopeful[..done] { context.is_laid_out(earlier, @leaders) }

    board = Grid { shape: @leaders.family.shape, letters: letters[..rack.size] }
    score = @counter.score(board)
    @progress.scored += 1
    @progress.work += work_to_score(score)
    spec (before, finds, offered) = (@leaders, @progress.finds, board)

    // allow(slow-guard): Few grids are offered, and each should be checked against the family.
    if @leaders.offer(board, score) {
      @progress.finds.push(Entry { grid: board, score })
      @progress.work += @leaders.work_per_offer()
      proof leaderboard.finds_add_up(@leaders, before, @start, finds, Entry {
        grid: offered,
        score,
      })
    }

    proof leaderboard.includes_chain(@leaders, before, old @leaders)
    proof grid_is_laid_out(context, before, @leaders, found.hopeful, done)
  }

  proof rack_is_laid_out(context, rack, old @leaders, @leaders, found.hopeful, @progress.unfinished)
}

// A word's column in a table of counts says how many of the tiles to come it needs. If that's all
// of them, the column is its second rank, or 0 if there's only one to come.
const all_but_one = 30
const fewer = 31

// Returns a bit for each rank that the next tile could have in a winning grid, and counts the grids
// of the other ranks as ruled out.
simd fn Context.hopeful_ranks(
  self,
  rack: Rack,
  score_to_beat: Int,
  edit progress: Progress,
) -> u32 {
  proved require rack.is_sound(self) and rack.size < @size
  claim progress.finds == old progress.finds and progress.unfinished == old progress.unfinished
  claim every rank in 0..64 {
    if has_bit(result, rank) {
      rack.last_rank <= rank <= @by_rank.size
    } else {
      rack.loses(self, rank, score_to_beat)
    }
  }

  to_come = @size - rack.size
  counts = count_cells(rack.needs, to_come)
  progress.work += work_per_branch + rack.needs.size / 4

  // After the next tile, a word that needs all the others is only made if the first of those has
  // its rank. So such words count for the best one rank, and the rest count in any case.
  var hopeful: u32 = 0, later_all = [u32(0); 32], later_fewer = 0
  proof other_ranks_are_empty(self, rack, score_to_beat)
  for rank in reverse rack.last_rank..@by_rank.size + 1 {
    invariant every later in rank..@by_rank.size + 1 {
      later_all[later] == counts[32 * later + all_but_one]
    }

    invariant progress.finds == old progress.finds
      and progress.unfinished == old progress.unfinished
    invariant later_fewer == count_fewer(rack.needs, to_come, rank, @by_rank.size)
    invariant every each in 0..64 {
      if has_bit(hopeful, each) {
        rack.last_rank <= each <= @by_rank.size
      } else {
        rack.last_rank <= each < rank or rack.loses(self, each, score_to_beat)
      }
    }

    own = counts[32 * rank..32 * rank + 32]
    var most: u32 = 0
    for next in 0..32 {
      invariant every done in 0..min(next, all_but_one) { own[done] + later_all[done] <= most }

      most = max(most, if next < all_but_one { own[next] + later_all[next] } else { 0 })
    }

    proof fewer_are_added(rack.needs, to_come, rank, @by_rank.size)
    if rack.made.size + own[all_but_one] + own[fewer] + later_fewer + most > score_to_beat {
      hopeful |= u32(1) << rank
    } else {
      proof rank_loses(self, rack, rank, counts, later_all, most, score_to_beat)
      progress.ruled_out += @grid_count(rack, rank)
    }

    later_all[rank] = own[all_but_one]
    later_fewer += own[fewer]
  }

  hopeful
}

// Counts the words in a table that has a row for the first rank that each needs.
inline fn count_cells(needs: [Need], to_come: Size) -> [u32; 32 * 32] {
  proved require 1 <= to_come <= max_tiles
  claim every cell in 0..32 * 32 { result[cell] == count_in_cell(needs, to_come, cell) }

  (needs_all, needs_most) = (u64(1) << (5 * (to_come - 1)), u64(1) << (5 * max(to_come - 2, 0)))
  var counts = [u32(0); 32 * 32], cells = [u16(0); 256], first = 0
  while first < needs.size {
    batch = needs[first..].first_items(256)
    for i, need in batch {
      invariant every done in 0..i { cells[done] == cell_of(needs[first + done], to_come) }

      ranks = need & rank_bits
      kind = if ranks >= needs_all {
        (ranks >> 5) & 31
      } else if ranks >= needs_most {
        all_but_one
      } else {
        fewer
      }

      cells[i] = u16(32 * (ranks & 31) + kind)
    }

    for i, cell in cells[..batch.size] {
      invariant every each in 0..32 * 32 {
        counts[each] == count_in_cell(needs[..first + i], to_come, each)
      }

      counts[cell] += 1
    }

    first += batch.size
  }

  counts
}

// Counts the grids whose racks start with this one and then a tile of this rank.
inline fn Context.grid_count(self, rack: Rack, rank: Size) -> Int {
  count = rack.count_with(rank)
  @earlier_ways_with(rack, rank)
    * @fillings[filling_index(@size - rack.size - 1 + count, count, rank)]
}

inline fn Rack.count_with(self, rank: Size) -> Size {
  if rank == @last_rank { @last_count + 1 } else { 1 }
}

inline fn Context.earlier_ways_with(self, rack: Rack, rank: Size) -> Int {
  if rank == rack.last_rank { return rack.earlier_ways }
  rack.earlier_ways * binomial(@size - rack.size + rack.last_count, rack.last_count)
}

const batch_size = 512

simd fn Context.with_tile(self, rack: Rack, rank: Size) -> Rack {
  claim result.size == rack.size + 1
  claim if rack.can_take(self, rank) { result.is_sound(self) and result.follows(self, rack, rank) }

  spec tile = Tile { rank, later: @size - rack.size - 1 }
  needs_all = u64(1) << (5 * (@size - rack.size - 1))
  wanted = u64(rank)
  letter = @by_rank[rank - 1]
  var needs = List<Need>(), made = rack.made, start = 0
  var waiting = [u32(0); batch_size + row.lane_count]
  var finished = [u32(0); batch_size + row.lane_count]
  while start < rack.needs.size {
    invariant 0 <= start <= rack.needs.size and needs == tile.waiting(rack.needs[..start])
    invariant made == rack.made + @words_of(tile.finished(rack.needs[..start]))

    batch = rack.needs[start..].first_items(batch_size)
    (waiting_count, finished_count) =
      sort_out(batch, wanted, needs_all, edit waiting, edit finished, proof_only(tile))
    spec (made_before, needs_before) = (made, needs)
    for done, index in finished[..finished_count] {
      invariant made == made_before + @words_of(picked(batch, finished[..done]))

      made.push(@coded[Int(batch[index] >> (5 * max_tiles))])
    }

    for done, index in waiting[..waiting_count] {
      invariant needs == needs_before + picked(batch, waiting[..done])

      needs.push(batch[index])
    }

    start += batch.size
  }

  for edit need in needs {
    need = if need & 31 == wanted { (need & ~rank_bits) | ((need & rank_bits) >> 5) } else { need }
  }

  var tiles = rack.tiles
  tiles[rack.size] = letter
  longer = Rack {
    tiles,
    size: rack.size + 1,
    last_rank: rank,
    last_count: rack.count_with(rank),
    earlier_ways: @earlier_ways_with(rack, rank),
    made,
    needs,
  }

  proof if rack.can_take(self, rank) { tile_is_added(self, rack, rank, longer) }
  longer
}

// Lists the positions of the words that still need tiles after the one that's wanted, and of those
// that it finishes. Returns how many there are of each.
inline fn sort_out(
  batch: [Need],
  wanted: u64,
  needs_all: u64,
  edit waiting: [u32],
  edit finished: [u32],
  tile: ProofOnly<Tile>,
) -> (Size, Size) {
  proved require wanted == tile.rank >= 1 and needs_all == power_of_32(tile.later)
  claim result.0 <= waiting.size and picked(batch, waiting[..result.0]) == tile.waiting(batch)
  claim result.1 <= finished.size and picked(batch, finished[..result.1]) == tile.finished(batch)

  var waiting_count = 0, finished_count = 0, first = 0, block = [u64(0); row.lane_count]
  while first < batch.size {
    invariant first >= 0 and first % row.lane_count == 0
    invariant 0 <= waiting_count <= waiting.size
      and picked(batch, waiting[..waiting_count]) == tile.waiting(batch[..min(first, batch.size)])
    invariant 0 <= finished_count <= finished.size
      and picked(batch, finished[..finished_count])
        == tile.finished(batch[..min(first, batch.size)])

    if first + row.lane_count <= batch.size {
      block.copy_from(batch[first..first + row.lane_count])
    } else {
      block = [0; row.lane_count]
      for i, need in batch[first..] { block[i] = need }
    }

    // A word is kept if it needs this tile next, or if it can do without it.
    uses_tile = row.lanes_where(i => block[i] & 31 == wanted)
    can_skip = row.lanes_where(i => (block[i] & 31 > wanted) & (block[i] & rank_bits < needs_all))
    is_made = row.lanes_where(i => block[i] & rank_bits == wanted)
    waits = (uses_tile | can_skip) & ~is_made
    spec (waiting_before, finished_before) = (waiting[..waiting_count], finished[..finished_count])
    waiting_count = row.put_positions(edit waiting, waiting_count, first, waits)
    finished_count = row.put_positions(edit finished, finished_count, first, is_made)
    proof {
      row_is_filtered(
        batch,
        first,
        waits,
        waiting_before,
        waiting[..waiting_count],
        need => tile.leaves_waiting(need),
      )
      row_is_filtered(
        batch,
        first,
        is_made,
        finished_before,
        finished[..finished_count],
        need => tile.finishes(need),
      )
    }

    first += row.lane_count
  }

  (waiting_count, finished_count)
}
