// Searches a small grid whose squares all allow the same letters, by first choosing its rack, which
// is its letters in no order. A grid can't spell more words than can be made from its rack, and
// that rules out nearly every rack. src/arrange.stet lays out the others.
//
// A rack is built up a tile at a time, from the most common letter to the rarest. A letter's rank
// is its place in that order, counting from 1.
import big { Nat }
import parallel
import ./arrange { Arranger, Coded, Plan, max_tiles }
import ./family { Family }
import ./grid { Grid, Letter, Letters, alphabet_size }
import ./leaderboard { Entry, Leaderboard }
import ./row
import ./scorer { Scorer }
import ./shape
import ./tally { Tally }
import ./trie { Node, Trie }

// The ranks of the tiles that a word still needs, in order from the lowest bits up, at five bits
// each. Above those is the word's number.
type Need = u64

const rank_bits: Need = (1 << (5 * max_tiles)) - 1
const max_words = 1 << (64 - 5 * max_tiles)

// Each core takes a rack with this many tiles, and all that can be built from it.
const job_tiles = 4
const jobs_per_round = 128

// These affect the time that a search takes and whether it's given up, and never its scores.
pub data Limits {
  // Racks only pay if their bound is close. The leader's may be this many times the score to beat.
  max_looseness: Size = 5,
  max_work_per_word: Size = 60_000,  // Searching by placements takes about as long as this.
  max_job_work: Size = 4_000_000,    // After this, a job gives back the racks that it has left.
}

type Context {
  words: read Trie,
  size: Size,
  plan: Plan,
  by_rank: List<Letter>,  // It starts with rank 1.
  coded: List<Coded>,     // It has each word, by its number.
  // For a number of squares, a count and a rank, this has the ways to fill those squares from that
  // rank on, with at least that many tiles of the rank itself.
  fillings: List<Int>,
}

// The start of a rack. Later tiles can't have a lower rank than its last.
type Rack {
  tiles: [Letter; max_tiles],
  size: Size,
  last_rank: Size,
  last_count: Size,   // This many tiles have the last rank.
  earlier_ways: Int,  // There are this many ways to put the other tiles in the grid.
  made: List<Coded>,  // These words can be made from the tiles.
  needs: List<Need>,  // These could be, with the tiles that are still to come.
}

// The racks that start with this one and then a tile of this rank.
type Branch { rack: Frozen<Rack>, rank: Size }

type Progress {
  finds: List<Entry> = [],
  unfinished: List<Branch> = [],
  scored: Int = 0,
  ruled_out: Int = 0,
  mirrored: Int = 0,
  work: Int = 0,
}

// Deals with every grid of the leaderboard's family, and returns what became of them. Returns none
// if racks don't suit the family or the words, or it was stopped. Its finds stay on the
// leaderboard.
pub fn search(
  words: Trie,
  edit leaders: Leaderboard,
  limits: Limits,
  should_stop: fn() -> Bool,
) -> Tally? {
  if not suits(leaders.family) or words.word_count > max_words { return none }
  (context, empty) = start(words, leaders.family)
  leader = try leaders.entries.first()
  if context.count_made(empty, leader.grid) > limits.max_looseness * leaders.score_to_beat() {
    return none
  }

  var total = Progress {}, open = context.branches_of(empty, leaders.score_to_beat(), edit total)
  while not open.is_empty() {
    if total.work > limits.max_work_per_word * words.word_count or should_stop() { return none }
    jobs = context.next_jobs(edit open, leaders.score_to_beat(), edit total)
    results = parallel.map(jobs, job => context.run_job(job, leaders, limits.max_job_work))
    for result in take results {
      // allow(slow-guard): Few grids are offered, and each should be checked against the family.
      for find in result.finds { _ = leaders.offer(find.grid, find.score) }
      total.scored += result.scored
      total.ruled_out += result.ruled_out
      total.mirrored += result.mirrored
      total.work += result.work
      open.append(result.unfinished)
    }
  }

  Tally {
    scored: Nat.from_u64(u64(total.scored)),
    ruled_out: Nat.from_u64(u64(total.ruled_out)),
    mirrored: Nat.from_u64(u64(total.mirrored)),
  }
}

fn suits(members: Family) -> Bool {
  members.allowed.size <= max_tiles
    and members.allowed.all(choices => choices == members.allowed[0])
}

// Returns what a search has to know, and the rack with no tiles.
fn start(words: Trie, members: Family) -> (Context, Rack) {
  from words

  size = members.allowed.size
  var coded = List<Coded>(), times = [0; alphabet_size]
  list_words(words, words.root(), members.allowed[0], 0, size, edit times, edit coded)

  var uses = [0; 32]
  for word in coded {
    for position in 0..max_tiles { uses[Int((word >> (7 * position)) & 31)] += 1 }
  }

  by_rank = grid.list_letters(members.allowed[0]).sorted_by(letter => -uses[1 + letter])
  var rank_of = [u32(0); 32]
  for index, letter in by_rank { rank_of[1 + letter] = u32(1 + index) }
  needs = needs_of(coded, rank_of)
  context = Context {
    words,
    size,
    plan: Plan.new(members.shape),
    fillings: count_fillings(by_rank.size),
    by_rank,
    coded,
  }

  (
    context,
    Rack {
      tiles: [0; max_tiles],
      size: 0,
      last_rank: 1,
      last_count: 0,
      earlier_ways: 1,
      made: [],
      needs,
    },
  )
}

// Lists the words that go on from a prefix with at most `room` more of the allowed letters. `times`
// has how often the prefix has each letter.
fn list_words(
  words: Trie,
  node: Node,
  allowed: Letters,
  prefix: Coded,
  room: Size,
  edit times: [Int; alphabet_size],
  edit coded: List<Coded>,
) {
  shift = prefix.bit_width().round_up(7)
  grid.each_letter(node.next_letters() & allowed, letter => {
    child = words.nodes[node.child(letter)]
    longer = prefix | (u64(arrange.code_of(letter, times[letter])) << shift)
    if child.is_word() { coded.push(longer) }
    if room > 1 and child.next_letters() != 0 {
      times[letter] += 1
      list_words(words, child, allowed, longer, room - 1, edit times, edit coded)
      times[letter] -= 1
    }
  })
}

// Sorts each word's ranks, with the same swaps for all words so that vectors can do them.
simd fn needs_of(coded: [Coded], rank_of: [u32; 32]) -> List<Need> {
  var needs = List<Need>()
  needs.reserve(coded.size)
  for words in coded.chunks(row.lane_count) {
    var padded = [u64(0); row.lane_count], ranks = [[u32(0); row.lane_count]; max_tiles]
    padded[..words.size].copy_from(words)
    for position in 0..max_tiles {
      ranks[position] = row.of(lane => rank_of[Int((padded[lane] >> (7 * position)) & 31)])
    }

    for sorted_count in 1..max_tiles {
      for at in reverse 0..sorted_count {
        (a, b) = (ranks[at], ranks[at + 1])
        ranks[at] = row.of(lane => max(a[lane], b[lane]))
        ranks[at + 1] = row.of(lane => min(a[lane], b[lane]))
      }
    }

    for lane in 0..words.size {
      var need: Need = 0
      for position in 0..max_tiles {
        rank = ranks[position][lane]
        need = (need << (5 * Int(rank != 0))) | u64(rank)
      }

      needs.push(need | (u64(needs.size) << (5 * max_tiles)))
    }
  }

  needs
}

fn count_fillings(rank_count: Size) -> List<Int> {
  var fillings = List.filled((max_tiles + 1) * (max_tiles + 1) * 32, 0)
  for squares in 1..=max_tiles {
    for rank in 1..=rank_count {
      var ways = 0
      for count in reverse 1..=squares {
        ways += binomial(squares, count) * (rank_count - rank).pow(squares - count)
        fillings[filling_index(squares, count, rank)] = ways
      }
    }
  }

  fillings
}

fn filling_index(squares: Size, count: Size, rank: Size) -> Size {
  (squares * (max_tiles + 1) + count) * 32 + rank
}

fn binomial(n: Size, k: Size) -> Int {
  arrange.factorials[n] / (arrange.factorials[k] * arrange.factorials[n - k])
}

// Counts the words that can be made from a grid's rack.
fn Context.count_made(self, empty: Rack, board: Grid) -> Size {
  var rack: Rack? = none
  for index, letter in @by_rank {
    for _ in 0..board.letters.count(other => other == letter) {
      rack = if rack is some(last) {
        @with_tile(last, index + 1)
      } else {
        @with_tile(empty, index + 1)
      }
    }
  }

  rack?.made.size else 0
}

// Returns the branches that could have a winning grid, with the most common letter's last.
fn Context.branches_of(
  self,
  take rack: Rack,
  score_to_beat: Int,
  edit progress: Progress,
) -> List<Branch> {
  ranks = @hopeful_ranks(rack, score_to_beat, edit progress)
  shared = Frozen.of(rack)
  var branches = List<Branch>()
  shape.each_square(ranks, rank => branches.push(Branch { rack: shared, rank }))
  branches.reverse()
  branches
}

// Divides the open branches until there's a round of jobs.
fn Context.next_jobs(
  self,
  edit open: List<Branch>,
  score_to_beat: Int,
  edit progress: Progress,
) -> List<Branch> {
  var jobs = List<Branch>()
  while jobs.size < jobs_per_round and open.pop() is some(branch) {
    if branch.rack.size + 1 >= min(job_tiles, @size) {
      jobs.push(branch)
    } else {
      open.append(@branches_of(@with_tile(branch.rack, branch.rank), score_to_beat, edit progress))
    }
  }

  jobs
}

type Job {
  leaders: Leaderboard,
  arranger: Arranger,
  counter: Scorer,
  max_work: Int,
  progress: Progress,
}

fn Context.run_job(self, branch: Branch, leaders: Leaderboard, max_work: Int) -> Progress {
  var job = Job {
    leaders,
    arranger: Arranger.new(@plan),
    counter: Scorer.new(@words),
    max_work,
    progress: Progress {},
  }

  @descend(@with_tile(branch.rack, branch.rank), edit job)
  job.progress
}

fn Context.descend(self, take rack: Rack, edit job: Job) {
  if rack.size == @size { return job.lay_out(rack) }
  for branch in reverse @branches_of(rack, job.leaders.score_to_beat(), edit job.progress) {
    if job.progress.work > job.max_work {
      job.progress.unfinished.push(branch)
    } else {
      @descend(@with_tile(branch.rack, branch.rank), edit job)
    }
  }
}

fn Job.lay_out(edit self, rack: Rack) {
  found = @arranger.arrange(rack.tiles[..rack.size], rack.made, @leaders.score_to_beat())
  @progress.ruled_out += found.ruled_out
  @progress.mirrored += found.mirrored
  @progress.work += found.work + rack.made.size
  for letters in found.hopeful {
    board = Grid { shape: @leaders.family.shape, letters: letters[..rack.size] }
    score = @counter.score(board)
    @progress.scored += 1
    @progress.work += 100 + 5 * score

    // allow(slow-guard): Few grids are offered, and each should be checked against the family.
    if @leaders.offer(board, score) { @progress.finds.push(Entry { grid: board, score }) }
  }
}

// A word's column in a table of counts says how many of the tiles to come it needs. If that's all
// of them, the column is its second rank, or 0 if there's only one to come.
const all_but_one = 30
const fewer = 31

// Returns a bit for each rank that the next tile could have in a winning grid, and counts the grids
// of the other ranks as ruled out.
simd fn Context.hopeful_ranks(
  self,
  rack: Rack,
  score_to_beat: Int,
  edit progress: Progress,
) -> u32 {
  to_come = @size - rack.size
  (needs_all, needs_most) = (u64(1) << (5 * (to_come - 1)), u64(1) << (5 * max(to_come - 2, 0)))
  var counts = [u32(0); 32 * 32], cells = [u16(0); 256]
  for needs in rack.needs.chunks(256) {
    for i, need in needs {
      ranks = need & rank_bits
      column = if ranks >= needs_all {
        (ranks >> 5) & 31
      } else if ranks >= needs_most {
        all_but_one
      } else {
        fewer
      }

      cells[i] = u16(32 * (ranks & 31) + column)
    }

    for cell in cells[..needs.size] { counts[cell] += 1 }
  }

  progress.work += 100 + rack.needs.size / 4

  // After the next tile, a word that needs all the others is only made if the first of those has
  // its rank. So such words count for the best one rank, and the rest count in any case.
  var hopeful: u32 = 0, later_all = [u32(0); 32], later_fewer = 0
  for rank in reverse rack.last_rank..=@by_rank.size {
    own = counts[32 * rank..32 * rank + 32]
    var most: u32 = 0
    for next in 0..32 {
      most = max(most, if next < all_but_one { own[next] + later_all[next] } else { 0 })
    }

    if rack.made.size + own[all_but_one] + own[fewer] + later_fewer + most > score_to_beat {
      hopeful |= u32(1) << rank
    } else {
      progress.ruled_out += @grid_count(rack, rank)
    }

    later_all[rank] = own[all_but_one]
    later_fewer += own[fewer]
  }

  hopeful
}

// Counts the grids whose racks start with this one and then a tile of this rank.
inline fn Context.grid_count(self, rack: Rack, rank: Size) -> Int {
  count = rack.count_with(rank)
  @earlier_ways_with(rack, rank)
    * @fillings[filling_index(@size - rack.size - 1 + count, count, rank)]
}

inline fn Rack.count_with(self, rank: Size) -> Size {
  if rank == @last_rank { @last_count + 1 } else { 1 }
}

inline fn Context.earlier_ways_with(self, rack: Rack, rank: Size) -> Int {
  if rank == rack.last_rank { return rack.earlier_ways }
  rack.earlier_ways * binomial(@size - rack.size + rack.last_count, rack.last_count)
}

const batch_size = 512

simd fn Context.with_tile(self, rack: Rack, rank: Size) -> Rack {
  needs_all = u64(1) << (5 * (@size - rack.size - 1))
  wanted = u64(rank)
  var needs = List<Need>(), made = rack.made, block = [u64(0); row.lane_count]
  var waiting = [u32(0); batch_size + row.lane_count]
  var finished = [u32(0); batch_size + row.lane_count]
  for batch in rack.needs.chunks(batch_size) {
    var waiting_count = 0, finished_count = 0
    for first in 0..batch.size by row.lane_count {
      if first + row.lane_count <= batch.size {
        block.copy_from(batch[first..first + row.lane_count])
      } else {
        block = [0; row.lane_count]
        for i, need in batch[first..] { block[i] = need }
      }

      // A word is kept if it needs this tile next, or if it can do without it.
      uses_tile = row.lanes_where(i => block[i] & 31 == wanted)
      can_skip = row.lanes_where(i => (block[i] & 31 > wanted) & (block[i] & rank_bits < needs_all))
      is_made = row.lanes_where(i => block[i] & rank_bits == wanted)
      waiting_count =
        row.put_positions(edit waiting, waiting_count, first, (uses_tile | can_skip) & ~is_made)
      finished_count = row.put_positions(edit finished, finished_count, first, is_made)
    }

    for index in finished[..finished_count] {
      made.push(@coded[Int(batch[index] >> (5 * max_tiles))])
    }

    for index in waiting[..waiting_count] { needs.push(batch[index]) }
  }

  for edit need in needs {
    need = if need & 31 == wanted { (need & ~rank_bits) | ((need & rank_bits) >> 5) } else { need }
  }

  var tiles = rack.tiles
  tiles[rack.size] = @by_rank[rank - 1]
  Rack {
    tiles,
    size: rack.size + 1,
    last_rank: rank,
    last_count: rack.count_with(rank),
    earlier_ways: @earlier_ways_with(rack, rank),
    made,
    needs,
  }
}
