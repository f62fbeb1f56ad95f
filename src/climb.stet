// Improves grids by swapping letters. This soon finds rich grids, but proves nothing. A climb
// starts on the draft or on a random grid that fits, and may cross grids that don't on its way up.
import parallel
import random { Rng }
import ./family { Family }
import ./fit { Demands }
import ./grid { Grid }
import ./leaderboard { Entry, Leaderboard }
import ./scorer { Scorer }
import ./start
import ./swap { Swap }
import ./tracker { Tracker }
import ./trie { Trie }

const climbs_at_once = 16
const annealing_sweeps = 40

// After the first, a round lets each climb sweep until it has done this much work. That takes some
// tens of milliseconds, so the cores seldom have to wait for each other.
const work_per_round = 20_000_000

const leaders_at_once = 4
const max_leaders_tried = 24

// At first, a swap that loses this share of the words is kept about a third of the time.
const starting_heat = 0.035

// At first, a step further from fitting is as bad as losing this share of the words. A climb that
// never took one could seldom move a theme word, or get past a banned one.
const starting_fault_cost = 0.05

// The grid that a climb starts on, and the generator that steers it from there.
type Origin { board: Grid, rng: Rng }

// `board` is where the climb is now, and `best` is the highest grid that fits that it has been on.
// There's none to begin with if it starts on a draft that doesn't fit.
type Climber {
  rng: Rng,
  first_board: Grid,
  board: Grid,
  best: Entry?,
  sweeps_done: Size,
  is_at_peak: Bool,

  // For some of the swaps, this has a number that they don't raise the board's score above. Late in
  // a climb few swaps are kept, so the same ones are tried on the same grid again and again.
  ceilings: List<u32> = [],
}

const unknown = u32.max_value()

// Runs `count` climbs on all cores, and offers each one's best grid. `should_stop` is asked after
// each round of sweeps, so at least one grid is offered, unless none that fits is found to start
// from. A climb depends only on the seed and its number. One more starts from `head_start`, which
// has to be a member, alongside the first of them.
pub fn run(
  words: Trie,
  edit leaders: Leaderboard,
  seed: Int,
  count: Int,
  should_stop: fn() -> Bool,
  head_start: Grid? = none,
) {
  claim leaders.family == old leaders.family
    and leaders.demands == old leaders.demands
    and leaders.places == old leaders.places
  claim leaders.includes(old leaders)

  proof leaderboard.includes_itself(leaders)
  (members, demands) = (leaders.family, leaders.demands)
  swaps = swap.all_for(members)
  for first in 0..count by climbs_at_once {
    size = min(climbs_at_once, count - first)
    drawn = random_origins(members, demands, seed, first, size, should_stop)
    own: List<Origin> = if first == 0 and head_start is some(board) {
      [Origin.at_draft(board, seed)]
    } else {
      []
    }

    var climbers = (own + drawn).map(origin => Climber.new(words, demands, origin))

    var is_stopped = false, max_work = 0
    while not is_stopped and climbers.any(climber => not climber.is_at_peak) {
      climbers.parallel_each(
        (_, edit climber) => climber.sweep(words, members, demands, swaps, max_work)
      )
      is_stopped = should_stop()
      max_work = work_per_round
    }

    spec before = leaders
    leaders.offer_all(climbers.filter_map(climber => climber.best))
    proof leaderboard.includes_chain(leaders, before, old leaders)
    if is_stopped or drawn.is_empty() { return }
  }
}

// Returns origins that fit for `count` climbs, whose numbers begin at `first`. The list is empty if
// no grid that fits is found.
fn random_origins(
  members: Family,
  demands: Demands,
  seed: Int,
  first: Int,
  count: Size,
  should_stop: fn() -> Bool,
) -> List<Origin> {
  if not demands.are_given {
    return List.filled_by(count, i => Origin.random(members, seed, first + i))
  }

  rngs = List.filled_by(climbs_at_once, i => random.stream(seed, first + i))
  grids = start.grids_that_fit(demands, members, rngs, should_stop)
  if grids.is_empty() { return [] }

  // Each generator still draws its random member, since a seed's grids depend on what it does next.
  List.filled_by(count, i => {
    Origin { ..Origin.random(members, seed, first + i), board: grids[i % grids.size] }
  })
}

// The draft's generator is one that no numbered climb has.
fn Origin.at_draft(board: Grid, seed: Int) -> Origin {
  Origin { board, rng: random.stream(seed, -1) }
}

fn Origin.random(members: Family, seed: Int, number: Int) -> Origin {
  var rng = random.stream(seed, number)
  board = members.random_member(edit rng)
  Origin { board, rng }
}

// Offers the grids that are one swap from the best leaders, and goes on from those that win a
// place. Climbs often end on the same few grids, and a search rules out far more if the last place
// is high.
pub fn fill_places(words: Trie, edit leaders: Leaderboard, should_stop: fn() -> Bool) {
  claim leaders.includes(old leaders)

  swaps = swap.all_for(leaders.family)
  var tried = List<Entry>()
  proof leaderboard.includes_itself(leaders)
  while leaders.places > 1 and tried.size < max_leaders_tried and not should_stop() {
    starts = leaders.entries.first_items(max_leaders_tried).filter(entry => not tried.has(entry))
    batch = starts.first_items(leaders_at_once)
    if batch.is_empty() { return }
    tried.extend(batch)
    finds = parallel.map(batch, start => neighbors_that_place(words, leaders, start.grid, swaps))
    spec before = leaders
    leaders.offer_all(finds.flat_map(each => each))
    proof leaderboard.includes_chain(leaders, before, old leaders)
  }
}

fn neighbors_that_place(
  words: Trie,
  leaders: Leaderboard,
  start: Grid,
  swaps: [Swap],
) -> List<Entry> {
  var rivals = copy leaders
  var tracker = Tracker.new(words, start)
  var board = start
  var finds = List<Entry>()
  for each in swaps {
    undo = swap.apply(each, leaders.family, edit board) else continue
    if tracker.move_to(board, rivals.score_to_beat() + 1) > rivals.score_to_beat() {
      // allow(slow-guard): Few grids are offered, and each should be checked against the family.
      if rivals.offer(board, tracker.score) {
        finds.push(Entry { grid: board, score: tracker.score })
      }

      _ = tracker.move_to(start, 0)
    }

    _ = swap.apply(undo, leaders.family, edit board)
  }

  finds
}

fn Climber.new(words: Trie, demands: Demands, origin: Origin) -> Climber {
  board = origin.board
  var counter = Scorer.new(words)
  Climber {
    rng: origin.rng,
    first_board: board,
    board,
    best: if demands.are_met_by(board) {
      Entry { grid: board, score: counter.score(board) }
    } else {
      none
    },
    sweeps_done: 0,
    is_at_peak: false,
  }
}

// Makes sweeps, each with as many tries as there are swaps, until one ends past `max_work`. At its
// peak, no single swap improves `best`.
fn Climber.sweep(
  edit self,
  words: Trie,
  members: Family,
  demands: Demands,
  swaps: [Swap],
  max_work: Size,
) {
  if @is_at_peak { return }
  var tracker = Tracker.new(words, @board)
  loop {
    if @sweeps_done < annealing_sweeps {
      @anneal(members, demands, swaps, edit tracker)
    } else {
      @is_at_peak = not @polish(members, demands, swaps, edit tracker)
    }

    @sweeps_done += 1
    if @is_at_peak or tracker.work >= max_work { break }
  }
}

// Simulated annealing: keeping some swaps that lose words lets the climb leave a low peak. Each
// sweep keeps fewer of them.
fn Climber.anneal(
  edit self,
  members: Family,
  demands: Demands,
  swaps: [Swap],
  edit tracker: Tracker,
) {
  share_left = 1.0 - F64(@sweeps_done) / F64(annealing_sweeps)
  var bans = Scorer.new(demands.banned), faults = demands.fault_count(@board, edit bans)
  for _ in 0..swaps.size {
    index = @rng.below(swaps.size)
    undo = swap.apply(swaps[index], members, edit @board) else continue
    before = tracker.score

    // The half word keeps a climb moving while its score is tiny.
    heat = (starting_heat * F64(before) + 0.5) * share_left

    // Faults cost more and more, which brings the climb back to grids that fit.
    new_faults = demands.fault_count(@board, edit bans)
    fault_cost = (starting_fault_cost * F64(before) + 0.5) / share_left
    toll = if new_faults == faults {
      0
    } else {
      (fault_cost * F64(new_faults - faults)).to_int() else panic("the toll is out of range")
    }

    // Knowing its luck in advance lets the tracker turn down most swaps by a bound. The number is
    // only used up if the swap loses words.
    var rng_after = @rng
    is_kept = @keeps(index, least_kept(before, heat, rng_after.float()) + toll, edit tracker)
    if not is_kept or tracker.score < before + toll { @rng = rng_after }
    if is_kept { faults = new_faults } else { _ = swap.apply(undo, members, edit @board) }

    // A climb that has no best yet still passes over a grid with no words.
    if faults == 0 and tracker.score > (@best?.score else 0) {
      @best = Entry { grid: @board, score: tracker.score }
    }
  }
}

// Returns the lowest score that a swap is kept for, with luck from 0 to 1.
fn least_kept(before: Size, heat: F64, luck: F64) -> Size {
  var least = (F64(before) + heat * luck.ln()).to_int_clamped(0, before)

  // That's only a guess, which may be a little off either way.
  while least > 0 and luck < (F64(least - 1 - before) / heat).exp() { least -= 1 }
  while least < before and luck >= (F64(least - before) / heat).exp() { least += 1 }
  least
}

// Goes back to `best`, or without one to the first board, and keeps each swap that fits and gains a
// word. Returns whether any did.
fn Climber.polish(
  edit self,
  members: Family,
  demands: Demands,
  swaps: [Swap],
  edit tracker: Tracker,
) -> Bool {
  base = @best?.grid else @first_board
  if @board != base {
    @board = base
    _ = tracker.move_to(@board, 0)
    @ceilings.clear()
  }

  score_before = tracker.score
  for index, each in swaps {
    undo = swap.apply(each, members, edit @board) else continue
    if not demands.are_met_by(@board) or not @keeps(index, tracker.score + 1, edit tracker) {
      _ = swap.apply(undo, members, edit @board)
    }
  }

  if tracker.score == score_before { return false }
  @best = Entry { grid: @board, score: tracker.score }
  true
}

// `board` has just had this swap. If it spells at least `least` words, the tracker follows it.
fn Climber.keeps(edit self, swap_index: Size, least: Int, edit tracker: Tracker) -> Bool {
  @ceilings.grow_to(swap_index + 1, unknown)
  if @ceilings[swap_index] < least { return false }
  ceiling = tracker.move_to(@board, least)
  if ceiling >= least { @ceilings.clear() } else { @ceilings[swap_index] = u32(ceiling) }
  ceiling >= least
}
