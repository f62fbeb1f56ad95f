// Finds grids that fit, for climbs to start from. This is a backtracking search through every way
// to place the theme and fill the other squares, so luck only decides which grid it comes to first.
import random { Rng }
import ./bit_set
import ./budget { Budget }
import ./family { Family }
import ./fit { Demands }
import ./grid { Grid, Letter }
import ./pin
import ./scorer { Scorer }
import ./seating
import ./shape { Square, Squares }
import ./split { Cut }
import ./swap

// A search is paced by an estimate of its work, which says when a round ends and when to begin
// again. That decides which grid a seed comes to, so counting the steps through the bans here would
// change its grids. They only count against the Budget, which says when to give up, in the same
// unit. With few bans, a round takes some tens of milliseconds.
const estimate_per_round = 10_000_000
const first_restart_at = 100_000

// One search, which begins again in another order whenever its estimate gets to `restart_at`. That
// then doubles, so it's sure to finish in the end.
type Seeker {
  rng: Rng,
  open: List<Family>,  // Every grid that fits is in one of these.
  budget: Budget,
  found: Grid? = none,
  estimate: Int = 0,
  restart_at: Int = first_restart_at,
  keeps_to_edges: Bool = false,
}

// Runs a search for each generator on all cores, until a round ends in which some have found a
// grid. Returns none of them if no grid fits, the budgets run out or `should_stop` says so after a
// round.
pub fn grids_that_fit(
  demands: Demands,
  members: Family,
  rngs: [Rng],
  should_stop: fn() -> Bool,
) -> List<Grid> {
  var seekers = rngs.map(rng => Seeker { rng, open: [members], budget: Budget.full() })
  while seekers.any(seeker => not seeker.budget.is_spent()) {
    seekers.parallel_each((_, edit seeker) => seeker.run_round(demands, members))
    found = seekers.filter_map(seeker => seeker.found)
    if not found.is_empty() { return found }
    if seekers.any(seeker => seeker.open.is_empty()) or should_stop() { break }
  }

  []
}

// Says whether the theme's letters alone, or the bans alone, plainly leave no member that fits. A
// search for both is slow to see that, since it finds it out again for each way to place the theme.
// src/request.stet says when it's asked.
pub fn is_hopeless(demands: Demands, members: Family) -> Bool {
  claim if result { demands.exclude(members) }

  if seating.is_impossible(demands, members) { return true }
  if demands.banned.word_count == 0 { return false }

  bans = demands.without_theme()
  var seeker = Seeker { rng: random.new(0), open: [members], budget: Budget.brief() }
  while not seeker.budget.is_spent() {
    seeker.run_round(bans, members)
    if seeker.found is not none { break }
    if seeker.open.is_empty() { return true }
  }

  false
}

// Until a grid is found, each member that fits is still open.
spec fn Seeker.has_lost_nothing(self, demands: Demands, whole: Family) -> Bool {
  @found is not none or every board: Grid {
    if whole.has(board) and demands.fit(board) { @has_open(board) }
  }
}

spec fn Seeker.has_open(self, board: Grid) -> Bool {
  any members in @open { members.has(board) }
}

fn Seeker.run_round(edit self, demands: Demands, whole: Family) {
  claim if (old self).has_lost_nothing(demands, whole) { @has_lost_nothing(demands, whole) }

  end = @estimate + estimate_per_round
  while @found is none
      and @estimate < end
      and not @budget.is_spent()
      and @open.pop() is some(members) {
    @step(demands, members)
    if @estimate >= @restart_at and not @open.is_empty() {
      (@open, @restart_at, @keeps_to_edges) = ([whole], 2 * @restart_at, not @keeps_to_edges)
    }
  }

  if @found is none and not @open.is_empty() { @found = @annealed(demands, whole) }
  @budget.pay_for_round()
}

// Backtracking is slow to mend an early mistake among many words that share their squares. So each
// round ends by trying swaps that mend a grid's faults, which often gets there sooner.
fn Seeker.annealed(edit self, demands: Demands, members: Family) -> Grid? {
  swaps = swap.all_for(members)
  var board = members.random_member(edit @rng), bans = Scorer.new(demands.banned)
  var faults = demands.fault_count(board, edit bans)
  work_per_try = 4 * members.allowed.size + 2 * demands.theme.sum(word => word.size)
  tries = estimate_per_round / work_per_try
  for done in 0..tries {
    if faults == 0 { return board }
    if @budget.is_spent() { break }
    undo = swap.apply(try @rng.choice(swaps), members, edit board) else continue
    heat = 0.6 - 0.4 * F64(done) / F64(tries)
    steps_before = bans.steps
    new_faults = demands.fault_count(board, edit bans)
    @budget.pay_for_swap(work_per_try, bans.steps - steps_before)
    if new_faults <= faults or @rng.chance((F64(faults - new_faults) / heat).exp()) {
      faults = new_faults
    } else {
      _ = swap.apply(undo, members, edit board)
    }
  }

  none
}

fn Seeker.step(edit self, demands: Demands, members: Family) {
  claim @found is not none or every board: Grid {
    if (old self).has_open(board) or (members.has(board) and demands.fit(board)) {
      @has_open(board)
    }
  }

  size = members.allowed.size
  theme_work = size * (1 + demands.theme.sum(word => word.size))
  var ban_steps = 0
  advice = pin.advise_and_count(demands, members, edit ban_steps)
  @estimate += theme_work
  @budget.pay_for_advice(theme_work, ban_steps)

  // Once the theme is pinned, each letter that's left is tried against the bans.
  if advice is not :pin(_, _) and is_pinned(demands, members) {
    @estimate += size * members.allowed.sum(choices => choices.count_ones())
  }

  match take advice {
    :rule_out => {}
    :narrow(fewer) => @open.push(fewer)
    :pin(letter, squares) => @try_first(members, @square_from(squares, members), letter)
    :search => {
      square = members.open_squares().min_by(open => members.allowed[open].count_ones()) else {
        @found = members.first_member()
        return
      }

      letters = grid.list_letters(members.allowed[square])
      @try_first(members, square, letters[@rng.below(letters.size)])
    }
  }
}

fn is_pinned(demands: Demands, members: Family) -> Bool {
  open = members.open_set()
  demands.theme.all(word => demands.lead_for(word, members, open) is some(:spelled(_)))
}

fn Seeker.try_first(edit self, members: Family, square: Square, letter: Letter) {
  (with_letter, without) = split.halves(members, Cut { square, letters: u32(1) << letter })
  @open.push(without)
  @open.push(with_letter)
}

// A word that nearly fills the grid has to take the squares with the fewest open neighbors first,
// or it cuts them off.
fn Seeker.square_from(edit self, squares: Squares, members: Family) -> Square {
  var listed = List<Square>()
  bit_set.each_bit(squares, square => listed.push(square))
  @rng.shuffle(edit listed)
  if @keeps_to_edges {
    open = members.open_set()
    listed.sort_by(square => (members.shape.neighbors(square) & open).count_ones())
  }

  listed[0]
}
