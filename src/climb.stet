// Improves random grids by swapping letters. This soon finds rich grids, but proves nothing.
import parallel
import random { Rng }
import ./family { Family }
import ./grid { Grid, Letter }
import ./leaderboard { Entry, Leaderboard }
import ./scorer { Scorer }
import ./shape { Square }
import ./trie { Trie }

// A climb tries each possible swap about this many times.
const tries_per_swap = 40

// At first, a swap that loses this share of the words is kept about a third of the time.
const starting_heat = 0.035

// Either a square gets another of its letters, or two squares trade theirs.
type Swap = replace(Square, Letter) | trade(Square, Square)

// Runs the climbs with these numbers on all cores, and offers each one's grid. A climb's result
// depends only on the seed and its number.
pub fn run(words: Trie, edit leaders: Leaderboard, seed: Int, first: Size, count: Size) {
  peaks = parallel.filled_by(count, i => climb(words, leaders.family, seed, first + i))
  for peak in peaks { _ = leaders.offer(peak.grid, peak.score) }
}

// Returns a member that no single swap improves.
fn climb(words: Trie, members: Family, seed: Int, number: Size) -> Entry {
  swaps = possible_swaps(members)
  var rng = random.stream(seed, number)
  var counter = Scorer.new(words), board = random_member(members, edit rng)
  var score = counter.score(board), best = Entry { grid: board, score }

  // Simulated annealing: keeping some swaps that lose words lets the climb leave a low peak. It
  // keeps fewer and fewer of them.
  tries = tries_per_swap * swaps.size
  for remaining in reverse 0..tries {
    undo = apply(swaps[rng.below(swaps.size)], members, edit board) else continue
    new_score = counter.score(board)
    heat = (starting_heat * F64(score) + 0.5) * F64(remaining) / F64(tries)
    if new_score >= score or rng.float() < (F64(new_score - score) / heat).exp() {
      score = new_score
      if score > best.score { best = Entry { grid: board, score } }
    } else {
      _ = apply(undo, members, edit board)
    }
  }

  polish(best, swaps, members, edit counter)
}

// Keeps each swap that gains a word, until none does.
fn polish(take best: Entry, swaps: [Swap], members: Family, edit counter: Scorer) -> Entry {
  loop {
    score_before = best.score
    for each in swaps {
      undo = apply(each, members, edit best.grid) else continue
      score = counter.score(best.grid)
      if score > best.score { best.score = score } else { _ = apply(undo, members, edit best.grid) }
    }

    if best.score == score_before { return best }
  }
}

// Makes the swap, and returns the one that undoes it. Returns none, and leaves the grid alone, if
// the swap isn't allowed or would change nothing.
fn apply(change: Swap, members: Family, edit board: Grid) -> Swap? {
  claim if members.has(old board) { members.has(board) }

  match change {
    :replace(square, letter) => {
      if board.letters[square] == letter or not members.allows(square, letter) { return none }
      :replace(square, replace(edit board.letters[square], letter))
    }
    :trade(a, b) => {
      fits = members.allows(a, board.letters[b]) and members.allows(b, board.letters[a])
      if board.letters[a] == board.letters[b] or not fits { return none }
      board.letters.swap(a, b)
      change
    }
  }
}

fn possible_swaps(members: Family) -> List<Swap> {
  var swaps = List<Swap>()
  for square, choices in members.allowed {
    if choices.is_power_of_two() { continue }
    grid.each_letter(choices, letter => swaps.push(:replace(square, letter)))
    for other in 0..square {
      if (choices & members.allowed[other]).count_ones() >= 2 { swaps.push(:trade(other, square)) }
    }
  }

  swaps
}

fn random_member(members: Family, edit rng: Rng) -> Grid {
  letters = members.allowed.map(choices => {
    var listed = List<Letter>()
    grid.each_letter(choices, letter => listed.push(letter))
    listed[rng.below(listed.size)]
  })

  Grid { shape: members.shape, letters }
}
