// What `improve` and `best` are asked for, and the order in which they work toward it.
//
// Some puzzles plainly have no grid that fits. `start.is_hopeless` takes up to a second to tell,
// and a run asks it at most once:
// - With a theme, it asks before the climbs, which would be slow to find that out.
// - With no theme, the climbs are just as quick. So it only asks before the search of `best`, and
//   only if the climbs found no grid.
import ./climb
import ./draft
import ./family { Family }
import ./fit { Demands }
import ./grid { Grid }
import ./leaderboard { Leaderboard }
import ./options { Effort }
import ./search { Search }
import ./start
import ./trie { Trie }

pub data Request { words: Trie, members: Family, demands: Demands, drafted: Grid?, effort: Effort }

// The leaders are for this request, and the first is no poorer than its draft promises.
pub spec fn Request.is_answered_by(self, leaders: Leaderboard) -> Bool {
  leaders.family == @members
    and leaders.demands == @demands
    and leaders.places == @effort.top
    and draft.is_matched(@words, leaders, @drafted)
}

pub data Climbed { leaders: Leaderboard, is_theme_hopeless: Bool }

// Offers the draft, and then the best grid of each climb.
pub fn Request.climb(self, should_stop: fn() -> Bool) -> Climbed {
  claim @is_answered_by(result.leaders)
  claim if result.is_theme_hopeless { @demands.exclude(@members) }

  var leaders = Leaderboard.new(@members, @effort.top, @demands)
  head_start = if @drafted is some(board) { draft.offer(@words, edit leaders, board) } else { none }
  spec before = leaders
  is_theme_hopeless = not @demands.theme.is_empty() and start.is_hopeless(@demands, @members)
  if not is_theme_hopeless {
    climb.run(@words, edit leaders, @effort.seed, @effort.climbs, should_stop, head_start)
    proof draft.stays_matched(@words, leaders, before, @drafted)
  }

  Climbed { leaders, is_theme_hopeless }
}

// Climbs, and then scores or rules out every other grid.
pub fn Request.search(self, should_stop: fn() -> Bool) -> Search {
  claim result.words == @words and @is_answered_by(result.leaders)

  Climbed { leaders, is_theme_hopeless } = @climb(should_stop)
  is_hopeless = if @demands.theme.is_empty() {
    leaders.entries.is_empty() and start.is_hopeless(@demands, @members)
  } else {
    is_theme_hopeless
  }

  var rivals = if is_hopeless {
    Search.ruled_out(@words, leaders)
  } else {
    Search.new(@words, leaders)
  }

  spec before = rivals.leaders
  rivals.run(should_stop)
  proof draft.stays_matched(@words, rivals.leaders, before, @drafted)
  rivals
}
