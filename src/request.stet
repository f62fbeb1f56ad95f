// What `improve` and `best` are asked for, and the order in which they work toward it.
import ./climb
import ./draft
import ./family { Family }
import ./fit { Demands }
import ./grid { Grid }
import ./leaderboard { Leaderboard }
import ./options { Effort }
import ./search { Search }
import ./trie { Trie }

pub data Request { words: Trie, members: Family, demands: Demands, drafted: Grid?, effort: Effort }

// The leaders are for this request, and the first is no poorer than its draft promises.
pub spec fn Request.is_answered_by(self, leaders: Leaderboard) -> Bool {
  leaders.family == @members
    and leaders.demands == @demands
    and leaders.places == @effort.top
    and draft.is_matched(@words, leaders, @drafted)
}

// Offers the draft, and then the best grid of each climb.
pub fn Request.climb(self, should_stop: fn() -> Bool) -> Leaderboard {
  claim @is_answered_by(result)

  var leaders = Leaderboard.new(@members, @effort.top, @demands)
  head_start = if @drafted is some(board) { draft.offer(@words, edit leaders, board) } else { none }
  climb.run(@words, edit leaders, @effort.seed, @effort.climbs, should_stop, head_start)
  leaders
}

// Climbs, and then scores or rules out every other grid.
pub fn Request.search(self, should_stop: fn() -> Bool) -> Search {
  claim result.words == @words and @is_answered_by(result.leaders)

  var rivals = Search.new(@words, @climb(should_stop))
  spec before = rivals.leaders
  rivals.run(should_stop)
  proof draft.stays_matched(@words, rivals.leaders, before, @drafted)
  rivals
}
