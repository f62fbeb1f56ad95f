import ./grid { Grid }
import ./model
import ./term_model

type Check { members: Family, fields: Fields, terms: Terms, stages: List<Stage> }

// Tries every lane of this stage and the later ones, and returns the largest total of any grid.
fn Check.every_lane(self, level: Size, terms: StageTerms, edit board: Grid) -> Int {
  bounds = @stages[level].bounds(terms)
  var most = Int.min_value()
  for lane in 0..@stages[level].lane_count {
    for digit in @stages[level].digits {
      board.letters[digit.square] = digit.letters[digit.position_in(lane)]
    }

    if level + 1 == @stages.size {
      expect bounds[lane] == term_model.total_for(@terms, @fields, @members, board)
      most = max(most, bounds[lane])
    } else {
      var narrowed = StageTerms.new()
      @stages[level + 1].narrow(terms, lane, edit narrowed)
      largest = @every_lane(level + 1, narrowed, edit board)
      expect bounds[lane] >= largest
      most = max(most, largest)
    }
  }

  most
}

fn check_stages(puzzle: model.Puzzle, lane_limit: Size) {
  members = Family.parse(puzzle.pattern())
  found = term_model.placements_for(puzzle.words, members)
  terms = term.from_placements(found)
  check = Check {
    members,
    fields: found.fields,
    terms,
    stages: all_for(members, found.fields, lane_limit),
  }

  var board = members.first_member()
  _ = check.every_lane(0, check.stages[0].take_terms(terms), edit board)
}

test "at each stage the bound covers every grid that's left, and at the end it's exact" (
  seed: u32,
  lanes: u8,
) {
  check_stages(model.random_puzzle(seed, 300), 1 + lanes % 64)
}

test "words that need different letters in a later square don't add up" {
  members = Family.parse("[bch][ao]t")
  found = term_model.placements_for(["bat", "cat", "hat", "at", "hot"], members)
  first = all_for(members, found.fields, 2)[0]
  expect first.bounds(first.take_terms(term.from_placements(found)))[..2] == [2, 1]
}
