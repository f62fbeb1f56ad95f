import ./grid { Grid }
import ./model
import ./term_model

type Check { members: Family, fields: Fields, terms: Terms, stages: List<Stage> }

// Tries every lane of this stage and the later ones, and returns the largest total of any grid.
fn Check.every_lane(self, level: Size, terms: StageTerms, edit board: Grid) -> Int {
  bounds = @stages[level].bounds(terms)
  var most = Int.min_value()
  for lane in 0..@stages[level].lane_count {
    for digit in @stages[level].digits {
      board.letters[digit.square] = digit.letters[digit.position_in(lane)]
    }

    if level + 1 == @stages.size {
      expect bounds[lane] == term_model.total_for(@terms, @fields, @members, board)
      most = max(most, bounds[lane])
    } else {
      var narrowed = StageTerms.new()
      @stages[level + 1].narrow(terms, lane, edit narrowed)
      largest = @every_lane(level + 1, narrowed, edit board)
      expect bounds[lane] >= largest
      most = max(most, largest)
    }
  }

  most
}

fn check_stages(puzzle: model.Puzzle, lane_limit: Size) {
  members = Family.parse(puzzle.pattern())
  found = term_model.placements_for(puzzle.words, members)
  terms = term.from_placements(found)
  check = Check {
    members,
    fields: found.fields,
    terms,
    stages: all_for(members, found.fields, lane_limit),
  }

  var board = members.first_member()
  first = check.stages[0].take_terms(terms) else panic("too heavy")
  _ = check.every_lane(0, first, edit board)
}

test "at each stage the bound covers every grid that's left, and at the end it's exact" (
  seed: u32,
  lanes: u8,
) {
  check_stages(model.random_puzzle(seed, 300), 1 + lanes % 64)
}

test "words that need different letters in a later square don't add up" {
  members = Family.parse("[bch][ao]t")
  found = term_model.placements_for(["bat", "cat", "hat", "at", "hot"], members)
  first = all_for(members, found.fields, 2)[0]
  terms = first.take_terms(term.from_placements(found)) else panic("too heavy")
  expect first.bounds(terms)[..2] == [2, 1]
}

test "the heaviest terms that it takes are added up exactly" {
  members = Family.parse("[ab]")
  fields = Fields.new(members, [0]) else panic("too large")
  first = all_for(members, fields)[0]
  heaviest = Terms { placements: [0, 1], weights: [max_weight - 1, 1] }
  terms = first.take_terms(heaviest) else panic("too heavy")
  expect first.bounds(terms)[..2] == [max_weight, max_weight - 1]
  expect first.take_terms(Terms { ..heaviest, weights: [max_weight, -1] }) is none
}

test "terms are narrowed across several batches" {
  members = Family.parse("...")
  fields = Fields.new(members, [0, 1, 2]) else panic("too large")
  stages = all_for(members, fields)
  placements = List.filled_by(
    26 * 26 * 4,
    n => u64((1 + n / 26 % 26) * 32 + 1 + n % 26 + (1 + n / 676) * 1024),
  )
  expect placements.size > batch_size
  all = Terms { placements, weights: List.filled_by(placements.size, n => i32(n)) }
  terms = stages[0].take_terms(all) else panic("too heavy")
  var narrowed = StageTerms.new()
  stages[1].narrow(terms, 25, edit narrowed)
  expect narrowed.size == 26 * 4 and stages[1].bounds(narrowed)[25] == placements.size - 1
}
