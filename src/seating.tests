import random
import ./helpers { demands_for }
import ./model { Wishes }

fn is_impossible_for(pattern: Str, theme: List<Text>) -> Bool {
  members = Family.parse(pattern)
  is_impossible(demands_for(members.shape, Wishes { theme }), members)
}

test "a letter is needed as often as it's in the word that has it most" {
  expect not is_impossible_for("[no][no][not][no]ow", ["noon", "not", "own"])
  expect is_impossible_for("n[ot][ot][ot]ow", ["noon", "not", "own"])
}

test "letters move along to make room for another" {
  expect not is_impossible_for("[ad][ab][bc][cx]", ["abcd"])
  expect is_impossible_for("[ad][ab][bc]x", ["abcd"])
}

test "it's impossible just when no member has the letters" (seed: u32) {
  var rng = random.new(seed)
  squares = List.filled_by(rng.between(1, 7), _ => model.random_text(edit rng, rng.between(1, 3)))
  puzzle = model.Puzzle { words: [], columns: squares.size, squares }
  theme = List.filled_by(rng.between(1, 3), _ => model.random_text(edit rng, rng.between(1, 4)))
  expect is_impossible_for(puzzle.pattern(), theme)
    == not puzzle.grids().any(text => Wishes { theme }.has_letters(text))
}
