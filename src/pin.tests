import ./helpers { demands_for }
import ./model { Wishes }
import ./placement

fn advice_for(pattern: Str, theme: List<Text>, banned: List<Text> = []) -> Advice {
  members = Family.parse(pattern)
  advise(demands_for(members.shape, Wishes { theme, banned }), members)
}

test "a family is ruled out if it lacks the room or a path for the theme, or must break a ban" {
  expect advice_for("../..", ["noon", "not"]) == :rule_out
  expect advice_for("x./..", ["snow"]) == :rule_out
  expect advice_for("[ab][bd][cd][ef]", ["ace"]) == :rule_out
  expect advice_for("[xy]ta[xy]t", ["tat"]) == :rule_out
  expect advice_for("at..", [], ["ta"]) == :rule_out
  expect advice_for("a[bc]", [], ["ab", "c"]) == :rule_out
}

test "letters are dropped if they'd leave no room for the theme, or spell a banned word" {
  expect advice_for("n./..", ["noon"]) == :narrow(Family.parse("n[no]/[no][no]"))
  expect advice_for(".at.", ["at"], ["rat", "e"]) == :narrow(Family.parse("[^er]at[^e]"))
}

test "a theme word goes on from its longest start, until it's spelled" {
  expect advice_for("s..ns/.....", ["snow"]) == :pin('o' - 'a', 0b11100_00100)
  expect advice_for("sn./wo.", ["snow", "now"], ["sir"]) == :search
}

test "no advice loses a member that fits, and each step makes the family smaller" (seed: u32) {
  puzzle = model.random_puzzle(seed, 1 + seed % 200)
  (members, wishes) = (Family.parse(puzzle.pattern()), puzzle.random_wishes(seed))
  fitting = puzzle.grids().filter(text => wishes.fit(text))
  match advise(demands_for(members.shape, wishes), members) {
    :rule_out => expect fitting.is_empty()
    :narrow(fewer) => {
      kept = puzzle.grids().filter(text => fewer.has(Grid.parse(text)))
      expect fitting.all(text => kept.has(text)) and kept.size < puzzle.grids().size
      expect fewer.member_count().to_u64() == u64(kept.size)
    }
    :pin(letter, squares) => {
      expect squares != 0 and squares & ~members.open_set() == 0
      expect squares & ~placement.squares_allowing(members, letter) == 0
    }
    :search => expect puzzle.grids().all(text => Wishes { theme: wishes.theme }.fit(text))
  }
}
