fn Leaderboard.add(edit self, text: Str, score: Size) -> Bool { @offer(Grid.parse(text), score) }

fn Leaderboard.texts(self) -> List<Text> { @entries.map(entry => entry.grid.text()) }

test "it keeps the best grids, and the earlier of a tie" {
  var leaders = Leaderboard.new(Family.parse("."), 2)
  expect leaders.add("a", 0) and leaders.score_to_beat() == -1
  expect leaders.add("z", 5) and leaders.score_to_beat() == 0
  expect leaders.add("c", 5) and leaders.score_to_beat() == 5
  expect not leaders.add("d", 5) and leaders.texts() == ["z", "c"]
  expect leaders.add("e", 6) and leaders.texts() == ["e", "z"]
}

test "mirror images share a place" {
  var leaders = Leaderboard.new(Family.parse("../.."), 5)
  expect leaders.add("dc/ba", 3)
  expect not leaders.add(each("ab/cd", "ac/bd", "ba/dc", "dc/ba"), 3)
  expect leaders.add("ab/dc", 3) and leaders.texts() == ["ab/cd", "ab/dc"]
}

test "a grid isn't turned into an image that the family doesn't allow" {
  var leaders = Leaderboard.new(Family.parse("[^a].."), 5)
  expect leaders.add("cba", 1) and leaders.add("dcb", 1) and not leaders.add("bcd", 1)
  expect leaders.texts() == ["cba", "bcd"]
}
