import ./helpers { demands_for }
import ./model { Wishes }

fn Leaderboard.add(edit self, text: Str, score: Size) -> Bool { @offer(Grid.parse(text), score) }

fn Leaderboard.texts(self) -> List<Text> { @entries.map(entry => entry.grid.text()) }

test "it keeps the best grids, and the earlier of a tie" {
  var leaders = Leaderboard.new(Family.parse("."), 2)
  expect leaders.add("a", 0) and leaders.score_to_beat() == -1
  expect leaders.add("z", 5) and leaders.score_to_beat() == 0
  expect leaders.add("c", 5) and leaders.score_to_beat() == 5
  expect not leaders.add("d", 5) and leaders.texts() == ["z", "c"]
  expect leaders.add("e", 6) and leaders.texts() == ["e", "z"]
}

test "mirror images share a place" {
  var leaders = Leaderboard.new(Family.parse("../.."), 5)
  expect leaders.add("dc/ba", 3)
  expect not leaders.add(each("ab/cd", "ac/bd", "ba/dc", "dc/ba"), 3)
  expect leaders.add("ab/dc", 3) and leaders.texts() == ["ab/cd", "ab/dc"]
}

test "a grid isn't turned into an image that the family doesn't allow" {
  var leaders = Leaderboard.new(Family.parse("[^a].."), 5)
  expect leaders.add("cba", 1) and leaders.add("dcb", 1) and not leaders.add("bcd", 1)
  expect leaders.texts() == ["cba", "bcd"]
}

test "a grid that doesn't fit wins no place, even a free one" {
  members = Family.parse("...")
  demands = demands_for(members.shape, Wishes { theme: ["at"], banned: ["ca"] })
  var leaders = Leaderboard.new(members, 5, demands)
  expect not leaders.add(each("cat", "tac", "abt"), 9) and leaders.add("tab", 0)
  expect leaders.texts() == ["bat"]
}

type Offer { first: u8, second: u8 }

test "no puzzle that's left out beats one that's kept, and none is kept twice" (
  offers: List<Offer>,
  places: u8,
) {
  var leaders = Leaderboard.new(Family.parse("[a-d][a-d]"), 1 + places % 5)
  var scores = Map<Text, Int>()
  for offer in offers {
    (a, b) = (offer.first % 4, offer.second % 4)
    scores[grid.spell([min(a, b), max(a, b)])] = a * b % 5
    _ = leaders.add(grid.spell([a, b]), a * b % 5)
  }

  expect leaders.entries.all(entry => scores.get(entry.grid.text()) == Int(entry.score))
  expect Set.of(leaders.texts()).size == leaders.entries.size
  expect leaders.entries.map(entry => Int(entry.score))
    == scores.values().sorted().reversed().first_items(leaders.places)
}
