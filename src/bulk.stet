// Scores many grids, which are written one on each line.
//
// One grid has too few paths of each length to keep the processor's vectors full. So up to sixteen
// grids of one shape are walked together, and each trail says which of them it's in.
part proofs/bulk

import ./bit_set { has_bit }
import ./grid { Grid, Letter, all_letters }
import ./row { Row, lane_count }
import ./rules { leads_to, score_of, scores_for }
import ./scorer { Scorer }
import ./shape { Shape }
import ./trails { Trail, TrailRow, Trails, max_trail_squares }
import ./trie { Node, Trie, word_flag }

// A grid's number in its group is kept in the bits of a node that are above the letters, and below
// a node's index in a word's key.
const number_shift = grid.alphabet_size
const number_bits = 4
const max_nodes = 1 << (31 - number_bits)

// This many trails take a step at a time, so that they stay in the processor's nearest cache.
const batch_size = 512

// `output` has a line for each grid, with its text and its score. If there was a line that isn't a
// grid, `unread` has that, and the lines after it are left out.
pub data Scores { output: List<u8>, unread: Text? }

pub fn score_lines(words: Trie, lines: [u8]) -> Scores {
  var group = Group.new(words)
  var counter = Scorer.new(words)
  var letters = [Letter(0); shape.max_squares]
  var texts = List<[u8]>(), output = List<u8>(), unread: Text? = none
  for line in lines.split('\n') {
    invariant group.words == words and group.is_ready() and texts.size == group.size

    text = line.trim()
    if text.is_empty() { continue }
    outline = grid.read_letters(text, edit letters) else {
      unread = text.utf8_lossy()
      break
    }

    if texts.size == lane_count or group.outline != outline {
      add_lines(edit output, texts, group.scores())
      texts.clear()
    }

    if outline.size() <= max_trail_squares and words.nodes.size <= max_nodes {
      group.add(outline, letters[..outline.size()])
      texts.push(text)
    } else {
      add_lines(
        edit output,
        [text],
        [counter.score(Grid { shape: outline, letters: copy letters[..outline.size()] })],
      )
    }
  }

  add_lines(edit output, texts, group.scores())
  Scores { output, unread }
}

fn add_lines(edit output: List<u8>, texts: [[u8]], scores: [Int]) {
  start = output.size
  for index, text in texts {
    output.extend(text)
    output.push(' ')
    output.extend_number(scores[index], 10)
    output.push('\n')
  }

  for edit byte in output[start..] { byte = byte.lower_ascii() }
}

// Each of a Group's rows has a lane for each grid.
type Group {
  words: read Trie,
  outline: Shape? = none,
  size: Size = 0,
  square_count: Int where 0 <= it <= max_trail_squares = 0,
  neighbors: [u32; max_trail_squares] = [0; max_trail_squares],
  // It has each square's letter.
  letter_bits: [Row; max_trail_squares] = [[0; lane_count]; max_trail_squares],
  // It has four in each.
  letter_bytes: [Row; max_trail_squares / 4] = [[0; lane_count]; max_trail_squares / 4],

  // A waiting trail reaches only the squares that it has yet to try, and that its node allows.
  waiting: Trails = Trails {},

  // These are for the batch that's taking a step.
  keys: [u32; batch_size] = [0; batch_size],
  nodes: [Node; batch_size] = [trie.leaf; batch_size],
  visited: [u32; batch_size] = [0; batch_size],
  reach: [u32; batch_size] = [0; batch_size],
  word_keys: [u32; batch_size + lane_count] = [0; batch_size + lane_count],

  // For each node, this has a bit for each grid that spells its word. `found` has their keys.
  spelled_in: List<u16> = [],
  found: List<u32> = [],
  grids: ProofOnly<List<Grid>> = proof_only([]),
}

fn Group.new(words: Trie) -> Group {
  claim result.words == words and result.size == 0 and result.is_ready()

  group = Group { words }
  group
}

fn Group.add(edit self, outline: Shape, letters: [Letter]) {
  proved require @is_ready() and @size < lane_count and (@size == 0 or @outline == outline)
  proved require letters.size == outline.size() and @words.nodes.size <= max_nodes
  claim @is_ready() and @words == old @words and @size == old @size + 1
  claim @grids == old @grids + [Grid { shape: outline, letters }]

  spec before = @tables()
  if @outline != outline {
    (@outline, @square_count) = (outline, outline.size())
    for square in 0..outline.size() {
      invariant every done in 0..square { are_neighbors(@neighbors[done], outline, done) }

      @neighbors[square] = u32(outline.neighbors(square))
    }
  }

  for four in 0..max_trail_squares / 4 { @letter_bytes[four][@size] = 0 }

  for square, letter in letters {
    invariant every done in 0..square { @letter_bits[done][@size] == u32(1) << letters[done] }
    invariant every each in 0..max_trail_squares {
      byte_of(@letter_bytes[each / 4][@size], each % 4)
        == if each < square { letters[each] } else { 0 }
    }

    proof byte_is_added(@letter_bytes[square / 4][@size], letter, square % 4)
    @letter_bits[square][@size] = u32(1) << letter
    @letter_bytes[square / 4][@size] |= u32(letter) << (8 * (square % 4))
  }

  @size += 1
  @grids = proof_only(@grids + [Grid { shape: outline, letters }])
  proof grid_is_added(before, @tables(), Grid { shape: outline, letters })
}

// Returns how many different words each grid spells, and empties the group.
fn Group.scores(edit self) -> [Int; lane_count] {
  proved require @is_ready()
  claim every number, board in old @grids { result[number] == score_of(@words, board) }
  claim @is_ready() and @words == old @words and @size == 0

  var scores = [0; lane_count]
  if @size == 0 { return scores }
  @spelled_in.grow_to(@words.nodes.size, 0)

  // Each grid starts with the trail that has no squares.
  for number in 0..lane_count {
    (@keys[number], @nodes[number]) = (u32(number), @words.root())
    (@visited[number], @reach[number]) = (0, u32.max_value())
  }

  spec (tables, firsts) = (@tables(), @arrivals(@size))
  _ = @arrive(@size)
  proof walks_start(tables, firsts, @spelled_in)
  var found_count = 0
  while @waiting.size > 0 {
    invariant tables.is_under_way(@waiting.list(), [], @found[..found_count])

    spec (trails, earlier) = (@waiting.list(), @found[..found_count])
    count = @step()
    look_up(@words.nodes, @keys[..count], edit @nodes[..count])
    spec (left, arrivals) = (@waiting.list(), @arrivals(count))
    proof trails_step(tables, trails, trails.size - count, arrivals, earlier)
    word_count = @arrive(count)
    @found.grow_to(found_count + word_count, 0)
    new_count = keep_new(
      @word_keys[..word_count],
      edit @spelled_in,
      edit @found[found_count..],
      proof_only(earlier),
    )
    found_count += new_count
    proof trails_arrive(tables, left, arrivals, earlier, @found[..found_count])
  }

  spec keys = @found[..found_count]
  proof walks_end(tables, @spelled_in, keys)
  for done, key in @found[..found_count] {
    invariant every number, score in scores { score == count_for(keys[..done], number) }
    invariant every at, grids in @spelled_in {
      grids == 0 or any i in done..found_count { keys[i] / lane_count == at }
    }

    scores[key % lane_count] += 1
    @spelled_in[key >> number_bits] = 0
  }

  (@size, @grids) = (0, proof_only([]))
  proof tables_are_emptied(tables, @tables())
  scores
}

// Moves each of the last waiting trails to the first of its squares, and returns how many moved. A
// trail keeps waiting if it has other squares.
simd fn Group.step(edit self) -> Size {
  spec tables = old @tables()
  spec trails = old @waiting.list()
  claim result <= min(trails.size, batch_size)
    and @waiting.list() == trails[..trails.size - result] + left_of(trails[trails.size - result..])
  claim every i in 0..result {
    @arrival(i) == tables.stepped(trails[trails.size - result + i])
  }

  start = max(@waiting.size - batch_size, 0).round_up(lane_count)
  count = @waiting.size - start
  prove 0 <= start <= trails.size and count <= batch_size
  neighbors = @neighbors
  var kept = start, at = 0
  while at < count {
    invariant at >= 0 and start <= kept <= start + min(at, count) and @waiting.size == trails.size
    invariant @waiting.between(0, kept)
      == trails[..start] + left_of(trails[start..start + min(at, count)])
    invariant every i in start + at..trails.size { @waiting.at(i) == trails[i] }
    invariant every i in 0..min(at, count) { @arrival(i) == tables.stepped(trails[start + i]) }

    spec (before, kept_before) = (@waiting, kept)
    from = @waiting.row_at(start + at)
    numbers = row.of(lane => (from.bits[lane] >> number_shift) & 15)
    squares = row.of(lane => u32(from.reach[lane].trailing_zeros()) & 31)
    fours = @fours_at(numbers, squares)
    letters = row.of(lane => fours[lane] >> Int((squares[lane] & 3) << 3))
    earlier = row.of(lane => from.bits[lane] & ((u32(1) << Int(letters[lane] & 31)) - 1))
    children = row.of(lane => from.first_child[lane] + u32(earlier[lane].count_ones()))
    row.store(edit @keys, at, row.of(lane => (children[lane] << number_bits) | numbers[lane]))

    entered = row.of(lane => u32(1) << Int(squares[lane] & 31))
    visited = row.of(lane => from.visited[lane] | entered[lane])
    row.store(edit @visited, at, visited)
    row.store(edit @reach, at, row.of(lane => neighbors[Int(squares[lane] & 31)] & ~visited[lane]))
    prove every lane: row.Lane { @arrival(at + lane) == tables.stepped(from.at(lane)) } by {
      unfold tables.stepped(from.at(lane))
    }

    others = TrailRow { ..from, reach: row.of(lane => from.reach[lane] & ~entered[lane]) }
    prove every lane: row.Lane { others.at(lane) == skipped(from.at(lane)) } by {
      unfold skipped(from.at(lane))
    }

    (has_others, in_use) =
      (row.lanes_where(lane => others.reach[lane] != 0), row.first_lanes(count - at))
    kept = @waiting.put(kept, others, has_others & in_use)
    proof {
      row.lanes_are_shared(has_others, in_use)
      (first, end) = (start + at, start + min(at + lane_count, count))
      row_is_put(
        before,
        @waiting,
        kept_before,
        others,
        has_others & in_use,
        trails[first..end].map(trail => skipped(trail)),
      )
      more_are_left(trails, start, first, end)
    }

    at += lane_count
  }

  spec ended = @waiting
  @waiting.size = kept
  prove @waiting.list() == ended.between(0, kept)
    and trails[start..start + count] == trails[start..]
  count
}

// For each lane's grid and square, returns the four letters that the square's is among.
inline fn Group.fours_at(self, numbers: Row, squares: Row) -> Row {
  claim every lane: row.Lane {
    result[lane] == @tables().four_at(Int(numbers[lane] & 15), squares[lane])
  }

  var fours = [u32(0); lane_count]
  for index in 0..@square_count.ceil_div(4) {
    invariant every lane: row.Lane {
      fours[lane]
        == if squares[lane] / 4 < index {
          @tables().four_at(Int(numbers[lane] & 15), squares[lane])
        } else {
          0
        }
    }

    (four, wanted) = (@letter_bytes[index], u32(index))
    for lane in 0..lane_count {
      these = four[Int(numbers[lane] & 15)]
      fours[lane] = if squares[lane] >> 2 == wanted { these } else { fours[lane] }
    }
  }

  fours
}

fn look_up(tree: [Node], keys: [u32], edit nodes: [Node]) {
  require nodes.size == keys.size
  claim every i, key in keys { tree.get(key / lane_count) == nodes[i] }

  for i, key in keys { nodes[i] = tree[key >> number_bits] }
}

// The trails that have stepped start to wait if they can go on. Lists the keys of those that end a
// word, and returns how many do.
simd fn Group.arrive(edit self, count: Size) -> Size {
  spec tables = old @tables()
  spec trails = old @waiting.list()
  spec arrivals = old @arrivals(count)
  proved require count <= batch_size
    and every i in 0..count { @words.nodes.get(@keys[i] / lane_count) == @nodes[i] }
  claim @waiting.list() == trails + tables.going_on(arrivals)
  claim result <= @word_keys.size and @word_keys[..result] == tables.word_keys(arrivals)

  @waiting.make_room(count)
  var kept = @waiting.size, word_count = 0, at = 0
  while at < count {
    invariant at >= 0
      and kept >= 0
      and @waiting.between(0, kept) == trails + tables.going_on(arrivals[..min(at, count)])
    invariant 0 <= word_count <= @word_keys.size
      and @word_keys[..word_count] == tables.word_keys(arrivals[..min(at, count)])

    spec (before, kept_before, keys_before) = (@waiting, kept, @word_keys[..word_count])
    spec these = arrivals[at..min(at + lane_count, count)]
    in_use = row.first_lanes(count - at)
    (keys, nodes) = (row.load(@keys, at), @nodes[at..at + lane_count])
    bits = row.of(lane => nodes[lane].bits)
    allowed = @squares_allowed(keys, bits)
    reach = row.load(@reach, at)
    arrived = TrailRow {
      bits: row.of(lane => (bits[lane] & all_letters) | ((keys[lane] & 15) << number_shift)),
      first_child: row.of(lane => nodes[lane].first_child),
      visited: row.load(@visited, at),
      reach: row.of(lane => reach[lane] & allowed[lane]),
    }

    prove every lane, each in these {
      keys[lane] == each.key and nodes[lane] == tables.node(each.key)
    }

    prove every lane, each in these { arrived.at(lane) == tables.arrived(each) }

    goes_on = row.lanes_where(lane => arrived.reach[lane] != 0)
    kept = @waiting.put(kept, arrived, goes_on & in_use)
    is_word = row.lanes_where(lane => bits[lane] >= word_flag)
    ends_word = is_word & in_use
    packed = row.Packing.new(ends_word).apply(keys)
    row.store(edit @word_keys, word_count, packed)
    proof {
      row_is_put(
        before,
        @waiting,
        kept_before,
        arrived,
        goes_on & in_use,
        these.map(each => tables.arrived(each)),
      )
      word_keys_are_packed(tables, these, keys, packed, ends_word)
      more_have_arrived(tables, arrivals, at, min(at + lane_count, count))
      prove @word_keys[..word_count + ends_word.count_ones()]
        == keys_before + packed[..ends_word.count_ones()]
    }

    word_count += ends_word.count_ones()
    at += lane_count
  }

  @waiting.size = kept
  word_count
}

// For each lane, returns the squares of its key's grid that have one of its letters.
inline fn Group.squares_allowed(self, keys: Row, letters: Row) -> Row {
  claim every lane: row.Lane {
    result[lane] == @tables().allowed(Int(keys[lane] & 15), letters[lane], @square_count)
  }

  var allowed = [u32(0); lane_count]
  for square in 0..@square_count {
    (letter_bits, bit) = (@letter_bits[square], u32(1) << square)
    for lane in 0..lane_count {
      has_letter = letters[lane] & letter_bits[Int(keys[lane] & 15)] != 0
      allowed[lane] = if has_letter { allowed[lane] | bit } else { allowed[lane] }
    }
  }

  allowed
}

// Marks the words as spelled, writes the keys of those that weren't yet, and returns how many.
simd fn keep_new(
  keys: [u32],
  edit spelled_in: [u16],
  edit found: [u32],
  earlier: ProofOnly<List<u32>>,
) -> Size {
  proved require is_listed(spelled_in, earlier)
  claim result <= found.size and is_listed(spelled_in, earlier + found[..result])
  claim every key: u32 {
    (earlier + found[..result]).has(key) == (earlier.has(key) or keys.has(key))
  }

  var count = 0
  for key in keys {
    spec (marked, listed) = (spelled_in, earlier + found[..count])
    (grids, bit) = (spelled_in[key >> number_bits], u16(1) << Int(key % lane_count))
    spelled_in[key >> number_bits] = grids | bit
    found[count] = key
    count += Int(grids & bit == 0)
    proof key_is_listed(marked, listed, key, spelled_in, earlier + found[..count])
  }

  count
}
