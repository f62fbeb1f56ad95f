// Scores many grids, which are written one on each line.
//
// One grid has too few paths of each length to keep the processor's vectors full. So up to sixteen
// grids of one shape are walked together, and each trail says which of them it's in.
import ./grid { Grid, Letter, all_letters }
import ./row { Row, lane_count }
import ./scorer { Scorer }
import ./shape { Shape }
import ./trails { TrailRow, Trails, max_squares }
import ./trie { Node, Trie, word_flag }

// A grid's number in its group is kept in the bits of a node that are above the letters, and below
// a node's index in a word's key.
const number_shift = grid.alphabet_size
const number_bits = 4
const max_nodes = 1 << (31 - number_bits)

// This many trails take a step at a time, so that they stay in the processor's nearest cache.
const batch_size = 512

// `output` has a line for each grid, with its text and its score. If there was a line that isn't a
// grid, `unread` has that, and the lines after it are left out.
pub data Scores { output: List<u8>, unread: Text? }

pub fn score_lines(words: Trie, lines: [u8]) -> Scores {
  var group = Group.new(words)
  var counter = Scorer.new(words)
  var letters = [Letter(0); shape.max_squares]
  var texts = List<[u8]>(), output = List<u8>(), unread: Text? = none
  for line in lines.split('\n') {
    text = line.trim()
    if text.is_empty() { continue }
    outline = grid.read_letters(text, edit letters) else {
      unread = text.utf8_lossy()
      break
    }

    if texts.size == lane_count or group.outline != outline {
      add_lines(edit output, texts, group.scores())
      texts.clear()
    }

    if outline.size() <= max_squares and words.nodes.size <= max_nodes {
      group.add(outline, letters[..outline.size()])
      texts.push(text)
    } else {
      add_lines(
        edit output,
        [text],
        [counter.score(Grid { shape: outline, letters: copy letters[..outline.size()] })],
      )
    }
  }

  add_lines(edit output, texts, group.scores())
  Scores { output, unread }
}

fn add_lines(edit output: List<u8>, texts: [[u8]], scores: [Int]) {
  start = output.size
  for index, text in texts {
    output.extend(text)
    output.push(' ')
    output.extend_number(scores[index], 10)
    output.push('\n')
  }

  for edit byte in output[start..] { byte = byte.lower_ascii() }
}

// Each of a Group's rows has a lane for each grid.
type Group {
  words: read Trie,
  outline: Shape? = none,
  size: Size = 0,
  square_count: Int where 0 <= it <= max_squares = 0,
  neighbors: [u32; max_squares] = [0; max_squares],
  letter_bits: [Row; max_squares] = [[0; lane_count]; max_squares],  // It has each square's letter.
  // It has four in each.
  letter_bytes: [Row; max_squares / 4] = [[0; lane_count]; max_squares / 4],

  // A waiting trail reaches only the squares that it has yet to try, and that its node allows.
  waiting: Trails = Trails {},

  // These are for the batch that's taking a step.
  keys: [u32; batch_size] = [0; batch_size],
  nodes: [Node; batch_size] = [trie.leaf; batch_size],
  visited: [u32; batch_size] = [0; batch_size],
  reach: [u32; batch_size] = [0; batch_size],
  word_keys: [u32; batch_size + lane_count] = [0; batch_size + lane_count],

  // For each node, this has a bit for each grid that spells its word. `found` has their keys.
  spelled_in: List<u16> = [],
  found: List<u32> = [],
}

fn Group.new(words: Trie) -> Group { Group { words } }

// The grid has to have the shape of any that are in the group already.
fn Group.add(edit self, outline: Shape, letters: [Letter]) {
  if @outline != outline {
    (@outline, @square_count) = (outline, outline.size())
    for square in 0..outline.size() { @neighbors[square] = u32(outline.neighbors(square)) }
  }

  for edit four in @letter_bytes { four[@size] = 0 }
  for square, letter in letters {
    @letter_bits[square][@size] = u32(1) << letter
    @letter_bytes[square / 4][@size] |= u32(letter) << (8 * (square % 4))
  }

  @size += 1
}

// Returns how many different words each grid spells, and empties the group.
fn Group.scores(edit self) -> [Int; lane_count] {
  var scores = [0; lane_count]
  if @size == 0 { return scores }
  @spelled_in.grow_to(@words.nodes.size, 0)

  // Each grid starts with the trail that has no squares.
  for number in 0..lane_count {
    (@keys[number], @nodes[number]) = (u32(number), @words.root())
    (@visited[number], @reach[number]) = (0, u32.max_value())
  }

  _ = @arrive(@size)
  var found_count = 0
  while @waiting.size > 0 {
    count = @step()
    look_up(@words.nodes, @keys[..count], edit @nodes[..count])
    word_count = @arrive(count)
    @found.grow_to(found_count + word_count, 0)
    found_count += keep_new(@word_keys[..word_count], edit @spelled_in, edit @found[found_count..])
  }

  for key in @found[..found_count] {
    scores[key % lane_count] += 1
    @spelled_in[key >> number_bits] = 0
  }

  @size = 0
  scores
}

// Moves each of the last waiting trails to the first of its squares, and returns how many moved. A
// trail keeps waiting if it has other squares.
simd fn Group.step(edit self) -> Size {
  start = max(@waiting.size - batch_size, 0).round_up(lane_count)
  count = @waiting.size - start
  (neighbors, four_count) = (@neighbors, @square_count.ceil_div(4))
  var kept = start, at = 0
  while at < count {
    from = @waiting.row_at(start + at)
    numbers = row.of(lane => (from.bits[lane] >> number_shift) & 15)
    squares = row.of(lane => u32(from.reach[lane].trailing_zeros()) & 31)
    var fours = [u32(0); lane_count]
    for index in 0..four_count {
      (four, wanted) = (@letter_bytes[index], u32(index))
      for lane in 0..lane_count {
        these = four[Int(numbers[lane] & 15)]
        fours[lane] = if squares[lane] >> 2 == wanted { these } else { fours[lane] }
      }
    }

    letters = row.of(lane => fours[lane] >> Int((squares[lane] & 3) << 3))
    earlier = row.of(lane => from.bits[lane] & ((u32(1) << Int(letters[lane] & 31)) - 1))
    children = row.of(lane => from.first_child[lane] + u32(earlier[lane].count_ones()))
    row.store(edit @keys, at, row.of(lane => (children[lane] << number_bits) | numbers[lane]))

    entered = row.of(lane => u32(1) << Int(squares[lane] & 31))
    visited = row.of(lane => from.visited[lane] | entered[lane])
    row.store(edit @visited, at, visited)
    row.store(edit @reach, at, row.of(lane => neighbors[Int(squares[lane] & 31)] & ~visited[lane]))

    others = row.of(lane => from.reach[lane] & ~entered[lane])
    has_others = row.lanes_where(lane => others[lane] != 0) & row.first_lanes(count - at)
    kept = @waiting.put(kept, TrailRow { ..from, reach: others }, has_others)
    at += lane_count
  }

  @waiting.size = kept
  count
}

fn look_up(tree: [Node], keys: [u32], edit nodes: [Node]) {
  require nodes.size == keys.size

  for i, key in keys { nodes[i] = tree[key >> number_bits] }
}

// The trails that have stepped start to wait if they can go on. Lists the keys of those that end a
// word, and returns how many do.
simd fn Group.arrive(edit self, count: Size) -> Size {
  @waiting.make_room(count)
  var kept = @waiting.size, word_count = 0, at = 0
  while at < count {
    in_use = row.first_lanes(count - at)
    (keys, nodes) = (row.load(@keys, at), @nodes[at..at + lane_count])
    bits = row.of(lane => nodes[lane].bits)
    var allowed = [u32(0); lane_count]
    for square in 0..@square_count {
      (letter_bits, bit) = (@letter_bits[square], u32(1) << square)
      for lane in 0..lane_count {
        has_letter = bits[lane] & letter_bits[Int(keys[lane] & 15)] != 0
        allowed[lane] = if has_letter { allowed[lane] | bit } else { allowed[lane] }
      }
    }

    reach = row.load(@reach, at)
    arrived = TrailRow {
      bits: row.of(lane => (bits[lane] & all_letters) | ((keys[lane] & 15) << number_shift)),
      first_child: row.of(lane => nodes[lane].first_child),
      visited: row.load(@visited, at),
      reach: row.of(lane => reach[lane] & allowed[lane]),
    }

    kept = @waiting.put(kept, arrived, row.lanes_where(lane => arrived.reach[lane] != 0) & in_use)
    ends_word = row.lanes_where(lane => bits[lane] >= word_flag) & in_use
    row.store(edit @word_keys, word_count, row.Packing.new(ends_word).apply(keys))
    word_count += ends_word.count_ones()
    at += lane_count
  }

  @waiting.size = kept
  word_count
}

// Marks the words as spelled, writes the keys of those that weren't yet, and returns how many.
simd fn keep_new(keys: [u32], edit spelled_in: [u16], edit found: [u32]) -> Size {
  var count = 0
  for key in keys {
    (grids, bit) = (spelled_in[key >> number_bits], u16(1) << Int(key % lane_count))
    spelled_in[key >> number_bits] = grids | bit
    found[count] = key
    count += Int(grids & bit == 0)
  }

  count
}
