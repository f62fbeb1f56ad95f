// Why a new prefix tree has just the words that it was given.
part of trie

// Returns the last word before this index that's kept, or no letters.
spec fn last_kept(list: WordList, keep: pure fn([Letter]) -> Bool, index: Int) -> [Letter] {
  decreases index

  if index <= 0 { return [] }
  if keep(list.word(index - 1)) { list.word(index - 1) } else { last_kept(list, keep, index - 1) }
}

// Says whether a word comes after the last, and has just `shared` letters in common with it.
spec fn parts_at(last: [Letter], word: [Letter], shared: Int) -> Bool {
  0 <= shared < word.size <= max_squares
    and shared <= last.size
    and last[..shared] == word[..shared]
    and (shared == last.size or last[shared] < word[shared])
}

spec fn is_shared_size(
  list: WordList,
  keep: pure fn([Letter]) -> Bool,
  index: Int,
  shared: Int,
) -> Bool {
  opaque
  if keep(list.word(index)) {
    parts_at(last_kept(list, keep, index), list.word(index), shared)
  } else {
    shared == list.word(index).size
  }
}

proof fn size_is_shared(list: WordList, keep: pure fn([Letter]) -> Bool, index: Int, shared: Int) {
  require is_shared_size(list, keep, index, shared)
  claim if keep(list.word(index)) {
    parts_at(last_kept(list, keep, index), list.word(index), shared)
  } else {
    shared == list.word(index).size
  }
}

// The nodes of each depth are written from `starts` on, and have come as far as `next_at`.
spec data Building {
  nodes: List<Node>,
  starts: [Int; max_squares + 2],
  next_at: [Int; max_squares + 2],
}

// Says whether no depth has run into the next. That's checked once, at the end.
spec fn Building.has_no_overrun(self) -> Bool {
  @nodes.size == @starts[max_squares + 1]
    and @starts[0] == 0
    and every depth in 0..max_squares + 1 {
      @starts[depth] <= @next_at[depth] <= @starts[depth + 1]
    }
}

spec fn Building.is_under_way(self) -> Bool {
  @nodes.size == @starts[max_squares + 1]
    and @starts[0] == 0
    and every depth in 0..max_squares + 1 { @starts[depth] <= @next_at[depth] }
}

spec fn Building.after(self, index: Int, letter: Letter) -> Int {
  if 0 <= index < @nodes.size
      and @nodes[index].has(letter)
      and @nodes[index].child(letter) < @nodes.size {
    @nodes[index].child(letter)
  } else {
    -1
  }
}

spec fn Building.node_of(self, prefix: [Letter]) -> Int {
  opaque
  last = prefix.last() else return 0
  @after(@node_of(prefix[..prefix.size - 1]), last)
}

spec fn Building.has(self, word: [Letter]) -> Bool {
  @nodes.get(@node_of(word)) is some(node) and node.is_word()
}

// A prefix's node has been written. The last word's are the newest at their depths, and so are
// their children, which leaves room for later letters.
spec fn Building.is_in_place(self, last: [Letter], prefix: [Letter]) -> Bool {
  opaque
  (at, depth) = (@node_of(prefix), prefix.size)
  if at == -1 { return not prefix.is_prefix_of(last) }
  depth <= max_squares
    and 0 <= at < @nodes.size
    and @starts[depth] <= at < @next_at[depth]
    and (depth > last.size or prefix.is_prefix_of(last) == (at == @next_at[depth] - 1))
    and (not prefix.is_prefix_of(last)
      or (@nodes[at].children_end() == @next_at[depth + 1] and every letter: Letter {
        not @nodes[at].has(letter) or (depth < last.size and letter <= last[depth])
      }))
}

spec fn is_kept(list: WordList, keep: pure fn([Letter]) -> Bool, end: Int, word: [Letter]) -> Bool {
  opaque

  decreases end

  end > 0
    and (is_kept(list, keep, end - 1, word)
      or (list.word(end - 1) == word and keep(list.word(end - 1))))
}

proof fn kept_word_is_listed(
  list: WordList,
  keep: pure fn([Letter]) -> Bool,
  end: Int,
  word: [Letter],
) {
  decreases end
  claim is_kept(list, keep, end, word)
    == ((any index in 0..end { list.word(index) == word }) and keep(word))

  if end > 0 { kept_word_is_listed(list, keep, end - 1, word) }
}

spec fn Building.is_built_to(
  self,
  list: WordList,
  keep: pure fn([Letter]) -> Bool,
  end: Int,
) -> Bool {
  opaque
  @is_under_way()
    and if @has_no_overrun() {
      every word: Word {
        @is_in_place(last_kept(list, keep, end), word.letters)
          and @has(word.letters) == is_kept(list, keep, end, word.letters)
      }
    } else {
      true
    }
}

proof fn root_has_no_children(empty: Building, prefix: [Letter]) {
  require empty.nodes.size > 0, empty.nodes[0].bits == 0
  decreases prefix.size
  claim empty.node_of(prefix) == if prefix.size == 0 { 0 } else { -1 }

  if prefix.size > 0 { root_has_no_children(empty, prefix[..prefix.size - 1]) }
}

proof fn building_starts(list: WordList, keep: pure fn([Letter]) -> Bool, empty: Building) {
  require empty.is_under_way(),
    empty.nodes.size > 0,
    empty.nodes[0] == Node { bits: 0, first_child: 1 }
  require empty.next_at[0] == 1, empty.next_at[1] == 1
  claim empty.is_built_to(list, keep, 0)

  prove every word: Word {
    empty.is_in_place([], word.letters) and not empty.has(word.letters)
  } by {
    root_has_no_children(empty, word.letters)
  }
}

spec fn Building.new_node(self, word: [Letter], depth: Int) -> Node {
  bits = if word.get(depth) is some(letter) { u32(1) << letter } else { word_flag }
  Node { bits, first_child: u32((@next_at.get(depth + 1) else 0).clamp(0, u32.max_value())) }
}

spec fn with_letter(node: Node, letter: Letter) -> Node {
  Node { ..node, bits: node.bits | (u32(1) << letter) }
}

// A word's nodes have been written from where it parts with the last word, up to the depth `end`.
spec fn Building.has_branch(self, before: Building, word: [Letter], shared: Int, end: Int) -> Bool {
  opaque
  0 <= shared < end <= word.size + 1 <= max_squares + 1
    and @starts == before.starts
    and @nodes.size == before.nodes.size
    and every depth, next in @next_at { next == before.next_at[depth] + Int(shared < depth < end) }
    and every depth in shared + 1..end { 0 <= before.next_at[depth + 1] <= u32.max_value() }
    and if before.is_under_way() and @has_no_overrun() {
      every depth in shared + 1..end {
        @nodes.get(before.next_at[depth]) == before.new_node(word, depth)
      }
        and every at, node in before.nodes {
          (any depth in shared + 1..end { at == before.next_at[depth] })
            or @nodes[at]
              == if at == before.next_at[shared] - 1 {
                with_letter(node, word[shared])
              } else {
                node
              }
        }
    } else {
      true
    }
}

proof fn starts_rise(building: Building, a: Int, b: Int) {
  require building.has_no_overrun(), 0 <= a <= b <= max_squares + 1
  decreases b
  claim building.starts[a] <= building.starts[b]

  if a < b { starts_rise(building, a, b - 1) }
}

proof fn depths_are_apart(building: Building, depth: Int) {
  require building.has_no_overrun(), 0 <= depth <= max_squares
  claim 0 <= building.starts[depth] and building.next_at[depth] <= building.nodes.size
  claim every other in 0..max_squares + 1 {
    (other >= depth or building.next_at[other] <= building.starts[depth])
      and (other <= depth or building.next_at[depth] <= building.starts[other])
  } by {
    if other < depth { starts_rise(building, other + 1, depth) }
  }
}

proof fn branch_grows(
  before: Building,
  shorter: Building,
  after: Building,
  word: [Letter],
  shared: Int,
  depth: Int,
) {
  require 0 <= depth <= word.size <= max_squares,
    shorter.has_branch(before, word, shared, depth),
    after.starts == shorter.starts
  require 0 <= shorter.next_at[depth] < shorter.nodes.size,
    0 <= shorter.next_at[depth + 1] <= u32.max_value()
  require after.nodes
    == shorter.nodes.with_item_at(shorter.next_at[depth], shorter.new_node(word, depth))
  require every each, next in after.next_at { next == shorter.next_at[each] + Int(each == depth) }
  claim after.has_branch(before, word, shared, depth + 1)

  unfold shorter.has_branch(before, word, shared, depth)
}

proof fn later_letter_is_added(node: Node, added: Letter, letter: Letter) {
  spec wider = with_letter(node, added)

  require every other: Letter { not node.has(other) or other < added }

  claim wider.has(letter) == (node.has(letter) or letter == added)
    and wider.is_word() == node.is_word()
  claim wider.children_end() == node.children_end() + 1
  claim not wider.has(letter)
    or wider.child(letter) == if letter == added { node.children_end() } else { node.child(letter) }

  bit_is_added(node.bits, added, letter)
}

proof fn bit_is_added(bits: u32, added: Letter, letter: Letter) {
  spec (wider, below) = (bits | (u32(1) << added), (u32(1) << letter) - 1)

  require (bits & all_letters) >> added == 0

  claim ((wider >> letter) & 1 == 1) == ((bits >> letter) & 1 == 1 or letter == added) by bits
  claim (wider >= word_flag) == (bits >= word_flag) by bits
  claim (wider & all_letters).count_ones() == (bits & all_letters).count_ones() + 1 by bits
  claim letter > added or wider & below == bits & below by bits
  claim letter != added or bits & below == bits & all_letters by bits
}

proof fn new_node_has_one_child(building: Building, word: [Letter], depth: Int, letter: Letter) {
  spec node = building.new_node(word, depth)

  require 0 <= depth <= word.size <= max_squares,
    0 <= building.next_at[depth + 1] <= u32.max_value()

  claim node.has(letter) == (word.get(depth) == letter) and node.is_word() == (depth == word.size)
  claim node.children_end() == building.next_at[depth + 1] + Int(depth < word.size)
  claim not node.has(letter) or node.child(letter) == building.next_at[depth + 1]
}

// The step from a tree that ends with `last` to one that also has `word`.
spec data Insertion {
  before: Building,
  after: Building,
  last: List<Letter>,
  word: List<Letter>,
  shared: Int,
}

spec fn Insertion.is_made(self) -> Bool {
  parts_at(@last, @word, @shared)
    and @before.has_no_overrun()
    and @after.has_no_overrun()
    and @after.has_branch(@before, @word, @shared, @word.size + 1)
    and every prefix: Word { @before.is_in_place(@last, prefix.letters) }
}

spec fn Insertion.is_new(self, prefix: [Letter]) -> Bool {
  prefix.size > @shared and prefix.is_prefix_of(@word)
}

proof fn counts_go_up(step: Insertion) {
  require step.is_made()
  claim step.after.starts == step.before.starts and step.after.nodes.size == step.before.nodes.size
  claim every depth, next in step.after.next_at {
    next == step.before.next_at[depth] + Int(step.shared < depth <= step.word.size)
  }
}

proof fn new_node_is_written(step: Insertion, depth: Int) {
  require step.is_made(), step.shared < depth <= step.word.size
  claim step.after.nodes.get(step.before.next_at[depth]) == step.before.new_node(step.word, depth)
  claim 0 <= step.before.next_at[depth + 1] <= u32.max_value()
}

proof fn old_node_is_kept(step: Insertion, prefix: [Letter]) {
  spec (at, fork) = (step.before.node_of(prefix), step.word[..step.shared])

  require step.is_made()

  claim step.before.is_in_place(step.last, prefix)
  claim if at == -1 {
    prefix != fork
  } else {
    0 <= at < min(step.before.nodes.size, step.after.nodes.size)
      and step.after.nodes[at]
        == if prefix == fork {
          with_letter(step.before.nodes[at], step.word[step.shared])
        } else {
          step.before.nodes[at]
        }
  }

  prove step.before.is_in_place(step.last, Word { letters: prefix }.letters)
  prove step.before.is_in_place(step.last, Word { letters: fork }.letters)
  prove fork.is_prefix_of(step.last)

  if at != -1 {
    depths_are_apart(step.after, prefix.size)
    prove (at == step.before.next_at[step.shared] - 1) == (prefix == fork)
  }
}

proof fn node_is_found(step: Insertion, prefix: [Letter]) {
  require step.is_made()
  decreases prefix.size
  claim if step.is_new(prefix) {
    step.before.node_of(prefix) == -1
      and step.after.node_of(prefix) == step.before.next_at[prefix.size]
  } else {
    step.after.node_of(prefix) == step.before.node_of(prefix)
  }

  letter = prefix.last() else return
  start = prefix[..prefix.size - 1]
  node_is_found(step, start)
  counts_go_up(step)
  prove prefix.is_prefix_of(step.word)
    == (start.is_prefix_of(step.word) and step.word.get(start.size) == letter)
  if step.is_new(prefix) { new_node_is_written(step, prefix.size) }
  if step.is_new(start) {
    new_node_has_one_child(step.before, step.word, start.size, letter)
    return
  }

  old_node_is_kept(step, start)
  if start == step.word[..step.shared] {
    prove start.is_prefix_of(step.last)
    unfold step.before.is_in_place(step.last, start)
    later_letter_is_added(
      step.before.nodes[step.before.node_of(start)],
      step.word[step.shared],
      letter,
    )
  }
}

proof fn node_is_in_place(step: Insertion, prefix: [Letter]) {
  require step.is_made()
  claim step.after.is_in_place(step.word, prefix)
  claim step.after.has(prefix) == (step.before.has(prefix) or prefix == step.word)

  node_is_found(step, prefix)
  counts_go_up(step)
  if step.is_new(prefix) {
    new_node_is_written(step, prefix.size)
    new_node_has_one_child(step.before, step.word, prefix.size, 0)

    return
  }

  old_node_is_kept(step, prefix)
  prove prefix.is_prefix_of(step.word)
    == (prefix.size <= step.shared and prefix.is_prefix_of(step.last))
  if prefix == step.word[..step.shared] {
    (node, added) = (step.before.nodes[step.before.node_of(prefix)], step.word[step.shared])
    later_letter_is_added(node, added, 0)
    prove every letter: Letter { not with_letter(node, added).has(letter) or letter <= added }
  }
}

proof fn word_is_added(
  list: WordList,
  keep: pure fn([Letter]) -> Bool,
  index: Int,
  before: Building,
  after: Building,
  shared: Int,
) {
  spec step = Insertion {
    before,
    after,
    last: last_kept(list, keep, index),
    word: list.word(index),
    shared,
  }

  require index >= 0,
    before.is_built_to(list, keep, index),
    keep(step.word),
    parts_at(step.last, step.word, shared)
  require after.has_branch(before, step.word, shared, step.word.size + 1)

  claim after.is_built_to(list, keep, index + 1)

  if after.has_no_overrun() {
    prove every word: Word {
      after.is_in_place(step.word, word.letters)
        and after.has(word.letters) == is_kept(list, keep, index + 1, word.letters)
    } by {
      node_is_in_place(step, word.letters)
    }
  }
}

proof fn nodes_are_the_same(built: Building, words: Trie, prefix: [Letter]) {
  require words.nodes == built.nodes
  decreases prefix.size
  claim words.node_of(prefix) == built.node_of(prefix)

  if prefix.size > 0 { nodes_are_the_same(built, words, prefix[..prefix.size - 1]) }
}

proof fn building_ends(
  list: WordList,
  keep: pure fn([Letter]) -> Bool,
  built: Building,
  words: Trie,
) {
  require built.is_built_to(list, keep, list.sizes.size),
    words.nodes == built.nodes,
    built.next_at[..max_squares + 1] == built.starts[1..]
  claim every word: Word {
    words.has(word.letters) == (list.has(word.letters) and keep(word.letters))
  } by {
    nodes_are_the_same(built, words, word.letters)
    kept_word_is_listed(list, keep, list.sizes.size, word.letters)
  }

  unfold built.is_built_to(list, keep, list.sizes.size)
}
