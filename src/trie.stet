// A prefix tree in one list, at eight bytes a node. A node's children are next to each other, in
// alphabetical order, so counting the bits below a letter in the node's mask finds that child.
part proofs/trie, proofs/building

import ./grid { Letter, Letters, Word, all_letters }
import ./shape { max_squares }
import ./word_list { WordList }

pub const word_flag: u32 = 1 << 31

// `bits` has the letters that can come next, and word_flag if a word ends here.
pub type Node { pub readonly bits: u32, pub readonly first_child: u32 }

// The root is node 0. Each word ends at a node of its own, whose index therefore identifies it.
pub type Trie { pub readonly nodes: List<Node>, pub readonly word_count: Size } where nodes.size > 0
  claim is_tree(@nodes)
  claim @word_count == @nodes.count(node => node.is_word())

// Each node's children start where those of the node before it end, so no node has two parents.
spec fn is_tree(nodes: [Node]) -> Bool {
  opaque
  nodes.size > 0
    and nodes[0].first_child == 1
    and not nodes[0].is_word()
    and nodes[nodes.size - 1].children_end() == nodes.size
    and every i in 1..nodes.size { nodes[i].first_child == nodes[i - 1].children_end() }
}

// Returns the index of the node that these letters lead to, or -1 if no word starts with them.
pub spec fn Trie.node_of(self, prefix: [Letter]) -> Int {
  claim -1 <= result < @nodes.size

  last = prefix.last() else return 0
  @after(@node_of(prefix[..prefix.size - 1]), last)
}

// Returns the index of a node's child, or -1 if there's no such node or child.
pub spec fn Trie.after(self, index: Int, letter: Letter) -> Int {
  if 0 <= index < @nodes.size
      and @nodes[index].has(letter)
      and @nodes[index].child(letter) < @nodes.size {
    @nodes[index].child(letter)
  } else {
    -1
  }
}

pub spec fn Trie.has(self, word: [Letter]) -> Bool {
  @node_of(word) >= 0 and @nodes[@node_of(word)].is_word()
}

pub const leaf = Node { bits: 0, first_child: 0 }

pub spec fn Node.of(bits: u32, first_child: u32) -> Node { Node { bits, first_child } }

pub inline fn Node.is_word(self) -> Bool { @bits >= word_flag }
pub inline fn Node.next_letters(self) -> Letters { @bits & all_letters }
pub inline fn Node.has(self, letter: Letter) -> Bool { (@bits >> letter) & 1 == 1 }

// Returns the index of the child for a letter, which has to be one of next_letters.
pub inline fn Node.child(self, letter: Letter) -> Size {
  Int(@first_child) + (@bits & ((u32(1) << letter) - 1)).count_ones()
}

inline fn Node.children_end(self) -> Size { Int(@first_child) + @next_letters().count_ones() }

pub fn Trie.root(self) -> Node { @nodes[0] }

// Builds the tree of the words that `keep` accepts. The nodes are in order of depth, which keeps
// the short prefixes, where walks spend most of their time, together in the processor's cache.
pub fn Trie.new(list: WordList, keep: pure fn([Letter]) -> Bool) -> Trie {
  claim every word: Word {
    result.has(word.letters) == (list.has(word.letters) and keep(word.letters))
  }

  // A word needs a node for each letter after those that it shares with the last one that was kept.
  var shared_sizes = List<u8>(), change_at = [0; max_squares + 2], word_count = 0
  var last = [Letter(0); max_squares], last_size = 0, at = 0
  for index, size in list.sizes {
    invariant at == list.start_of(index) and shared_sizes.size == index
    invariant 0 <= last_size <= max_squares and last[..last_size] == last_kept(list, keep, index)
    invariant every done, shared in shared_sizes { is_shared_size(list, keep, done, shared) }

    word = list.letters[at..at + size]
    at += size
    prove word == list.word(index)
    if not keep(word) {
      shared_sizes.push(size)
      continue
    }

    var shared = 0
    while shared < last_size and last[shared] == word[shared] {
      invariant 0 <= shared <= min(last_size, size) and every i in 0..shared { last[i] == word[i] }

      shared += 1
    }

    if shared == size or (shared < last_size and word[shared] < last[shared]) {
      panic("the words are out of order")
    }

    spec earlier = last[..last_size]
    shared_sizes.push(u8(shared))
    change_at[shared + 1] += 1
    change_at[word.size + 1] -= 1
    last[..word.size].copy_from(word)
    prove parts_at(earlier, word, shared)
    last_size = word.size
    word_count += 1
  }

  var starts = [1; max_squares + 2], count = 0  // It has the first node at each depth.
  starts[0] = 0
  for depth in 1..=max_squares {
    invariant starts[0] == 0 and starts[1] == 1

    count += change_at[depth]
    starts[depth + 1] = starts[depth] + count
  }

  var nodes = List.filled(starts[max_squares + 1], leaf)
  var next_at = copy starts  // It has the next free node at each depth.
  (nodes[0].first_child, next_at[0], at) = (1, 1, 0)
  proof building_starts(list, keep, Building { nodes, starts, next_at })
  for index, size in list.sizes {
    invariant at == list.start_of(index)
      and Building { nodes, starts, next_at }.is_built_to(list, keep, index)

    spec before = Building { nodes, starts, next_at }
    (word, shared) = (list.letters[at..at + size], shared_sizes[index])
    at += size
    prove word == list.word(index)
    proof size_is_shared(list, keep, index, shared)
    if shared == size { continue }

    nodes[next_at[shared] - 1].bits |= u32(1) << word[shared]
    for depth in shared + 1..size + 1 {
      spec shorter = Building { nodes, starts, next_at }
      bits = if depth < size { u32(1) << word[depth] } else { word_flag }
      nodes[next_at[depth]] = Node { bits, first_child: u32(next_at[depth + 1]) }
      next_at[depth] += 1
      proof branch_grows(before, shorter, Building { nodes, starts, next_at }, word, shared, depth)
    }

    proof word_is_added(list, keep, index, before, Building { nodes, starts, next_at }, shared)
  }

  spec built = Building { nodes, starts, next_at }
  if next_at[..max_squares + 1] != starts[1..] or not is_sound(nodes, word_count) {
    panic("the prefix tree is malformed")
  }

  words = Trie { nodes, word_count }
  proof building_ends(list, keep, built, words)
  words
}

// That no node has two parents rests on this check, and not on how the nodes were laid out.
simd fn is_sound(nodes: [Node], word_count: Size) -> Bool {
  claim if result {
    is_tree(nodes) and word_count == nodes.count(node => node.is_word())
  }

  var children_end = 1, words_seen = 0
  for at, node in nodes {
    invariant children_end == if at == 0 { 1 } else { nodes[at - 1].children_end() }
    invariant at == 0 or nodes[0].first_child == 1
    invariant every i in 1..at { nodes[i].first_child == nodes[i - 1].children_end() }

    if node.first_child != children_end { return false }
    children_end = node.children_end()
    words_seen += Int(node.is_word())
  }

  children_end == nodes.size and words_seen == word_count and not nodes[0].is_word()
}
