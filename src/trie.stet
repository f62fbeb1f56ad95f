// A prefix tree in one list, at eight bytes a node. A node's children are next to each other, in
// alphabetical order, so counting the bits below a letter in the node's mask finds that child.
part proofs/trie

import ./grid { Letter, Letters, all_letters }
import ./shape { max_squares }
import ./word_list { WordList }

pub const word_flag: u32 = 1 << 31

// `bits` has the letters that can come next, and word_flag if a word ends here.
pub type Node { pub readonly bits: u32, pub readonly first_child: u32 }

// The root is node 0. Each word ends at a node of its own, whose index therefore identifies it.
pub type Trie { pub readonly nodes: List<Node>, pub readonly word_count: Size } where nodes.size > 0
  claim is_tree(@nodes)
  claim @word_count == @nodes.count(node => node.is_word())

// Each node's children start where those of the node before it end, so no node has two parents.
spec fn is_tree(nodes: [Node]) -> Bool {
  opaque
  nodes.size > 0
    and nodes[0].first_child == 1
    and not nodes[0].is_word()
    and nodes[nodes.size - 1].children_end() == nodes.size
    and every i in 1..nodes.size { nodes[i].first_child == nodes[i - 1].children_end() }
}

// Returns the index of the node that these letters lead to, or -1 if no word starts with them.
pub spec fn Trie.node_of(self, prefix: [Letter]) -> Int {
  claim -1 <= result < @nodes.size

  last = prefix.last() else return 0
  @after(@node_of(prefix[..prefix.size - 1]), last)
}

// Returns the index of a node's child, or -1 if there's no such node or child.
pub spec fn Trie.after(self, index: Int, letter: Letter) -> Int {
  if 0 <= index < @nodes.size
      and @nodes[index].has(letter)
      and @nodes[index].child(letter) < @nodes.size {
    @nodes[index].child(letter)
  } else {
    -1
  }
}

pub spec fn Trie.has(self, word: [Letter]) -> Bool {
  @node_of(word) >= 0 and @nodes[@node_of(word)].is_word()
}

pub const leaf = Node { bits: 0, first_child: 0 }

pub inline fn Node.is_word(self) -> Bool { @bits >= word_flag }
pub inline fn Node.next_letters(self) -> Letters { @bits & all_letters }
pub inline fn Node.has(self, letter: Letter) -> Bool { (@bits >> letter) & 1 == 1 }

// Returns the index of the child for a letter, which has to be one of next_letters.
pub inline fn Node.child(self, letter: Letter) -> Size {
  Int(@first_child) + (@bits & ((u32(1) << letter) - 1)).count_ones()
}

inline fn Node.children_end(self) -> Size { Int(@first_child) + @next_letters().count_ones() }

pub fn Trie.root(self) -> Node { @nodes[0] }

// Builds the tree of the words that `keep` accepts. The nodes are in order of depth, which keeps
// the short prefixes, where walks spend most of their time, together in the processor's cache.
pub fn Trie.new(list: WordList, keep: fn([Letter]) -> Bool) -> Trie {
  // A word needs a node for each letter after those that it shares with the last one that was kept.
  var shared_sizes = List<u8>(), change_at = [0; max_squares + 2], word_count = 0
  var last = [Letter(0); max_squares], last_size = 0
  list.each_word(word => {
    if not keep(word) { return shared_sizes.push(u8(word.size)) }
    var shared = 0
    while shared < last_size and last[shared] == word[shared] { shared += 1 }
    shared_sizes.push(u8(shared))
    change_at[shared + 1] += 1
    change_at[word.size + 1] -= 1
    last[..word.size].copy_from(word)
    last_size = word.size
    word_count += 1
  })

  var next_at = [1; max_squares + 2], count = 0  // It has the next free node at each depth.
  for depth in 1..=max_squares {
    count += change_at[depth]
    next_at[depth + 1] = next_at[depth] + count
  }

  var nodes = List.filled(next_at[max_squares + 1], leaf), index = 0
  nodes[0].first_child = 1
  list.each_word(word => {
    shared = shared_sizes[index]
    index += 1
    if shared == word.size { return }
    nodes[next_at[shared] - 1].bits |= u32(1) << word[shared]
    for depth in shared + 1..=word.size {
      bits = if depth < word.size { u32(1) << word[depth] } else { word_flag }
      nodes[next_at[depth]] = Node { bits, first_child: u32(next_at[depth + 1]) }
      next_at[depth] += 1
    }
  })

  if not is_sound(nodes, word_count) { panic("the prefix tree is malformed") }
  Trie { nodes, word_count }
}

// Every proof about words rests on this check, and not on how the nodes were laid out.
simd fn is_sound(nodes: [Node], word_count: Size) -> Bool {
  claim if result {
    is_tree(nodes) and word_count == nodes.count(node => node.is_word())
  }

  var children_end = 1, words_seen = 0
  for at, node in nodes {
    invariant children_end == if at == 0 { 1 } else { nodes[at - 1].children_end() }
    invariant at == 0 or nodes[0].first_child == 1
    invariant every i in 1..at { nodes[i].first_child == nodes[i - 1].children_end() }
    invariant words_seen == nodes[..at].count(each => each.is_word())

    if node.first_child != children_end { return false }
    children_end = node.children_end()
    words_seen += Int(node.is_word())
  }

  children_end == nodes.size and words_seen == word_count and not nodes[0].is_word()
}
