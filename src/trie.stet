// A prefix tree in one list, at eight bytes a node. A node's children are next to each other, in
// alphabetical order, so counting the bits below a letter in the node's mask finds that child.
import ./grid { Letter, Letters, all_letters }
import ./shape { max_squares }
import ./word_list { WordList }

pub const word_flag: u32 = 1 << 31

// `bits` has the letters that can come next, and word_flag if a word ends here.
pub type Node { pub readonly bits: u32, pub readonly first_child: u32 }

// The root is node 0. Each word ends at a node of its own, whose index therefore identifies it.
pub type Trie { pub readonly nodes: List<Node>, pub readonly word_count: Size } where nodes.size > 0

pub const leaf = Node { bits: 0, first_child: 0 }

pub inline fn Node.is_word(self) -> Bool { @bits >= word_flag }
pub inline fn Node.next_letters(self) -> Letters { @bits & all_letters }
pub inline fn Node.has(self, letter: Letter) -> Bool { (@bits >> letter) & 1 == 1 }

// Returns the index of the child for a letter, which has to be one of next_letters.
pub inline fn Node.child(self, letter: Letter) -> Size {
  Int(@first_child) + (@bits & ((u32(1) << letter) - 1)).count_ones()
}

pub fn Trie.root(self) -> Node { @nodes[0] }

// Builds the tree of the words that `keep` accepts. The nodes are in order of depth, which keeps
// the short prefixes, where walks spend most of their time, together in the processor's cache.
pub fn Trie.new(list: WordList, keep: fn([Letter]) -> Bool) -> Trie {
  // A word needs a node for each letter after those that it shares with the last one that was kept.
  var shared_sizes = List<u8>(), change_at = [0; max_squares + 2], word_count = 0
  var last = [Letter(0); max_squares], last_size = 0
  list.each_word(word => {
    if not keep(word) { return shared_sizes.push(u8(word.size)) }
    var shared = 0
    while shared < last_size and last[shared] == word[shared] { shared += 1 }
    shared_sizes.push(u8(shared))
    change_at[shared + 1] += 1
    change_at[word.size + 1] -= 1
    last[..word.size].copy_from(word)
    last_size = word.size
    word_count += 1
  })

  var next_at = [1; max_squares + 2], count = 0  // It has the next free node at each depth.
  for depth in 1..=max_squares {
    count += change_at[depth]
    next_at[depth + 1] = next_at[depth] + count
  }

  var nodes = List.filled(next_at[max_squares + 1], leaf), index = 0
  nodes[0].first_child = 1
  list.each_word(word => {
    shared = shared_sizes[index]
    index += 1
    if shared == word.size { return }
    nodes[next_at[shared] - 1].bits |= u32(1) << word[shared]
    for depth in shared + 1..=word.size {
      bits = if depth < word.size { u32(1) << word[depth] } else { word_flag }
      nodes[next_at[depth]] = Node { bits, first_child: u32(next_at[depth + 1]) }
      next_at[depth] += 1
    }
  })

  Trie { nodes, word_count }
}
