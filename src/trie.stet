// A prefix tree in one list, at eight bytes a node. A node's children are next to each other, in
// alphabetical order, so counting the bits below a letter in the node's mask finds that child.
import ./grid { Letter, Letters, all_letters }
import ./shape { max_squares }
import ./word_list { Word }

const word_flag: u32 = 1 << 31

// `bits` has the letters that can come next, and word_flag if a word ends here.
pub type Node { bits: u32, first_child: u32 }

// The root is node 0. Each word ends at a node of its own, whose index therefore identifies it.
pub type Trie { pub readonly nodes: List<Node>, pub readonly word_count: Size } where nodes.size > 0

pub const leaf = Node { bits: 0, first_child: 0 }

pub inline fn Node.is_word(self) -> Bool { @bits >= word_flag }
pub inline fn Node.next_letters(self) -> Letters { @bits & all_letters }
pub inline fn Node.has(self, letter: Letter) -> Bool { (@bits >> letter) & 1 == 1 }

// Returns the index of the child for a letter, which has to be one of next_letters.
pub inline fn Node.child(self, letter: Letter) -> Size {
  Int(@first_child) + (@bits & ((u32(1) << letter) - 1)).count_ones()
}

pub fn Trie.root(self) -> Node { @nodes[0] }

// Builds the tree of the words that `keep` accepts. A word that's too long for any grid is left
// out, which also limits the depth of every walk.
pub fn Trie.new(list: word_list.WordList, keep: fn([Letter]) -> Bool) -> Trie {
  words = list.words.filter(word => word.size <= max_squares and keep(word))
  var nodes: List<Node> = [leaf]
  fill_node(edit nodes, 0, words, 0)
  Trie { nodes, word_count: words.size }
}

// Fills in the node for the first `depth` letters, which all of these sorted words share. Going
// depth first keeps a prefix's descendants close to it in memory.
fn fill_node(edit nodes: List<Node>, index: Size, words: [Word], depth: Size) {
  is_word = words.first() is some(first) and first.size == depth
  longer = words[Int(is_word)..]

  var letters: Letters = 0
  for word in longer { letters |= u32(1) << word[depth] }

  var child = nodes.size
  nodes[index] = Node {
    bits: letters | if is_word { word_flag } else { 0 },
    first_child: u32(child),
  }

  nodes.grow_by(letters.count_ones(), leaf)
  for group in longer.chunks_by(word => word[depth]) {
    fill_node(edit nodes, child, group, depth + 1)
    child += 1
  }
}
