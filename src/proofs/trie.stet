// Why each word of a prefix tree has a node of its own.
part of trie

proof fn children_are_in_order(node: Node, a: Letter, b: Letter) {
  require node.has(a)
  claim node.first_child <= node.child(a) < node.children_end()
  claim if a < b { node.child(a) < node.child(b) }

  prove (node.bits & ((u32(1) << a) - 1)).count_ones()
    < (node.bits & all_letters).count_ones() by bits
}

proof fn parents_are_in_order(nodes: [Node], a: Int, b: Int) {
  require is_tree(nodes), 0 <= a <= b < nodes.size
  decreases b
  claim nodes[a].children_end() <= nodes[b].children_end()
  claim if a < b { nodes[a].children_end() <= nodes[b].first_child }

  unfold is_tree(nodes)
  if a < b { parents_are_in_order(nodes, a, b - 1) }
}

// A letter that a node allows leads to a node of the tree, and never back to the root.
pub proof fn child_exists(words: Trie, index: Int, letter: Letter) {
  require 0 <= index < words.nodes.size, words.nodes[index].has(letter)
  claim words.after(index, letter) == words.nodes[index].child(letter) > 0

  unfold is_tree(words.nodes)
  children_are_in_order(words.nodes[index], letter, letter)
  parents_are_in_order(words.nodes, index, words.nodes.size - 1)
}

pub proof fn root_is_no_word(words: Trie) { claim not words.nodes[0].is_word() }

proof fn one_parent(words: Trie, a: Int, a_letter: Letter, b: Int, b_letter: Letter) {
  require words.after(a, a_letter) == words.after(b, b_letter) >= 0
  claim a == b and a_letter == b_letter

  children_are_in_order(words.nodes[a], a_letter, b_letter)
  children_are_in_order(words.nodes[b], b_letter, a_letter)
  parents_are_in_order(words.nodes, min(a, b), max(a, b))
}

// No two words, or starts of words, lead to the same node.
pub proof fn one_word_per_node(words: Trie, a: [Letter], b: [Letter]) {
  require words.node_of(a) == words.node_of(b) >= 0
  decreases a.size
  claim a == b

  if a.size > 0 and b.size > 0 {
    (a_start, b_start) = (a[..a.size - 1], b[..b.size - 1])
    one_parent(words, words.node_of(a_start), a[a.size - 1], words.node_of(b_start), b[b.size - 1])
    one_word_per_node(words, a_start, b_start)
  }
}

// Each start of a word has a node, which allows the word's next letter.
pub proof fn start_has_node(words: Trie, word: [Letter], end: Int) {
  require words.node_of(word) >= 0, 0 <= end <= word.size
  decreases word.size - end
  claim words.node_of(word[..end]) >= 0
  claim end == word.size
    or words.after(words.node_of(word[..end]), word[end]) == words.node_of(word[..end + 1]) >= 0

  if end < word.size { start_has_node(words, word, end + 1) }
}
