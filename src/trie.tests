import ./helpers { list_of, trie_of }

fn Trie.has_word(self, word: [Letter]) -> Bool {
  var node = @root()
  for letter in word {
    if not node.has(letter) { return false }
    node = @nodes[node.child(letter)]
  }

  node.is_word()
}

// Few letters make for many shared prefixes, and A and Z are at the ends of a node's mask.
type Common = a | m | z

fn text_of(word: [Common]) -> Text { word.map(letter => letter.name).join("") }

test "it has the listed words and no others" (words: List<List<Common>>, other: List<Common>) {
  texts = words.map(word => text_of(word)).filter(text => text.size <= 64)
  trie = trie_of(texts)
  for text in texts + [text_of(other)] {
    for size in 0..=text.size {
      prefix = text[..size]
      expect trie.has_word(prefix.bytes.map(byte => byte - 'a')) == (size > 0 and texts.has(prefix))
    }
  }
}

test "words share the nodes of their prefixes" {
  trie = trie_of(["tea", "team", "ten"])
  expect trie.nodes.size == 6 and trie.word_count == 3
}

test "unwanted words, and those that no grid has room for, are left out" {
  list = list_of(["a", "b".repeat(64), "c".repeat(65)])
  trie = Trie.new(list, word => word.size > 1)
  expect trie.word_count == 1 and trie.has_word(List.filled(64, 1))
}

test "the check refuses nodes that share a child, or that miscount their words" {
  nodes = trie_of(["ab", "bb"]).nodes
  expect is_sound(nodes, 2) and not is_sound(nodes, each(1, 3)) and not is_sound(nodes[..4], 1)
  var tangled = copy nodes
  tangled[2].first_child = tangled[1].first_child
  expect not is_sound(tangled, 2)
}
