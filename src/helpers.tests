// Turns the model's text into the program's types.
import ./fit { Demands }
import ./grid
import ./model { Wishes }
import ./shape { Shape }
import ./trie { Trie }
import ./word_list { WordList }

pub fn list_of(words: [Text]) -> WordList { WordList.parse(words.join("\n")) }

pub fn trie_of(words: [Text]) -> Trie { Trie.new(list_of(words), _ => true) }

pub fn demands_for(outline: Shape, wishes: Wishes) -> Demands {
  theme = wishes.theme.map(word => word.bytes.map(byte => grid.Letter(byte - 'a')))
  Demands.new(outline, theme, list_of(wishes.banned))
}
