// Turns the model's text into the program's types.
import ./fit { Demands }
import ./grid
import ./model { Wishes }
import ./shape { Shape }
import ./word_list { WordList }

pub fn demands_for(outline: Shape, wishes: Wishes) -> Demands {
  theme = wishes.theme.map(word => word.bytes.map(byte => grid.Letter(byte - 'a')))
  Demands.new(outline, theme, WordList.parse(wishes.banned.join("\n")))
}
