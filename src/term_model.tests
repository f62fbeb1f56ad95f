// Plain ways to list and add up terms, for the tests of src/term.stet and src/stage.stet.
import ./family { Family }
import ./grid { Grid }
import ./helpers { trie_of }
import ./placement { Fields, Placement, Placements }
import ./term { Terms }

// The squares' fields are in the order that a search gives them.
pub fn placements_for(words: [Text], members: Family) -> Placements {
  fields = Fields.new(members, members.open_squares()) else panic("too large")
  prefixes = trie_of(words)
  placement.find_all(prefixes, members, fields, 1_000_000) else panic("too large")
}

// Adds up the weights of the terms whose letters the member has.
pub fn total_for(terms: Terms, fields: Fields, members: Family, board: Grid) -> Int {
  var own: Placement = 0, total = 0
  for field in fields.list {
    letters = grid.list_letters(members.allowed[field.square])
    position = letters.find(board.letters[field.square]) else panic("not a member")
    own |= u64(position + 1) << field.start
  }

  for index, needed in terms.placements {
    if own & fields.mask_of(needed) == needed { total += terms.weights[index] }
  }

  total
}
