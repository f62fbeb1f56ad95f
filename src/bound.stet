// An upper bound on the scores of a family of grids.
//
// A member spells a word only if it has the letters of one of the word's placements. So it has no
// more words than it has placements, and those are counted in a tree with two kinds of level:
// - A sum has a child for each of some open squares, and adds their bounds. It also adds 1 for each
//   placement that needs nothing more.
// - A choice is for one square, and has a child, which is a sum, for each of some letters. A member
//   has only one of those letters there, so the choice takes the largest of their bounds.
//
// Every branch asks about squares in the same order, whatever order the word visits them in. That
// puts anagrams, and other words on the same squares, under the same choices.
import sorted/numbers
import ./family { Family }
import ./placement { Fields, Placement }
import ./trie { Trie }

// Returns a number that no member's score is above. `words` needs to have only the words that the
// family has room for. If it's too large to list their placements, the bound is just their count.
pub fn of_family(words: Trie, members: Family, max_steps: Size) -> Size {
  // The squares with the most neighbors get the highest bits, which puts them nearest the root.
  fields = Fields.new(members, members.open_squares().reversed()) else return words.word_count
  var found = placement.find_all(words, members, fields, max_steps) else return words.word_count
  numbers.sort_u64s(edit found.all)
  min(found.word_ends.size, of_sum(found.all, fields, u64.max_value()))
}

// Bounds the sum for sorted placements that only differ in the low bits that `undecided` has.
fn of_sum(placements: [Placement], fields: Fields, undecided: u64) -> Size {
  var at = 0
  while at < placements.size and placements[at] & undecided == 0 { at += 1 }

  var total = at
  while at < placements.size {
    top = u64(1) << (fields.used_by(placements[at] & undecided).bit_width() - 1)
    choice_end = run_end(placements, at, top | (top - 1))
    below = (top - 1) & ~fields.mask_of(top)
    var best = 0
    while at < choice_end {
      end = run_end(placements, at, below)
      best = max(best, of_sum(placements[at..end], fields, below))
      at = end
    }

    total += best
  }

  total
}

// Returns the end of the run of placements that differ from the one at `start` only in `low_bits`.
inline fn run_end(placements: [Placement], start: Size, low_bits: u64) -> Size {
  last = placements[start] | low_bits
  var end = start + 1
  while end < placements.size and placements[end] <= last { end += 1 }
  end
}
