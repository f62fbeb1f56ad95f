// An upper bound on the scores of a family of grids.
//
// A member spells a word only if it has the letters of one of the word's placements. So it has no
// more words than it has placements, and those are counted in a tree with two kinds of level:
// - A sum has a child for each of some open squares, and adds their bounds. It also adds 1 for each
//   placement that needs nothing more.
// - A choice is for one square, and has a child, which is a sum, for each of some letters. A member
//   has only one of those letters there, so the choice takes the largest of their bounds.
//
// Every branch asks about squares in the same order, whatever order the word visits them in. That
// puts anagrams, and other words on the same squares, under the same choices.
part proofs/bound

import sorted/numbers
import ./family { Family }
import ./grid { Grid }
import ./placement { Fields, Placement, Placements, are_packed, is_cut, is_field, tops, whole }
import ./rules { score_of }
import ./trie { Trie }

// Returns a number that no member's score is above. `words` needs to have only the words that the
// family has room for. If it's too large to list their placements, the bound is just their count.
pub fn of_family(words: Trie, members: Family, max_steps: Size) -> Size {
  claim every board: Grid {
    if members.has(board) { score_of(words, board) <= result }
  }

  prove every board: Grid { score_of(words, board) <= words.word_count }

  // The squares with the most neighbors get the highest bits, which puts them nearest the root.
  fields = Fields.new(members, members.open_squares().reversed()) else return words.word_count
  var found = placement.find_all(words, members, fields, max_steps) else return words.word_count
  spec by_word = found
  numbers.sort_u64s(edit found.all)
  proof placements_cover_words(words, members, by_word, found.all)
  min(found.word_ends.size, of_sum(found.all, fields, u64.max_value()))
}

// Bounds the sum for sorted placements that only differ in the low bits that `undecided` has.
fn of_sum(placements: [Placement], fields: Fields, undecided: u64) -> Size {
  proved require is_sum(placements, fields, undecided)
  claim every code: Placement { count_had(placements, fields, undecided, code) <= result }

  var at = 0
  while at < placements.size and placements[at] & undecided == 0 { at += 1 }

  var total = at
  while at < placements.size {
    // No member has more of the placements so far than the total.
    invariant 0 <= at <= placements.size
    invariant every code: Placement {
      count_had(placements[..at], fields, undecided, code) <= total
    }

    top = u64(1) << (fields.used_by(placements[at] & undecided).bit_width() - 1)
    choice_end = run_end(placements, at, top | (top - 1))
    below = (top - 1) & ~fields.mask_of(top)
    spec start = at
    spec choice = Choice { top, below, undecided }
    proof choice_starts(placements, fields, choice, start, choice_end)
    var best = 0
    while at < choice_end {
      end = run_end(placements, at, below)
      proof child_is_sum(placements, fields, choice, start, at, end, choice_end)
      spec best_before = best
      best = max(best, of_sum(placements[at..end], fields, below))
      proof child_is_added(
        placements, fields, choice, start, at, end, choice_end, best_before, best,
      )
      at = end
    }

    proof choice_ends(placements, fields, choice, start, at, best)
    total += best
  }

  total
}

// Returns the end of the run of placements that differ from the one at `start` only in `low_bits`.
inline fn run_end(placements: [Placement], start: Size, low_bits: u64) -> Size {
  claim is_run(placements, start, result, low_bits)

  last = placements[start] | low_bits
  var end = start + 1
  while end < placements.size and placements[end] <= last { end += 1 }
  end
}
