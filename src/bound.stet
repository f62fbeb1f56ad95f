// An upper bound on the scores of a family of grids.
//
// A member spells a word only if it has the letters of one of the word's placements. So it has no
// more words than it has placements, and those are counted in a tree with two kinds of level:
// - A sum has a child for each of some open squares, and adds their bounds. It also adds 1 for each
//   placement that needs nothing more.
// - A choice is for one square, and has a child, which is a sum, for each of some letters. A member
//   has only one of those letters there, so the choice takes the largest of their bounds.
//
// Every branch asks about squares in the same order, whatever order the word visits them in. That
// puts anagrams, and other words on the same squares, under the same choices.
import ./family { Family }
import ./placement { Field, Placement, Placements }
import ./trie { Trie }

// As in the prefix tree, a node's children are next to each other, and a mask says which there are.
// In a sum, bit n is for field n. In a choice, it's for the square's nth allowed letter.
pub type Node { pub readonly bound: u32, mask: u32, first_child: u32 }

pub type Tree { pub readonly fields: List<Field>, pub readonly root: Node, nodes: List<Node> }

const no_words = Node { bound: 0, mask: 0, first_child: 0 }

// Returns a number that no member's score is above. `words` needs to have only the words that the
// family has room for. If it's too large to list their placements, the bound is just their count.
pub fn of_family(words: Trie, members: Family, max_steps: Size) -> Size {
  found = placement.find_all(words, members, max_steps) else return words.word_count
  min(found.word_count, Int(Tree.new(found).root.bound))
}

pub fn Tree.new(found: Placements) -> Tree {
  var builder = Builder { fields: found.fields, field_at: [0; 64], nodes: [], pending: [] }
  for index, field in found.fields { builder.field_at[field.start..field.end].fill(u8(index)) }
  root = builder.sum(found.sorted, u64.max_value())
  Tree { fields: found.fields, root, nodes: take builder.nodes }
}

// `field_at` has the field that each bit of a placement belongs to. `pending` has the children of
// the nodes that aren't finished yet.
type Builder { fields: [Field], field_at: [u8; 64], nodes: List<Node>, pending: List<Node> }

// Builds the sum for sorted placements that only differ in the low bits that `undecided` has.
simd fn Builder.sum(edit self, placements: [Placement], undecided: u64) -> Node {
  var at = 0
  while at < placements.size and placements[at] & undecided == 0 { at += 1 }

  var bound = u32(at), mask: u32 = 0
  start = @pending.size
  while at < placements.size {
    index = @field_at[(placements[at] & undecided).bit_width() - 1]
    field = @fields[index]
    end = run_end(placements, at, bits_below(field.end))
    child = @choice(placements[at..end], field)
    @pending.push(child)
    bound += child.bound
    mask |= u32(1) << index
    at = end
  }

  Node { bound, mask, first_child: @finish(start) }
}

// Builds the choice for sorted placements that all use this field, and agree above it.
inline fn Builder.choice(edit self, placements: [Placement], field: Field) -> Node {
  undecided = (u64(1) << field.start) - 1
  var at = 0, bound: u32 = 0, mask: u32 = 0
  start = @pending.size
  while at < placements.size {
    code = Int((placements[at] & bits_below(field.end)) >> field.start)
    end = run_end(placements, at, undecided)

    // Most sums are leaves, and skipping the call for those saves time.
    child = if placements[end - 1] & undecided == 0 {
      Node { ..no_words, bound: u32(end - at) }
    } else {
      @sum(placements[at..end], undecided)
    }

    @pending.push(child)
    bound = max(bound, child.bound)
    mask |= u32(1) << (code - 1)
    at = end
  }

  Node { bound, mask, first_child: @finish(start) }
}

// Moves a node's children, which are the pending ones from `start` on, and returns where they are.
inline fn Builder.finish(edit self, start: Size) -> u32 {
  first_child = u32(@nodes.size)
  @nodes.extend(@pending[start..])
  @pending.truncate(start)
  first_child
}

// Returns the end of the run of placements that differ from the one at `start` only in `low_bits`.
inline fn run_end(placements: [Placement], start: Size, low_bits: u64) -> Size {
  last = placements[start] | low_bits
  var end = start + 1
  while end < placements.size and placements[end] <= last { end += 1 }
  end
}

inline fn bits_below(end: Int) -> u64 { u64.max_value() >> (64 - end) }
