// An upper bound on the scores of a family of grids.
//
// A member spells a word only if it has the letters of one of the word's placements. So it has no
// more words than it has placements, and those are counted in a tree with two kinds of level:
// - A sum has a child for each of some open squares, and adds their bounds. It also adds 1 for each
//   placement that needs nothing more.
// - A choice is for one square, and has a child, which is a sum, for each of some letters. A member
//   has only one of those letters there, so the choice takes the largest of their bounds.
//
// Every branch asks about squares in the same order, whatever order the word visits them in. That
// puts anagrams, and other words on the same squares, under the same choices.
import ./family { Family }
import ./placement { Field, Placement, Placements }
import ./trie { Trie }

// As in the prefix tree, a node's children are next to each other, and a mask says which there are.
// In a sum, bit n is for field n. In a choice, it's for the square's nth allowed letter.
pub type Node { pub readonly bound: u32, mask: u32, first_child: u32 }

pub type Tree { pub readonly fields: List<Field>, pub readonly root: Node, nodes: List<Node> }

const no_words = Node { bound: 0, mask: 0, first_child: 0 }

// Returns a number that no member's score is above. `words` needs to have only the words that the
// family has room for. If it's too large to list their placements, the bound is just their count.
pub fn of_family(words: Trie, members: Family, max_steps: Size) -> Size {
  found = placement.find_all(words, members, max_steps) else return words.word_count
  min(found.word_count, Int(Tree.new(found).root.bound))
}

pub fn Tree.new(found: Placements) -> Tree {
  var builder = Builder { fields: found.fields, field_at: [0; 64], nodes: [], pending: [] }
  for index, field in found.fields { builder.field_at[field.start..field.end].fill(u8(index)) }
  root = builder.sum(found.sorted, u64.max_value())
  Tree { fields: found.fields, root, nodes: take builder.nodes }
}

// `field_at` has the field that each bit of a placement belongs to. `pending` has the children of
// the nodes that aren't finished yet.
type Builder { fields: [Field], field_at: [u8; 64], nodes: List<Node>, pending: List<Node> }

// Builds the sum for sorted placements that only differ in the low bits that `undecided` has.
simd fn Builder.sum(edit self, placements: [Placement], undecided: u64) -> Node {
  var at = 0
  while at < placements.size and placements[at] & undecided == 0 { at += 1 }

  var bound = u32(at), mask: u32 = 0
  start = @pending.size
  while at < placements.size {
    index = @field_at[(placements[at] & undecided).bit_width() - 1]
    field = @fields[index]
    end = run_end(placements, at, bits_below(field.end))
    child = @choice(placements[at..end], field)
    @pending.push(child)
    bound += child.bound
    mask |= u32(1) << index
    at = end
  }

  Node { bound, mask, first_child: @finish(start) }
}

// Builds the choice for sorted placements that all use this field, and agree above it.
inline fn Builder.choice(edit self, placements: [Placement], field: Field) -> Node {
  undecided = (u64(1) << field.start) - 1
  var at = 0, bound: u32 = 0, mask: u32 = 0
  start = @pending.size
  while at < placements.size {
    code = Int((placements[at] & bits_below(field.end)) >> field.start)
    end = run_end(placements, at, undecided)

    // Most sums are leaves, and skipping the call for those saves time.
    child = if placements[end - 1] & undecided == 0 {
      Node { ..no_words, bound: u32(end - at) }
    } else {
      @sum(placements[at..end], undecided)
    }

    @pending.push(child)
    bound = max(bound, child.bound)
    mask |= u32(1) << (code - 1)
    at = end
  }

  Node { bound, mask, first_child: @finish(start) }
}

// Moves a node's children, which are the pending ones from `start` on, and returns where they are.
inline fn Builder.finish(edit self, start: Size) -> u32 {
  first_child = u32(@nodes.size)
  @nodes.extend(@pending[start..])
  @pending.truncate(start)
  first_child
}

// Returns the end of the run of placements that differ from the one at `start` only in `low_bits`.
inline fn run_end(placements: [Placement], start: Size, low_bits: u64) -> Size {
  last = placements[start] | low_bits
  var end = start + 1
  while end < placements.size and placements[end] <= last { end += 1 }
  end
}

inline fn bits_below(end: Int) -> u64 { u64.max_value() >> (64 - end) }

// The rest of this module narrows a tree down, a square at a time. Giving the highest field a
// letter replaces its choice with one of that choice's children. Adding that child to the rest of
// the sum then joins their choices for each square, so that both have to take the same letter
// there. That's what makes the bound fall, until with no field left it's the grid's own count of
// placements.

// Takes apart a sum that has no field above this one. Returns the sum without the field's choice,
// and that choice.
pub inline fn Tree.cut(self, sum: Node, field: Size) -> (Node, Node) {
  bit = u32(1) << field
  if sum.mask & bit == 0 { return (sum, no_words) }
  choice = @nodes[sum.child(bit)]
  (Node { ..sum, bound: sum.bound - choice.bound, mask: sum.mask ^ bit }, choice)
}

// Returns the sum under a choice's nth letter.
pub inline fn Tree.choose(self, choice: Node, n: Size) -> Node {
  bit = u32(1) << n
  if choice.mask & bit == 0 { no_words } else { @nodes[choice.child(bit)] }
}

// Says whether the bound of `add(a, b)` would be above `limit`. That's far cheaper than adding
// them, since it writes nothing, and stops as soon as the answer is no.
pub inline fn Tree.is_total_above(self, a: Node, b: Node, limit: Int) -> Bool {
  total_of_sums(@nodes, a, b, limit) > limit
}

// Returns the bound of the two sums' total, if that's above `floor`. Otherwise it returns some
// number that isn't.
simd fn total_of_sums(nodes: [Node], a: Node, b: Node, floor: Int) -> Int {
  var total = Int(a.bound) + Int(b.bound), shared = a.mask & b.mask
  while shared != 0 and total > floor {
    // The highest fields have the largest trees, and so the most to lose.
    bit = u32(1) << (shared.bit_width() - 1)
    shared ^= bit
    (left, right) = (nodes[a.child(bit)], nodes[b.child(bit)])
    total -= Int(left.bound) + Int(right.bound)
    total += total_of_choices(nodes, left, right, floor - total)
  }

  total
}

// The same, for two choices for one square.
inline fn total_of_choices(nodes: [Node], a: Node, b: Node, floor: Int) -> Int {
  var best = max(Int(max(a.bound, b.bound)), floor)
  each_bit(a.mask & b.mask, bit => {
    (left, right) = (nodes[a.child(bit)], nodes[b.child(bit)])
    apart = Int(left.bound) + Int(right.bound)
    may_fall = (apart > best) & (left.mask & right.mask != 0)
    best = max(best, if may_fall { total_of_sums(nodes, left, right, best) } else { apart })
  })

  best
}

// Returns the total of two sums. It only makes new nodes where they overlap, and shares the rest.
pub simd fn Tree.add(edit self, a: Node, b: Node) -> Node {
  var bound = a.bound + b.bound
  if a.mask == 0 { return Node { ..b, bound } }
  if b.mask == 0 { return Node { ..a, bound } }

  total = @gather_children(a, b)
  each_bit(a.mask & b.mask, bit => {
    (left, right) = (@nodes[a.child(bit)], @nodes[b.child(bit)])
    joined = @add_choices(left, right)
    @nodes[total.child(bit)] = joined
    bound -= left.bound + right.bound - joined.bound
  })

  Node { ..total, bound }
}

inline fn Tree.add_choices(edit self, a: Node, b: Node) -> Node {
  var bound = max(a.bound, b.bound)
  total = @gather_children(a, b)
  each_bit(a.mask & b.mask, bit => {
    joined = @add(@nodes[a.child(bit)], @nodes[b.child(bit)])
    @nodes[total.child(bit)] = joined
    bound = max(bound, joined.bound)
  })

  Node { ..total, bound }
}

// Starts a node that has the children of both. The caller fills in its bound, and replaces each
// child that they both have.
inline fn Tree.gather_children(edit self, a: Node, b: Node) -> Node {
  total = Node { bound: 0, mask: a.mask | b.mask, first_child: u32(@nodes.size) }
  var next_a = Int(a.first_child), next_b = Int(b.first_child)
  each_bit(total.mask, bit => {
    in_a = Int(a.mask & bit != 0)
    @nodes.push(@nodes[next_b + in_a * (next_a - next_b)])
    next_a += in_a
    next_b += Int(b.mask & bit != 0)
  })

  total
}

pub fn Tree.size(self) -> Size { @nodes.size }

// Frees the nodes that have been added since the tree had this size.
pub fn Tree.shrink_to(edit self, size: Size) { @nodes.truncate(size) }

inline fn Node.child(self, bit: u32) -> Size {
  Int(@first_child) + (@mask & (bit - 1)).count_ones()
}

inline fn each_bit(mask: u32, visit: fn(u32)) {
  var remaining = mask
  while remaining != 0 {
    others = remaining & (remaining - 1)
    visit(remaining ^ others)
    remaining = others
  }
}
