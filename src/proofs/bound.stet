// Why no member has more placements than the tree's bound. Of a choice's children, which are runs
// of the sorted list, a member's placements are all in one.
part of bound

spec fn is_had(fields: Fields, undecided: u64, code: Placement, needed: Placement) -> Bool {
  opaque
  code & fields.bits_of(needed & undecided) == needed & undecided
}

spec fn count_had(placements: [Placement], fields: Fields, undecided: u64, code: Placement) -> Int {
  placements.count(needed => is_had(fields, undecided, code, needed))
}

spec fn is_sorted(placements: [Placement]) -> Bool {
  every j in 0..placements.size {
    every i in 0..j { placements[i] <= placements[j] }
  }
}

spec fn is_sum(placements: [Placement], fields: Fields, undecided: u64) -> Bool {
  opaque
  is_sorted(placements) and is_cut(fields.other_bits, undecided) and every needed in placements {
    fields.hold(needed) and needed & ~undecided == placements[0] & ~undecided
  }
}

spec fn is_run(placements: [Placement], start: Int, end: Int, low_bits: u64) -> Bool {
  0 <= start < end <= placements.size
    and every i in start..end { placements[i] <= placements[start] | low_bits }
    and (end == placements.size or placements[end] > placements[start] | low_bits)
}

proof fn words_are_had(found: Placements, code: Placement, count: Int) {
  spec end = placement.start_of(found.word_ends, count)

  require found.is_tidy(), 0 <= count <= found.word_ends.size
  decreases count

  claim range_list(0, count).count(word => found.has_word(code, word))
    <= found.all[..end].count(needed => found.fields.agree(code, needed))

  if count > 0 {
    words_are_had(found, code, count - 1)
    start = placement.start_of(found.word_ends, count - 1)
    prove found.all[..end] == found.all[..start] + found.all[start..end]
  }
}

proof fn placements_cover_words(
  words: Trie,
  members: Family,
  found: Placements,
  sorted: [Placement],
) {
  spec fields = found.fields

  require found.is_tidy(), found.cover(words, members), is_permutation(sorted, found.all)
  require every i in 1..sorted.size { sorted[i - 1] <= sorted[i] }

  claim is_sum(sorted, fields, u64.max_value())

  claim every board: Grid {
    if members.has(board) {
      score_of(words, board) <= min(
        found.word_ends.size,
        count_had(sorted, fields, u64.max_value(), fields.code_of(members, board)),
      )
    }
  } by {
    code = fields.code_of(members, board)
    words_are_had(found, code, found.word_ends.size)
    prove found.words_had(code) <= found.all.count(needed => fields.agree(code, needed))

    count_same(
      sorted,
      needed => fields.agree(code, needed),
      needed => is_had(fields, u64.max_value(), code, needed),
    )
  }
}

// A choice is for the field with this top bit, and `below` has the bits of the lower fields.
spec data Choice { top: u64, below: u64, undecided: u64 }

spec fn Choice.up_to(self) -> u64 { @top | (@top -% 1) }

spec fn Choice.is_valid(self, top_bits: u64, other_bits: u64) -> Bool {
  @up_to() & (@up_to() +% 1) == 0
    and @up_to() & ~@undecided == 0
    and @below & ~@up_to() == 0
    and is_cut(other_bits, @below)
    and is_field(top_bits, other_bits, @up_to() & ~@below)
    and are_packed(top_bits, other_bits)
}

// Says whether the choice's field is the highest undecided one that a placement uses.
spec fn Choice.has(self, needed: Placement) -> Bool {
  needed & @undecided & ~@up_to() == 0 and needed & @up_to() & ~@below != 0
}

// Returns a placement's letter in the choice's field.
spec fn Choice.letter_of(self, needed: Placement) -> u64 { needed & @up_to() & ~@below }

spec fn Choice.is_over(
  self,
  placements: [Placement],
  fields: Fields,
  start: Int,
  end: Int,
) -> Bool {
  opaque
  @is_valid(fields.top_bits, fields.other_bits)
    and is_sum(placements, fields, @undecided)
    and is_run(placements, start, end, @up_to())
    and every i in start..end { @has(placements[i]) }
}

// No member has more than `best` of the placements in `start..at`, and one that has any of them has
// none of the choice's later ones.
spec fn Choice.is_bounded(
  self,
  placements: [Placement],
  fields: Fields,
  start: Int,
  at: Int,
  end: Int,
  best: Int,
) -> Bool {
  opaque
  0 <= start <= at <= end <= placements.size and every code: Placement {
    count = count_had(placements[start..at], fields, @undecided, code)
    count <= best and (count == 0 or at == end or @letter_of(code) < @letter_of(placements[at]))
  }
}

proof fn first_is_in_choice(top_bits: u64, other_bits: u64, choice: Choice, first: Placement) {
  require are_packed(top_bits, other_bits),
    is_cut(other_bits, choice.undecided),
    first & ~(top_bits | other_bits) == 0
  require placement.is_highest(choice.top, tops(top_bits, other_bits, first & choice.undecided))
  require choice.below == (choice.top -% 1) & ~whole(top_bits, other_bits, choice.top)
  claim choice.is_valid(top_bits, other_bits) and choice.has(first)

  (left, bits) = (first & choice.undecided, whole(top_bits, other_bits, choice.top))
  placement.highest_field_is_last(top_bits, other_bits, choice.top, left)
  placement.top_bit_has_field(top_bits, other_bits, choice.top, bits)
  placement.field_has_cuts(top_bits, other_bits, choice.top, bits)
  placement.used_field_has_top(top_bits, other_bits, bits, left)
  highest_is_in_field(choice.top, bits, tops(top_bits, other_bits, left))
  field_is_undecided(top_bits, other_bits, choice.top, bits, choice.undecided, first)
}

proof fn highest_is_in_field(bit: u64, bits: u64, used: u64) {
  require placement.is_highest(bit, used), bits & ~(bits >> 1) == bit
  claim used & bits != 0 and placement.up_to(bit) & (placement.up_to(bit) +% 1) == 0 by bits
}

proof fn field_is_undecided(
  top_bits: u64,
  other_bits: u64,
  bit: u64,
  bits: u64,
  undecided: u64,
  first: Placement,
) {
  require is_field(top_bits, other_bits, bits),
    bits & ~(bits >> 1) == bit,
    is_cut(other_bits, undecided),
    first & undecided & bits != 0
  claim placement.up_to(bit) & ~undecided == 0 and first & bits != 0 by bits
}

proof fn run_is_in_choice(
  top_bits: u64,
  other_bits: u64,
  choice: Choice,
  first: Placement,
  later: Placement,
) {
  require choice.is_valid(top_bits, other_bits),
    choice.has(first),
    first <= later <= first | choice.up_to()
  claim choice.has(later) and later | choice.up_to() == first | choice.up_to() by bits
}

proof fn choice_starts(
  placements: [Placement],
  fields: Fields,
  choice: Choice,
  start: Int,
  end: Int,
) {
  spec used = fields.tops_of(placements[start] & choice.undecided)

  require is_sum(placements, fields, choice.undecided),
    is_run(placements, start, end, choice.up_to())
  require 1 <= used.bit_width() <= 64, choice.top == u64(1) << (used.bit_width() - 1)
  require choice.below == (choice.top -% 1) & ~fields.bits_of(choice.top)

  claim choice.is_over(placements, fields, start, end)
  claim choice.is_bounded(placements, fields, start, start, end, 0)

  unfold is_sum(placements, fields, choice.undecided)
  placement.width_finds_highest(used)
  first_is_in_choice(fields.top_bits, fields.other_bits, choice, placements[start])
  prove every i in start..end { choice.has(placements[i]) } by {
    run_is_in_choice(fields.top_bits, fields.other_bits, choice, placements[start], placements[i])
  }
}

proof fn run_is_in_child(
  top_bits: u64,
  other_bits: u64,
  choice: Choice,
  first: Placement,
  later: Placement,
) {
  require choice.is_valid(top_bits, other_bits), first <= later
  claim is_cut(other_bits, choice.below) and first | choice.below <= first | choice.up_to() by bits
  claim if later <= first | choice.below {
    later & ~choice.below == first & ~choice.below
      and choice.letter_of(later) == choice.letter_of(first)
  } by bits

  claim if first | choice.below < later <= first | choice.up_to() {
    choice.letter_of(first) < choice.letter_of(later)
  }
}

spec fn Choice.has_child(
  self,
  placements: [Placement],
  fields: Fields,
  at: Int,
  end: Int,
  choice_end: Int,
) -> Bool {
  opaque
  0 <= at < end <= choice_end <= placements.size
    and @is_valid(fields.top_bits, fields.other_bits)
    and every needed in placements[at..end] {
      @has(needed) and @letter_of(needed) == @letter_of(placements[at])
    }
    and (end == choice_end or @letter_of(placements[at]) < @letter_of(placements[end]))
}

proof fn child_is_sum(
  placements: [Placement],
  fields: Fields,
  choice: Choice,
  start: Int,
  at: Int,
  end: Int,
  choice_end: Int,
) {
  spec (top_bits, other_bits) = (fields.top_bits, fields.other_bits)

  require choice.is_over(placements, fields, start, choice_end),
    start <= at < choice_end,
    is_run(placements, at, end, choice.below)

  claim end <= choice_end and is_sum(placements[at..end], fields, choice.below)
  claim choice.has_child(placements, fields, at, end, choice_end)

  unfold is_sum(placements, fields, choice.undecided)
  run_is_in_choice(top_bits, other_bits, choice, placements[start], placements[at])
  run_is_in_child(top_bits, other_bits, choice, placements[at], placements[at])
  prove every i in at..end {
    placements[i] & ~choice.below == placements[at] & ~choice.below
      and choice.letter_of(placements[i]) == choice.letter_of(placements[at])
  } by {
    run_is_in_child(top_bits, other_bits, choice, placements[at], placements[i])
  }

  if end < choice_end {
    run_is_in_child(top_bits, other_bits, choice, placements[at], placements[end])
  }
}

proof fn had_needs_letter(
  top_bits: u64,
  other_bits: u64,
  choice: Choice,
  code: Placement,
  needed: Placement,
) {
  spec left = needed & choice.undecided

  require choice.is_valid(top_bits, other_bits),
    choice.has(needed),
    code & whole(top_bits, other_bits, left) == left

  claim choice.letter_of(code) == choice.letter_of(needed)
  claim code & whole(top_bits, other_bits, needed & choice.below) == needed & choice.below

  bits = choice.up_to() & ~choice.below
  prove left & choice.below == needed & choice.below and left & bits == choice.letter_of(needed)
  placement.used_field_is_whole(top_bits, other_bits, bits, left)
  placement.cut_keeps_fields(top_bits, other_bits, choice.below, left)
  part_agrees(code, whole(top_bits, other_bits, left), bits)
  part_agrees(code, whole(top_bits, other_bits, left), choice.below)
}

proof fn part_agrees(code: Placement, mask: u64, part: u64) {
  claim (code & mask) & part == code & (mask & part)
}

proof fn child_is_added(
  placements: [Placement],
  fields: Fields,
  choice: Choice,
  start: Int,
  at: Int,
  end: Int,
  choice_end: Int,
  best: Int,
  new_best: Int,
) {
  spec child = placements[at..end]

  require 0 <= start <= at <= end <= placements.size,
    choice.has_child(placements, fields, at, end, choice_end)
  require choice.is_bounded(placements, fields, start, at, choice_end, best), best <= new_best
  require every code: Placement { count_had(child, fields, choice.below, code) <= new_best }

  claim choice.is_bounded(placements, fields, start, end, choice_end, new_best)

  prove every code: Placement {
    count = count_had(placements[start..end], fields, choice.undecided, code)
    count <= new_best
      and (count == 0
        or end == choice_end
        or choice.letter_of(code) < choice.letter_of(placements[end]))
  } by {
    child_is_had(placements, fields, choice, at, end, choice_end, code)
  }
}

proof fn child_is_had(
  placements: [Placement],
  fields: Fields,
  choice: Choice,
  at: Int,
  end: Int,
  choice_end: Int,
  code: Placement,
) {
  spec child = placements[at..end]

  require 0 <= at < end <= placements.size,
    choice.has_child(placements, fields, at, end, choice_end)

  claim count_had(child, fields, choice.undecided, code)
    <= count_had(child, fields, choice.below, code)
  claim count_had(child, fields, choice.undecided, code) == 0
    or choice.letter_of(code) == choice.letter_of(placements[at])

  prove every needed in child {
    if is_had(fields, choice.undecided, code, needed) {
      is_had(fields, choice.below, code, needed)
        and choice.letter_of(code) == choice.letter_of(placements[at])
    }
  } by {
    unfold is_had(fields, choice.undecided, code, needed)
    had_needs_letter(fields.top_bits, fields.other_bits, choice, code, needed)
  }
}

proof fn choice_ends(
  placements: [Placement],
  fields: Fields,
  choice: Choice,
  start: Int,
  end: Int,
  best: Int,
) {
  require choice.is_bounded(placements, fields, start, end, end, best),
    0 <= start <= end <= placements.size
  claim every code: Placement {
    count_had(placements[..end], fields, choice.undecided, code)
      <= count_had(placements[..start], fields, choice.undecided, code) + best
  }
}
