// Why `Stage.bounds` is never too low. Follow a member down the current term's way for as long as
// it has the letters. What its terms add up to so far is within the sums that it passes, and the
// best child of the choice where it leaves the way, if its own child of that choice has gone by.
part of stage

// One lane's part of the choices on the way.
spec data Stack { outer: List<Int>, best: List<Int>, sum: Int }

spec fn Stack.credit(self, matched: Int, has_gone_by: Bool) -> Int {
  if matched >= min(@outer.size, @best.size) or matched < 0 { return @outer.sum() + @sum }
  @outer[..matched + 1].sum() + if has_gone_by { @best[matched] } else { 0 }
}

spec fn Stack.heft(self) -> Int { @outer.sum(each => each.abs()) + @best.sum() + @sum.abs() }

spec fn Stack.is_tidy(self) -> Bool {
  @outer.size == @best.size and every each in @best { each >= 0 }
}

// Returns the bits up to and including the highest of these.
spec fn smear(bits: u64) -> u64 {
  opaque

  claim is_smear(result, bits) by { placement.width_finds_highest(bits) }

  if 1 <= bits.bit_width() <= 64 { up_to(u64(1) << (bits.bit_width() - 1)) } else { 0 }
}

spec fn is_smear(mask: u64, bits: u64) -> Bool {
  mask & (mask +% 1) == 0 and bits & ~(mask >> 1) == mask & ~(mask >> 1)
}

// Returns the bits that a placement needs and the member hasn't got.
spec fn wrong_bits(fields: Fields, code: Placement, needed: Placement) -> u64 {
  (code & fields.bits_of(needed)) ^ needed
}

// Counts a placement's letters that the member has, from the highest field to the first it hasn't.
spec fn matched(fields: Fields, code: Placement, needed: Placement) -> Int {
  opaque

  claim result >= 0

  (fields.tops_of(needed) & ~smear(fields.tops_of(wrong_bits(fields, code, needed)))).count_ones()
}

spec fn has_gone_by(fields: Fields, code: Placement, needed: Placement) -> Bool {
  opaque
  code & fields.bits_of(needed) < needed
}

spec fn Stack.covers(
  self,
  terms: StageTerms,
  fields: Fields,
  end: Int,
  last: Placement,
  lane: Lane,
) -> Bool {
  opaque
  @is_tidy()
    and 0 <= end <= terms.weights.size
    and @heft() <= heft(terms.weights[..end])
    and every code: Placement {
      terms.total_before(end, fields, lane, code)
        <= @credit(matched(fields, code, last), has_gone_by(fields, code, last))
    }
}

spec data Stacks {
  outer: [Bounds; max_levels],
  best: [Bounds; max_levels],
  sum: Bounds,
  depth: Int,
}

spec fn column(levels: [Bounds; max_levels], depth: Int, lane: Lane) -> [Int] {
  opaque

  claim result.size == max(depth, 0)
  claim every level, each in result {
    each == if level < max_levels { Int(levels[level][lane]) } else { 0 }
  }

  range_list(0, max(depth, 0))
    .map(level => if 0 <= level < max_levels { Int(levels[level][lane]) } else { 0 })
}

spec fn Stacks.at(self, lane: Lane) -> Stack {
  Stack { outer: column(@outer, @depth, lane), best: column(@best, @depth, lane), sum: @sum[lane] }
}

spec fn Stacks.is_clear(self) -> Bool {
  @depth >= 0 and every level in @depth..max_levels {
    @outer[level] == no_bounds and @best[level] == no_bounds
  }
}

spec fn Stacks.cover(self, terms: StageTerms, fields: Fields, end: Int, last: Placement) -> Bool {
  opaque
  @is_clear() and every lane: Lane { @at(lane).covers(terms, fields, end, last, lane) }
}

proof fn stacks_start(stacks: Stacks, terms: StageTerms, fields: Fields) {
  require stacks.depth == 0, stacks.is_clear(), stacks.sum == no_bounds
  claim stacks.cover(terms, fields, 0, 0) and fields.tops_of(0) == 0
}

proof fn stacks_end(stacks: Stacks, terms: StageTerms, fields: Fields, last: Placement) {
  require stacks.depth == 0, stacks.cover(terms, fields, terms.size, last)
  claim every lane: Lane {
    every code: Placement { terms.total(fields, lane, code) <= stacks.sum[lane] }
  }
}

proof fn heft_grows(weights: [i32], end: Int, later: Int) {
  require 0 <= end <= later <= weights.size
  claim 0 <= heft(weights[..end]) <= heft(weights[..later])
}

proof fn stack_is_light(
  stack: Stack,
  terms: StageTerms,
  fields: Fields,
  end: Int,
  last: Placement,
  lane: Lane,
) {
  require terms.suit(fields), end <= terms.size, stack.covers(terms, fields, end, last, lane)
  claim stack.is_tidy() and stack.sum.abs() <= max_weight
  claim if stack.outer.size > 0 {
    stack.outer[stack.outer.size - 1].abs() + stack.best[stack.best.size - 1] + stack.sum.abs()
      <= max_weight
  }

  prove stack.best.sum() >= 0 and stack.outer.sum(each => each.abs()) >= 0
}

spec fn Stack.closed(self) -> Stack {
  if @outer.size == 0 or @best.size != @outer.size { return self }
  top = @outer.size - 1
  Stack { outer: @outer[..top], best: @best[..top], sum: @outer[top] + max(@best[top], @sum) }
}

proof fn stack_closes(
  stack: Stack,
  terms: StageTerms,
  fields: Fields,
  end: Int,
  last: Placement,
  lane: Lane,
) {
  require stack.outer.size > 0, stack.covers(terms, fields, end, last, lane)
  claim stack.closed().covers(terms, fields, end, last, lane)

  prove every code: Placement {
    terms.total_before(end, fields, lane, code)
      <= stack.closed().credit(matched(fields, code, last), has_gone_by(fields, code, last))
  }
}

proof fn stacks_close(
  before: Stacks,
  after: Stacks,
  terms: StageTerms,
  fields: Fields,
  end: Int,
  last: Placement,
) {
  spec top = after.depth

  require terms.suit(fields), end <= terms.size, before.cover(terms, fields, end, last)
  require 0 <= top < max_levels, before.depth == top + 1
  require every level in 0..max_levels {
    after.outer[level] == (if level == top { no_bounds } else { before.outer[level] })
      and after.best[level] == (if level == top { no_bounds } else { before.best[level] })
  }

  require every lane: Lane {
    after.sum[lane] == before.outer[top][lane] +% max(before.best[top][lane], before.sum[lane])
  }

  claim after.cover(terms, fields, end, last)

  prove every lane: Lane { after.at(lane).covers(terms, fields, end, last, lane) } by {
    stack_is_light(before.at(lane), terms, fields, end, last, lane)
    stack_closes(before.at(lane), terms, fields, end, last, lane)
  }
}

proof fn fewer_bits(some_bits: u64, all: u64) {
  require some_bits & ~all == 0
  claim some_bits.count_ones() <= all.count_ones() by bits
  claim some_bits == all or some_bits.count_ones() < all.count_ones() by bits
}

proof fn wrong_bits_are_used(fields: Fields, code: Placement, needed: Placement) {
  spec wrong = wrong_bits(fields, code, needed)

  require fields.hold(needed)

  claim fields.hold(wrong) and fields.tops_of(wrong) & ~fields.tops_of(needed) == 0
  claim (fields.tops_of(wrong) == 0) == (wrong == 0)

  (top, other, mask) = (fields.top_bits, fields.other_bits, fields.bits_of(needed))
  placement.mask_is_whole(top, other, needed)
  wrong_bits_are_inside(top | other, mask, code, needed)
  placement.mask_keeps_fields(top, other, mask, wrong)
  tops_are_inside(top, other, mask, wrong)
}

proof fn wrong_bits_are_inside(all: u64, mask: u64, code: u64, needed: u64) {
  require needed & ~all == 0, needed & all & ~mask == 0, mask & ~all == 0
  claim ((code & mask) ^ needed) & mask == (code & mask) ^ needed
    and ((code & mask) ^ needed) & ~all == 0 by bits
}

proof fn tops_are_inside(top: u64, other: u64, mask: u64, bits: u64) {
  require placement.are_packed(top, other),
    bits & ~(top | other) == 0,
    tops(top, other, bits) == tops(top, other, bits) & mask
  claim tops(top, other, bits) & ~(mask & top) == 0 by bits
  claim (tops(top, other, bits) == 0) == (bits == 0) by bits
}

proof fn wrong_field_is_unmatched(used: u64, wrong: u64, mask: u64) {
  require is_smear(mask, wrong), wrong & ~used == 0
  claim (used & ~mask) & ~used == 0 and (used & ~mask == used) == (wrong == 0) by bits
}

proof fn member_matches_all(fields: Fields, code: Placement, needed: Placement) {
  require fields.hold(needed)
  claim fields.agree(code, needed)
    == (matched(fields, code, needed) >= fields.tops_of(needed).count_ones())

  unfold fields.agree(code, needed)
  unfold matched(fields, code, needed)
  wrong_bits_are_used(fields, code, needed)
  (used, wrong) = (fields.tops_of(needed), fields.tops_of(wrong_bits(fields, code, needed)))
  wrong_field_is_unmatched(used, wrong, smear(wrong))
  fewer_bits(used & ~smear(wrong), used)
}

proof fn stack_adds(stack: Stack, terms: StageTerms, fields: Fields, index: Int, lane: Lane) {
  spec rest = terms.rests[index]
  spec weight = if has_bit(terms.lanes[index], lane) { Int(terms.weights[index]) } else { 0 }
  spec more = Stack { ..stack, sum: stack.sum + weight }

  require terms.suit(fields),
    0 <= index < terms.size,
    stack.covers(terms, fields, index, rest, lane)
  require stack.outer.size == fields.tops_of(rest).count_ones()

  claim more.covers(terms, fields, index + 1, rest, lane)

  unfold stack.covers(terms, fields, index, rest, lane)
  prove every code: Placement {
    terms.total_before(index + 1, fields, lane, code)
      <= more.credit(matched(fields, code, rest), has_gone_by(fields, code, rest))
  } by {
    member_matches_all(fields, code, rest)
  }
}

proof fn stacks_add(before: Stacks, after: Stacks, terms: StageTerms, fields: Fields, index: Int) {
  spec (rest, weight) = (terms.rests[index], terms.weights[index])

  require terms.suit(fields), 0 <= index < terms.size, before.cover(terms, fields, index, rest)
  require before.depth == fields.tops_of(rest).count_ones(),
    after == Stacks { ..before, sum: after.sum }
  require every lane: Lane {
    after.sum[lane]
      == if has_bit(terms.lanes[index], lane) {
        before.sum[lane] +% weight
      } else {
        before.sum[lane]
      }
  }

  claim after.cover(terms, fields, index + 1, rest)

  unfold before.cover(terms, fields, index, rest)
  prove every lane: Lane { after.at(lane).covers(terms, fields, index + 1, rest, lane) } by {
    stack_adds(before.at(lane), terms, fields, index, lane)
    more = Stack {
      ..before.at(lane),
      sum: before.sum[lane] + if has_bit(terms.lanes[index], lane) { Int(weight) } else { 0 },
    }

    stack_is_light(more, terms, fields, index + 1, rest, lane)
  }
}

// Two terms' ways part at the field with this top bit.
spec fn part_at(fields: Fields, last: Placement, rest: Placement, parting: u64) -> Bool {
  fields.hold(last)
    and fields.hold(rest)
    and last < rest
    and placement.is_highest(parting, fields.tops_of(rest ^ last))
}

// `bits` are a field's, `parting` is their top bit, and `high` has all the bits above.
spec fn is_parting(parting: u64, bits: u64, high: u64) -> Bool {
  placement.is_one_bit(parting) and high == ~up_to(parting) and bits & ~(bits >> 1) == parting
}

proof fn higher_part_decides(parting: u64, bits: u64, high: u64, a: u64, b: u64) {
  require is_parting(parting, bits, high)
  claim if a & high != b & high { (a < b) == (a & high < b & high) } by bits
  claim if a & high == b & high and a & bits != b & bits {
    (a < b) == (a & bits < b & bits)
  } by bits
}

proof fn high_is_whole(top: u64, other: u64, parting: u64, bits: u64) {
  require placement.are_packed(top, other),
    placement.is_field(top, other, bits),
    is_parting(parting, bits, ~up_to(parting))
  claim is_whole(other, ~up_to(parting)) and bits & top == parting by bits
}

proof fn field_top_is_used(top: u64, other: u64, parting: u64, bits: u64, needed: u64) {
  require top & other == 0, placement.is_field(top, other, bits), bits & top == parting
  claim (tops(top, other, needed) & parting != 0) == (needed & bits != 0) by bits
}

proof fn difference_is_low(parting: u64, bits: u64, last: u64, rest: u64, used: u64) {
  require placement.is_highest(parting, used), (rest ^ last) & ~up_to(parting) == 0
  claim last & ~up_to(parting) == rest & ~up_to(parting) and used & parting != 0 by bits
  claim ((rest ^ last) & bits != 0) == (last & bits != rest & bits) by bits
}

proof fn ways_part(fields: Fields, last: Placement, rest: Placement, parting: u64) {
  spec (bits, high) = (fields.bits_of(parting), ~up_to(parting))

  require part_at(fields, last, rest, parting)

  claim is_parting(parting, bits, high)
    and placement.is_field(fields.top_bits, fields.other_bits, bits)
  claim is_whole(fields.other_bits, high) and bits & fields.top_bits == parting
  claim last & high == rest & high and last & bits < rest & bits
  claim fields.tops_of(last) & high == fields.tops_of(rest) & high
    and fields.tops_of(rest) & parting != 0

  (top, other) = (fields.top_bits, fields.other_bits)
  prove (rest ^ last) & ~(top | other) == 0
  placement.highest_field_is_last(top, other, parting, rest ^ last)
  placement.top_bit_has_field(top, other, parting, bits)
  high_is_whole(top, other, parting, bits)
  difference_is_low(parting, bits, last, rest, fields.tops_of(rest ^ last))
  field_top_is_used(top, other, parting, bits, rest ^ last)
  higher_part_decides(parting, bits, high, last, rest)
  field_top_is_used(top, other, parting, bits, rest)
  placement.mask_keeps_fields(top, other, high, last)
  placement.mask_keeps_fields(top, other, high, rest)
}

proof fn count_is_split(used: u64, parting: u64) {
  require placement.is_one_bit(parting)
  claim used.count_ones()
    == (used & ~up_to(parting)).count_ones()
      + Int(used & parting != 0)
      + (used & (parting -% 1)).count_ones() by bits
}

// How the match of a member with a term depends on whether it's wrong above the parting field.
proof fn match_is_placed(parting: u64, used: u64, wrong: u64, mask: u64) {
  spec high = ~up_to(parting)

  require placement.is_one_bit(parting), is_smear(mask, wrong), wrong & ~used == 0

  claim if wrong & high != 0 {
    (used & ~mask) & ~(used & high) == 0 and used & ~mask != used & high
  } by bits

  claim if wrong & high == 0 { (used & high) & ~(used & ~mask) == 0 } by bits
  claim if wrong & high == 0 and wrong & parting != 0 { used & ~mask == used & high } by bits
}

proof fn early_matches_are_equal(
  high: u64,
  used: u64,
  wrong: u64,
  mask: u64,
  other_used: u64,
  other_wrong: u64,
  other_mask: u64,
) {
  require ~high & (~high +% 1) == 0, is_smear(mask, wrong), is_smear(other_mask, other_wrong)
  require wrong & high != 0, wrong & high == other_wrong & high, used & high == other_used & high
  claim used & ~mask == other_used & ~other_mask by bits
}

proof fn wrong_part(code: u64, mask: u64, needed: u64, part: u64) {
  claim ((code & mask) ^ needed) & part == (code & (mask & part)) ^ (needed & part) by bits
  claim (code & mask) & part == code & (mask & part) by bits
}

// Says what one term shows of a member, in the parting field and above it.
proof fn member_meets_term(
  fields: Fields,
  code: Placement,
  needed: Placement,
  parting: u64,
  bits: u64,
) {
  spec high = ~up_to(parting)
  spec shared = (fields.tops_of(needed) & high).count_ones()
  spec had = code & fields.bits_of(needed & high)
  spec (count, has_gone) = (matched(fields, code, needed), has_gone_by(fields, code, needed))

  require fields.hold(needed),
    is_parting(parting, bits, high),
    placement.is_field(fields.top_bits, fields.other_bits, bits)
  require is_whole(fields.other_bits, high), bits & fields.top_bits == parting

  claim fields.tops_of(wrong_bits(fields, code, needed)) & high
    == fields.tops_of(had ^ (needed & high))
  claim (fields.tops_of(had ^ (needed & high)) == 0) == (had == needed & high)
  claim if had != needed & high {
    count < shared and has_gone == (had < needed & high)
  } else {
    count >= shared
  }

  claim if had == needed & high and needed & bits != 0 and code & bits != needed & bits {
    count == shared and has_gone == (code & bits < needed & bits)
  }

  wrong = fields.tops_of(wrong_bits(fields, code, needed))
  wrong_above(fields, code, needed, high)
  wrong_in_field(fields, code, needed, parting, bits)
  wrong_bits_are_used(fields, code, needed)
  match_is_counted(parting, fields.tops_of(needed), wrong, smear(wrong))
  higher_part_decides(parting, bits, high, code & fields.bits_of(needed), needed)
}

proof fn wrong_above(fields: Fields, code: Placement, needed: Placement, high: u64) {
  spec had = code & fields.bits_of(needed & high)

  require fields.hold(needed), is_whole(fields.other_bits, high)

  claim (code & fields.bits_of(needed)) & high == had
  claim fields.tops_of(wrong_bits(fields, code, needed)) & high
    == fields.tops_of(had ^ (needed & high))
  claim (fields.tops_of(had ^ (needed & high)) == 0) == (had == needed & high)

  placement.mask_keeps_fields(fields.top_bits, fields.other_bits, high, needed)
  placement.mask_keeps_fields(
    fields.top_bits,
    fields.other_bits,
    high,
    wrong_bits(fields, code, needed),
  )
  wrong_part(code, fields.bits_of(needed), needed, high)
  part_is_held(fields.top_bits | fields.other_bits, needed, high, had)
  wrong_bits_are_used(fields, code, needed & high)
}

proof fn part_is_held(all: u64, needed: u64, part: u64, had: u64) {
  claim if needed & ~all == 0 { (needed & part) & ~all == 0 } by bits
  claim (had ^ (needed & part) == 0) == (had == needed & part) by bits
}

proof fn wrong_in_field(
  fields: Fields,
  code: Placement,
  needed: Placement,
  parting: u64,
  bits: u64,
) {
  require placement.is_field(fields.top_bits, fields.other_bits, bits),
    bits & fields.top_bits == parting
  claim if needed & bits != 0 {
    (code & fields.bits_of(needed)) & bits == code & bits
      and (fields.tops_of(wrong_bits(fields, code, needed)) & parting != 0)
        == (code & bits != needed & bits)
  } by {
    placement.used_field_is_whole(fields.top_bits, fields.other_bits, bits, needed)
    wrong_part(code, fields.bits_of(needed), needed, bits)
    part_is_held(0, needed, bits, code & bits)
    field_top_is_used(
      fields.top_bits,
      fields.other_bits,
      parting,
      bits,
      wrong_bits(fields, code, needed),
    )
  }
}

proof fn match_is_counted(parting: u64, used: u64, wrong: u64, mask: u64) {
  spec high = ~up_to(parting)
  spec (count, shared) = ((used & ~mask).count_ones(), (used & high).count_ones())

  require placement.is_one_bit(parting), is_smear(mask, wrong), wrong & ~used == 0

  claim if wrong & high != 0 { count < shared } else { count >= shared }
  claim if wrong & high == 0 and wrong & parting != 0 { count == shared }

  match_is_placed(parting, used, wrong, mask)
  if wrong & high != 0 { fewer_bits(used & ~mask, used & high) }
}

// A member either leaves both terms' ways at the same choice, before they part, or follows both
// that far. Then if its child of the choice where they part isn't still to come, it has gone by.
proof fn member_meets_both(
  fields: Fields,
  code: Placement,
  last: Placement,
  rest: Placement,
  parting: u64,
) {
  spec shared = (fields.tops_of(last) & ~up_to(parting)).count_ones()
  spec (before, after) = (matched(fields, code, last), matched(fields, code, rest))
  spec (had_gone, has_gone) = (has_gone_by(fields, code, last), has_gone_by(fields, code, rest))

  require part_at(fields, last, rest, parting)

  claim if before < shared { after == before and has_gone == had_gone } else { after >= shared }
  claim if before >= shared and fields.tops_of(last) & parting != 0 {
    (before == shared and not had_gone) or (after == shared and has_gone)
  }

  (bits, high) = (fields.bits_of(parting), ~up_to(parting))
  ways_part(fields, last, rest, parting)
  member_meets_term(fields, code, last, parting, bits)
  member_meets_term(fields, code, rest, parting, bits)
  field_top_is_used(fields.top_bits, fields.other_bits, parting, bits, last)
  if before < shared {
    (wrong, next_wrong) = (
      fields.tops_of(wrong_bits(fields, code, last)),
      fields.tops_of(wrong_bits(fields, code, rest)),
    )
    mask_is_low(parting)
    early_matches_are_equal(
      high,
      fields.tops_of(last),
      wrong,
      smear(wrong),
      fields.tops_of(rest),
      next_wrong,
      smear(next_wrong),
    )
  }
}

proof fn mask_is_low(parting: u64) {
  require placement.is_one_bit(parting)
  claim ~~up_to(parting) & (~~up_to(parting) +% 1) == 0 by bits
}

spec fn zeros(count: Int) -> [Int] {
  claim result.size == max(count, 0) and every each in result { each == 0 }

  range_list(0, max(count, 0)).map(_ => 0)
}

// Starts a new child of the last choice, or of a new choice, and then some choices below it.
spec fn Stack.turned(self, is_sibling: Bool, extra: Int) -> Stack {
  (outer, best) = if is_sibling and @best.last() is some(last) {
    (@outer, @best[..@best.size - 1] + [max(last, @sum)])
  } else {
    (@outer + [@sum], @best + [0])
  }

  Stack { outer: outer + zeros(extra), best: best + zeros(extra), sum: 0 }
}

proof fn turning_keeps_credit(
  stack: Stack,
  is_sibling: Bool,
  extra: Int,
  before: Int,
  had_gone: Bool,
  after: Int,
  has_gone: Bool,
) {
  spec shared = stack.outer.size - Int(is_sibling)
  spec turned = stack.turned(is_sibling, extra)

  require stack.is_tidy(), shared >= 0, before >= 0, extra >= 0
  require if before < shared { after == before and has_gone == had_gone } else { after >= shared }
  require before < shared
    or not is_sibling
    or (before == shared and not had_gone)
    or (after == shared and has_gone)

  claim stack.credit(before, had_gone) <= turned.credit(after, has_gone)

  kept = if is_sibling { stack.outer } else { stack.outer + [stack.sum] }
  prove turned.outer == kept + zeros(extra)
    and turned.outer.sum() == kept.sum()
    and turned.is_tidy()
}

proof fn stack_turns(
  stack: Stack,
  terms: StageTerms,
  fields: Fields,
  end: Int,
  last: Placement,
  rest: Placement,
  parting: u64,
  extra: Int,
  lane: Lane,
) {
  spec is_sibling = fields.tops_of(last) & parting != 0
  spec turned = stack.turned(is_sibling, extra)

  require stack.covers(terms, fields, end, last, lane),
    part_at(fields, last, rest, parting),
    extra >= 0
  require stack.outer.size
    == (fields.tops_of(last) & ~up_to(parting)).count_ones() + Int(is_sibling)

  claim turned.covers(terms, fields, end, rest, lane)

  unfold stack.covers(terms, fields, end, last, lane)
  turning_adds_no_heft(stack, is_sibling, extra)
  prove every code: Placement {
    terms.total_before(end, fields, lane, code)
      <= turned.credit(matched(fields, code, rest), has_gone_by(fields, code, rest))
  } by {
    member_meets_both(fields, code, last, rest, parting)
    turning_keeps_credit(
      stack,
      is_sibling,
      extra,
      matched(fields, code, last),
      has_gone_by(fields, code, last),
      matched(fields, code, rest),
      has_gone_by(fields, code, rest),
    )
  }
}

proof fn turning_adds_no_heft(stack: Stack, is_sibling: Bool, extra: Int) {
  require stack.is_tidy()
  claim stack.turned(is_sibling, extra).is_tidy()
    and stack.turned(is_sibling, extra).heft() <= stack.heft()
}

proof fn stacks_turn(
  before: Stacks,
  after: Stacks,
  terms: StageTerms,
  fields: Fields,
  index: Int,
  last: Placement,
  parting: u64,
) {
  spec rest = terms.rests[index]
  spec (last_used, used) = (fields.tops_of(last), fields.tops_of(rest))
  spec is_sibling = last_used & parting != 0
  spec (top, extra) = (before.depth - Int(is_sibling), (used & (parting -% 1)).count_ones())

  require 0 <= index < terms.rests.size,
    before.cover(terms, fields, index, last),
    part_at(fields, last, rest, parting)
  require before.depth == last_used.count_ones() - (last_used & (parting -% 1)).count_ones()
  require 0 <= top < max_levels, after.depth == top + 1 + extra, after.sum == no_bounds
  require every level in 0..max_levels {
    after.outer[level]
        == (if level == top and not is_sibling { before.sum } else { before.outer[level] })
      and ((level == top and is_sibling) or after.best[level] == before.best[level])
  }

  require not is_sibling or every lane: Lane {
    after.best[top][lane] == max(before.best[top][lane], before.sum[lane])
  }

  claim after.depth == used.count_ones() and after.cover(terms, fields, index, rest)

  ways_part(fields, last, rest, parting)
  count_is_split(last_used, parting)
  count_is_split(used, parting)
  prove every lane: Lane { after.at(lane).covers(terms, fields, index, rest, lane) } by {
    stack_turns(before.at(lane), terms, fields, index, last, rest, parting, extra, lane)
    turned = before.at(lane).turned(is_sibling, extra)
    prove after.at(lane).outer == turned.outer
    prove after.at(lane).best == turned.best
  }
}
