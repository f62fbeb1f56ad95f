// Why the corrections never cancel a word: each placement's terms multiply out to at least 0, and
// to 1 in a member that has it and none of the word's earlier ones.
part of term

spec fn worth(fields: Fields, signed: u64, code: Placement) -> Int {
  if not fields.agree(code, signed >> 1) { 0 } else if signed & 1 == 0 { 1 } else { -1 }
}

spec fn value_of(fields: Fields, signed: [u64], code: Placement) -> Int {
  signed.sum(each => worth(fields, each, code))
}

spec fn are_held(fields: Fields, signed: [u64]) -> Bool {
  every each in signed { fields.hold(each >> 1) }
}

spec fn has_any(fields: Fields, placements: [Placement], code: Placement) -> Bool {
  any needed in placements { fields.agree(code, needed) }
}

spec fn leave_a_bit(fields: Fields) -> Bool {
  (fields.top_bits | fields.other_bits) >> max_field_bits == 0
}

proof fn fields_leave_a_bit(fields: Fields) {
  require fields.top_bits.bit_width() <= max_field_bits
  claim leave_a_bit(fields)

  placement.width_finds_highest(fields.top_bits)
}

proof fn order_is_ignored(fields: Fields, sorted: [u64], signed: [u64]) {
  require is_permutation(sorted, signed), are_held(fields, signed)
  claim are_held(fields, sorted)
  claim every code: Placement {
    value_of(fields, sorted, code) == value_of(fields, signed, code)
  }
}

pub proof fn term_is_added(
  fields: Fields,
  placements: [Placement],
  weights: [i32],
  earlier: [Placement],
  earlier_weights: [i32],
) {
  spec last = earlier.size

  require placements.size == weights.size == last + 1,
    placements[..last] == earlier,
    weights[..last] == earlier_weights

  claim every code: Placement {
    total_of(fields, placements, weights, code)
      == total_of(fields, earlier, earlier_weights, code)
        + if fields.agree(code, placements[last]) { Int(weights[last]) } else { 0 }
  }
}

spec fn Earlier.is_from(self, fields: Fields, seen: [Placement]) -> Bool {
  every i in 0..min(@count, max_compared) {
    seen.has(@placements[i])
      and fields.hold(@placements[i])
      and @masks[i] == fields.bits_of(@placements[i])
  }
}

spec fn is_close(
  fields: Fields,
  needed: Placement,
  mask: u64,
  other: Placement,
  other_mask: u64,
) -> Bool {
  (other ^ needed) & mask & other_mask == 0
    and (other_mask & (fields.top_bits & ~mask)).count_ones() <= 1
}

// These terms only use the `taken` fields, and they stand for the placement.
spec fn is_product(
  fields: Fields,
  seen: [Placement],
  needed: Placement,
  taken: u64,
  terms: [u64],
) -> Bool {
  opaque
  is_whole(fields.other_bits, taken)
    and fields.bits_of(needed) & ~taken == 0
    and every each in terms { fields.hold(each >> 1) and (each >> 1) & ~taken == 0 }
    and every code: Placement {
      value_of(fields, terms, code)
        >= Int(fields.agree(code, needed) and not has_any(fields, seen, code))
    }
}

spec fn with_blocker(signed: u64, blocker: Placement) -> u64 { (signed | (blocker <<% 1)) ^ 1 }

spec fn blocked(terms: [u64], blocker: Placement) -> [u64] {
  terms.map(each => with_blocker(each, blocker))
}

proof fn product_starts(fields: Fields, seen: [Placement], needed: Placement) {
  require leave_a_bit(fields), fields.hold(needed)
  claim needed >> max_field_bits == 0
  claim is_product(fields, seen, needed, fields.bits_of(needed), [needed <<% 1])

  placement.mask_is_whole(fields.top_bits, fields.other_bits, needed)
  mask = fields.bits_of(needed)
  covered_bits(fields.top_bits | fields.other_bits, needed, mask)
  prove (needed <<% 1) >> 1 == needed and (needed <<% 1) & 1 == 0
}

proof fn covered_bits(all: u64, needed: Placement, mask: u64) {
  require all >> max_field_bits == 0, needed & ~all == 0, needed & all & ~mask == 0
  claim needed & ~mask == 0 and needed >> max_field_bits == 0 by bits
}

// A member that has a placement and its blocker has the earlier placement that the blocker is from.
proof fn blocker_completes(fields: Fields, needed: Placement, other: Placement, code: Placement) {
  spec (mask, other_mask) = (fields.bits_of(needed), fields.bits_of(other))

  require leave_a_bit(fields),
    fields.hold(other),
    (other ^ needed) & mask & other_mask == 0,
    fields.agree(code, needed)
  require other_mask & ~mask == 0 or fields.agree(code, other & ~mask)

  claim fields.agree(code, other)

  (top, rest) = (fields.top_bits, fields.other_bits)
  placement.mask_is_whole(top, rest, needed)
  covered_bits(top | rest, other, other_mask)
  outside_is_whole(rest, mask)
  placement.mask_keeps_fields(top, rest, ~mask, other)
  unfold fields.agree(code, other & ~mask)
  parts_agree(code, needed, mask, other, other_mask)
}

proof fn outside_is_whole(other_bits: u64, mask: u64) {
  require is_whole(other_bits, mask), other_bits >> 63 == 0
  claim is_whole(other_bits, ~mask) by bits
}

proof fn parts_agree(code: u64, needed: u64, mask: u64, other: u64, other_mask: u64) {
  require code & mask == needed, other & ~other_mask == 0, (other ^ needed) & mask & other_mask == 0
  require other_mask & ~mask == 0 or code & (other_mask & ~mask) == other & ~mask
  claim code & other_mask == other by bits
}

proof fn product_is_canceled(
  fields: Fields,
  seen: [Placement],
  needed: Placement,
  taken: u64,
  terms: [u64],
  other: Placement,
) {
  spec (mask, other_mask) = (fields.bits_of(needed), fields.bits_of(other))

  require leave_a_bit(fields),
    is_product(fields, seen, needed, taken, terms),
    seen.has(other),
    fields.hold(other)
  require is_close(fields, needed, mask, other, other_mask), other_mask & ~mask == 0

  claim is_product(fields, seen, needed, taken, [])

  prove every code: Placement {
    if fields.agree(code, needed) { has_any(fields, seen, code) }
  } by {
    blocker_completes(fields, needed, other, code)
  }
}

proof fn one_field_is_free(top: u64, other_bits: u64, mask: u64, other_mask: u64, taken: u64) {
  require placement.are_packed(top, other_bits), other_mask & ~(top | other_bits) == 0
  require is_whole(other_bits, mask), is_whole(other_bits, other_mask), is_whole(other_bits, taken)
  require mask & ~taken == 0,
    other_mask & ~taken != 0,
    (other_mask & (top & ~mask)).count_ones() <= 1
  claim other_mask & ~mask & taken == 0

  one_top_is_in_one_part(top, mask, other_mask, taken)
}

proof fn parts_are_whole(other_bits: u64, mask: u64, other_mask: u64, taken: u64) {
  require is_whole(other_bits, mask), is_whole(other_bits, other_mask), is_whole(other_bits, taken)
  claim is_whole(other_bits, other_mask & ~taken) by bits
  claim is_whole(other_bits, other_mask & ~mask & taken) by bits
  claim is_whole(other_bits, taken | other_mask) by bits
}

proof fn one_top_is_in_one_part(top: u64, mask: u64, other_mask: u64, taken: u64) {
  require mask & ~taken == 0, (other_mask & (top & ~mask)).count_ones() <= 1
  claim (other_mask & ~taken) & top == 0 or (other_mask & ~mask & taken) & top == 0 by bits
}

proof fn both_are_had(fields: Fields, taken: u64, a: Placement, b: Placement, code: Placement) {
  require leave_a_bit(fields), is_whole(fields.other_bits, taken), a & ~taken == 0, b & taken == 0
  claim fields.agree(code, a | b) == (fields.agree(code, a) and fields.agree(code, b))

  (top, rest) = (fields.top_bits, fields.other_bits)
  outside_is_whole(rest, taken)
  placement.masks_join(top, rest, a, b)
  prove a & taken == a and b & ~taken == b
  placement.mask_keeps_fields(top, rest, taken, a)
  placement.mask_keeps_fields(top, rest, ~taken, b)
  unfold fields.agree(code, a | b)
  unfold fields.agree(code, a)
  unfold fields.agree(code, b)
  apart_parts_agree(code, taken, a, fields.bits_of(a), b, fields.bits_of(b))
}

proof fn apart_parts_agree(code: u64, taken: u64, a: u64, a_mask: u64, b: u64, b_mask: u64) {
  require a & ~taken == 0, b & taken == 0, a_mask == a_mask & taken, b_mask == b_mask & ~taken
  claim (code & (a_mask | b_mask) == a | b) == (code & a_mask == a and code & b_mask == b) by bits
}

proof fn blocker_is_joined(signed: u64, blocker: Placement) {
  require blocker >> max_field_bits == 0
  claim with_blocker(signed, blocker) >> 1 == (signed >> 1) | blocker by bits
  claim (with_blocker(signed, blocker) & 1 == 0) == (signed & 1 != 0) by bits
}

proof fn blocker_cancels(
  fields: Fields,
  taken: u64,
  terms: [u64],
  blocker: Placement,
  code: Placement,
) {
  require leave_a_bit(fields),
    is_whole(fields.other_bits, taken),
    blocker & taken == 0,
    blocker >> max_field_bits == 0
  require every each in terms { (each >> 1) & ~taken == 0 }
  decreases terms.size
  claim value_of(fields, blocked(terms, blocker), code)
    == if fields.agree(code, blocker) { -value_of(fields, terms, code) } else { 0 }

  if terms.last() is some(last) {
    earlier = terms[..terms.size - 1]
    blocker_cancels(fields, taken, earlier, blocker, code)
    blocker_is_joined(last, blocker)
    both_are_had(fields, taken, last >> 1, blocker, code)
    prove blocked(terms, blocker) == blocked(earlier, blocker) + [with_blocker(last, blocker)]
  }
}

proof fn blocker_is_free(all: u64, mask: u64, other: Placement, other_mask: u64, taken: u64) {
  require all >> max_field_bits == 0,
    other & ~all == 0,
    other & ~other_mask == 0,
    other_mask & ~mask & taken == 0,
    mask & ~taken == 0
  claim (other & ~mask) & taken == 0 and (other & ~mask) >> max_field_bits == 0 by bits
  claim mask & ~(taken | other_mask) == 0 and (other & ~mask) & ~(all & other_mask) == 0 by bits
}

proof fn term_stays_inside(
  all: u64,
  taken: u64,
  other_mask: u64,
  needed: Placement,
  blocker: Placement,
) {
  require needed & ~all == 0, needed & ~taken == 0, blocker & ~(all & other_mask) == 0
  claim needed & ~(taken | other_mask) == 0 by bits
  claim (needed | blocker) & ~all == 0 and (needed | blocker) & ~(taken | other_mask) == 0 by bits
}

proof fn product_grows(
  fields: Fields,
  seen: [Placement],
  needed: Placement,
  taken: u64,
  terms: [u64],
  other: Placement,
) {
  spec (mask, other_mask) = (fields.bits_of(needed), fields.bits_of(other))
  spec more = terms + blocked(terms, other & ~mask)

  require leave_a_bit(fields),
    is_product(fields, seen, needed, taken, terms),
    seen.has(other),
    fields.hold(other)
  require is_close(fields, needed, mask, other, other_mask), other_mask & ~taken != 0

  claim is_product(fields, seen, needed, taken | other_mask, more)

  (top, rest, blocker) = (fields.top_bits, fields.other_bits, other & ~mask)
  unfold is_product(fields, seen, needed, taken, terms)
  placement.mask_is_whole(top, rest, needed)
  placement.mask_is_whole(top, rest, other)
  covered_bits(top | rest, other, other_mask)
  one_field_is_free(top, rest, mask, other_mask, taken)
  parts_are_whole(rest, mask, other_mask, taken)
  blocker_is_free(top | rest, mask, other, other_mask, taken)
  prove every i, each in more {
    fields.hold(each >> 1) and (each >> 1) & ~(taken | other_mask) == 0
  } by {
    source = terms[if i < terms.size { i } else { i - terms.size }]
    blocker_is_joined(source, blocker)
    term_stays_inside(top | rest, taken, other_mask, source >> 1, blocker)
  }

  prove every code: Placement {
    value_of(fields, more, code)
      >= Int(fields.agree(code, needed) and not has_any(fields, seen, code))
  } by {
    blocker_cancels(fields, taken, terms, blocker, code)
    if fields.agree(code, needed) and fields.agree(code, blocker) {
      blocker_completes(fields, needed, other, code)
    }
  }
}

proof fn product_is_added(
  fields: Fields,
  seen: [Placement],
  needed: Placement,
  taken: u64,
  before: [u64],
  terms: [u64],
) {
  require is_product(fields, seen, needed, taken, terms), are_held(fields, before)
  claim are_held(fields, before + terms)
  claim every code: Placement {
    value_of(fields, before + terms, code) - Int(has_any(fields, seen + [needed], code))
      >= value_of(fields, before, code) - Int(has_any(fields, seen, code))
  }
}
