// Turns a family's placements into a sum that's never below any member's score.
//
// A member spells a word if it has the letters of one of the word's placements. Counting those
// would overrate the members that spell a word in several ways. So a placement comes with
// corrections, which cancel it in the members that also have an earlier placement of the same word.
// The first placement that a member has is never canceled, and none counts for less than 0.
part proofs/term

import sorted/numbers
import ./bit_set
import ./placement { Fields, Placement, Placements, is_whole }
import ./row
import ./shape

// Each weight is added for the members that have the letters of the placement at its position. The
// placements are in order, with no repeats.
pub data Terms { placements: List<Placement> = [], weights: List<i32> = [] }

// Adds up the weights of the placements that the member with this code has.
pub spec fn total_of(
  fields: Fields,
  placements: [Placement],
  weights: [i32],
  code: Placement,
) -> Int {
  if placements.is_empty() or weights.is_empty() { return 0 }
  earlier = total_of(fields, placements[..placements.size - 1], weights[..weights.size - 1], code)
  earlier
    + if fields.agree(code, placements[placements.size - 1]) {
      Int(weights[weights.size - 1])
    } else {
      0
    }
}

pub spec fn are_tidy(fields: Fields, placements: [Placement]) -> Bool {
  every needed in placements { fields.hold(needed) }
    and every i in 1..placements.size { placements[i - 1] <= placements[i] }
}

// A term has to fit in a u64 along with its sign.
pub const max_field_bits = 63

// Each correction doubles the number of a placement's terms.
const max_terms_per_placement = 8

// A placement is only compared with this many earlier ones. Fewer corrections loosen the sum.
const max_compared = 32

pub fn from_placements(found: Placements) -> Terms {
  require found.fields.bit_count() <= max_field_bits
  proved require found.is_tidy()
  claim result.weights.size == result.placements.size and are_tidy(found.fields, result.placements)
  claim every code: Placement {
    found.words_had(code) <= total_of(found.fields, result.placements, result.weights, code)
  }

  var signed = List<u64>(), earlier = Earlier {}
  proof fields_leave_a_bit(found.fields)
  for word in 0..found.word_ends.size {
    invariant every code: Placement {
      range_list(0, word).count(done => found.has_word(code, done))
        <= value_of(found.fields, signed, code)
    }

    add_word(found.of_word(word), found.fields, edit earlier, edit signed)
  }

  spec unsorted = signed
  numbers.sort_u64s(edit signed)
  proof order_is_ignored(found.fields, signed, unsorted)
  add_up(signed, proof_only(found.fields))
}

// Makes one term of each run of the same placement.
fn add_up(take signed: List<u64>, fields: ProofOnly<Fields>) -> Terms {
  spec sorted = old signed
  proved require are_held(fields, sorted), every i in 1..sorted.size { sorted[i - 1] <= sorted[i] }
  claim result.weights.size == result.placements.size and are_tidy(fields, result.placements)
  claim every code: Placement {
    total_of(fields, result.placements, result.weights, code) == value_of(fields, sorted, code)
  }

  var weights = List.filled(signed.size, i32(0)), count = 0, at = 0
  while at < signed.size {
    invariant 0 <= count <= at <= signed.size and signed.size == sorted.size == weights.size
    invariant every i in at..sorted.size { signed[i] == sorted[i] }
    invariant are_tidy(fields, signed[..count])
      and (count == 0 or at == sorted.size or signed[count - 1] <= sorted[at] >> 1)

    spec (start, placements_before, weights_before) = (at, signed[..count], weights[..count])
    needed = signed[at] >> 1
    var weight: i32 = 0
    while at < signed.size and signed[at] >> 1 == needed {
      invariant start <= at <= sorted.size and (at == start or sorted[at - 1] >> 1 == needed)
      invariant every code: Placement {
        value_of(fields, sorted[..at], code)
          == value_of(fields, sorted[..start], code)
            + if fields.agree(code, needed) { Int(weight) } else { 0 }
      }

      weight += 1 - 2 * i32(signed[at] & 1)
      at += 1
    }

    (signed[count], weights[count]) = (needed, weight)
    proof term_is_added(
      fields,
      signed[..count + 1],
      weights[..count + 1],
      placements_before,
      weights_before,
    )
    count += Int(weight != 0)
  }

  signed.truncate(count)
  weights.truncate(count)
  Terms { placements: signed, weights }
}

// A word's latest placements, each with a mask of all the bits of the fields that it uses. The nth
// is at `n % max_compared`.
type Earlier {
  count: Size = 0,
  placements: [Placement; max_compared] = [0; max_compared],
  masks: [u64; max_compared] = [0; max_compared],
}

// Adds a word's terms, each as a placement followed by a bit that's set if it's negative.
simd fn add_word(
  placements: [Placement],
  fields: Fields,
  edit earlier: Earlier,
  edit signed: List<u64>,
) {
  proved require leave_a_bit(fields),
    are_held(fields, signed),
    every needed in placements { fields.hold(needed) }
  claim are_held(fields, signed)
  claim every code: Placement {
    value_of(fields, signed, code)
      >= value_of(fields, old signed, code) + Int(has_any(fields, placements, code))
  }

  earlier.count = 0
  for done, needed in placements {
    invariant are_held(fields, signed) and earlier.is_from(fields, placements[..done])
    invariant every code: Placement {
      value_of(fields, signed, code)
        >= value_of(fields, old signed, code) + Int(has_any(fields, placements[..done], code))
    }

    spec (before, seen) = (signed, placements[..done])
    mask = fields.mask_of(needed)
    start = signed.size
    signed.push(needed << 1)

    // A blocker is the one letter that an earlier placement needs on top of this one's. Multiply
    // the placement by 1 minus each blocker, as long as they're for different squares.
    var close = earlier.close_to(needed, mask, fields), taken = mask
    spec all_close = close
    proof product_starts(fields, seen, needed)
    while close != 0 {
      invariant start <= signed.size and signed[..start] == before and close & ~all_close == 0
      invariant is_product(fields, seen, needed, taken, signed[start..])

      spec factor = signed[start..]
      other = close.trailing_zeros()
      proof bit_set.lowest_bit(close)
      prove bit_set.has_bit(all_close, other)
      close &= close - 1
      if earlier.masks[other] & ~mask == 0 {
        signed.truncate(start)  // It needs nothing more, so this one is always canceled.
        proof product_is_canceled(fields, seen, needed, taken, factor, earlier.placements[other])
        break
      }

      if earlier.masks[other] & ~taken == 0 or signed.size - start == max_terms_per_placement {
        continue
      }

      spec (taken_before, unblocked) = (taken, signed)
      taken |= earlier.masks[other]
      blocker = earlier.placements[other] & ~mask
      for index in start..signed.size {
        invariant signed == unblocked + blocked(factor[..index - start], blocker)

        signed.push((signed[index] | (blocker << 1)) ^ 1)
      }

      proof product_grows(fields, seen, needed, taken_before, factor, earlier.placements[other])
    }

    prove signed == before + signed[start..] and placements[..done + 1] == seen + [needed]
    proof product_is_added(fields, seen, needed, taken, before, signed[start..])
    earlier.placements[earlier.count % max_compared] = needed
    earlier.masks[earlier.count % max_compared] = mask
    earlier.count += Int(signed.size > start)
  }
}

// Returns a bit for each placement that agrees with this one, and needs at most one more square.
inline fn Earlier.close_to(self, needed: Placement, mask: u64, fields: Fields) -> u64 {
  claim every i in 0..64 {
    if bit_set.has_bit(result, i) {
      i < min(@count, max_compared) and is_close(fields, needed, mask, @placements[i], @masks[i])
    }
  }

  count = min(@count, max_compared)
  other_squares = fields.top_bits & ~mask
  var close: u64 = 0
  for first in 0..count by 16 {
    (others, masks) = (@placements[first..first + 16], @masks[first..first + 16])
    these = row.lanes_where(i => {
      ((others[i] ^ needed) & mask & masks[i] == 0)
        & (u64((masks[i] & other_squares).count_ones()) <= 1)
    })

    close |= u64(these & row.first_lanes(count - first)) << first
  }

  close
}
