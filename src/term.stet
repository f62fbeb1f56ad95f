// Turns a family's placements into a sum that's never below any member's score.
//
// A member spells a word if it has the letters of one of the word's placements. Counting those
// would overrate the members that spell a word in several ways. So a placement comes with
// corrections, which cancel it in the members that also have an earlier placement of the same word.
// The first placement that a member has is never canceled, and none counts for less than 0.
import sorted/numbers
import ./placement { Fields, Placement, Placements }
import ./row

// Each weight is added for the members that have the letters of the placement at its position. The
// placements are in order, with no repeats.
pub data Terms { placements: List<Placement> = [], weights: List<i32> = [] }

// A term has to fit in a u64 along with its sign.
pub const max_field_bits = 63

// Each correction doubles the number of a placement's terms.
const max_terms_per_placement = 8

// A placement is only compared with this many earlier ones. Fewer corrections loosen the sum.
const max_compared = 32

pub fn from_placements(found: Placements) -> Terms {
  require found.fields.bit_count() <= max_field_bits

  var signed = List<u64>(), earlier = Earlier {}
  for word in 0..found.word_ends.size {
    add_word(found.of_word(word), found.fields, edit earlier, edit signed)
  }

  numbers.sort_u64s(edit signed)

  var weights = List.filled(signed.size, i32(0)), count = 0, at = 0
  while at < signed.size {
    needed = signed[at] >> 1
    var weight: i32 = 0
    while at < signed.size and signed[at] >> 1 == needed {
      weight += 1 - 2 * i32(signed[at] & 1)
      at += 1
    }

    (signed[count], weights[count]) = (needed, weight)
    count += Int(weight != 0)
  }

  signed.truncate(count)
  weights.truncate(count)
  Terms { placements: signed, weights }
}

// A word's latest placements, each with a mask of all the bits of the fields that it uses. The nth
// is at `n % max_compared`.
type Earlier {
  count: Size = 0,
  placements: [Placement; max_compared] = [0; max_compared],
  masks: [u64; max_compared] = [0; max_compared],
}

// Adds a word's terms, each as a placement followed by a bit that's set if it's negative.
simd fn add_word(
  placements: [Placement],
  fields: Fields,
  edit earlier: Earlier,
  edit signed: List<u64>,
) {
  earlier.count = 0
  for needed in placements {
    mask = fields.mask_of(needed)
    start = signed.size
    signed.push(needed << 1)

    // A blocker is the one letter that an earlier placement needs on top of this one's. Multiply
    // the placement by 1 minus each blocker, as long as they're for different squares.
    var close = earlier.close_to(needed, mask, fields), taken = mask
    while close != 0 {
      other = close.trailing_zeros()
      close &= close - 1
      if earlier.masks[other] & ~mask == 0 {
        signed.truncate(start)  // It needs nothing more, so this one is always canceled.
        break
      }

      if earlier.masks[other] & ~taken == 0 or signed.size - start == max_terms_per_placement {
        continue
      }

      taken |= earlier.masks[other]
      blocker = earlier.placements[other] & ~mask
      for index in start..signed.size { signed.push((signed[index] | (blocker << 1)) ^ 1) }
    }

    earlier.placements[earlier.count % max_compared] = needed
    earlier.masks[earlier.count % max_compared] = mask
    earlier.count += Int(signed.size > start)
  }
}

// Returns a bit for each placement that agrees with this one, and needs at most one more square.
inline fn Earlier.close_to(self, needed: Placement, mask: u64, fields: Fields) -> u64 {
  count = min(@count, max_compared)
  other_squares = fields.top_bits & ~mask
  var close: u64 = 0
  for first in 0..count by 16 {
    (others, masks) = (@placements[first..first + 16], @masks[first..first + 16])
    these = row.lanes_where(i => {
      ((others[i] ^ needed) & mask & masks[i] == 0)
        & (u64((masks[i] & other_squares).count_ones()) <= 1)
    })

    close |= u64(these & row.first_lanes(count - first)) << first
  }

  close
}
