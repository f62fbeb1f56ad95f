// A set of small numbers in one machine word, in which number n is bit n. They may stand for
// squares, lanes, ranks, tiles or steps.

const bit_count = 64

pub type Bit = Int where 0 <= it < bit_count

pub spec fn has_bit(set: u64, bit: Int) -> Bool { 0 <= bit < bit_count and (set >> bit) & 1 == 1 }

pub proof fn lowest_bit(set: u64) {
  require set != 0
  claim set.trailing_zeros() < bit_count and has_bit(set, set.trailing_zeros())
  claim every bit in 0..bit_count {
    has_bit(set & (set - 1), bit) == (has_bit(set, bit) and bit != set.trailing_zeros())
  }
}

pub inline fn each_bit(set: u64, visit: fn(Bit)) {
  var remaining = set
  while remaining != 0 {
    invariant remaining & ~set == 0

    // Callers' proofs rely on this, since the function is inline.
    prove has_bit(set, remaining.trailing_zeros())
    visit(remaining.trailing_zeros())
    remaining &= remaining - 1
  }
}
