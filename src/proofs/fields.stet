// How the fields of a placement are packed, and what the tricks with their bits mean for each one.
part of placement

pub spec fn low_bits(count: Int) -> u64 {
  if count >= 64 { u64.max_value() } else if count <= 0 { 0 } else { (u64(1) << count) - 1 }
}

pub spec fn Field.bits(self) -> u64 { low_bits(@end) & ~low_bits(@start) }

pub spec fn end_of(list: [Field]) -> Int { list.last()?.end else 0 }

pub spec fn are_in_order(list: [Field]) -> Bool {
  every i, field in list {
    1 <= field.end - field.start <= 5 and field.start == if i == 0 { 0 } else { list[i - 1].end }
  }
}

// The fields fill the lowest bits, each has at most five, and each ends with a top bit.
pub spec fn are_packed(top: u64, other: u64) -> Bool {
  top & other == 0
    and (top | other) & ((top | other) +% 1) == 0
    and other & ~((top | other) >> 1) == 0
    and other & (other >> 1) & (other >> 2) & (other >> 3) & (other >> 4) == 0
}

pub spec fn Field.lies_in(self, top: u64, other: u64) -> Bool {
  opaque
  is_field(top, other, @bits())
}

// Says whether these are all the bits of one field.
pub spec fn is_field(top: u64, other: u64, bits: u64) -> Bool {
  (lowest, highest) = (bits & ~(bits <<% 1), bits & ~(bits >> 1))
  bits != 0
    and (bits +% (bits & (0 -% bits))) & bits == 0
    and top & bits == highest
    and other & bits == bits & ~highest
    and (lowest >> 1) & ~top == 0
}

// These two are `used_by` and `mask_of`, in the form that a proof by bits can read.
pub spec fn Fields.tops_of(self, needed: Placement) -> u64 { tops(@top_bits, @other_bits, needed) }
pub spec fn Fields.bits_of(self, needed: Placement) -> u64 { whole(@top_bits, @other_bits, needed) }

pub spec fn tops(top: u64, other: u64, needed: Placement) -> u64 {
  (((needed & other) +% other) | needed) & top
}

pub spec fn whole(top: u64, other: u64, needed: Placement) -> u64 {
  spread(tops(top, other, needed), other, 4)
}

pub spec fn spread(bits: u64, other: u64, count: Int) -> u64 {
  one = bits | ((bits >> 1) & other)
  two = one | ((one >> 1) & other)
  three = two | ((two >> 1) & other)
  four = three | ((three >> 1) & other)
  if count <= 0 {
    bits
  } else if count == 1 {
    one
  } else if count == 2 {
    two
  } else if count == 3 {
    three
  } else {
    four
  }
}

// Says whether a placement has no bits outside the fields.
pub spec fn Fields.hold(self, needed: Placement) -> Bool {
  needed & ~(@top_bits | @other_bits) == 0
}

proof fn width_fits(choices: family.Choices) {
  spec width = u32(choices.count_ones()).bit_width()
  claim 1 <= width <= 5 and choices.count_ones() < 1 << width

  prove 1 <= choices.count_ones() <= 26 by bits
}

proof fn field_is_added(top: u64, other: u64, field: Field, earlier: [Field]) {
  spec highest = u64(1) << (field.end - 1)
  spec (new_top, new_other) = (top | highest, other | (highest - (u64(1) << field.start)))

  require 1 <= field.end - field.start <= 5,
    are_packed(top, other),
    top | other == low_bits(field.start)
  require every each in earlier { each.lies_in(top, other) }

  claim are_packed(new_top, new_other) and new_top | new_other == low_bits(field.end)
  claim field.lies_in(new_top, new_other)
  claim every each in earlier { each.lies_in(new_top, new_other) } by {
    field_stays(top, other, new_top, new_other, each.bits())
  }

  field_has_shape(field.start, field.end)
  packing_grows(
    top,
    other,
    low_bits(field.end),
    field.bits(),
    highest,
    highest - (u64(1) << field.start),
  )
}

spec fn has_shape(below: u64, up_to: u64, bits: u64, highest: u64, rest: u64) -> Bool {
  below & (below +% 1) == 0
    and up_to & (up_to +% 1) == 0
    and below & ~up_to == 0
    and bits == up_to & ~below
    and bits != 0
    and bits & (bits >> 5) == 0
    and highest == bits & ~(bits >> 1)
    and rest == bits & ~highest
}

proof fn field_has_shape(start: Int, end: Int) {
  spec highest = u64(1) << (end - 1)

  require 0 <= start < end <= 64, end - start <= 5

  claim has_shape(
    low_bits(start),
    low_bits(end),
    low_bits(end) & ~low_bits(start),
    highest,
    highest - (u64(1) << start),
  ) by bits
}

proof fn packing_grows(top: u64, other: u64, up_to: u64, bits: u64, highest: u64, rest: u64) {
  spec (new_top, new_other) = (top | highest, other | rest)

  require are_packed(top, other), has_shape(top | other, up_to, bits, highest, rest)

  claim are_packed(new_top, new_other) and new_top | new_other == up_to by bits
  claim is_field(new_top, new_other, bits) by bits
  claim new_top & (top | other) == top and new_other & (top | other) == other by bits
}

proof fn field_stays(top: u64, other: u64, new_top: u64, new_other: u64, bits: u64) {
  require is_field(top, other, bits),
    new_top & (top | other) == top,
    new_other & (top | other) == other
  claim is_field(new_top, new_other, bits) by bits
}

pub proof fn fields_are_apart(list: [Field], i: Int, j: Int) {
  require are_in_order(list), 0 <= i <= j < list.size
  decreases j
  claim list[i].end <= list[j].end and (i == j or list[i].end <= list[j].start)

  if i < j { fields_are_apart(list, i, j - 1) }
}

proof fn fields_move_down(fields: Fields, count: Int, list: [Field]) {
  spec shift = fields.list[count - 1].end
  spec (top, other) = (fields.top_bits >> shift, fields.other_bits >> shift)

  require 0 < count <= fields.list.size, shift < 64, list.size == fields.list.size - count
  require every i, field in list {
    field.start == fields.list[count + i].start - shift
      and field.end == fields.list[count + i].end - shift
  }

  claim are_in_order(list) and are_packed(top, other) and top | other == low_bits(end_of(list))
  claim every i, field in list { field.lies_in(top, other) } by {
    field_moves_down(fields.top_bits, fields.other_bits, fields.list[count + i], field, shift)
  }

  packing_moves_down(fields.top_bits, fields.other_bits, end_of(fields.list), shift)
}

proof fn packing_moves_down(top: u64, other: u64, end: Int, shift: Int) {
  require 0 <= shift <= end <= 64, shift < 64, are_packed(top, other), top | other == low_bits(end)
  decreases shift
  claim are_packed(top >> shift, other >> shift)
  claim (top >> shift) | (other >> shift) == low_bits(end - shift)

  if shift > 0 {
    packing_moves_down(top, other, end, shift - 1)
    shifts_once_more(top, shift)
    packing_moves_once(top >> (shift - 1), other >> (shift - 1), end - shift)
  }
}

proof fn packing_moves_once(top: u64, other: u64, end: Int) {
  require 0 <= end < 64, are_packed(top, other), top | other == low_bits(end + 1)
  claim are_packed(top >> 1, other >> 1) and (top >> 1) | (other >> 1) == low_bits(end) by bits
}

pub proof fn shifts_once_more(bits: u64, shift: Int) {
  require 0 < shift < 64
  claim bits >> shift == (bits >> (shift - 1)) >> 1
}

proof fn field_moves_down(top: u64, other: u64, field: Field, moved: Field, shift: Int) {
  require 0 <= shift < 64, field.lies_in(top, other), moved.start < moved.end
  require moved.start == field.start - shift, moved.end == field.end - shift
  decreases shift
  claim moved.lies_in(top >> shift, other >> shift)

  if shift > 0 {
    nearly = Field { ..moved, start: moved.start + 1, end: moved.end + 1 }
    field_moves_down(top, other, field, nearly, shift - 1)
    shifts_once_more(top, shift)
    shifts_once_more(other, shift)
    field_moves_once(top >> (shift - 1), other >> (shift - 1), moved.start, moved.end)
  }
}

proof fn field_moves_once(top: u64, other: u64, start: Int, end: Int) {
  require 0 <= start < end < 64, is_field(top, other, low_bits(end + 1) & ~low_bits(start + 1))
  claim is_field(top >> 1, other >> 1, low_bits(end) & ~low_bits(start)) by bits
}

// A member has a placement if each field that the placement uses is the same in the member's code.
pub proof fn fields_agree_one_by_one(fields: Fields, code: Placement, needed: Placement) {
  claim fields.agree(code, needed)
    == (fields.hold(needed) and every field in fields.list {
      field.value_in(needed) == 0 or field.value_in(needed) == field.value_in(code)
    })

  wrong = (code & fields.bits_of(needed)) ^ needed
  prove every field in fields.list {
    (wrong & field.bits() == 0)
      == (field.value_in(needed) == 0 or field.value_in(needed) == field.value_in(code))
  } by {
    field_agrees(fields.top_bits, fields.other_bits, field.bits(), code, needed)
    value_stands_for_bits(field, needed, code)
    value_stands_for_bits(field, needed, 0)
  }

  fields_cover_bits(fields.list, fields.list.size, wrong)
  prove fields.hold(fields.bits_of(needed)) by bits
}

proof fn field_agrees(top: u64, other: u64, bits: u64, code: Placement, needed: Placement) {
  require are_packed(top, other), is_field(top, other, bits)
  claim (((code & whole(top, other, needed)) ^ needed) & bits == 0)
    == (needed & bits == 0 or needed & bits == code & bits) by bits
}

proof fn value_stands_for_bits(field: Field, a: Placement, b: Placement) {
  claim (field.value_in(a) == field.value_in(b)) == (a & field.bits() == b & field.bits())

  shift_loses_nothing(b, field.start, field.end)
}

proof fn shift_loses_nothing(a: u64, start: Int, end: Int) {
  spec kept = a & (low_bits(end) & ~low_bits(start))

  require 0 <= start < 64, 0 <= end <= 64

  claim (kept >> start) <<% start == kept
}

proof fn fields_cover_bits(list: [Field], count: Int, bits: u64) {
  require are_in_order(list), 0 <= count <= list.size
  decreases count
  claim if every field in list { bits & field.bits() == 0 } {
    bits & low_bits(end_of(list[..count])) == 0
  }

  if count > 0 {
    fields_cover_bits(list, count - 1, bits)
    field = list[count - 1]
    prove end_of(list[..count - 1]) == field.start and end_of(list[..count]) == field.end
    prove low_bits(field.end) == low_bits(field.start) | field.bits() by bits
  }
}

// Returns the placement that only needs this value in this field.
pub spec fn Field.with_value(self, value: Int) -> Placement {
  opaque
  (u64(value.clamp(0, 31)) <<% @start) & @bits()
}

pub proof fn value_is_placed(fields: Fields, at: Int, value: Int, needed: Placement) {
  spec field = fields.list[at]
  spec joined = needed | field.with_value(value)

  require 0 <= at < fields.list.size, 0 <= value < 1 << (field.end - field.start)

  claim field.with_value(value) == u64(value) <<% field.start
  claim fields.hold(joined) == fields.hold(needed)
  claim if field.value_in(needed) == 0 { field.value_in(joined) == value }
  claim every i, other in fields.list {
    i == at or other.value_in(joined) == other.value_in(needed)
  } by {
    fields_are_apart(fields.list, min(i, at), max(i, at))
    other_field_is_left(field, other, value, needed)
  }

  value_fits_field(field, u64(value), needed, end_of(fields.list))
}

proof fn value_fits_field(field: Field, value: u64, needed: Placement, end: Int) {
  spec placed = field.with_value(value)

  require 1 <= field.end - field.start <= 5,
    value < 1 << (field.end - field.start),
    field.end <= end <= 64

  claim placed == value <<% field.start
  claim ((needed | placed) & ~low_bits(end) == 0) == (needed & ~low_bits(end) == 0)
  claim if field.value_in(needed) == 0 { field.value_in(needed | placed) == value }

  unfold field.with_value(value)
  prove value <= 31 and placed == (value <<% field.start) & field.bits()
  prove (value <<% field.start) & field.bits() == value <<% field.start by bits
}

proof fn other_field_is_left(field: Field, other: Field, value: Int, needed: Placement) {
  require field.end <= other.start or other.end <= field.start
  claim other.value_in(needed | field.with_value(value)) == other.value_in(needed)

  prove field.bits() & other.bits() == 0 by bits
}

spec fn code_in(list: [Field], members: Family, board: Grid) -> Placement {
  last = list.last() else return 0
  code_in(list[..list.size - 1], members, board) | last.with_value(last.value_for(members, board))
}

pub proof fn letter_is_in_range(field: Field, members: Family, letter: Letter) {
  spec choices = members.allowed[field.square]

  require field.suits(members), members.allows(field.square, letter)

  claim 0 <= grid.position_of(choices, letter) < choices.count_ones()
}

proof fn code_is_built(fields: Fields, members: Family, board: Grid, count: Int) {
  require fields.suit(members), members.has(board), 0 <= count <= fields.list.size
  decreases count
  claim every i, field in fields.list {
    field.value_in(code_in(fields.list[..count], members, board))
      == if i < count { field.value_for(members, board) } else { 0 }
  }

  if count > 0 {
    code_is_built(fields, members, board, count - 1)
    field = fields.list[count - 1]
    letter_is_in_range(field, members, board.letters[field.square])
    value_is_placed(
      fields,
      count - 1,
      field.value_for(members, board),
      code_in(fields.list[..count - 1], members, board),
    )
  }
}

pub proof fn code_has_letters(fields: Fields, members: Family, board: Grid) {
  require fields.suit(members), members.has(board)
  claim every field in fields.list {
    field.value_in(fields.code_of(members, board)) == field.value_for(members, board)
  }

  code_is_built(fields, members, board, fields.list.size)
}

pub spec fn is_one_bit(bit: u64) -> Bool { bit != 0 and bit & (bit -% 1) == 0 }

// Says whether this is the highest of the bits.
pub spec fn is_highest(bit: u64, bits: u64) -> Bool {
  is_one_bit(bit) and bits & ~(bit -% 1) == bit
}

pub proof fn width_finds_highest(bits: u64) {
  claim bits == 0
    or (1 <= bits.bit_width() <= 64 and is_highest(u64(1) << (bits.bit_width() - 1), bits))
  claim bits != 0 or bits.bit_width() == 0
}

// Says whether a mask has the bits of the lowest fields, and of no part of another.
pub spec fn is_cut(other: u64, mask: u64) -> Bool {
  mask & (mask +% 1) == 0 and other & mask & ~(mask >> 1) == 0
}

pub proof fn cut_keeps_fields(top: u64, other: u64, cut: u64, needed: Placement) {
  require top & other == 0, is_cut(other, cut)
  claim whole(top, other, needed & cut) == whole(top, other, needed) & cut by bits
}

pub proof fn used_field_is_whole(top: u64, other: u64, bits: u64, needed: Placement) {
  require are_packed(top, other), is_field(top, other, bits), needed & bits != 0
  claim whole(top, other, needed) & bits == bits by bits
}

// Returns the bits up to and including this one.
pub spec fn up_to(bit: u64) -> u64 { bit | (bit -% 1) }

// `bits` are those of the field that has this top bit.
pub proof fn top_bit_has_field(top: u64, other: u64, bit: u64, bits: u64) {
  require are_packed(top, other), is_one_bit(bit), bit & top != 0, bits == whole(top, other, bit)
  claim is_field(top, other, bits) and bits & ~(bits >> 1) == bit by bits
}

pub proof fn field_has_cuts(top: u64, other: u64, bit: u64, bits: u64) {
  require top & other == 0, is_field(top, other, bits), bits & ~(bits >> 1) == bit
  claim is_cut(other, up_to(bit)) and is_cut(other, (bit -% 1) & ~bits) by bits
  claim up_to(bit) & ~((bit -% 1) & ~bits) == bits
    and ((bit -% 1) & ~bits) & ~up_to(bit) == 0 by bits
}

pub proof fn used_field_has_top(top: u64, other: u64, bits: u64, needed: Placement) {
  require top & other == 0, is_field(top, other, bits)
  claim (tops(top, other, needed) & bits != 0) == (needed & bits != 0) by bits
}

pub proof fn highest_field_is_last(top: u64, other: u64, bit: u64, needed: Placement) {
  require are_packed(top, other),
    needed & ~(top | other) == 0,
    is_highest(bit, tops(top, other, needed))
  claim needed & ~up_to(bit) == 0 and bit & top != 0 by bits
}

// Says whether a mask has all of each field's bits or none.
pub spec fn is_whole(other: u64, mask: u64) -> Bool { (mask ^ (mask >> 1)) & other == 0 }

pub proof fn mask_is_whole(top: u64, other: u64, needed: Placement) {
  spec mask = whole(top, other, needed)

  require are_packed(top, other)

  claim is_whole(other, mask) and mask & ~(top | other) == 0 by bits
  claim needed & (top | other) & ~mask == 0 and mask & top == tops(top, other, needed) by bits
}

pub proof fn masks_join(top: u64, other: u64, a: Placement, b: Placement) {
  require top & other == 0
  claim whole(top, other, a | b) == whole(top, other, a) | whole(top, other, b)

  tops_join(top, other, a, b)
}

proof fn tops_join(top: u64, other: u64, a: Placement, b: Placement) {
  require top & other == 0
  claim tops(top, other, a | b) == tops(top, other, a) | tops(top, other, b) by bits
}

pub proof fn mask_keeps_fields(top: u64, other: u64, mask: u64, needed: Placement) {
  require top & other == 0, is_whole(other, mask)
  claim tops(top, other, needed & mask) == tops(top, other, needed) & mask
  claim whole(top, other, needed & mask) == whole(top, other, needed) & mask

  spread_is_masked(other, mask, tops(top, other, needed))
}

proof fn spread_is_masked(other: u64, mask: u64, bits: u64) {
  require is_whole(other, mask)
  claim spread(bits & mask, other, 4) == spread(bits, other, 4) & mask by bits
}

pub proof fn value_is_shifted(start: Int, end: Int, needed: Placement) {
  require 0 <= start < end <= 64, end - start <= 5
  claim (needed & (low_bits(end) & ~low_bits(start))) >> start
    == (needed >> start) & low_bits(end - start)
}

pub proof fn shifts_add_up(bits: u64, first: Int, next: Int) {
  require first >= 0, next >= 0, first + next < 64
  decreases next
  claim (bits >> first) >> next == bits >> (first + next)

  if next > 0 { shifts_add_up(bits, first, next - 1) }
}

pub proof fn values_move_down(later: Fields, fields: Fields, count: Int, needed: Placement) {
  spec shift = fields.list[count - 1].end

  require later.follow(fields, count)

  claim every i, field in later.list {
    field.value_in(needed >> shift) == fields.list[count + i].value_in(needed)
  } by {
    value_is_shifted(field.start, field.end, needed >> shift)
    value_is_shifted(field.start + shift, field.end + shift, needed)
    shifts_add_up(needed, shift, field.start)
  }

  claim if fields.hold(needed) { later.hold(needed >> shift) } by {
    held_bits_move_down(fields.top_bits, fields.other_bits, needed, shift)
  }
}

proof fn held_bits_move_down(top: u64, other: u64, needed: u64, shift: Int) {
  require 0 <= shift < 64, needed & ~(top | other) == 0
  decreases shift
  claim (needed >> shift) & ~((top >> shift) | (other >> shift)) == 0

  if shift > 0 { held_bits_move_down(top, other, needed, shift - 1) }
}

pub proof fn higher_bits_are_ignored(field: Field, needed: Placement, end: Int) {
  require field.end <= end <= 64
  claim field.value_in(needed & low_bits(end)) == field.value_in(needed)

  prove (needed & low_bits(end)) & field.bits() == needed & field.bits()
}

// Says what a number has in a field, and below it.
pub proof fn number_has_parts(start: Int, end: Int, value: Int, lower: Int) {
  spec number = value * (1 << start) + lower

  require 0 <= start < end < 64,
    end - start <= 5,
    0 <= value < 1 << (end - start),
    0 <= lower < 1 << start

  claim 0 <= number < 1 << end
  claim u64(number) & low_bits(start) == lower
    and (u64(number) >> start) & low_bits(end - start) == value

  scaling_keeps_order(value, 1 << (end - start), 1 << start)
  division_is_unique(number, 1 << start, value, lower)
}
