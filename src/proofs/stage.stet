// Why a stage's lanes take in every member, and its terms add up to what the family's do.
part of stage

pub spec fn are_for(digits: [Digit], fields: Fields, members: Family) -> Bool {
  digits.size <= fields.list.size and every i, digit in digits {
    digit.square == fields.list[i].square and digit.has_letters_of(members)
  }
}

pub spec fn Digit.has_letters_of(self, members: Family) -> Bool {
  @square < members.allowed.size and grid.lists(@letters, members.allowed[@square])
}

// The lanes count through the digits' letters: each member has a lane, and a step of one digit's
// stride leaves the other digits alone.
pub spec fn count_lanes(digits: [Digit], lane_count: Int, members: Family) -> Bool {
  opaque
  every board: Grid {
    not members.has(board) or any lane in 0..lane_count { gives(digits, lane, board) }
  }
    and every digit in digits { digit.stride > 0 and digit.letters.size > 0 }
    and every lane in 0..lane_count {
      every i, digit in digits {
        every position in 0..digit.letters.size {
          steps_alone(digits, lane_count, lane, i, position)
        }
      }
    }
}

pub spec fn steps_alone(
  digits: [Digit],
  lane_count: Int,
  lane: Int,
  at: Int,
  position: Int,
) -> Bool {
  opaque
  next = digits.get(at)?.lane_with(lane, position) else -1
  0 <= next < lane_count and every i, digit in digits {
    digit.position(next) == if i == at { position } else { digit.position(lane) }
  }
}

pub proof fn divisions_combine(number: Int, a: Int, b: Int) {
  require number >= 0, a > 0, b > 0
  claim number / (b * a) == number / a / b
}

spec fn is_longer(before: [Digit], digits: [Digit]) -> Bool {
  digits.size == before.size + 1
    and digits[before.size].stride == 1
    and digits[before.size].letters.size > 0
    and every i, digit in before {
      digit.stride > 0
        and digits[i].square == digit.square
        and digits[i].letters == digit.letters
        and digits[i].stride == digit.stride * digits[before.size].letters.size
    }
}

proof fn lane_is_divided(
  before: [Digit],
  lane_count: Int,
  digits: [Digit],
  lane: Int,
  position: Int,
) {
  spec size = digits[before.size].letters.size
  spec longer = lane * size + position

  require is_longer(before, digits), 0 <= lane < lane_count, 0 <= position < size

  claim 0 <= longer < lane_count * size
  claim digits[before.size].position(longer) == position

  claim every i, digit in before { digits[i].position(longer) == digit.position(lane) } by {
    divisions_combine(longer, size, digit.stride)
  }
}

proof fn step_stays_alone(
  before: [Digit],
  lane_count: Int,
  digits: [Digit],
  lane: Int,
  at: Int,
  position: Int,
) {
  spec size = digits[before.size].letters.size

  require is_longer(before, digits), 0 <= lane < lane_count * size, 0 <= at < digits.size
  require 0 <= position < digits[at].letters.size
  require at == before.size or steps_alone(before, lane_count, lane / size, at, position)

  claim steps_alone(digits, lane_count * size, lane, at, position)

  (high, low) = (lane / size, lane % size)
  prove 0 <= high < lane_count and lane == high * size + low
  lane_is_divided(before, lane_count, digits, high, low)
  if at == before.size {
    lane_is_divided(before, lane_count, digits, high, position)
    prove digits[at].lane_with(lane, position) == high * size + position
  } else {
    next = before[at].lane_with(high, position)
    lane_is_divided(before, lane_count, digits, next, low)
  }
}

proof fn member_keeps_a_lane(
  before: [Digit],
  lane_count: Int,
  digits: [Digit],
  members: Family,
  board: Grid,
  lane: Int,
) {
  spec added = digits[before.size]

  require is_longer(before, digits), added.has_letters_of(members), members.has(board)
  require 0 <= lane < lane_count, gives(before, lane, board)

  claim any longer in 0..lane_count * added.letters.size { gives(digits, longer, board) }

  position = grid.position_of(members.allowed[added.square], board.letters[added.square])
  lane_is_divided(before, lane_count, digits, lane, position)
}

proof fn digit_is_added(before: [Digit], lane_count: Int, digits: [Digit], members: Family) {
  spec size = digits[before.size].letters.size

  require count_lanes(before, lane_count, members), digits.size == before.size + 1
  require digits[before.size].stride == 1, size > 0, digits[before.size].has_letters_of(members)
  require every i, digit in before {
    digits[i].square == digit.square
      and digits[i].letters == digit.letters
      and digits[i].stride == digit.stride * size
  }

  claim count_lanes(digits, lane_count * size, members)

  prove every board: Grid {
    every lane in 0..lane_count {
      if members.has(board) and gives(before, lane, board) {
        any longer in 0..lane_count * size { gives(digits, longer, board) }
      }
    }
  } by {
    member_keeps_a_lane(before, lane_count, digits, members, board, lane)
  }

  prove every lane in 0..lane_count * size {
    every i, digit in digits {
      every position in 0..digit.letters.size {
        steps_alone(digits, lane_count * size, lane, i, position)
      }
    }
  } by {
    step_stays_alone(before, lane_count, digits, lane, i, position)
  }
}

// Says whether a lane has the letters that a placement needs in the first `count` fields.
spec fn lane_agrees(
  fields: Fields,
  digits: [Digit],
  count: Int,
  lane: Int,
  needed: Placement,
) -> Bool {
  every i in 0..min(count, min(digits.size, fields.list.size)) {
    fields.list[i].value_in(needed) == 0
      or fields.list[i].value_in(needed) == 1 + digits[i].position(lane)
  }
}

spec fn is_table(
  agreeing: [Lanes],
  fields: Fields,
  digits: [Digit],
  count: Int,
  lane_count: Int,
) -> Bool {
  opaque
  agreeing.size <= u64.max_value() and every needed, lanes in agreeing {
    every lane in 0..lane_count {
      has_bit(lanes, lane) == lane_agrees(fields, digits, count, lane, u64(needed))
    }
  }
}

proof fn table_widens(
  agreeing: [Lanes],
  fields: Fields,
  digits: [Digit],
  at: Int,
  lane_count: Int,
) {
  spec field = fields.list[at]

  require 0 <= at < min(digits.size, fields.list.size), field.end < 64
  require is_table(agreeing, fields, digits, at, lane_count), agreeing.size == 1 << field.start

  claim is_table(agreeing, fields, digits, at + 1, lane_count)

  unfold is_table(agreeing, fields, digits, at, lane_count)
  prove every needed in 0..agreeing.size { field.value_in(u64(needed)) == 0 } by {
    placement.number_has_parts(field.start, field.end, 0, needed)
  }
}

proof fn table_grows(
  agreeing: [Lanes],
  fields: Fields,
  digits: [Digit],
  at: Int,
  lane_count: Int,
  value: Int,
  lower: Int,
  with_letter: Lanes,
) {
  spec field = fields.list[at]

  require 0 <= at < min(digits.size, fields.list.size), field.end < 64, lane_count <= max_lanes
  require 1 <= value < 1 << (field.end - field.start), 0 <= lower < 1 << field.start
  require is_table(agreeing, fields, digits, at + 1, lane_count),
    agreeing.size == value * (1 << field.start) + lower
  require every lane: Lane {
    has_bit(with_letter, lane) == (lane < lane_count and value == 1 + digits[at].position(lane))
  }

  claim lower < agreeing.size
  claim is_table(agreeing + [agreeing[lower] & with_letter], fields, digits, at + 1, lane_count)

  placement.number_has_parts(field.start, field.end, value, lower)
  placement.number_has_parts(field.start, field.end, 0, lower)
  needed = u64(agreeing.size)
  placement.value_is_shifted(field.start, field.end, needed)
  placement.value_is_shifted(field.start, field.end, u64(lower))
  prove field.value_in(needed) == value and field.value_in(u64(lower)) == 0
  prove every i in 0..at {
    fields.list[i].value_in(needed) == fields.list[i].value_in(u64(lower))
  } by {
    placement.fields_are_apart(fields.list, i, at)
    placement.higher_bits_are_ignored(fields.list[i], needed, field.start)
  }

  prove every lane in 0..lane_count {
    lane_agrees(fields, digits, at + 1, lane, needed)
      == (lane_agrees(fields, digits, at + 1, lane, u64(lower)) and has_bit(with_letter, lane))
  }
}

pub proof fn later_fields_suit(used: Stage) {
  claim used.later.suit(used.members)
  claim placement.end_of(used.later.list) <= placement.end_of(used.fields.list)
}

spec fn Stage.splits(self, needed: Placement, lanes: Lanes, rest: Placement) -> Bool {
  own = needed & ((u64(1) << @bit_count) - 1)
  rest == needed >> @bit_count and own < @agreeing.size and lanes == @agreeing[Int(own)]
}

proof fn term_is_split(
  used: Stage,
  lane: Lane,
  board: Grid,
  needed: Placement,
  lanes: Lanes,
  rest: Placement,
) {
  spec (fields, later, members) = (used.fields, used.later, used.members)

  require used.has(lane, board), fields.hold(needed), used.splits(needed, lanes, rest)

  claim fields.agree(fields.code_of(members, board), needed)
    == (has_bit(lanes, lane) and later.agree(later.code_of(members, board), rest))

  (count, own) = (used.digits.size, needed & placement.low_bits(used.bit_count))
  later_fields_suit(used)
  placement.values_move_down(later, fields, count, needed)
  placement.code_agrees(fields, members, board, needed)
  placement.code_agrees(later, members, board, rest)
  prove has_bit(lanes, lane) == lane_agrees(fields, used.digits, count, lane, own) by {
    unfold is_table(used.agreeing, fields, used.digits, count, used.lane_count)
  }

  prove every i in 0..count {
    fields.list[i].value_in(own) == fields.list[i].value_in(needed)
      and fields.list[i].value_for(members, board) == 1 + used.digits[i].position(lane)
  } by {
    placement.fields_are_apart(fields.list, i, count - 1)
    placement.higher_bits_are_ignored(fields.list[i], needed, used.bit_count)
  }

  prove every i in count..fields.list.size {
    fields.list[i].value_in(needed) == later.list[i - count].value_in(rest)
      and fields.list[i].value_for(members, board)
        == later.list[i - count].value_for(members, board)
  }

  unfold placement.has_letters(fields, members, board, needed)
  unfold placement.has_letters(later, members, board, rest)
}

spec fn Stage.splits_all(self, terms: StageTerms, placements: [Placement], weights: [i32]) -> Bool {
  terms.size <= min(terms.lanes.size, min(terms.rests.size, terms.weights.size))
    and placements.size == terms.size
    and weights == terms.weights[..terms.size]
    and every i, needed in placements {
      @fields.hold(needed) and @splits(needed, terms.lanes[i], terms.rests[i])
    }
}

proof fn totals_are_split(
  used: Stage,
  terms: StageTerms,
  placements: [Placement],
  weights: [i32],
  lane: Lane,
  board: Grid,
  end: Int,
) {
  require used.splits_all(terms, placements, weights), used.has(lane, board), 0 <= end <= terms.size
  decreases end
  claim terms.total_before(end, used.later, lane, used.later.code_of(used.members, board))
    == term.total_of(
      used.fields,
      placements[..end],
      weights[..end],
      used.fields.code_of(used.members, board),
    )

  if end > 0 {
    totals_are_split(used, terms, placements, weights, lane, board, end - 1)
    term_is_split(
      used,
      lane,
      board,
      placements[end - 1],
      terms.lanes[end - 1],
      terms.rests[end - 1],
    )
  }
}

proof fn terms_are_split(used: Stage, terms: StageTerms, placements: [Placement], weights: [i32]) {
  require used.splits_all(terms, placements, weights),
    term.are_tidy(used.fields, placements),
    heft(weights) <= max_weight
  claim terms.suit(used.later) and used.has_split(terms, placements, weights)

  prove every i in 0..terms.size { used.later.hold(terms.rests[i]) } by {
    placement.values_move_down(used.later, used.fields, used.digits.size, placements[i])
  }

  prove every i in 1..terms.size { terms.rests[i - 1] <= terms.rests[i] }

  prove every lane: Lane {
    every board: Grid {
      if used.has(lane, board) {
        used.total(terms, lane, board) == term.total_of(
          used.fields,
          placements,
          weights,
          used.fields.code_of(used.members, board),
        )
      }
    }
  } by {
    totals_are_split(used, terms, placements, weights, lane, board, terms.size)
  }
}

pub proof fn alike_lanes_add_up_alike(
  terms: StageTerms,
  later: Fields,
  lanes: Lanes,
  a: Lane,
  b: Lane,
  code: Placement,
) {
  require terms.suit(later), terms.treat_alike(lanes), has_bit(lanes, a), has_bit(lanes, b)
  claim terms.total(later, a, code) == terms.total(later, b, code)

  prove every i in 0..terms.size { has_bit(terms.lanes[i], a) == has_bit(terms.lanes[i], b) }
}

// Says whether these are the positions before `end` of the sets that have a bit.
spec fn are_picked(picks: [u32], sets: [Lanes], bit: Lanes, end: Int) -> Bool {
  opaque
  row.are_rising(picks)
    and end <= sets.size
    and every position in picks { position < end and sets[position] & bit != 0 }
    and every i in 0..end {
      sets[i] & bit == 0 or any position in picks { position == i }
    }
}

// The terms of one lane, which are being narrowed.
spec data Source { terms: StageTerms, fields: Fields, lane: Lane }

// The terms that are finished, and the one that's being added up.
spec data Narrowed { placements: List<Placement>, weights: List<i32>, last: Placement, weight: i32 }

spec fn Source.skips(self, start: Int, end: Int) -> Bool {
  every i in start..min(end, @terms.size) { not has_bit(@terms.lanes.get(i) else 0, @lane) }
}

spec fn is_kept(
  rests: [Placement],
  weights: [i32],
  end: Int,
  last: Placement,
  weight: i32,
) -> Bool {
  0 <= end <= min(rests.size, weights.size)
    and (weight == 0 or (rests.get(end) == last and weights.get(end) == weight))
}

// Says whether these add up to what the lane's terms before `end` do.
spec fn Source.gives(self, end: Int, made: Narrowed) -> Bool {
  opaque
  0 <= end <= min(@terms.size, min(@terms.rests.size, @terms.weights.size))
    and made.placements.size == made.weights.size
    and term.are_tidy(@fields, made.placements + [made.last])
    and made.last == (if end == 0 { 0 } else { @terms.rests[end - 1] })
    and heft(made.weights) + Int(made.weight).abs() <= heft(@terms.weights[..end])
    and every code: Placement {
      @terms.total_before(end, @fields, @lane, code)
        == term.total_of(@fields, made.placements, made.weights, code)
          + if @fields.agree(code, made.last) { Int(made.weight) } else { 0 }
    }
}

// Returns the position after the first `count` picks.
spec fn reached(picks: [u32], count: Int) -> Int {
  picks.get(count - 1).map(last => Int(last) + 1) else 0
}

proof fn picks_rise(picks: [u32], i: Int, j: Int) {
  require row.are_rising(picks), 0 <= i <= j < picks.size
  decreases j
  claim picks[i] <= picks[j]

  if i < j { picks_rise(picks, i, j - 1) }
}

proof fn gaps_are_skipped(source: Source, start: Int, picks: [u32]) {
  spec end = min(start + batch_size, source.terms.size.round_up(row.lane_count))

  require 0 <= start <= end <= source.terms.lanes.size
  require are_picked(picks, source.terms.lanes[start..end], u64(1) << source.lane, end - start)

  claim every i, position in picks {
    reached(picks, i) <= position < batch_size
      and has_bit(source.terms.lanes[start + position], source.lane)
  }

  claim every i, position in picks {
    source.skips(start + reached(picks, i), start + position)
  } by {
    prove every j in 0..picks.size { picks[j] < reached(picks, i) or picks[j] >= position } by {
      if j < i { picks_rise(picks, j, i - 1) } else { picks_rise(picks, i, j) }
    }
  }

  claim source.skips(start + reached(picks, picks.size), start + batch_size)
}

proof fn skipping_adds_nothing(source: Source, start: Int, end: Int, code: Placement) {
  require 0 <= start <= end <= source.terms.size, source.skips(start, end)
  decreases end
  claim source.terms.total_before(end, source.fields, source.lane, code)
    == source.terms.total_before(start, source.fields, source.lane, code)

  if start < end { skipping_adds_nothing(source, start, end - 1, code) }
}

proof fn rests_rise(terms: StageTerms, fields: Fields, i: Int, j: Int) {
  require terms.suit(fields), 0 <= i <= j < terms.size
  decreases j
  claim terms.rests[i] <= terms.rests[j]

  if i < j { rests_rise(terms, fields, i, j - 1) }
}

proof fn term_is_taken(source: Source, seen: Int, index: Int, was: Narrowed, now: Narrowed) {
  spec (terms, fields) = (source.terms, source.fields)
  spec is_new = terms.rests[index] != was.last

  require terms.suit(fields),
    source.gives(seen, was),
    0 <= seen <= index < terms.size,
    source.skips(seen, index)
  require has_bit(terms.lanes[index], source.lane), now.last == terms.rests[index]
  require now.weight == terms.weights[index] + if is_new { 0 } else { Int(was.weight) }
  require if is_new and was.weight != 0 {
    now.placements == was.placements + [was.last] and now.weights == was.weights + [was.weight]
  } else {
    now.placements == was.placements and now.weights == was.weights
  }

  claim source.gives(index + 1, now)

  if seen > 0 { rests_rise(terms, fields, seen - 1, index) }
  heft_grows(terms.weights, seen, index)

  prove every code: Placement {
    terms.total_before(index + 1, fields, source.lane, code)
      == term.total_of(fields, now.placements, now.weights, code)
        + if fields.agree(code, now.last) { Int(now.weight) } else { 0 }
  } by {
    skipping_adds_nothing(source, seen, index, code)
  }
}

proof fn narrowing_ends(
  source: Source,
  seen: Int,
  made: Narrowed,
  placements: [Placement],
  weights: [i32],
) {
  spec (terms, fields) = (source.terms, source.fields)

  require terms.suit(fields), source.gives(seen, made), source.skips(seen, terms.size)
  require if made.weight != 0 {
    placements == made.placements + [made.last] and weights == made.weights + [made.weight]
  } else {
    placements == made.placements and weights == made.weights
  }

  claim term.are_tidy(fields, placements) and heft(weights) <= max_weight
  claim every code: Placement {
    terms.total(fields, source.lane, code) == term.total_of(fields, placements, weights, code)
  } by {
    skipping_adds_nothing(source, seen, terms.size, code)
  }

  heft_grows(terms.weights, seen, terms.size)
}
