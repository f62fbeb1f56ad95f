// A stage gives letters to a few squares at once, and bounds every way of doing so side by side,
// one in each lane of a vector.
//
// A lane's bound is the one that src/bound.stet describes, for the terms that agree with the lane.
part proofs/stack, proofs/stage

import ./bit_set { has_bit }
import ./family { Family }
import ./grid { Grid, Letter }
import ./placement { Field, Fields, Placement, is_whole, tops, up_to, whole }
import ./row
import ./shape { Square }
import ./term { Terms }

pub const max_lanes = 64

pub type Lane = Int where 0 <= it < max_lanes

// A set of lanes, in which lane n is bit n.
pub type Lanes = u64

const every_lane: Lanes = u64.max_value()

// Vectors can't test for overflow, so these are added with wrapping. It's proved that they never
// wrap, since the sizes of all the weights add up to at most max_weight.
pub type Bounds = [i32; max_lanes]
const max_weight = 1 << 24
const no_bounds: Bounds = [0; max_lanes]

// A field has at least two bits, so a term is under at most 32 choices.
const max_levels = 33

// One of a stage's squares. Lane n gives it the letter at `n / stride % letters.size`.
pub data Digit { square: Square, letters: List<Letter>, stride: Size }

pub fn Digit.position_in(self, lane: Lane) -> Size {
  claim result == @position(lane)

  lane / @stride % @letters.size
}

pub spec fn Digit.position(self, lane: Int) -> Int {
  opaque
  if @stride > 0 and @letters.size > 0 { lane / @stride % @letters.size } else { 0 }
}

// Returns the lane that gives this square the letter at `position`, and the others what `lane`
// does.
pub spec fn Digit.lane_with(self, lane: Int, position: Int) -> Int {
  lane + (position - @position(lane)) * @stride
}

// Says whether a lane gives each of the squares the grid's letter.
pub spec fn gives(digits: [Digit], lane: Int, board: Grid) -> Bool {
  every digit in digits {
    digit.letters.get(digit.position(lane)) is some(letter)
      and board.letters.get(digit.square) == letter
  }
}

// A stage has the lowest fields that the earlier ones left, which take `bit_count` bits.
pub type Stage {
  pub readonly digits: List<Digit>,
  pub readonly lane_count: Size,
  bit_count: Int where 0 <= it < 64,
  agreeing: List<Lanes>,  // For each value of those bits, it has the lanes with the letters needed.
  pub readonly later: Fields,  // These are the fields that are left, moved down to the lowest bits.
  pub readonly fields: ProofOnly<Fields>,
  pub readonly members: ProofOnly<Family>,
}
  claim @fields.suit(@members) and @later.follow(@fields, @digits.size)
  claim @bit_count == @fields.list[@digits.size - 1].end
  claim are_for(@digits, @fields, @members)
  claim @lane_count <= max_lanes and count_lanes(@digits, @lane_count, @members)
  claim is_table(@agreeing, @fields, @digits, @digits.size, @lane_count)
    and @agreeing.size == 1 << @bit_count

// Each stage has the fields that the one before it leaves, and the last leaves none.
pub spec fn are_chained(stages: [Stage], members: Family) -> Bool {
  every level, each in stages {
    each.members == members
      and if level + 1 < stages.size {
        stages[level + 1].fields == each.later
      } else {
        each.later.list.is_empty()
      }
  }
}

// Groups a family's fields into stages, from the lowest up.
pub fn all_for(members: Family, fields: Fields, lane_limit: Size = max_lanes) -> List<Stage> {
  proved require fields.suit(members) and placement.end_of(fields.list) < 64
  claim are_chained(result, members) and (result.is_empty() or result[0].fields == fields)

  var stages = List<Stage>(), left = fields
  while not left.list.is_empty() {
    invariant left.suit(members) and placement.end_of(left.list) < 64
    invariant if stages.is_empty() { left == fields } else { stages[0].fields == fields }
    invariant every level, each in stages {
      each.members == members
        and each.later == if level + 1 < stages.size { stages[level + 1].fields } else { left }
    }

    next = Stage.new(members, left, lane_limit)
    left = next.later
    stages.push(next)
  }

  stages
}

fn Stage.new(members: Family, fields: Fields, lane_limit: Size) -> Stage {
  require lane_limit <= max_lanes
  proved require fields.suit(members) and placement.end_of(fields.list) < 64
  claim result.fields == fields and result.members == members

  (digits, lane_count) = digits_for(members, fields, lane_limit)
  bit_count = fields.list[digits.size - 1].end
  Stage {
    lane_count,
    bit_count,
    agreeing: agreeing_lanes(fields, digits, lane_count, proof_only(members)),
    later: fields.without_lowest(digits.size),
    digits,
    fields: proof_only(fields),
    members: proof_only(members),
  }
}

// Takes as many of the lowest fields as there are lanes for, and returns how many lanes they use.
fn digits_for(members: Family, fields: Fields, lane_limit: Size) -> (List<Digit>, Size) {
  proved require fields.suit(members) and lane_limit <= max_lanes
  claim are_for(result.0, fields, members)
  claim result.1 <= max_lanes and count_lanes(result.0, result.1, members)

  var digits = List<Digit>(), lane_count = 1
  for field in fields.list {
    letters = grid.list_letters(members.allowed[field.square])
    if lane_count > 1 and lane_count * letters.size > lane_limit { break }
    spec (before, lanes_before) = (digits, lane_count)
    for edit digit in digits { digit.stride *= letters.size }
    lane_count *= letters.size
    digits.push(Digit { square: field.square, letters, stride: 1 })
    proof digit_is_added(before, lanes_before, digits, members)
  }

  (digits, lane_count)
}

fn agreeing_lanes(
  fields: Fields,
  digits: [Digit],
  lane_count: Size,
  members: ProofOnly<Family>,
) -> List<Lanes> {
  proved require are_for(digits, fields, members)
    and lane_count <= max_lanes
    and placement.end_of(fields.list) < 64
  claim is_table(result, fields, digits, digits.size, lane_count)
  claim result.size == 1 << placement.end_of(fields.list[..digits.size])

  var agreeing: List<Lanes> = [every_lane]
  for index, digit in digits {
    invariant agreeing.size == 1 << placement.end_of(fields.list[..index])

    with_letter = digit.lanes_by_value(lane_count)
    field = fields.list[index]
    proof table_widens(agreeing, fields, digits, index, lane_count)
    proof shift_of_sum(field.start, field.end - field.start)
    for code in 1..1 << (field.end - field.start) {
      invariant is_table(agreeing, fields, digits, index + 1, lane_count)
        and agreeing.size == code * (1 << field.start)

      for lower in 0..1 << field.start {
        proof table_grows(
          agreeing,
          fields,
          digits,
          index,
          lane_count,
          code,
          lower,
          with_letter[code],
        )
        agreeing.push(agreeing[lower] & with_letter[code])
      }
    }
  }

  agreeing
}

// For each value of the square's field, returns the lanes that give it that letter.
fn Digit.lanes_by_value(self, lane_count: Size) -> [Lanes; 32] {
  claim every value in 0..32 {
    every lane: Lane {
      has_bit(result[value], lane) == (lane < lane_count and value == 1 + @position(lane))
    }
  }

  var with_letter = [u64(0); 32]
  for done in 0..lane_count { with_letter[1 + @position_in(done)] |= u64(1) << done }

  with_letter
}

// Terms as a stage sees them. Each has the lanes that agree with it, and what it needs of the later
// fields. The lists may be longer than `size`.
pub type StageTerms {
  pub readonly size: Size,
  lanes: List<Lanes>,
  rests: List<Placement>,
  weights: List<i32>,
}

// `later` has the fields that the terms' rests are for.
pub spec fn StageTerms.suit(self, later: Fields) -> Bool {
  @size <= min(@lanes.size, min(@rests.size, @weights.size))
    and term.are_tidy(later, @rests[..@size])
    and heft(@weights[..@size]) <= max_weight
}

spec fn heft(weights: [i32]) -> Int { weights.sum(weight => Int(weight).abs()) }

// Adds up the weights in a lane, for the member that has this code in the later fields.
pub spec fn StageTerms.total(self, later: Fields, lane: Lane, code: Placement) -> Int {
  @total_before(@size, later, lane, code)
}

spec fn StageTerms.total_before(self, end: Int, later: Fields, lane: Lane, code: Placement) -> Int {
  decreases end

  if end <= 0 { return 0 }
  counts =
    has_bit(@lanes.get(end - 1) else 0, lane) and later.agree(code, @rests.get(end - 1) else 0)
  @total_before(end - 1, later, lane, code)
    + if counts { Int(@weights.get(end - 1) else 0) } else { 0 }
}

pub fn StageTerms.new() -> StageTerms { StageTerms { size: 0, lanes: [], rests: [], weights: [] } }

// Adds up a member's terms, if it has the lane's letters in this stage's squares.
pub spec fn Stage.total(self, terms: StageTerms, lane: Lane, board: Grid) -> Int {
  terms.total(@later, lane, @later.code_of(@members, board))
}

pub spec fn Stage.has(self, lane: Lane, board: Grid) -> Bool {
  lane < @lane_count and @members.has(board) and gives(@digits, lane, board)
}

// Says whether two grids only differ in these fields' squares.
pub spec fn differ_within(fields: Fields, a: Grid, b: Grid) -> Bool {
  a.shape == b.shape and every square, letter in a.letters {
    b.letters.get(square) == letter or any field in fields.list { field.square == square }
  }
}

// Puts a lane's letters in this stage's squares.
pub inline fn Stage.give_letters(self, lane: Lane, edit board: Grid) {
  proved require lane < @lane_count and @members.has(board)
  claim @has(lane, board) and differ_within(@fields, old board, board)

  for done, digit in @digits {
    invariant @members.has(board) and gives(@digits[..done], lane, board)

    prove every i in 0..done { @digits[i].square != digit.square }
    board.letters[digit.square] = digit.letters[digit.position_in(lane)]
  }
}

// Says whether these are the same terms as some that still have this stage's fields.
pub spec fn Stage.has_split(
  self,
  terms: StageTerms,
  placements: [Placement],
  weights: [i32],
) -> Bool {
  opaque
  every lane: Lane {
    every board: Grid {
      if @has(lane, board) {
        @total(terms, lane, board)
          == term.total_of(@fields, placements, weights, @fields.code_of(@members, board))
      }
    }
  }
}

pub spec fn StageTerms.treat_alike(self, lanes: Lanes) -> Bool {
  opaque
  every index in 0..min(@size, @lanes.size) {
    @lanes[index] == every_lane or @lanes[index] & lanes == 0
  }
}

// Returns the lanes that some term needs a letter of. All the others have the very same terms.
pub simd fn StageTerms.particular_lanes(self) -> Lanes {
  claim @treat_alike(~result)

  var found: Lanes = 0
  for lanes in @lanes[..@size] {
    found |= if lanes == every_lane { 0 } else { lanes }
  }

  found
}

// Takes a family's terms, for its first stage. Returns none if they're too heavy to add up exactly.
pub fn Stage.take_terms(self, take terms: Terms) -> StageTerms? {
  proved require terms.weights.size == terms.placements.size
    and term.are_tidy(@fields, terms.placements)
  claim if result is some(made) {
    made.suit(@later) and @has_split(made, (old terms).placements, (old terms).weights)
  }

  if terms.weights.sum(weight => Int(weight).abs()) > max_weight { return none }

  Terms { placements, weights } = take terms
  size = weights.size
  var made = StageTerms { size, lanes: [], rests: placements, weights }
  @split(edit made)
  made
}

// Moves this stage's fields out of the terms' rests.
inline fn Stage.split(self, edit terms: StageTerms) {
  spec placements = (old terms).rests[..(old terms).size]
  spec weights = (old terms).weights[..(old terms).size]
  proved require terms.size <= min(terms.rests.size, terms.weights.size)
  proved require term.are_tidy(@fields, placements) and heft(weights) <= max_weight
  claim terms.suit(@later) and @has_split(terms, placements, weights)

  terms.lanes.grow_to(terms.size.round_up(row.lane_count), 0)
  (agreeing, bit_count) = (@agreeing[..], @bit_count)
  own_bits = (u64(1) << bit_count) - 1
  edit lanes = terms.lanes[..]
  edit rests = terms.rests[..terms.size]
  for index in 0..rests.size {
    invariant every done in 0..index { @splits(placements[done], lanes[done], rests[done]) }

    lanes[index] = agreeing[Int(rests[index] & own_bits)]
    rests[index] >>= bit_count
  }

  lanes[terms.size..terms.size.round_up(row.lane_count)].fill(0)
  proof terms_are_split(self, terms, placements, weights)
}

// Sets `narrowed` to this stage's terms, for one lane of the stage before it. Those that have
// become the same are next to each other, and are added up.
pub simd fn Stage.narrow(self, earlier: StageTerms, lane: Lane, edit narrowed: StageTerms) {
  proved require earlier.suit(@fields)
  claim narrowed.suit(@later)
  claim every own: Lane {
    every board: Grid {
      if @has(own, board) {
        @total(narrowed, own, board)
          == earlier.total(@fields, lane, @fields.code_of(@members, board))
      }
    }
  }

  bit = u64(1) << lane
  var end = 0, last: Placement = 0, weight: i32 = 0, picks = [u32(0); batch_size + row.lane_count]
  spec source = Source { terms: earlier, fields: @fields, lane }
  spec var seen = 0
  for start in 0..earlier.size by batch_size {
    invariant 0 <= seen <= min(start, earlier.size) and source.skips(seen, start)
    invariant is_kept(narrowed.rests, narrowed.weights, end, last, weight)
    invariant source.gives(seen, Narrowed {
      placements: narrowed.rests[..end],
      weights: narrowed.weights[..end],
      last,
      weight,
    })

    count = pick(
      earlier.lanes[start..min(start + batch_size, earlier.size.round_up(row.lane_count))],
      bit,
      edit picks,
    )
    narrowed.rests.grow_to(end + count + 1, 0)
    narrowed.weights.grow_to(end + count + 1, 0)
    edit new_rests = narrowed.rests[..]
    edit new_weights = narrowed.weights[..new_rests.size]
    (rests, weights) = (earlier.rests[start..earlier.size], earlier.weights[start..earlier.size])
    proof gaps_are_skipped(source, start, picks[..count])
    for done, index in picks[..count] {
      invariant 0 <= seen <= min(start + reached(picks[..count], done), earlier.size)
      invariant source.skips(seen, start + reached(picks[..count], done))

      spec was = Narrowed {
        placements: new_rests[..end],
        weights: new_weights[..end],
        last,
        weight,
      }

      is_new = rests[index] != last
      end += Int(is_new & (weight != 0))
      weight = (weight & (i32(Int(is_new)) - 1)) + weights[index]
      last = rests[index]
      (new_rests[end], new_weights[end]) = (last, weight)
      proof term_is_taken(source, seen, start + index, was, Narrowed {
        placements: new_rests[..end],
        weights: new_weights[..end],
        last,
        weight,
      })

      spec seen = start + index + 1
    }
  }

  narrowed.size = end + Int(weight != 0)
  spec (placements, weights) = (narrowed.rests[..narrowed.size], narrowed.weights[..narrowed.size])
  proof narrowing_ends(
    source,
    seen,
    Narrowed { placements: narrowed.rests[..end], weights: narrowed.weights[..end], last, weight },
    placements,
    weights,
  )
  @split(edit narrowed)
}

const batch_size = 2048

// Lists the positions of the sets that have this bit, and returns how many there are.
inline fn pick(sets: [Lanes], bit: Lanes, edit picks: [u32]) -> Size {
  claim result <= picks.size and are_picked(picks[..result], sets, bit, sets.size)

  var count = 0, first = 0
  while first < sets.size {
    invariant 0 <= count <= picks.size and first % row.lane_count == 0

    var these = [u64(0); row.lane_count]
    these.copy_from(sets[first..first + row.lane_count])
    for i in 0..row.lane_count { these[i] &= bit }
    with_bit = row.lanes_where(i => these[i] != 0)
    count = row.put_positions(edit picks, count, first, with_bit)
    first += row.lane_count
  }

  count
}

// Returns a number for each lane that the terms don't add up to more than, whatever letters the
// later fields get.
//
// The terms are in the order of a walk through the tree of sums and choices, so only the nodes on
// the way to the current one have to be kept.
pub simd fn Stage.bounds(self, terms: StageTerms) -> Bounds {
  proved require terms.suit(@later)
  claim every lane: Lane {
    every code: Placement { terms.total(@later, lane, code) <= result[lane] }
  }

  // For each choice on the way, these have the sum that it's in so far, and its best child so far.
  // Past `depth`, they're all 0.
  var outer = [no_bounds; max_levels], best = [no_bounds; max_levels], depth = 0
  var sum = no_bounds, last: Placement = 0, last_used: u64 = 0
  (lanes, weights) = (terms.lanes[..terms.size], terms.weights[..terms.size])
  fields = @later
  proof stacks_start(Stacks { outer, best, sum, depth }, terms, fields)
  for index, rest in terms.rests[..terms.size] {
    invariant last == if index == 0 { 0 } else { terms.rests[index - 1] }
    invariant last_used == fields.tops_of(last) and depth == last_used.count_ones()

    if rest != last {
      // The highest field that differs is where the two terms' ways part.
      used = fields.used_by(rest)
      parting = u64(1) << (fields.used_by(rest ^ last).bit_width() - 1)
      proof placement.width_finds_highest(fields.tops_of(rest ^ last))
      for closed in 0..(last_used & (parting - 1)).count_ones() {
        invariant depth == last_used.count_ones() - closed

        spec open = Stacks { outer, best, sum, depth }
        depth -= 1
        close(edit sum, edit outer[depth], edit best[depth])
        proof stacks_close(open, Stacks { outer, best, sum, depth }, terms, fields, index, last)
      }

      spec before = Stacks { outer, best, sum, depth }
      if last_used & parting != 0 {
        keep_larger(edit best[depth - 1], sum)
      } else {
        outer[depth] = sum
        depth += 1
      }

      depth += (used & (parting - 1)).count_ones()
      sum = no_bounds
      proof stacks_turn(
        before,
        Stacks { outer, best, sum, depth },
        terms,
        fields,
        index,
        last,
        parting,
      )
      (last, last_used) = (rest, used)
    }

    spec without = Stacks { outer, best, sum, depth }
    add_weight(edit sum, lanes[index], weights[index])
    proof stacks_add(without, Stacks { outer, best, sum, depth }, terms, fields, index)
  }

  for level in reverse 0..depth {
    spec open = Stacks { outer, best, sum, depth: level + 1 }
    close(edit sum, edit outer[level], edit best[level])
    proof stacks_close(
      open,
      Stacks { outer, best, sum, depth: level },
      terms,
      fields,
      terms.size,
      last,
    )
  }

  proof stacks_end(Stacks { outer, best, sum, depth: 0 }, terms, fields, last)
  sum
}

inline fn add_weight(edit sum: Bounds, agreeing: Lanes, weight: i32) {
  claim every lane: Lane {
    sum[lane] == if has_bit(agreeing, lane) { (old sum)[lane] +% weight } else { (old sum)[lane] }
  }

  for lane in 0..max_lanes {
    sum[lane] = if (agreeing >> lane) & 1 == 1 { sum[lane] +% weight } else { sum[lane] }
  }
}

inline fn keep_larger(edit best: Bounds, sum: Bounds) {
  claim every lane: Lane { best[lane] == max((old best)[lane], sum[lane]) }

  for lane in 0..max_lanes { best[lane] = max(best[lane], sum[lane]) }
}

// Ends a choice whose last child is `sum`, and goes back to the sum that it's in.
inline fn close(edit sum: Bounds, edit outer: Bounds, edit best: Bounds) {
  claim every lane: Lane {
    sum[lane] == (old outer)[lane] +% max((old best)[lane], (old sum)[lane])
  }

  claim outer == no_bounds and best == no_bounds

  for lane in 0..max_lanes { sum[lane] = outer[lane] +% max(best[lane], sum[lane]) }
  outer = no_bounds
  best = no_bounds
}
