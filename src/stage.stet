// A stage gives letters to a few squares at once, and bounds every way of doing so side by side,
// one in each lane of a vector.
//
// A lane's bound is the one that src/bound.stet describes, for the terms that agree with the lane.
part proofs/stack

import ./family { Family }
import ./grid { Letter }
import ./placement { Field, Fields, Placement, is_whole, tops, up_to, whole }
import ./row
import ./shape { Square, has_square }
import ./term { Terms }

pub const max_lanes = 64

pub type Lane = Int where 0 <= it < max_lanes

// A set of lanes, in which lane n is bit n.
pub type Lanes = u64

const every_lane: Lanes = u64.max_value()

// Vectors can't test for overflow, so these are added with wrapping. It's proved that they never
// wrap, since the sizes of all the weights add up to at most max_weight.
pub type Bounds = [i32; max_lanes]
const max_weight = 1 << 24
const no_bounds: Bounds = [0; max_lanes]

// A field has at least two bits, so a term is under at most 32 choices.
const max_levels = 33

// One of a stage's squares. Lane n gives it the letter at `n / stride % letters.size`.
pub data Digit { square: Square, letters: List<Letter>, stride: Size }

pub fn Digit.position_in(self, lane: Lane) -> Size { lane / @stride % @letters.size }

// A stage has the lowest fields that the earlier ones left, which take `bit_count` bits.
pub type Stage {
  pub readonly digits: List<Digit>,
  pub readonly lane_count: Size,
  bit_count: Int where 0 <= it < 64,
  agreeing: List<Lanes>,  // For each value of those bits, it has the lanes with the letters needed.
  pub readonly later: Fields,  // These are the fields that are left, moved down to the lowest bits.
}

// Groups a family's fields into stages, from the lowest up.
pub fn all_for(members: Family, fields: Fields, lane_limit: Size = max_lanes) -> List<Stage> {
  var stages = List<Stage>(), left = fields
  while not left.list.is_empty() {
    next = Stage.new(members, left, lane_limit)
    left = next.later
    stages.push(next)
  }

  stages
}

fn Stage.new(members: Family, fields: Fields, lane_limit: Size) -> Stage {
  var digits = List<Digit>(), lane_count = 1
  for field in fields.list {
    letters = grid.list_letters(members.allowed[field.square])
    if lane_count > 1 and lane_count * letters.size > lane_limit { break }
    for edit digit in digits { digit.stride *= letters.size }
    lane_count *= letters.size
    digits.push(Digit { square: field.square, letters, stride: 1 })
  }

  var agreeing: List<Lanes> = [every_lane]
  for index, digit in digits {
    var with_letter = [u64(0); 32]
    for lane in 0..lane_count { with_letter[1 + digit.position_in(lane)] |= u64(1) << lane }
    field = fields.list[index]
    for code in 1..1 << (field.end - field.start) {
      for lower in 0..1 << field.start { agreeing.push(agreeing[lower] & with_letter[code]) }
    }
  }

  bit_count = fields.list[digits.size - 1].end
  Stage { lane_count, bit_count, agreeing, later: fields.without_lowest(digits.size), digits }
}

// Terms as a stage sees them. Each has the lanes that agree with it, and what it needs of the later
// fields. The lists may be longer than `size`.
pub type StageTerms {
  pub readonly size: Size,
  lanes: List<Lanes>,
  rests: List<Placement>,
  weights: List<i32>,
}

// `later` has the fields that the terms' rests are for.
pub spec fn StageTerms.suit(self, later: Fields) -> Bool {
  @size <= min(@lanes.size, min(@rests.size, @weights.size))
    and term.are_tidy(later, @rests[..@size])
    and heft(@weights[..@size]) <= max_weight
}

spec fn heft(weights: [i32]) -> Int { weights.sum(weight => Int(weight).abs()) }

// Adds up the weights in a lane, for the member that has this code in the later fields.
pub spec fn StageTerms.total(self, later: Fields, lane: Lane, code: Placement) -> Int {
  @total_before(@size, later, lane, code)
}

spec fn StageTerms.total_before(self, end: Int, later: Fields, lane: Lane, code: Placement) -> Int {
  decreases end

  if end <= 0 { return 0 }
  counts =
    has_square(@lanes.get(end - 1) else 0, lane) and later.agree(code, @rests.get(end - 1) else 0)
  @total_before(end - 1, later, lane, code)
    + if counts { Int(@weights.get(end - 1) else 0) } else { 0 }
}

pub fn StageTerms.new() -> StageTerms { StageTerms { size: 0, lanes: [], rests: [], weights: [] } }

// Returns the lanes that some term needs a letter of. All the others have the very same terms.
pub simd fn StageTerms.particular_lanes(self) -> Lanes {
  var found: Lanes = 0
  for lanes in @lanes[..@size] {
    found |= if lanes == every_lane { 0 } else { lanes }
  }

  found
}

// Takes a family's terms, for its first stage. Returns none if they're too heavy to add up exactly.
pub fn Stage.take_terms(self, take terms: Terms) -> StageTerms? {
  if terms.weights.sum(weight => Int(weight).abs()) > max_weight { return none }

  Terms { placements, weights } = take terms
  size = weights.size
  var made = StageTerms { size, lanes: [], rests: placements, weights }
  @split(edit made)
  made
}

// Moves this stage's fields out of the terms' rests.
inline fn Stage.split(self, edit terms: StageTerms) {
  terms.lanes.grow_to(terms.size.round_up(row.lane_count), 0)
  (agreeing, bit_count) = (@agreeing[..], @bit_count)
  own_bits = (u64(1) << bit_count) - 1
  edit lanes = terms.lanes[..]
  for index, edit rest in terms.rests[..terms.size] {
    lanes[index] = agreeing[Int(rest & own_bits)]
    rest >>= bit_count
  }

  lanes[terms.size..terms.size.round_up(row.lane_count)].fill(0)
}

// Sets `narrowed` to this stage's terms, for one lane of the stage before it. Those that have
// become the same are next to each other, and are added up.
pub simd fn Stage.narrow(self, earlier: StageTerms, lane: Lane, edit narrowed: StageTerms) {
  bit = u64(1) << lane
  var end = 0, last: Placement = 0, weight: i32 = 0, picks = [u32(0); batch_size + row.lane_count]
  for start in 0..earlier.size by batch_size {
    count = pick(
      earlier.lanes[start..min(start + batch_size, earlier.size.round_up(row.lane_count))],
      bit,
      edit picks,
    )
    narrowed.rests.grow_to(end + count + 1, 0)
    narrowed.weights.grow_to(end + count + 1, 0)
    edit new_rests = narrowed.rests[..]
    edit new_weights = narrowed.weights[..new_rests.size]
    (rests, weights) = (earlier.rests[start..earlier.size], earlier.weights[start..earlier.size])
    for index in picks[..count] {
      is_new = rests[index] != last
      end += Int(is_new & (weight != 0))
      weight = (weight & (i32(Int(is_new)) - 1)) + weights[index]
      last = rests[index]
      (new_rests[end], new_weights[end]) = (last, weight)
    }
  }

  narrowed.size = end + Int(weight != 0)
  @split(edit narrowed)
}

const batch_size = 2048

// Lists the positions of the sets that have this bit, and returns how many there are.
inline fn pick(sets: [Lanes], bit: Lanes, edit picks: [u32]) -> Size {
  var count = 0
  for first in 0..sets.size by row.lane_count {
    var these = [u64(0); row.lane_count]
    these.copy_from(sets[first..first + row.lane_count])
    for i in 0..row.lane_count { these[i] &= bit }
    has_bit = row.lanes_where(i => these[i] != 0)
    count = row.put_positions(edit picks, count, first, has_bit)
  }

  count
}

// Returns a number for each lane that the terms don't add up to more than, whatever letters the
// later fields get.
//
// The terms are in the order of a walk through the tree of sums and choices, so only the nodes on
// the way to the current one have to be kept.
pub simd fn Stage.bounds(self, terms: StageTerms) -> Bounds {
  proved require terms.suit(@later)
  claim every lane: Lane {
    every code: Placement { terms.total(@later, lane, code) <= result[lane] }
  }

  // For each choice on the way, these have the sum that it's in so far, and its best child so far.
  // Past `depth`, they're all 0.
  var outer = [no_bounds; max_levels], best = [no_bounds; max_levels], depth = 0
  var sum = no_bounds, last: Placement = 0, last_used: u64 = 0
  (lanes, weights) = (terms.lanes[..terms.size], terms.weights[..terms.size])
  fields = @later
  proof stacks_start(Stacks { outer, best, sum, depth }, terms, fields)
  for index, rest in terms.rests[..terms.size] {
    invariant last == if index == 0 { 0 } else { terms.rests[index - 1] }
    invariant last_used == fields.tops_of(last) and depth == last_used.count_ones()
    invariant Stacks { outer, best, sum, depth }.cover(terms, fields, index, last)

    if rest != last {
      // The highest field that differs is where the two terms' ways part.
      used = fields.used_by(rest)
      parting = u64(1) << (fields.used_by(rest ^ last).bit_width() - 1)
      proof placement.width_finds_highest(fields.tops_of(rest ^ last))
      for closed in 0..(last_used & (parting - 1)).count_ones() {
        invariant depth == last_used.count_ones() - closed
        invariant Stacks { outer, best, sum, depth }.cover(terms, fields, index, last)

        spec open = Stacks { outer, best, sum, depth }
        depth -= 1
        close(edit sum, edit outer[depth], edit best[depth])
        proof stacks_close(open, Stacks { outer, best, sum, depth }, terms, fields, index, last)
      }

      spec before = Stacks { outer, best, sum, depth }
      if last_used & parting != 0 {
        keep_larger(edit best[depth - 1], sum)
      } else {
        outer[depth] = sum
        depth += 1
      }

      depth += (used & (parting - 1)).count_ones()
      sum = no_bounds
      proof stacks_turn(
        before,
        Stacks { outer, best, sum, depth },
        terms,
        fields,
        index,
        last,
        parting,
      )
      (last, last_used) = (rest, used)
    }

    spec without = Stacks { outer, best, sum, depth }
    add_weight(edit sum, lanes[index], weights[index])
    proof stacks_add(without, Stacks { outer, best, sum, depth }, terms, fields, index)
  }

  for level in reverse 0..depth {
    invariant Stacks { outer, best, sum, depth: level }.cover(terms, fields, terms.size, last)

    spec open = Stacks { outer, best, sum, depth: level + 1 }
    close(edit sum, edit outer[level], edit best[level])
    proof stacks_close(
      open,
      Stacks { outer, best, sum, depth: level },
      terms,
      fields,
      terms.size,
      last,
    )
  }

  proof stacks_end(Stacks { outer, best, sum, depth: 0 }, terms, fields, last)
  sum
}

inline fn add_weight(edit sum: Bounds, agreeing: Lanes, weight: i32) {
  claim every lane: Lane {
    sum[lane]
      == if has_square(agreeing, lane) { (old sum)[lane] +% weight } else { (old sum)[lane] }
  }

  for lane in 0..max_lanes {
    sum[lane] = if (agreeing >> lane) & 1 == 1 { sum[lane] +% weight } else { sum[lane] }
  }
}

inline fn keep_larger(edit best: Bounds, sum: Bounds) {
  claim every lane: Lane { best[lane] == max((old best)[lane], sum[lane]) }

  for lane in 0..max_lanes { best[lane] = max(best[lane], sum[lane]) }
}

// Ends a choice whose last child is `sum`, and goes back to the sum that it's in.
inline fn close(edit sum: Bounds, edit outer: Bounds, edit best: Bounds) {
  claim every lane: Lane {
    sum[lane] == (old outer)[lane] +% max((old best)[lane], (old sum)[lane])
  }

  claim outer == no_bounds and best == no_bounds

  for lane in 0..max_lanes { sum[lane] = outer[lane] +% max(best[lane], sum[lane]) }
  outer = no_bounds
  best = no_bounds
}
