// Sixteen numbers that the processor handles as one vector, each in its own lane.

pub const lane_count = 16

pub type Row = [u32; lane_count]
pub type Lane = Int where 0 <= it < lane_count

// A set of lanes, in which lane n is bit n.
pub type Lanes = u16

pub spec fn has_lane(lanes: Lanes, lane: Int) -> Bool {
  0 <= lane < lane_count and (lanes >> lane) & 1 == 1
}

pub inline fn of(value: fn(Lane) -> u32) -> Row {
  claim every lane: Lane { result[lane] == value(lane) }

  var made = [u32(0); lane_count]
  for lane in 0..lane_count { made[lane] = value(lane) }
  made
}

pub inline fn load(items: [u32], at: Size) -> Row {
  part = items[at..at + lane_count]
  of(lane => part[lane])
}

pub inline fn store(edit items: [u32], at: Size, values: Row) {
  edit part = items[at..at + lane_count]
  for lane in 0..lane_count { part[lane] = values[lane] }
}

pub inline fn lanes_where(is_wanted: fn(Lane) -> Bool) -> Lanes {
  claim every lane in 0..lane_count { has_lane(result, lane) == is_wanted(lane) }

  var found: Lanes = 0
  for lane in 0..lane_count {
    invariant every other in 0..lane_count {
      has_lane(found, other) == (other < lane and is_wanted(other))
    }

    found |= if is_wanted(lane) { u16(1) << lane } else { 0 }
  }

  found
}

// Returns the lanes that are in use when this many items are left.
pub inline fn first_lanes(count: Size) -> Lanes { u16((1 << min(count, lane_count)) - 1) }

// For each set of eight lanes, this lists their numbers in four bits each.
const lane_numbers: [u32; 256] = list_lane_numbers()

fn list_lane_numbers() -> [u32; 256] {
  var lists = [u32(0); 256]
  for lanes in 1..256 {
    lists[lanes] = (lists[lanes & (lanes - 1)] << 4) | u32(lanes.trailing_zeros())
  }

  lists
}

// Moves some lanes to the front of a row, and keeps their order. That filters with no branches.
pub type Packing { sources: Row }

pub inline fn Packing.new(kept: Lanes) -> Packing {
  (low, high) = (kept & 255, kept >> 8)
  listed =
    u64(lane_numbers[low]) | (u64(lane_numbers[high] | 0x8888_8888) << (4 * low.count_ones()))
  (first, second) = (u32(listed & 0xffff_ffff), u32(listed >> 32))
  Packing { sources: of(lane => (if lane < 8 { first } else { second }) >> (4 * (lane % 8))) }
}

// The lanes after the kept ones are left with some of the row's other values.
pub inline fn Packing.apply(self, values: Row) -> Row {
  of(lane => values[Int(@sources[lane] & 15)])
}

// This is `lane_numbers` with a byte for each number. The build checks it, and proofs rely on that.
type LaneLists = [[u8; 8]; 256] where every lanes in 0..256 { lists_set(it[lanes], u16(lanes)) }

const lane_lists: LaneLists = list_lanes()

fn list_lanes() -> LaneLists {
  var lists = [[u8(0); 8]; 256]
  for lanes, listed in lane_numbers {
    for n in 0..8 { lists[lanes][n] = u8((listed >> (4 * n)) & 15) }
  }

  lists
}

fn lists_set(list: [u8; 8], lanes: Lanes) -> Bool {
  count = min(lanes.count_ones(), 8)
  every i in 0..count {
    list[i] < 8 and (lanes >> list[i]) & 1 == 1 and (i == 0 or list[i - 1] < list[i])
  }
    and every lane in 0..8 {
      (lanes >> lane) & 1 == 0 or any i in 0..count { list[i] == lane }
    }
}

proof fn set_is_listed(lanes: Lanes) {
  require lanes < 256
  claim lists_set(lane_lists[lanes], lanes)
}

pub spec fn are_rising(positions: [u32]) -> Bool {
  every i in 1..positions.size { positions[i - 1] < positions[i] }
}

// Says whether these are the positions of the kept items of a row that starts at `first`.
pub spec fn are_positions(positions: [u32], first: Int, kept: Lanes) -> Bool {
  are_rising(positions)
    and every position in positions { has_lane(kept, position - first) }
    and every lane in 0..lane_count {
      not has_lane(kept, lane) or any position in positions { position == first + lane }
    }
}

// For a row of items from `first` on, which is a multiple of 16, this writes the positions of the
// kept ones from `at` on, and returns where they end. It needs room for a whole row.
pub inline fn put_positions(edit positions: [u32], at: Size, first: Size, kept: Lanes) -> Size {
  claim at <= result <= positions.size and positions[..at] == (old positions)[..at]
  claim if first % lane_count == 0 { are_positions(positions[at..result], first, kept) }

  edit room = positions[at..at + lane_count]
  (low, high) = (lane_lists[kept & 255], lane_lists[kept >> 8])
  (start, middle) = (u32(first), (kept & 255).count_ones())
  for i in 0..8 { room[i] = start | u32(low[i]) }
  for i in 0..8 { room[middle + i] = start | 8 | u32(high[i]) }
  proof if first % lane_count == 0 { halves_are_listed(room, start, kept) }
  prove positions[at..at + kept.count_ones()] == room[..kept.count_ones()]
  at + kept.count_ones()
}

proof fn halves_are_listed(room: [u32], start: u32, kept: Lanes) {
  spec (low, high) = (lane_lists[kept & 255], lane_lists[kept >> 8])
  spec middle = (kept & 255).count_ones()

  require room.size == lane_count, start % 16 == 0, middle <= 8
  require every i in 0..middle { room[i] == start | u32(low[i]) }
  require every i in 0..8 { room[middle + i] == start | 8 | u32(high[i]) }

  claim are_positions(room[..kept.count_ones()], start, kept)

  set_is_listed(kept & 255)
  set_is_listed(kept >> 8)
  lanes_are_halved(kept)
  prove every i in 0..middle { room[i] == start + low[i] } by { lane_is_added(start, low[i]) }
  prove every i in middle..kept.count_ones() { room[i] == start + 8 + high[i - middle] } by {
    lane_is_added(start, high[i - middle])
    prove room[middle + (i - middle)] == start | 8 | u32(high[i - middle])
  }

  halves_join(room[..kept.count_ones()], start, low, high, kept & 255, kept >> 8, kept)
}

proof fn lane_is_added(start: u32, lane: u8) {
  require start % 16 == 0, lane < 8
  claim start | u32(lane) == start + lane and start | 8 | u32(lane) == start + 8 + lane by bits
}

spec fn are_halves(low: Lanes, high: Lanes, kept: Lanes) -> Bool {
  low.count_ones() <= 8 and high.count_ones() <= 8 and every lane in 0..lane_count {
    has_lane(kept, lane) == if lane < 8 { has_lane(low, lane) } else { has_lane(high, lane - 8) }
  }
}

proof fn lanes_are_halved(kept: Lanes) {
  claim kept.count_ones() == (kept & 255).count_ones() + (kept >> 8).count_ones() by bits
  claim are_halves(kept & 255, kept >> 8, kept)

  prove (kept & 255).count_ones() <= 8 and (kept >> 8).count_ones() <= 8 by bits
}

proof fn halves_join(
  positions: [u32],
  start: Int,
  low: [u8; 8],
  high: [u8; 8],
  low_lanes: Lanes,
  high_lanes: Lanes,
  kept: Lanes,
) {
  spec middle = low_lanes.count_ones()

  require are_halves(low_lanes, high_lanes, kept),
    lists_set(low, low_lanes),
    lists_set(high, high_lanes)
  require positions.size == middle + high_lanes.count_ones()
  require every i, position in positions {
    position == if i < middle { start + low[i] } else { start + 8 + high[i - middle] }
  }

  claim are_positions(positions, start, kept)

  prove every i in 0..middle { positions[i] == start + low[i] }
  prove every i in 0..high_lanes.count_ones() { positions[middle + i] == start + 8 + high[i] }
  prove are_rising(positions)
  prove every position in positions { has_lane(kept, position - start) }
  prove every lane in 0..lane_count {
    not has_lane(kept, lane) or any position in positions { position == start + lane }
  } by {
    if lane < 8 {
      prove any i in 0..middle { low[i] == lane }
    } else {
      prove any i in 0..high_lanes.count_ones() { high[i] == lane - 8 }
      if range_list(0, high_lanes.count_ones()).first_where(i => high[i] == lane - 8) is some(i) {
        prove positions[middle + i] == start + lane
      }
    }
  }
}
