// Sixteen numbers that the processor handles as one vector, each in its own lane.
part proofs/row

pub const lane_count = 16

pub type Row = [u32; lane_count]
pub type Lane = Int where 0 <= it < lane_count

// A set of lanes, in which lane n is bit n.
pub type Lanes = u16

pub spec fn has_lane(lanes: Lanes, lane: Int) -> Bool {
  0 <= lane < lane_count and (lanes >> lane) & 1 == 1
}

pub inline fn of(value: fn(Lane) -> u32) -> Row {
  claim every lane: Lane { result[lane] == value(lane) }

  var made = [u32(0); lane_count]
  for lane in 0..lane_count { made[lane] = value(lane) }
  made
}

pub inline fn load(items: [u32], at: Size) -> Row {
  claim at + lane_count <= items.size and every lane: Lane { result[lane] == items[at + lane] }

  part = items[at..at + lane_count]
  of(lane => part[lane])
}

pub inline fn store(edit items: [u32], at: Size, values: Row) {
  claim at + lane_count <= items.size and every i, item in items {
    item == if at <= i < at + lane_count { values[i - at] } else { (old items)[i] }
  }

  edit part = items[at..at + lane_count]
  for lane in 0..lane_count { part[lane] = values[lane] }
}

pub inline fn lanes_where(is_wanted: fn(Lane) -> Bool) -> Lanes {
  claim every lane in 0..lane_count { has_lane(result, lane) == is_wanted(lane) }

  var found: Lanes = 0
  for lane in 0..lane_count {
    invariant every other in 0..lane_count {
      has_lane(found, other) == (other < lane and is_wanted(other))
    }

    found |= if is_wanted(lane) { u16(1) << lane } else { 0 }
  }

  found
}

// Returns the lanes that are in use when this many items are left.
pub inline fn first_lanes(count: Size) -> Lanes {
  claim every lane in 0..lane_count { has_lane(result, lane) == (lane < count) }

  u16((1 << min(count, lane_count)) - 1)
}

// Counts the lanes of a set that come before this one.
pub spec fn place_of(lanes: Lanes, lane: Int) -> Int {
  (u32(lanes) & ((u32(1) << lane.clamp(0, lane_count)) - 1)).count_ones()
}

// For each set of eight lanes, this lists their numbers in four bits each.
// The build checks that, and proofs rely on it.
type LaneNumbers = [u32; 256] where every lanes in 0..256 { numbers_set(it[lanes], u16(lanes)) }

const lane_numbers: LaneNumbers = list_lane_numbers()

fn numbers_set(numbers: u32, lanes: Lanes) -> Bool {
  u64(numbers) >> (4 * min(lanes.count_ones(), 8)) == 0 and every lane in 0..8 {
    (lanes >> lane) & 1 == 0
      or (numbers >> (4 * min((lanes & ((u16(1) << lane) - 1)).count_ones(), 7))) & 15 == lane
  }
}

fn list_lane_numbers() -> LaneNumbers {
  var lists = [u32(0); 256]
  for lanes in 1..256 {
    lists[lanes] = (lists[lanes & (lanes - 1)] << 4) | u32(lanes.trailing_zeros())
  }

  lists
}

// Moves some lanes to the front of a row, and keeps their order. That filters with no branches.
pub type Packing { sources: Row }

pub spec fn Packing.keeps(self, kept: Lanes) -> Bool {
  opaque
  every lane in 0..lane_count {
    if has_lane(kept, lane) {
      place_of(kept, lane) < lane_count and @sources[place_of(kept, lane)] & 15 == lane
    }
  }
}

pub inline fn Packing.new(kept: Lanes) -> Packing {
  claim result.keeps(kept)

  (low, high) = (kept & 255, kept >> 8)
  listed =
    u64(lane_numbers[low]) | (u64(lane_numbers[high] | 0x8888_8888) << (4 * low.count_ones()))
  (first, second) = (u32(listed & 0xffff_ffff), u32(listed >> 32))
  packing = Packing {
    sources: of(lane => (if lane < 8 { first } else { second }) >> (4 * (lane % 8))),
  }

  proof lanes_are_packed(packing, kept, listed)
  packing
}

// The lanes after the kept ones are left with some of the row's other values.
pub inline fn Packing.apply(self, values: Row) -> Row {
  claim every kept: Lanes {
    if @keeps(kept) { are_packed(result, values, kept) }
  }

  of(lane => values[Int(@sources[lane] & 15)])
}

pub spec fn are_packed<T: Exact>(packed: [T], items: [T], kept: Lanes) -> Bool {
  every lane, item in items {
    if has_lane(kept, lane) { packed.get(place_of(kept, lane)) == item }
  }
}

// This is `lane_numbers` with a byte for each number. The build checks it, and proofs rely on that.
type LaneLists = [[u8; 8]; 256] where every lanes in 0..256 { lists_set(it[lanes], u16(lanes)) }

const lane_lists: LaneLists = list_lanes()

fn list_lanes() -> LaneLists {
  var lists = [[u8(0); 8]; 256]
  for lanes, listed in lane_numbers {
    for n in 0..8 { lists[lanes][n] = u8((listed >> (4 * n)) & 15) }
  }

  lists
}

fn lists_set(list: [u8; 8], lanes: Lanes) -> Bool {
  count = min(lanes.count_ones(), 8)
  every i in 0..count {
    list[i] < 8 and (lanes >> list[i]) & 1 == 1 and (i == 0 or list[i - 1] < list[i])
  }
    and every lane in 0..8 {
      (lanes >> lane) & 1 == 0 or any i in 0..count { list[i] == lane }
    }
}

pub spec fn are_rising(positions: [u32]) -> Bool {
  every i in 1..positions.size { positions[i - 1] < positions[i] }
}

// Says whether these are the positions of the kept items of a row that starts at `first`.
pub spec fn are_positions(positions: [u32], first: Int, kept: Lanes) -> Bool {
  are_rising(positions)
    and every position in positions { has_lane(kept, position - first) }
    and every lane in 0..lane_count {
      not has_lane(kept, lane) or any position in positions { position == first + lane }
    }
}

// For a row of items from `first` on, which is a multiple of 16, this writes the positions of the
// kept ones from `at` on, and returns where they end. It needs room for a whole row.
pub inline fn put_positions(edit positions: [u32], at: Size, first: Size, kept: Lanes) -> Size {
  claim at <= result <= positions.size and positions[..at] == (old positions)[..at]
  claim if first % lane_count == 0 { are_positions(positions[at..result], first, kept) }

  edit room = positions[at..at + lane_count]
  (low, high) = (lane_lists[kept & 255], lane_lists[kept >> 8])
  (start, middle) = (u32(first), (kept & 255).count_ones())
  for i in 0..8 { room[i] = start | u32(low[i]) }
  for i in 0..8 { room[middle + i] = start | 8 | u32(high[i]) }
  proof if first % lane_count == 0 { halves_are_listed(room, start, kept) }
  at + kept.count_ones()
}
