// Sixteen numbers that the processor handles as one vector, each in its own lane.

pub const lane_count = 16

pub type Row = [u32; lane_count]
pub type Lane = Int where 0 <= it < lane_count

// A set of lanes, in which lane n is bit n.
pub type Lanes = u16

pub spec fn has_lane(lanes: Lanes, lane: Int) -> Bool {
  0 <= lane < lane_count and (lanes >> lane) & 1 == 1
}

pub inline fn of(value: fn(Lane) -> u32) -> Row {
  var made = [u32(0); lane_count]
  for lane in 0..lane_count { made[lane] = value(lane) }
  made
}

pub inline fn load(items: [u32], at: Size) -> Row {
  part = items[at..at + lane_count]
  of(lane => part[lane])
}

pub inline fn store(edit items: [u32], at: Size, values: Row) {
  edit part = items[at..at + lane_count]
  for lane in 0..lane_count { part[lane] = values[lane] }
}

pub inline fn lanes_where(is_wanted: fn(Lane) -> Bool) -> Lanes {
  claim every lane in 0..lane_count { has_lane(result, lane) == is_wanted(lane) }

  var found: Lanes = 0
  for lane in 0..lane_count {
    invariant every other in 0..lane_count {
      has_lane(found, other) == (other < lane and is_wanted(other))
    }

    found |= if is_wanted(lane) { u16(1) << lane } else { 0 }
  }

  found
}

// Returns the lanes that are in use when this many items are left.
pub inline fn first_lanes(count: Size) -> Lanes { u16((1 << min(count, lane_count)) - 1) }

// For each set of eight lanes, this lists their numbers in four bits each.
const lane_numbers: [u32; 256] = list_lane_numbers()

fn list_lane_numbers() -> [u32; 256] {
  var lists = [u32(0); 256]
  for lanes in 1..256 {
    lists[lanes] = (lists[lanes & (lanes - 1)] << 4) | u32(lanes.trailing_zeros())
  }

  lists
}

// Moves some lanes to the front of a row, and keeps their order. That filters with no branches.
pub type Packing { sources: Row }

pub inline fn Packing.new(kept: Lanes) -> Packing {
  (low, high) = (kept & 255, kept >> 8)
  listed =
    u64(lane_numbers[low]) | (u64(lane_numbers[high] | 0x8888_8888) << (4 * low.count_ones()))
  (first, second) = (u32(listed & 0xffff_ffff), u32(listed >> 32))
  Packing { sources: of(lane => (if lane < 8 { first } else { second }) >> (4 * (lane % 8))) }
}

// The lanes after the kept ones are left with some of the row's other values.
pub inline fn Packing.apply(self, values: Row) -> Row {
  of(lane => values[Int(@sources[lane] & 15)])
}

// This is `lane_numbers` with a byte for each number.
const lane_lists: [[u8; 8]; 256] = list_lanes()

fn list_lanes() -> [[u8; 8]; 256] {
  var lists = [[u8(0); 8]; 256]
  for lanes, listed in lane_numbers {
    for n in 0..8 { lists[lanes][n] = u8((listed >> (4 * n)) & 15) }
  }

  lists
}

// For a row of items from `first` on, which is a multiple of 16, this writes the positions of the
// kept ones from `at` on, and returns where they end. It needs room for a whole row.
pub inline fn put_positions(edit positions: [u32], at: Size, first: Size, kept: Lanes) -> Size {
  edit room = positions[at..at + lane_count]
  (low, high) = (lane_lists[kept & 255], lane_lists[kept >> 8])
  (start, middle) = (u32(first), (kept & 255).count_ones())
  for i in 0..8 { room[i] = start | u32(low[i]) }
  for i in 0..8 { room[middle + i] = start | 8 | u32(high[i]) }
  at + kept.count_ones()
}
