// Why packing a row keeps just the wanted lanes, in order.
part of row

proof fn halves_are_listed(room: [u32], start: u32, kept: Lanes) {
  spec (low, high) = (lane_lists[kept & 255], lane_lists[kept >> 8])
  spec middle = (kept & 255).count_ones()

  require room.size == lane_count, start % 16 == 0, middle <= 8
  require every i in 0..middle { room[i] == start | u32(low[i]) }
  require every i in 0..8 { room[middle + i] == start | 8 | u32(high[i]) }

  claim are_positions(room[..kept.count_ones()], start, kept)

  lanes_are_halved(kept)
  prove every i in 0..middle { room[i] == start + low[i] } by { lane_is_added(start, low[i]) }
  prove every i in middle..kept.count_ones() { room[i] == start + 8 + high[i - middle] } by {
    lane_is_added(start, high[i - middle])
  }

  halves_join(room[..kept.count_ones()], start, low, high, kept & 255, kept >> 8, kept)
}

proof fn lane_is_added(start: u32, lane: u8) {
  require start % 16 == 0, lane < 8
  claim start | u32(lane) == start + lane and start | 8 | u32(lane) == start + 8 + lane by bits
}

spec fn are_halves(low: Lanes, high: Lanes, kept: Lanes) -> Bool {
  low.count_ones() <= 8 and high.count_ones() <= 8 and every lane in 0..lane_count {
    has_lane(kept, lane) == if lane < 8 { has_lane(low, lane) } else { has_lane(high, lane - 8) }
  }
}

proof fn lanes_are_halved(kept: Lanes) {
  claim kept.count_ones() == (kept & 255).count_ones() + (kept >> 8).count_ones() by bits
  claim are_halves(kept & 255, kept >> 8, kept)
}

proof fn halves_join(
  positions: [u32],
  start: Int,
  low: [u8; 8],
  high: [u8; 8],
  low_lanes: Lanes,
  high_lanes: Lanes,
  kept: Lanes,
) {
  spec middle = low_lanes.count_ones()

  require are_halves(low_lanes, high_lanes, kept),
    lists_set(low, low_lanes),
    lists_set(high, high_lanes)
  require positions.size == middle + high_lanes.count_ones()
  require every i, position in positions {
    position == if i < middle { start + low[i] } else { start + 8 + high[i - middle] }
  }

  claim are_positions(positions, start, kept)

  prove every position in positions { has_lane(kept, position - start) }
  prove every lane in 0..lane_count {
    not has_lane(kept, lane) or any position in positions { position == start + lane }
  } by {
    if lane < 8 {
      prove any i in 0..middle { low[i] == lane }
    } else {
      prove any i in 0..high_lanes.count_ones() { high[i] == lane - 8 }
      if range_list(0, high_lanes.count_ones()).first_where(i => high[i] == lane - 8) is some(i) {
        prove positions[middle + i] == start + lane
      }
    }
  }
}

spec fn number_at(listed: u64, place: Int) -> Int { Int((listed >> (4 * place.clamp(0, 15))) & 15) }

proof fn numbers_are_joined(low: u32, high: u32, count: Int, place: Int) {
  spec listed = u64(low) | (u64(high | 0x8888_8888) << (4 * count))

  require 0 <= count <= 8, u64(low) >> (4 * count) == 0, 0 <= place < 8

  claim place >= count or number_at(listed, place) == (low >> (4 * place)) & 15

  claim number_at(listed, count + place) == ((high >> (4 * place)) & 15) | 8
}

proof fn number_is_read(listed: u64, place: Lane) {
  spec half = if place < 8 { u32(listed & 0xffff_ffff) } else { u32(listed >> 32) }
  claim (half >> (4 * (place % 8))) & 15 == number_at(listed, place)
}

proof fn place_is_in_a_half(kept: Lanes, lane: Lane) {
  spec (half, below) = (if lane < 8 { kept & 255 } else { kept >> 8 }, (u16(1) << (lane % 8)) - 1)

  require has_lane(kept, lane)

  claim (half >> (lane % 8)) & 1 == 1
    and (half & below).count_ones() < half.count_ones() <= 8 by bits
  claim place_of(kept, lane)
    == (half & below).count_ones() + if lane < 8 { 0 } else { (kept & 255).count_ones() } by bits
  claim (kept & 255).count_ones() <= 8 by bits
}

proof fn set_is_numbered(lanes: Lanes) {
  require lanes < 256
  claim numbers_set(lane_numbers[lanes], lanes)
}

proof fn lanes_are_packed(packing: Packing, kept: Lanes, listed: u64) {
  spec (low, high) = (kept & 255, kept >> 8)

  require listed
    == u64(lane_numbers[low]) | (u64(lane_numbers[high] | 0x8888_8888) << (4 * low.count_ones()))
  require every lane: Lane {
    packing.sources[lane]
      == (if lane < 8 { u32(listed & 0xffff_ffff) } else { u32(listed >> 32) }) >> (4 * (lane % 8))
  }

  claim packing.keeps(kept)

  set_is_numbered(low)
  set_is_numbered(high)
  prove every lane in 0..lane_count {
    if has_lane(kept, lane) {
      place_of(kept, lane) < lane_count and packing.sources[place_of(kept, lane)] & 15 == lane
    }
  } by {
    place_is_in_a_half(kept, lane)
    half = if lane < 8 { low } else { high }
    place = (half & ((u16(1) << (lane % 8)) - 1)).count_ones()
    prove (lane_numbers[half] >> (4 * place)) & 15 == lane % 8
    numbers_are_joined(lane_numbers[low], lane_numbers[high], low.count_ones(), place)
    prove number_at(listed, place_of(kept, lane)) == lane
    number_is_read(listed, place_of(kept, lane))
  }

  unfold packing.keeps(kept)
}

proof fn one_more_lane(kept: Lanes, lane: Lane) {
  claim place_of(kept, lane + 1) == place_of(kept, lane) + Int(has_lane(kept, lane)) by bits
  claim place_of(kept, lane_count) == kept.count_ones() and place_of(kept, 0) == 0 by bits
}

proof fn first_lanes_are_filtered<T: Exact>(
  packed: [T],
  items: [T],
  kept: Lanes,
  is_kept: fn(T) -> Bool,
  end: Int,
) {
  require 0 <= end <= lane_count, are_packed(packed, items, kept)
  require every lane in 0..lane_count {
    has_lane(kept, lane) == (lane < items.size and is_kept(items[lane]))
  }

  decreases end
  claim place_of(kept, end) <= packed.size
    and packed[..place_of(kept, end)] == items[..min(end, items.size)].filter(is_kept)

  one_more_lane(kept, max(end - 1, 0))
  if end == 0 { return }
  first_lanes_are_filtered(packed, items, kept, is_kept, end - 1)
  if end <= items.size {
    last = items[end - 1]
    if is_kept(last) {
      prove packed[..place_of(kept, end)] == packed[..place_of(kept, end - 1)] + [last]
    }
  }
}

pub proof fn packing_filters<T: Exact>(
  packed: [T],
  items: [T],
  kept: Lanes,
  is_kept: fn(T) -> Bool,
) {
  require items.size <= lane_count, are_packed(packed, items, kept)
  require every lane in 0..lane_count {
    has_lane(kept, lane) == (lane < items.size and is_kept(items[lane]))
  }

  claim kept.count_ones() <= min(packed.size, items.size)
    and packed[..kept.count_ones()] == items.filter(is_kept)

  first_lanes_are_filtered(packed, items, kept, is_kept, lane_count)
}

pub proof fn lanes_are_shared(a: Lanes, b: Lanes) {
  claim every lane in 0..lane_count {
    has_lane(a & b, lane) == (has_lane(a, lane) and has_lane(b, lane))
  }
}
