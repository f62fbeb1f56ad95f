test "packing brings the kept lanes to the front, in order" (kept: u16) {
  for lanes in [kept, 0, 0x00ff, 0xff00, 0xffff] {
    values = of(lane => u32(100 + lane))
    wanted = values.filter(value => (lanes >> (value - 100)) & 1 == 1)
    expect Packing.new(lanes).apply(values)[..wanted.size] == wanted
  }
}

test "the kept lanes' positions are listed in order" (kept: u16) {
  for lanes in [kept, 0, 0x00ff, 0xff00, 0xffff] {
    var positions = List.filled(3 + lane_count, u32(0))
    end = put_positions(edit positions, 3, 32, lanes)
    expect positions[3..end]
      == of(lane => u32(32 + lane)).filter(at => (lanes >> (at - 32)) & 1 == 1)
  }
}
