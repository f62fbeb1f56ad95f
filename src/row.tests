test "packing brings the kept lanes to the front, in order" (kept: u16) {
  for lanes in [kept, 0, 0x00ff, 0xff00, 0xffff] {
    values = of(lane => u32(100 + lane))
    wanted = values.filter(value => (lanes >> (value - 100)) & 1 == 1)
    expect Packing.new(lanes).apply(values)[..wanted.size] == wanted
  }
}
