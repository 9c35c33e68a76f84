test room {
  16     => 21
  512    => 1013
  16_384 => 32_757
}

test smallest_chip_for {
  21     => 16
  22     => 32
  32_757 => 16_384
  32_758 => none
}

test "a message gets the first of its chip's layouts that has room for it" {
  size = Kib.of(each(16, 32, 512, 16_384)) else panic("that's a chip's size")
  all = layouts(size)
  for length in 0..=room(size) {
    expect all.first_where(layout => length <= layout.room()) == smallest_for(length)
  }
}

test "each copy has every bit once" (number: u8) {
  for layout in layouts(64) {
    var counts = List.filled(layout.bits, 0)
    for i in 0..layout.bits { counts[layout.bit_at(Int(number) * layout.bits + i)] += 1 }
    expect counts.all(count => count == 1)
  }
}

test "a bit's copies are in different columns, and about half are swapped" {
  layout = Layout { bits: 2048 }
  pairs = List.filled_by(128 * 2048, pair => pair).filter(pair => layout.bit_at(pair) == 0)
  expect Set.of(pairs.map(pair => pair % page_pairs)).size > 115
  expect 44 < pairs.count(pair => is_swapped(pair)) < 84
}
