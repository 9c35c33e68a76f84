import ./chip { Chip, Socket }
import ./first_edition
import ./flash { Flash }

test "a written chip reads as blank" with Flash, Rig = Socket(Chip(16, 1), 2) {
  write(:greeting("Happy birthday!"), 16)
  for page in 0..32 { expect Flash.read(page) == flash.blank_page }
}

test "one cell of every pair is worn" with Rig = Socket(Chip(16, 1), 2) {
  write(:greeting("Happy birthday!"), 16)
  expect Rig.cycle.calls.size == 32
  for page, call in Rig.cycle.calls {
    expect call.args.page == page and call.args.cycles == 5000
    expect call.args.data.all(byte => (byte ^ (byte >> 1)) & 0x55 == 0x55)
  }
}

test "a greeting wears the cells that it did in the first edition" (text: Text)
    with Rig = Socket(Chip(32, 1), 2) {
  greeting = text.first_bytes(53)
  write(:greeting(greeting), 32)
  coded = first_edition.coded_frame(greeting)
  expect Rig.cycle.calls.size == 64
  for page, call in Rig.cycle.calls {
    expect call.args.page == page and call.args.cycles == first_edition.cycles
    expect call.args.data == first_edition.page_data(coded, page)
  }
}

test "every layout is as it was in the first edition, up to the largest chip's last page" {
  set_time_limit(120s)
  layouts = layout.layouts(flash.max_kib)
  expect layouts.map(chosen => chosen.bits) == List.filled_by(11, n => 512 << n)
  for chosen in layouts {
    greeting = "Many happy returns! ".repeat(2000).first_bytes(chosen.room())
    expected = first_edition.coded_frame(greeting)
    coded = ecc.encode(frame.seal(:greeting(greeting), chosen.frame_size()))
    expect coded == expected
    for page in [0, 1, 1000, 32_767] {
      expect stencil(coded, chosen, page) == first_edition.page_data(expected, page)
    }
  }
}
