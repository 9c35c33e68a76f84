import ./chip { Chip, Socket }
import ./flash { Rig }

test "a chip's size is found through its pins, whatever data it holds" {
  size: Kib = each(16, 32, 512)
  with Flash = Socket(Chip(size, 1), 2) {
    for page in [0, 32, 64, 128, 256] { Flash.program(page, flash.zero_page, cell.full_pulse) }
    expect find_size() == size
  }
}

// A chip that only remembers which of its pages are programmed, so that it can be of any size.
type Marks { pages: Size, programmed: Set<Size> = Set() }

Marks is Flash {
  fn program(edit self, page: Size, _data: Page, _pulse: Pulse) { @programmed.add(page % @pages) }
  fn erase(edit self, page: Size) { _ = @programmed.swap_remove(page % @pages) }

  fn read(self, page: Size) -> Page {
    if @programmed.has(page % @pages) { flash.zero_page } else { flash.blank_page }
  }
}

test "every size of chip is found, whether it's blank or full" {
  size: Kib = 16 << each(0..=10)
  pages = flash.pages(size)
  programmed = Set.of(List.filled_by(each(0, pages), page => Size(page)))
  with Flash = Marks { pages, programmed } { expect find_size() == size }
}

test "worn cells lead on average, and the chip is left blank"
    with Flash, Rig = Socket(Chip(16, 1), 2) {
  Rig.cycle(1, [0b1010_1010; flash.page_bytes], 5000)
  Rig.cycle(2, [0b0101_0101; flash.page_bytes], 5000)
  for page in 0..32 {
    Flash.program(page, [0b0101_0101; flash.page_bytes], cell.full_pulse)
  }

  timings = time_chip()
  expect timings.size == 16 and timings.leads.size == 32 * page_pairs
  totals = timings.leads.chunks(page_pairs).map(leads => leads.sum(lead => Int(lead)))
  expect totals[0].abs() < 600 and totals[1] > 2000 and totals[2] < -2000
  for page in 0..32 { expect Flash.read(page) == flash.blank_page }
}

// A chip with no noise, in which cell n flips after n microseconds.
type Ramp { elapsed: Int = 0 }

Ramp is Flash {
  fn program(edit self, _page: Size, _data: Page, pulse: Pulse) { @elapsed += Int(pulse) }
  fn erase(edit self, _page: Size) { @elapsed = 0 }

  fn read(self, _page: Size) -> Page {
    var data = flash.blank_page
    for n in 0..=@elapsed { data[n / 8] ^= u8(1) << (n % 8) }
    data
  }
}

test "a cell's time is the number of laps that it lasts" with Flash = Ramp {} {
  times = time_page(each(0, 1, 32_767))
  expect [0, 68, 69, 72, 73, 128, 129, 4095].map(n => times[n]) == [0, 0, 1, 1, 2, 15, 16, 16]
}
