// Times a chip's cells, by starting to program them, cutting the pulse short, and looking.
import ./cell { Pulse }
import ./flash { Flash, Kib, Page, page_cells }
import ./layout { page_pairs }

// Hardly any cell flips in the head start, and hardly any outlasts the laps that follow it.
const head_start: Pulse = 64
const lap: Pulse = 4
const laps = 16

// For each pair of cells, the number of laps by which the first beat the second.
pub data Timings { size: Kib, leads: List<i8> }

// Times every cell. This wipes the chip, and leaves it erased.
pub fn time_chip() -> Timings uses Flash {
  size = find_size()
  var leads = List<i8>()
  for page in 0..flash.pages(size) {
    times = time_page(page)
    for pair in 0..page_pairs { leads.push(times[2 * pair + 1] - times[2 * pair]) }
  }

  Timings { size, leads }
}

// Marks page 0, and looks for the page at which the addresses wrap around to it.
fn find_size() -> Kib {
  var size: Kib = flash.min_kib
  while size < flash.max_kib {
    Flash.erase(flash.pages(size))
    Flash.program(0, flash.zero_page, cell.full_pulse)
    if Flash.read(flash.pages(size)) == flash.zero_page { break }
    size *= 2
  }

  size
}

// Returns how many laps each cell lasted before it flipped.
fn time_page(page: Size) -> [i8; page_cells] {
  var times = [i8(0); page_cells]
  Flash.erase(page)
  Flash.program(page, flash.zero_page, head_start)
  for _ in 0..laps {
    Flash.program(page, flash.zero_page, lap)
    count_survivors(Flash.read(page), edit times)
  }

  Flash.erase(page)
  times
}

simd fn count_survivors(seen: Page, edit times: [i8; page_cells]) {
  for first in 0..page_cells by 32 {
    word = seen.load_le32(first / 8)
    for k in 0..32 {
      times[first + k] += if word & (u32(1) << k) != 0 { 1 } else { 0 }
    }
  }
}
