// What a flash chip looks like from outside.
//
// A chip has a power of two of pages. Like a real one it ignores the address bits that it has no
// use for, so page numbers wrap around.
import ./cell { Pulse }

pub const page_bytes = 512
pub const page_cells = 8 * page_bytes

// One bit for each cell, lowest bit first. An erased cell reads as 1 and a programmed one as 0.
pub type Page = [u8; page_bytes]

pub const blank_page: Page = [0xff; page_bytes]
pub const zero_page: Page = [0; page_bytes]

// A chip's size in KiB. The smallest holds a few words, and the largest fills a 24-bit address.
pub type Kib = Int
  where min_kib <= it <= max_kib and it.is_power_of_two(), "must be a power of two from 16 to 16384"

pub const min_kib = 16
pub const max_kib = 16_384

pub fn pages(size: Kib) -> Size { size * 1024 / page_bytes }
pub fn cells(size: Kib) -> Size { pages(size) * page_cells }

// The chip's pins, which are all that the recipient has.
pub port Flash {
  // Charges the cells whose bit is 0. A pulse that's cut short leaves them part of the way there.
  program(page: Size, data: Page, pulse: Pulse)
  erase(page: Size)
  read(page: Size) -> Page
}

// A machine that cycles a chip, without our having to wait for it.
pub port Rig {
  // Does the same as programming the data in full and then erasing the page, this many times.
  cycle(page: Size, data: Page, cycles: u32)
}

pub inline fn is_set(data: Page, index: Size) -> Bool {
  require index < page_cells

  (data[index / 8] >> (index % 8)) & 1 == 1
}
