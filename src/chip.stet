// The simulated chip, which is the only code that can see a cell's charge or wear.
//
// It keeps three bytes for each cell. A cell's natural speed isn't stored, since it can be worked
// out from the chip's serial number.
import bytes { Bytes }
import random
import ./cell { Charge, Pulse, Wear }
import ./flash { Flash, Kib, Page, Rig, page_cells }

pub type Chip { size: Kib, serial: u32, charge: List<Charge>, wear: List<Wear> }
  where charge.size == flash.cells(size) and wear.size == charge.size

Chip is Bytes { is_saved = true }

// Returns a chip that's fresh from the factory.
pub fn Chip.new(size: Kib, serial: u32) -> Chip {
  cells = flash.cells(size)
  Chip { size, serial, charge: List.filled(cells, 0), wear: List.filled(cells, 0) }
}

pub fn Chip.pages(self) -> Size { flash.pages(@size) }

const file_signature = "wornflash card\n"

pub data NotACard {}

// Returns the contents of a card file.
pub fn Chip.to_file(self) -> List<u8> {
  var contents = copy file_signature.bytes
  bytes.encode_to(self, edit contents)
  contents
}

pub fn Chip.from_file(contents: [u8]) -> Chip fails NotACard {
  encoded = contents.strip_prefix(file_signature) else fail NotACard {}
  bytes.try_decode<Chip>(encoded) else fail NotACard {}
}

fn Chip.first_cell(self, page: Size) -> Size { (page % @pages()) * page_cells }

// A chip with the power on. Its pulses and reads are noisy.
pub type Socket { pub readonly chip: Chip, noise: random.Rng }

pub fn Socket.new(take chip: Chip, seed: u64) -> Socket { Socket { chip, noise: random.new(seed) } }

fn Socket.roll(edit self) -> u32 { u32.wrap(@noise.next()) }

pub Socket is Flash {
  fn program(edit self, page: Size, data: Page, pulse: Pulse) {
    first = @chip.first_cell(page)
    end = first + page_cells
    page_dice = dice(@chip.serial, first)
    noise = @roll()
    program_cells(
      edit @chip.charge[first..end],
      @chip.wear[first..end],
      data,
      pulse,
      page_dice,
      noise,
    )
  }

  fn erase(edit self, page: Size) {
    first = @chip.first_cell(page)
    end = first + page_cells
    erase_cells(edit @chip.charge[first..end], edit @chip.wear[first..end])
  }

  fn read(edit self, page: Size) -> Page {
    first = @chip.first_cell(page)
    noise = @roll()
    read_cells(@chip.charge[first..first + page_cells], noise)
  }
}

pub Socket is Rig {
  fn cycle(edit self, page: Size, data: Page, cycles: u32) {
    if cycles == 0 { return }
    first = @chip.first_cell(page)
    end = first + page_cells
    cycle_cells(edit @chip.charge[first..end], edit @chip.wear[first..end], data, cycles)
  }
}

// Whatever the chip has been through, a page that was just erased or cycled reads as blank.
pub fn Socket.reads_blank_afterward(edit self, page: Size, data: Page, cycles: u32) -> Bool {
  claim result

  if cycles == 0 { @erase(page) } else { @cycle(page, data, cycles) }
  @read(page) == flash.blank_page
}

// Returns 32 random bits for each index. Unlike a generator's, they can be made side by side.
inline fn dice(key: u32, index: Size) -> u32 {
  var bits = key +% (u32.wrap(index) *% 0x9e37_79b9)
  bits = (bits ^ (bits >> 16)) *% 0x7feb_352d
  bits = (bits ^ (bits >> 15)) *% 0x846c_a68b
  bits ^ (bits >> 16)
}

simd fn program_cells(
  edit charge: [Charge],
  wear: [Wear],
  data: Page,
  pulse: Pulse,
  page_dice: u32,
  noise: u32,
) {
  require charge.size == page_cells, wear.size == page_cells

  for first in 0..page_cells by 32 {
    word = data.load_le32(first / 8)
    for k in 0..32 {
      i = first + k
      speed = cell.worn_speed(cell.natural_speed(page_dice, dice(page_dice, i)), wear[i])
      after = cell.pulsed(charge[i], speed, pulse, dice(noise, i))
      charge[i] = if word & (u32(1) << k) == 0 { after } else { charge[i] }
    }
  }
}

simd fn erase_cells(edit charge: [Charge], edit wear: [Wear]) {
  require charge.size == page_cells, wear.size == page_cells

  claim every i in 0..page_cells { charge[i] == 0 }

  for i in 0..page_cells {
    wear[i] = cell.aged(wear[i], if charge[i] > 0 { 1 } else { 0 })
    charge[i] = 0
  }
}

simd fn read_cells(charge: [Charge], noise: u32) -> Page {
  require charge.size == page_cells

  claim if every i in 0..page_cells { charge[i] == 0 } { result == flash.blank_page }

  var data = flash.blank_page
  for first in 0..page_cells by 32 {
    var word = u32.max_value()
    for k in 0..32 {
      word ^= if not cell.reads_blank(charge[first + k], dice(noise, first + k)) {
        u32(1) << k
      } else {
        0
      }
    }

    data.store_le32(first / 8, word)
  }

  data
}

fn cycle_cells(edit charge: [Charge], edit wear: [Wear], data: Page, cycles: u32) {
  require charge.size == page_cells, wear.size == page_cells, cycles > 0

  claim every i in 0..page_cells { charge[i] == 0 }

  for i in 0..page_cells {
    // A cell that the data leaves alone is still worn by the first erase, if it held a charge.
    leftover: u32 = if charge[i] > 0 { 1 } else { 0 }
    wear[i] = cell.aged(wear[i], if flash.is_set(data, i) { leftover } else { cycles })
    charge[i] = 0
  }
}
