// The simulated chip, which is the only code that can see a cell's charge or wear.
//
// It keeps three bytes for each cell. A cell's natural speed isn't stored, since it can be worked
// out from the chip's serial number.
import bytes { Bytes }
import random
import ./cell { Charge, Pulse, Wear }
import ./flash { Flash, Kib, Page, Rig, page_cells }

pub type Chip { size: Kib, serial: u32, charge: List<Charge>, wear: List<Wear> }
  where charge.size == flash.cells(size) and wear.size == charge.size

Chip is Bytes { is_saved = true }

// Returns a chip that's fresh from the factory.
pub fn Chip.new(size: Kib, serial: u32) -> Chip {
  claim result.is_erased()

  cells = flash.cells(size)
  Chip { size, serial, charge: List.filled(cells, 0), wear: List.filled(cells, 0) }
}

pub fn Chip.pages(self) -> Size {
  claim result * page_cells == @charge.size

  flash.pages(@size)
}

// Whether no cell holds any charge. It goes page by page, as the loops that it's claimed of do.
pub spec fn Chip.is_erased(self) -> Bool {
  every page in 0..@pages() { @is_page_erased(page) }
}

pub spec fn Chip.is_page_erased(self, page: Size) -> Bool {
  every i in 0..page_cells { @charge[@first_cell(page) + i] == 0 }
}

// Whether every page that was erased before still is.
pub spec fn Chip.stays_erased(self, before: Chip) -> Bool {
  every page in 0..@pages() {
    if before.is_page_erased(page) { @is_page_erased(page) }
  }
}

const file_signature = "wornflash card\n"

// The largest chip has three bytes for each cell, and its header has far fewer than this allows.
pub const max_file_bytes = 3 * flash.cells(flash.max_kib) + 1024

pub data NotACard {}

// Whether these are the contents of this chip's card file.
pub spec fn Chip.is_saved_as(self, contents: [u8]) -> Bool {
  contents.starts_with(file_signature) and bytes.spells(contents[file_signature.size..], self)
}

pub spec fn is_blank_card(contents: [u8]) -> Bool {
  any saved: Chip { saved.is_saved_as(contents) and saved.is_erased() }
}

// Returns the contents of a card file.
pub fn Chip.to_file(self) -> List<u8> {
  claim @is_saved_as(result)
  claim if @is_erased() { is_blank_card(result) }

  var contents = copy file_signature.bytes
  bytes.encode_to(self, edit contents)
  contents
}

pub fn Chip.from_file(contents: [u8]) -> Chip fails NotACard {
  // A saved chip comes back with every cell as it was.
  claim every saved: Chip {
    if saved.is_saved_as(contents) { succeeds and result == saved }
  }

  encoded = contents.strip_prefix(file_signature) else fail NotACard {}
  bytes.try_decode<Chip>(encoded) else fail NotACard {}
}

fn Chip.first_cell(self, page: Size) -> Size { (page % @pages()) * page_cells }

// Whether this is the same chip as before, and no cell has changed outside the page.
spec fn Chip.differs_only_on(self, page: Size, before: Chip) -> Bool {
  @size == before.size and @serial == before.serial and every i in 0..@charge.size {
    i / page_cells == page % @pages()
      or (@charge[i] == before.charge[i] and @wear[i] == before.wear[i])
  }
}

// A chip with the power on. Its pulses and reads are noisy.
pub type Socket { pub readonly chip: Chip, noise: random.Rng }

pub fn Socket.new(take chip: Chip, seed: u64) -> Socket { Socket { chip, noise: random.new(seed) } }

fn Socket.roll(edit self) -> u32 { u32.wrap(@noise.next()) }

pub Socket is Flash {
  fn program(edit self, page: Size, data: Page, pulse: Pulse) {
    claim @chip.differs_only_on(page, old @chip)

    first = @chip.first_cell(page)
    end = first + page_cells
    page_dice = dice(@chip.serial, first)
    noise = @roll()
    program_cells(
      edit @chip.charge[first..end],
      @chip.wear[first..end],
      data,
      pulse,
      page_dice,
      noise,
    )
  }

  fn erase(edit self, page: Size) {
    claim @chip.differs_only_on(page, old @chip)
    claim @chip.is_page_erased(page) and @chip.stays_erased(old @chip)

    first = @chip.first_cell(page)
    end = first + page_cells
    erase_cells(edit @chip.charge[first..end], edit @chip.wear[first..end])
  }

  fn read(edit self, page: Size) -> Page {
    claim @chip == old @chip

    // No amount of wear or noise shows on an erased page.
    claim if @chip.is_page_erased(page) { result == flash.blank_page }

    first = @chip.first_cell(page)
    noise = @roll()
    read_cells(@chip.charge[first..first + page_cells], noise)
  }
}

pub Socket is Rig {
  fn cycle(edit self, page: Size, data: Page, cycles: u32) {
    claim @chip.differs_only_on(page, old @chip)
    claim (cycles == 0 or @chip.is_page_erased(page)) and @chip.stays_erased(old @chip)

    // The result is exactly what these cycles would leave if they were made one at a time.
    claim @chip == (old self).cycled_by_hand(page, data, cycles)

    if cycles == 0 { return }
    first = @chip.first_cell(page)
    end = first + page_cells
    cycle_cells(edit @chip.charge[first..end], edit @chip.wear[first..end], data, cycles)
  }
}

// Returns the chip as it would be after these cycles, made one at a time through its pins.
fn Socket.cycled_by_hand(self, page: Size, data: Page, cycles: u32) -> Chip {
  claim never panics
  claim terminates
  claim result.is_cycled(@chip, page, data, cycles)

  var socket = copy self
  for done in 0..cycles {
    invariant socket.chip.is_cycled(@chip, page, data, done)

    socket.program(page, data, cell.full_pulse)
    socket.erase(page)
  }

  socket.chip
}

// Whether this is what the cycles make of the chip. A cell that the data leaves alone is only worn
// by the first erase, and only if it held a charge.
spec fn Chip.is_cycled(self, before: Chip, page: Size, data: Page, cycles: Int) -> Bool {
  first = before.first_cell(page)
  if cycles == 0 { return self == before }
  @differs_only_on(page, before) and every i in 0..page_cells {
    added = if flash.is_set(data, i) { Int(before.charge[first + i] > 0) } else { cycles }
    @charge[first + i] == 0 and @wear[first + i] == min(before.wear[first + i] + added, 65_535)
  }
}

// Returns 32 random bits for each index. Unlike a generator's, they can be made side by side.
inline fn dice(key: u32, index: Size) -> u32 {
  var bits = key +% (u32.wrap(index) *% 0x9e37_79b9)
  bits = (bits ^ (bits >> 16)) *% 0x7feb_352d
  bits = (bits ^ (bits >> 15)) *% 0x846c_a68b
  bits ^ (bits >> 16)
}

// A pulse leaves a spared cell alone and drains no cell, and a full one charges all the others.
spec fn is_programmed(before: Charge, after: Charge, is_spared: Bool, pulse: Pulse) -> Bool {
  if is_spared {
    after == before
  } else {
    after >= before and (pulse < cell.full_pulse or after > 0)
  }
}

simd fn program_cells(
  edit charge: [Charge],
  wear: [Wear],
  data: Page,
  pulse: Pulse,
  page_dice: u32,
  noise: u32,
) {
  require charge.size == page_cells, wear.size == page_cells

  claim every i in 0..page_cells {
    is_programmed((old charge)[i], charge[i], flash.is_set(data, i), pulse)
  }

  for first in 0..page_cells by 32 {
    // The words before this one have had their pulse, and the rest are untouched.
    invariant every i in 0..first {
      is_programmed((old charge)[i], charge[i], flash.is_set(data, i), pulse)
    }

    invariant every i in first..page_cells { charge[i] == (old charge)[i] }

    word = data.load_le32(first / 8)
    for k in 0..32 {
      // The cells up to this one have had their pulse, and the rest are untouched.
      invariant every j in 0..first + k {
        is_programmed((old charge)[j], charge[j], flash.is_set(data, j), pulse)
      }

      invariant every j in first + k..page_cells { charge[j] == (old charge)[j] }

      i = first + k
      prove (word & (u32(1) << k) != 0) == flash.is_set(data, i) by { cases k }
      speed = cell.worn_speed(cell.natural_speed(page_dice, dice(page_dice, i)), wear[i])
      after = cell.pulsed(charge[i], speed, pulse, dice(noise, i))
      charge[i] = if word & (u32(1) << k) == 0 { after } else { charge[i] }
    }
  }
}

simd fn erase_cells(edit charge: [Charge], edit wear: [Wear]) {
  require charge.size == page_cells, wear.size == page_cells

  claim every i in 0..page_cells { charge[i] == 0 }
  claim every i in 0..page_cells {
    wear[i] == min((old wear)[i] + Int((old charge)[i] > 0), 65_535)
  }

  for i in 0..page_cells {
    wear[i] = cell.aged(wear[i], if charge[i] > 0 { 1 } else { 0 })
    charge[i] = 0
  }
}

simd fn read_cells(charge: [Charge], noise: u32) -> Page {
  require charge.size == page_cells

  claim if every i in 0..page_cells { charge[i] == 0 } { result == flash.blank_page }

  var data = flash.blank_page
  for first in 0..page_cells by 32 {
    var word = u32.max_value()
    for k in 0..32 {
      word ^= if not cell.reads_blank(charge[first + k], dice(noise, first + k)) {
        u32(1) << k
      } else {
        0
      }
    }

    data.store_le32(first / 8, word)
  }

  data
}

fn cycle_cells(edit charge: [Charge], edit wear: [Wear], data: Page, cycles: u32) {
  require charge.size == page_cells, wear.size == page_cells, cycles > 0

  claim every i in 0..page_cells { charge[i] == 0 }
  claim every i in 0..page_cells {
    wear[i] == min(
      (old wear)[i] + if flash.is_set(data, i) { Int((old charge)[i] > 0) } else { cycles },
      65_535,
    )
  }

  for i in 0..page_cells {
    // A cell that the data leaves alone is still worn by the first erase, if it held a charge.
    leftover: u32 = if charge[i] > 0 { 1 } else { 0 }
    wear[i] = cell.aged(wear[i], if flash.is_set(data, i) { leftover } else { cycles })
    charge[i] = 0
  }
}
