fn random_page(seed: u64) -> Page {
  var rng = random.new(seed), data = flash.zero_page
  data.copy_from(rng.bytes(flash.page_bytes))
  data
}

fn flipped(data: Page) -> Int { data.sum(byte => 8 - Int(byte.count_ones())) }

test "a page holds what's programmed until it's erased" (seed: u64, wear: u32) {
  var socket = Socket(Chip(16, u32.wrap(seed)), seed)
  with Rig = edit socket { Rig.cycle(3, flash.zero_page, wear) }
  with Flash = edit socket {
    expect Flash.read(3) == flash.blank_page
    Flash.program(3, random_page(seed), cell.full_pulse)
    expect Flash.read(3) == random_page(seed)
    expect Flash.read(2) == flash.blank_page and Flash.read(4) == flash.blank_page

    // Programming can't turn a 0 back into a 1.
    Flash.program(3, flash.blank_page, cell.full_pulse)
    expect Flash.read(3) == random_page(seed)

    Flash.erase(3)
    expect Flash.read(3) == flash.blank_page
  }
}

test "page numbers wrap around" with Flash = Socket(Chip(16, 1), 2) {
  Flash.program(32 + 5, flash.zero_page, cell.full_pulse)
  expect Flash.read(5) == flash.zero_page
}

test "a short pulse flips more cells of a worn page than of the same page when new" {
  var fresh = Socket(Chip(16, 7), 1), worn = Socket(Chip(16, 7), 1)
  with Rig = edit worn { Rig.cycle(0, flash.zero_page, 5000) }
  with Flash = edit fresh { Flash.program(0, flash.zero_page, 100) }
  with Flash = edit worn { Flash.program(0, flash.zero_page, 100) }
  few = with Flash = edit fresh { flipped(Flash.read(0)) }
  many = with Flash = edit worn { flipped(Flash.read(0)) }
  expect 1000 < few and few + 600 < many < 3200
}

// Returns what a new chip's page reads after pulses that flip about half of its cells.
fn half_programmed(serial: u32, page: Size, seed: u64) -> Page {
  with Flash = Socket(Chip(16, serial), seed) {
    for _ in 0..25 { Flash.program(page, flash.zero_page, 4) }
    Flash.read(page)
  }
}

fn disagreements(a: Page, b: Page) -> Int {
  List.filled_by(flash.page_bytes, at => Int((a[at] ^ b[at]).count_ones())).sum()
}

test "which cells are quick depends on the chip and the page, and each try is noisy" {
  first = half_programmed(1, 0, 1)
  expect 600 < disagreements(first, half_programmed(1, 0, 2)) < 1000

  // Unrelated pages disagree on about half of their 4,096 cells.
  expect 1800 < disagreements(first, half_programmed(2, 0, 2)) < 2300
  expect 1800 < disagreements(first, half_programmed(1, 1, 2)) < 2300
}

test "cycling in bulk leaves the chip as cycling by hand does" (
  seed: u64,
  leftover_pulse: Pulse,
  is_nearly_worn_out: Bool,
) {
  cycles = u32(seed % 6)
  var bulk = Socket(Chip(16, 9), seed)
  if is_nearly_worn_out {
    with Rig = edit bulk { Rig.cycle(1, flash.zero_page, 65_533) }
  }

  with Flash = edit bulk { Flash.program(1, random_page(seed ^ 1), leftover_pulse) }
  var by_hand = copy bulk

  with Rig = edit bulk { Rig.cycle(1, random_page(seed), cycles) }
  with Flash = edit by_hand {
    for _ in 0..cycles {
      Flash.program(1, random_page(seed), cell.full_pulse)
      Flash.erase(1)
    }
  }

  expect bulk.chip == by_hand.chip
}

test "the sender's 5,000 cycles in bulk leave the chip as they do by hand" {
  set_time_limit(120s)
  var socket = Socket(Chip(16, 9), 1)
  with Flash = edit socket { Flash.program(1, random_page(2), 40) }
  by_hand = socket.cycled_by_hand(1, random_page(3), 5000)
  with Rig = edit socket { Rig.cycle(1, random_page(3), 5000) }
  expect socket.chip == by_hand
  expect Set.of(by_hand.wear) == Set.of([u16(0), 1, 5000])
}

test "the vector loops agree with plain ones" (
  seed: u64,
  pulse: Pulse,
  page_dice: u32,
  noise: u32,
) {
  var rng = random.new(seed)
  before = rng.bytes(page_cells)
  wear = List.filled_by(page_cells, _ => u16.wrap(rng.next()))
  data = random_page(seed ^ 1)

  var charge = copy before
  program_cells(edit charge, wear, data, pulse, page_dice, noise)
  seen = read_cells(charge, noise)
  for i in 0..page_cells {
    speed = cell.worn_speed(cell.natural_speed(page_dice, dice(page_dice, i)), wear[i])
    after = cell.pulsed(before[i], speed, pulse, dice(noise, i))
    expect charge[i] == if flash.is_set(data, i) { before[i] } else { after }
    expect flash.is_set(seen, i) == cell.reads_blank(charge[i], dice(noise, i))
  }
}

test "a card file keeps every cell's charge and wear" (seed: u64, cycles: u32, pulse: Pulse) {
  var socket = Socket(Chip(16, u32.wrap(seed)), seed)
  with Flash, Rig = edit socket {
    Rig.cycle(31, random_page(seed), cycles)
    Flash.program(0, random_page(seed), pulse)
  }

  expect Chip.from_file(socket.chip.to_file()) == socket.chip
}

test "a file that's cut short, too long or something else isn't a card" {
  contents = Chip(16, 1).to_file()
  for size in [0, 5, 15, 30, contents.size / 2, contents.size - 1] {
    expect Chip.from_file(contents[..size]) fails NotACard {}
  }

  expect Chip.from_file(concat([contents, "x"])) fails NotACard {}
  expect Chip.from_file(contents[1..]) fails NotACard {}
}

// Other tests look inside card files, and have to count from the end for this reason.
test "a serial number only changes the start of a card file, but may change its length" {
  longest = Chip(16, u32.max_value()).to_file()
  contents = Chip(16, each(u32(0), 1 << 8, 1 << 16)).to_file()
  after_serial = longest[29..]
  expect contents.size < longest.size and contents.ends_with(after_serial)
}
