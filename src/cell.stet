// The physics of one flash cell.
//
// A programming pulse adds charge, and a cell that has enough of it reads as 0. An erase drains the
// charge, so that it reads as 1 again, and wears the cell a little. A worn cell charges faster.
//
// Each `dice` is 32 random bits. The arithmetic fits in 32 bits so that loops over cells vectorize.
must not panic

pub type Charge = u8

// How many times a cell has been charged and erased, up to the count at which it's worn out.
pub type Wear = u16

// The length of a programming pulse, in microseconds. A typical new cell flips after about 100.
pub type Pulse = u8

// How quickly a cell charges, where a typical new one has 4096.
pub type Speed = i32 where 2800 <= it <= 6500
pub type NaturalSpeed = Speed where it <= 5400

pub const full_pulse: Pulse = 255
pub const worn_out: Wear = 65_535

const threshold: i32 = 128
const full_charge: i32 = 255

// Returns the speed that a cell left the factory with. Cells differ from their neighbors by about
// 8%, in a bell curve, and a whole page is up to 3% faster or slower than usual.
pub inline fn natural_speed(page_dice: u32, dice: u32) -> NaturalSpeed {
  bell = i32((dice & 255) + ((dice >> 8) & 255) + ((dice >> 16) & 255) + (dice >> 24))
  2821 + ((bell * 9) >> 2) + i32(page_dice & 255)
}

// Wear makes a cell up to 20% faster, and the first cycles count most: 5,000 of them give 5%. Cells
// that are nearly worn out are all alike, which is why heavy use destroys a greeting.
pub inline fn worn_speed(natural: NaturalSpeed, wear: Wear) -> Speed {
  life = u32(worn_out - wear)
  squared = (life * life) >> 16
  damage = i32(65_535 - ((squared * squared) >> 16))
  natural + ((natural * (damage / 5)) >> 16)
}

// Returns the charge after a pulse, whose strength is off by up to 10%.
pub inline fn pulsed(charge: Charge, speed: Speed, pulse: Pulse, dice: u32) -> Charge {
  strength = 288 + i32(dice >> 26)

  // Rounding at random keeps a run of short pulses as strong as one long one.
  rounding = i32(dice & 0xf_ffff)
  gained = (speed * i32(pulse) * strength + rounding) >> 20
  u8(min(i32(charge) + gained, full_charge))
}

// Whether the cell reads as 1. A cell that's close to the threshold flickers.
pub inline fn reads_blank(charge: Charge, dice: u32) -> Bool {
  // No amount of noise makes an erased cell look programmed.
  claim if charge == 0 { result }

  i32(charge) + i32(dice >> 28) - 8 < threshold
}

// Returns the wear after this many more cycles.
pub inline fn aged(wear: Wear, cycles: u32) -> Wear {
  claim result == min(wear + cycles, 65_535)

  if cycles < u32(worn_out - wear) { wear + u16(cycles) } else { worn_out }
}

// The chip is a working memory: a full pulse programs any cell, however slow it is.
pub proof fn full_pulse_programs(charge: Charge, speed: Speed, pulse_dice: u32, read_dice: u32) {
  claim not reads_blank(pulsed(charge, speed, full_pulse, pulse_dice), read_dice)
}

pub proof fn wear_never_slows_a_cell(natural: NaturalSpeed, less: Wear, more: Wear) {
  require less <= more

  claim worn_speed(natural, less) <= worn_speed(natural, more)
}

pub proof fn bulk_wear_is_repeated_wear(wear: Wear, cycles: u32) {
  require cycles > 0

  claim aged(wear, cycles) == aged(aged(wear, cycles - 1), 1)
}
