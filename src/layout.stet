// Where a message's bits lie on the chip, whether it's a greeting or a trail of riddles. The sender
// and the developer have to agree on this.
//
// Cells are used in neighboring pairs, and a bit is told by which of the two is worn. Whatever
// affects both alike, such as a slow page or a much-used one, then cancels out.
//
// The chip is filled with copies of the coded frame, each in a different order, so that damage to
// some pages or columns costs every bit a little and no bit much. The frame is the smallest that
// holds the message, so a short message has more copies.
import ./ecc
import ./flash { Kib, page_cells }
import ./frame { FrameSize }

pub const page_pairs = page_cells / 2

// With this many copies, a frame survives modest use with a wide margin.
const min_copies = 128
const min_bits = 512

// How many bits there are in one copy of the coded frame.
pub type Layout { pub readonly bits: Int }
  where min_bits <= bits <= 1 << 19 and bits.is_power_of_two()

// Returns the layouts that a chip of this size may have, from the smallest frame to the largest.
pub fn layouts(size: Kib) -> List<Layout> {
  most_bits = flash.pages(size) * page_pairs / min_copies
  var all = List<Layout>(), bits = min_bits
  while bits <= most_bits {
    all.push(Layout { bits })
    bits *= 2
  }

  all
}

pub fn Layout.frame_size(self) -> FrameSize { @bits / ecc.bits_per_byte - ecc.tail_bytes }

// The length of the longest message that fits, in bytes.
pub fn Layout.room(self) -> Size { @frame_size() - frame.overhead }

pub fn room(size: Kib) -> Size {
  largest = layouts(size).last() else panic("every chip has a layout")
  largest.room()
}

// Any chip that has room for a message of this length has this among its layouts.
pub fn smallest_for(length: Size) -> Layout {
  claim length <= result.room()

  var layout = Layout { bits: min_bits }
  while layout.room() < length { layout = Layout { bits: 2 * layout.bits } }
  layout
}

pub fn smallest_chip_for(length: Size) -> Kib? {
  var size: Kib = flash.min_kib
  while room(size) < length { size = try Kib.of(2 * size) }
  size
}

// Returns which of the coded bits a pair holds.
pub inline fn Layout.bit_at(self, pair: Size) -> Size {
  key = scramble(pair >> u64(@bits).trailing_zeros())

  // An odd stride visits every bit once in each copy.
  stride = (key >> 32) | 1
  Int(((u64(pair) *% stride) +% key) & u64(@bits - 1))
}

// A pair's first cell is worn for true, unless the pair is swapped. Half of them are, at random, so
// that a pattern in the chip's ordinary data doesn't favor either answer.
pub inline fn is_swapped(pair: Size) -> Bool { scramble(pair) >> 63 == 1 }

// The output function of SplitMix64.
inline fn scramble(n: Size) -> u64 {
  var bits = u64(n + 1) *% 0x9e37_79b9_7f4a_7c15
  bits = (bits ^ (bits >> 30)) *% 0xbf58_476d_1ce4_e5b9
  bits = (bits ^ (bits >> 27)) *% 0x94d0_49bb_1331_11eb
  bits ^ (bits >> 31)
}
