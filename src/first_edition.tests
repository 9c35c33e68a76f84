// How the first edition of wornflash wrote a greeting. Its cards have been sent, and its developer
// is in recipients' hands, so this never changes, and shares no code with the program.
import ./flash { Page }

pub const cycles: u32 = 5000

// The size of the coded frame: the least power of two, from 512, that has room for the greeting.
pub fn coded_size(greeting: Str) -> Size {
  var size = 512
  while size < 16 * (greeting.size + 11) { size *= 2 }
  size
}

pub fn coded_frame(greeting: Str) -> List<Bool> {
  var frame = List<u8>()
  frame.put_le16(u16(greeting.size))
  frame.extend(greeting)
  frame.grow_to(coded_size(greeting) / 16 - 9, 0)
  frame.put_le64(crc64_xz(frame))
  frame.push(0)

  // Each coded bit is the parity of some of the last seven bits of the frame.
  var coded = List<Bool>()
  for at in 0..8 * frame.size {
    for lags in [[0, 3, 4, 5, 6], [0, 1, 3, 4, 6]] {
      coded.push(lags.count(lag => lag <= at and has_bit(frame, at - lag)) % 2 == 1)
    }
  }

  coded
}

// Returns the data that a page is cycled with, which has a 0 for each cell that's worn.
pub fn page_data(coded: [Bool], page: Size) -> Page {
  var data = [u8(0xff); 512]
  for i in 0..2048 {
    pair = u64(2048 * page + i)
    key = split_mix(pair / u64(coded.size))
    bit = coded[Int(((pair *% ((key >> 32) | 1)) +% key) % u64(coded.size))]
    is_swapped = split_mix(pair) >= u64(1) << 63
    worn = if bit == is_swapped { 2 * i + 1 } else { 2 * i }
    data[worn / 8] -= u8(1) << (worn % 8)
  }

  data
}

fn has_bit(bytes: [u8], at: Size) -> Bool { (bytes[at / 8] >> (at % 8)) % 2 == 1 }

fn crc64_xz(bytes: [u8]) -> u64 {
  var register = u64.max_value()
  for at in 0..8 * bytes.size {
    is_carried = (register % 2 == 1) != has_bit(bytes, at)
    register = (register >> 1) ^ if is_carried { 0xc96c_5795_d787_0f42 } else { 0 }
  }

  ~register
}

// The output at this position of SplitMix64, when its seed is 0.
fn split_mix(position: u64) -> u64 {
  var z = (position + 1) *% 0x9e37_79b9_7f4a_7c15
  z = (z ^ (z >> 30)) *% 0xbf58_476d_1ce4_e5b9
  z = (z ^ (z >> 27)) *% 0x94d0_49bb_1331_11eb
  z ^ (z >> 31)
}

expect crc64_xz("123456789") == 0x995d_c9bb_df19_39fa
expect split_mix(0) == 0xe220_a839_7b1d_cdaf
