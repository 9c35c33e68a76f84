// A frame wraps a greeting so that the developer can tell it from noise.
//
//   2 bytes   the greeting's length, low byte first
//   n bytes   the greeting, in UTF-8
//   the rest  zeros
//   8 bytes   the CRC-64 of all the above, low byte first
must not panic

import crc

const length_bytes = 2
const checksum_bytes = 8
pub const overhead = length_bytes + checksum_bytes

pub type FrameSize = Int where overhead < it <= 65_535

pub fn seal(greeting: Str, size: FrameSize) -> List<u8> {
  proved require greeting.size <= size - overhead

  claim result.size == size
  claim holds(result, greeting)

  var frame = List.filled(size, u8(0))
  frame.store_le16(0, u16(greeting.size))
  frame[length_bytes..length_bytes + greeting.size].copy_from(greeting)
  end = size - checksum_bytes
  frame.store_le64(end, crc.crc64(0, frame[..end]))
  frame
}

// Returns none unless the bytes are a whole frame, with the right checksum.
pub fn unseal(frame: [u8]) -> Str? {
  claim if result is some(greeting) { holds(frame, greeting) }

  if frame.size < overhead { return none }
  end = frame.size - checksum_bytes
  if frame.load_le64(end) != crc.crc64(0, frame[..end]) { return none }
  length = Int(frame.load_le16(0))
  if length > frame.size - overhead { return none }
  frame[length_bytes..length_bytes + length].utf8()
}

// Whether the frame has this greeting, and a checksum that vouches for it.
pub spec fn holds(frame: [u8], greeting: Str) -> Bool {
  10 + greeting.size <= frame.size
    and frame.le16(0) == greeting.size
    and frame[2..2 + greeting.size] == greeting.bytes
    and frame.le64(frame.size - 8) == crc.crc64_of(0, frame[..frame.size - 8])
}

pub proof fn unseal_undoes_seal(greeting: Str, size: FrameSize) {
  require greeting.size <= size - overhead

  claim unseal(seal(greeting, size)) == greeting
}
