// A frame wraps a message so that the developer can tell it from noise.
//
//   2 bytes   the message's length, low byte first
//   n bytes   the message: a greeting in UTF-8, or a trail of riddles
//   the rest  zeros
//   8 bytes   the CRC-64 of all the above, low byte first
//
// A trail's checksum has every bit flipped. That tells it from a greeting, takes no room, and makes
// the card unreadable to a program from before there were riddles.
must not panic

import crc

const length_bytes = 2
const checksum_bytes = 8
pub const overhead = length_bytes + checksum_bytes

pub type FrameSize = Int where overhead < it <= 65_535

pub type Message = greeting(Text) | trail(List<u8>)

pub fn Message.bytes(self) -> [u8] {
  match self {
    :greeting(text) => text.bytes
    :trail(locked) => locked
  }
}

pub fn seal(message: Message, size: FrameSize) -> List<u8> {
  proved require message.bytes().size <= size - overhead

  claim result.size == size
  claim holds(result, message)

  body = message.bytes()
  var frame = List.filled(size, u8(0))
  frame.store_le16(0, u16(body.size))
  frame[length_bytes..length_bytes + body.size].copy_from(body)
  end = size - checksum_bytes
  checksum = crc.crc64(0, frame[..end])
  frame.store_le64(end, if message is :trail(_) { ~checksum } else { checksum })
  frame
}

// Returns none unless the bytes are a whole frame, with the right checksum.
pub fn unseal(frame: [u8]) -> Message? {
  claim if result is some(message) { holds(frame, message) }

  if frame.size < overhead { return none }
  length = Int(frame.load_le16(0))
  if length > frame.size - overhead { return none }
  body = frame[length_bytes..length_bytes + length]
  end = frame.size - checksum_bytes
  checksum = crc.crc64(0, frame[..end])
  if frame.load_le64(end) == checksum { return :greeting(try body.utf8()) }
  if frame.load_le64(end) == ~checksum { return :trail(body) }
  none
}

// Whether the frame has this message, and a checksum that vouches for it.
pub spec fn holds(frame: [u8], message: Message) -> Bool {
  match message {
    :greeting(text) => has_body(frame, text.bytes)
      and frame.le64(frame.size - 8) == crc.crc64_of(0, frame[..frame.size - 8])
    :trail(locked) => has_body(frame, locked)
      and frame.le64(frame.size - 8) == ~crc.crc64_of(0, frame[..frame.size - 8])
  }
}

spec fn has_body(frame: [u8], body: [u8]) -> Bool {
  10 + body.size <= frame.size and frame.le16(0) == body.size and frame[2..2 + body.size] == body
}

pub proof fn unseal_undoes_seal(message: Message, size: FrameSize) {
  require message.bytes().size <= size - overhead

  claim unseal(seal(message, size)) == message
}

// A program from before there were riddles only accepts a frame whose last bytes are its CRC.
pub proof fn trail_fails_the_old_checksum(locked: List<u8>, size: FrameSize) {
  require locked.size <= size - overhead

  claim seal(:trail(locked), size).le64(size - 8)
    != crc.crc64_of(0, seal(:trail(locked), size)[..size - 8])
}
