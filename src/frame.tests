test "the format, worked by hand" {
  frame = seal(:greeting("Hi"), 13)
  expect frame[..5] == [2, 0, 'H', 'i', 0]
  expect frame[5..] == crc.crc64(0, frame[..5]).le_bytes()
  expect unseal(frame) == :greeting("Hi")
}

test "a trail's frame differs only in its checksum, and needn't be UTF-8" {
  frame = seal(:trail(['H', 0xff]), 13)
  expect frame[..5] == [2, 0, 'H', 0xff, 0]
  expect frame[5..] == (~crc.crc64(0, frame[..5])).le_bytes()
  expect unseal(frame) == :trail(['H', 0xff])
}

test "a frame with any bit flipped is refused" {
  message = each(Message.greeting("Joyeux 40ᵉ"), Message.trail([1, 2, 0xff]))
  for bit in 0..31 * 8 {
    var frame = seal(message, 31)
    frame[bit / 8] ^= u8(1) << (bit % 8)
    expect unseal(frame) is none
  }
}

test "a run of one byte isn't a frame" {
  expect unseal(List.filled(each(0, 9, 10, 31, 1023), each(u8(0), 0xff))) is none
}

test "a right checksum doesn't excuse a wrong length or broken UTF-8" {
  var frame: List<u8> = [each(u8(2), 3), 0, 'H', 0xff]
  frame.put_le64(crc.crc64(0, frame))
  expect unseal(frame) is none
}
