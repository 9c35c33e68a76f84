import random

fn sure_votes(coded: [Bool]) -> List<i32> {
  coded.map(bit => if bit { i32(100) } else { -100 })
}

fn agreement(message: [u8], votes: [i32]) -> Int {
  var total = 0
  for at, bit in encode(message) {
    total += if bit { Int(votes[at]) } else { -Int(votes[at]) }
  }

  total
}

test "a single bit is sent as the two sets of taps, interleaved" {
  digits = encode([1]).map(bit => if bit { "1" } else { "0" }).join("")
  expect digits == "11" + "01" + "00" + "11" + "11" + "10" + "11" + "0".repeat(18)
}

test "any four wrong bits are mended" (message: List<u8>, places: [u16; 4]) {
  var votes = sure_votes(encode(message))
  expect decode(votes) == message
  for place in places { votes[Int(place) % votes.size] *= -1 }
  expect decode(votes) == message
}

test "a few sure votes outweigh many doubtful ones" {
  var votes = sure_votes(encode("many happy returns"))
  for at in 0..votes.size by 3 { votes[at] /= -20 }
  expect decode(votes) == "many happy returns".bytes
}

test "no message agrees better with noise than the one that's found" (seed: u64) {
  var rng = random.new(seed)
  votes = List.filled_by(32, _ => i32(rng.between(-1000, 1000)))
  best = agreement(decode(votes), votes)
  for byte in 0..256 { expect agreement([u8(byte)], votes) <= best }
}

test "the largest votes don't overflow" {
  votes = encode("hi").map(bit => if bit { i32.max_value() } else { i32.min_value() })
  expect decode(votes) == "hi".bytes
}
