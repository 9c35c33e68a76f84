// Error correction: the rate 1/2 convolutional code that the Voyager probes used, with a Viterbi
// decoder. It suits this job because it weighs how sure we are of each bit.
//
// Each bit of the message, lowest first, is shifted into a 7-bit register, and two parities of the
// register are sent. A zero byte is sent after the message, so the register ends as it began.

pub const bits_per_byte = 16
pub const tail_bytes = 1

// What the register remembers between one bit and the next.
const states = 64

// Six zeros empty the register, so the tail's last two bits are sent alike for every message.
const idle_votes = 4

// Both have the newest bit and the oldest, which the decoder relies on.
const first_taps: u8 = 0o171
const second_taps: u8 = 0o133

fn parities(register: u8) -> (Bool, Bool) {
  ((register & first_taps).count_ones() % 2 == 1, (register & second_taps).count_ones() % 2 == 1)
}

pub fn encode(message: [u8]) -> List<Bool> {
  var coded = List<Bool>(), register: u8 = 0
  for byte in concat([message, [0; tail_bytes]]) {
    for bit in 0..8 {
      register = ((register & 63) << 1) | ((byte >> bit) & 1)
      (first, second) = parities(register)
      coded.extend([first, second])
    }
  }

  coded
}

// Returns the message whose code agrees best with the votes. A vote above 0 is for true and one
// below is for false, and its size is its weight. Even noise gives a message, so check the result.
pub fn decode(votes: [i32]) -> List<u8> {
  require votes.size % bits_per_byte == 0, votes.size >= tail_bytes * bits_per_byte

  // The score of the best path to each state. Every path starts at 0, so the others are far behind.
  var scores = [Int.min_value() / 2; states]
  scores[0] = 0

  // For each step and state, the bit that the best path to it shifted out of the register.
  var dropped = List<u64>()
  for at in 0..votes.size - idle_votes by 2 {
    dropped.push(advance(edit scores, votes[at], votes[at + 1]))
  }

  var message = List.filled(votes.size / bits_per_byte, u8(0)), state: u8 = 0
  for step, choices in reverse dropped {
    message[step / 8] |= (state & 1) << (step % 8)
    state = (state >> 1) | (u8((choices >> state) & 1) << 5)
  }

  message.truncate(message.size - tail_bytes)
  message
}

// Extends the best path to each state by one bit, and returns the bits that they dropped.
fn advance(edit scores: [Int; states], first_vote: Int, second_vote: Int) -> u64 {
  before = copy scores
  var choices: u64 = 0
  for state in 0..states {
    (first, second) = parities(u8(state))
    agreement = (if first { first_vote } else { -first_vote })
      + (if second { second_vote } else { -second_vote })

    // With a 1 as the register's oldest bit, both parities are the other way round.
    from_zero = before[state / 2] + agreement
    from_one = before[state / 2 + states / 2] - agreement
    scores[state] = max(from_zero, from_one)
    choices |= if from_one > from_zero { u64(1) << state } else { 0 }
  }

  choices
}
