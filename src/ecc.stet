// Error correction: the rate 1/2 convolutional code that the Voyager probes used, with a Viterbi
// decoder. It suits this job because it weighs how sure we are of each bit.
//
// Each bit of the message, lowest first, is shifted into a 7-bit register, and two parities of the
// register are sent. A zero byte is sent after the message, so the register ends as it began.
part proofs/ecc

pub const bits_per_byte = 16
pub const tail_bytes = 1

// What the register remembers between one bit and the next.
const states = 64

// Six zeros empty the register, so the tail's last two bits are sent alike for every message.
const idle_votes = 4

// Both have the newest bit and the oldest, which the decoder relies on.
const first_taps: u8 = 0o171
const second_taps: u8 = 0o133

fn parities(register: u8) -> (Bool, Bool) {
  ((register & first_taps).count_ones() % 2 == 1, (register & second_taps).count_ones() % 2 == 1)
}

pub fn encode(message: [u8]) -> List<Bool> {
  claim is_code_of(result, message) and result.size == bits_per_byte * (message.size + tail_bytes)

  var coded = List<Bool>(), register: u8 = 0
  for at, byte in concat([message, [0; tail_bytes]]) {
    invariant coded.size == 16 * at and is_code_of(coded, message)
    invariant register % 64 == state_after(message, 8 * at)

    for bit in 0..8 {
      invariant coded.size == 16 * at + 2 * bit and is_code_of(coded, message)
      invariant register % 64 == state_after(message, 8 * at + bit)

      prove (byte >> bit) & 1 == bit_of(message, 8 * at + bit)
      register = ((register & 63) << 1) | ((byte >> bit) & 1)
      prove register == register_at(message, 8 * at + bit)
      (first, second) = parities(register)
      coded.extend([first, second])
    }
  }

  coded
}

// Returns the message whose code agrees best with the votes. A vote above 0 is for true and one
// below is for false, and its size is its weight. Even noise gives a message, so check the result.
pub fn decode(votes: [i32]) -> List<u8> {
  require votes.size % bits_per_byte == 0, votes.size >= tail_bytes * bits_per_byte

  claim every sent: List<u8> {
    if are_clear(votes, sent) { result == sent }
  }

  // The score of the best path to each state. Every path starts at 0, so the others are far behind.
  var scores = [Int.min_value() / 2; states]
  scores[0] = 0

  // For each step and state, the bit that the best path to it shifted out of the register.
  var dropped = List<u64>()
  for at in 0..votes.size - idle_votes by 2 {
    invariant 2 * dropped.size == at

    // With clear votes, the path that the encoder took is always strictly ahead.
    invariant every sent: List<u8> {
      if are_clear(votes, sent) {
        is_ahead(scores, state_after(sent, dropped.size)) and are_dropped_by(dropped, sent)
      }
    }

    dropped.push(advance(edit scores, votes[at], votes[at + 1]))
  }

  var message = List.filled(votes.size / bits_per_byte, u8(0)), state: u8 = 0
  for step, choices in reverse dropped {
    invariant every sent: List<u8> {
      if are_clear(votes, sent) {
        state == state_after(sent, step) and has_bits_from(message, sent, step)
      }
    }

    spec before = message
    message[step / 8] |= (state & 1) << (step % 8)
    proof one_bit_is_set(before, message, step, state)
    state = (state >> 1) | (u8((choices >> state) & 1) << 5)
  }

  prove every sent: List<u8> {
    if are_clear(votes, sent) { message[..sent.size] == sent }
  } by {
    same_bits_same_bytes(message, sent)
  }

  message.truncate(message.size - tail_bytes)
  message
}

// Extends the best path to each state by one bit, and returns the bits that they dropped.
fn advance(edit scores: [Int; states], first_vote: Int, second_vote: Int) -> u64 {
  // If the votes favor a way on from the best path, that's the best path afterward.
  claim every register in 0..128 {
    if is_ahead(old scores, register / 2) and favor(first_vote, second_vote, register) {
      is_ahead(scores, register % 64) and has_bit(result, register % 64) == (register >= 64)
    }
  }

  before = copy scores
  var choices: u64 = 0
  for state in 0..states {
    invariant every s in 0..state {
      gain = agreement_with(first_vote, second_vote, s)
      scores[s] == max(before[s / 2] + gain, before[s / 2 + 32] - gain)
        and has_bit(choices, s) == (before[s / 2 + 32] - gain > before[s / 2] + gain)
    }

    invariant every s in state..states { not has_bit(choices, s) }

    (first, second) = parities(u8(state))
    agreement = (if first { first_vote } else { -first_vote })
      + (if second { second_vote } else { -second_vote })

    // With a 1 as the register's oldest bit, both parities are the other way round.
    from_zero = before[state / 2] + agreement
    from_one = before[state / 2 + states / 2] - agreement
    scores[state] = max(from_zero, from_one)
    choices |= if from_one > from_zero { u64(1) << state } else { 0 }
  }

  proof taps_have_both_ends()
  choices
}

// If each vote leans the right way, however weakly, the message comes back.
pub proof fn clear_votes_decode(message: [u8], votes: [i32]) {
  require votes.size == bits_per_byte * (message.size + tail_bytes)

  claim if every at, bit in encode(message) {
    if bit { votes[at] > 0 } else { votes[at] < 0 }
  } {
    decode(votes) == message
  }
}
