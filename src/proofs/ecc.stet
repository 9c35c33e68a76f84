// The terms and lemmas that show the decoder following the path that the encoder took.
part of ecc

// A message's bits, lowest first, with zeros before and after it.
spec fn bit_of(message: [u8], step: Int) -> Int {
  opaque

  claim 0 <= result <= 1

  if 0 <= step < 8 * message.size { (message[step / 8] >> (step % 8)) & 1 } else { 0 }
}

// The last six bits, after this many steps.
spec fn state_after(message: [u8], steps: Int) -> Int {
  opaque

  claim 0 <= result < 64

  bit_of(message, steps - 1)
    + 2 * bit_of(message, steps - 2)
    + 4 * bit_of(message, steps - 3)
    + 8 * bit_of(message, steps - 4)
    + 16 * bit_of(message, steps - 5)
    + 32 * bit_of(message, steps - 6)
}

spec fn register_at(message: [u8], step: Int) -> Int {
  2 * state_after(message, step) + bit_of(message, step)
}

proof fn state_follows_register(message: [u8], step: Int) {
  about register_at(message, step)
  claim state_after(message, step + 1) == register_at(message, step) % 64
}

spec fn sent_for(register: Int) -> (Bool, Bool) {
  opaque
  parities(u8(register.floor_mod(128)))
}

spec fn is_code_of(coded: [Bool], message: [u8]) -> Bool {
  every step in 0..coded.size / 2 {
    (coded[2 * step], coded[2 * step + 1]) == sent_for(register_at(message, step))
  }
}

spec fn favor(first_vote: Int, second_vote: Int, register: Int) -> Bool {
  (first, second) = sent_for(register)
  (if first { first_vote > 0 } else { first_vote < 0 })
    and (if second { second_vote > 0 } else { second_vote < 0 })
}

spec fn agreement_with(first_vote: Int, second_vote: Int, register: Int) -> Int {
  (first, second) = sent_for(register)
  (if first { first_vote } else { -first_vote }) + (if second { second_vote } else { -second_vote })
}

// Whether each vote leans toward the bit that was sent for this message.
spec fn are_clear(votes: [i32], message: [u8]) -> Bool {
  votes.size == 16 * (message.size + 1) and every step in 0..votes.size / 2 {
    favor(votes[2 * step], votes[2 * step + 1], register_at(message, step))
  }
}

spec fn is_ahead(scores: [Int; states], best: Int) -> Bool {
  0 <= best < states and every state in 0..states { state == best or scores[state] < scores[best] }
}

spec fn has_bit(bits: u64, at: Int) -> Bool { 0 <= at < 64 and (bits >> at) & 1 == 1 }

spec fn are_dropped_by(dropped: [u64], message: [u8]) -> Bool {
  every step, choices in dropped {
    has_bit(choices, register_at(message, step) % 64) == (register_at(message, step) >= 64)
  }
}

// Whether the bytes have the message's bits from this step on, and zeros before it.
spec fn has_bits_from(bytes: [u8], message: [u8], first: Int) -> Bool {
  every step in 0..8 * bytes.size {
    bit_of(bytes, step) == if step < first { 0 } else { bit_of(message, step) }
  }
}

// Flipping the register's oldest bit or its newest flips both parities.
proof fn taps_have_both_ends() {
  claim every r in 0..64 {
    sent_for(r + 64).0 != sent_for(r).0 and sent_for(r + 64).1 != sent_for(r).1
  }

  claim every r in 0..64 {
    sent_for(2 * r + 1).0 != sent_for(2 * r).0 and sent_for(2 * r + 1).1 != sent_for(2 * r).1
  }
}

proof fn one_bit_is_set(before: [u8], after: [u8], step: Int, state: u8) {
  require 0 <= step < 8 * before.size
  require after == before.with_item_at(step / 8, before[step / 8] | ((state & 1) << (step % 8)))

  claim bit_of(after, step) == max(bit_of(before, step), state % 2)
  claim every other in 0..8 * before.size {
    other == step or bit_of(after, other) == bit_of(before, other)
  }
}

proof fn same_bits_same_bytes(bytes: [u8], message: [u8]) {
  claim if message.size <= bytes.size and has_bits_from(bytes, message, 0) {
    bytes[..message.size] == message
  } by {
    prove every at in 0..message.size { bytes[at] == message[at] } by {
      // Both bytes are the same sum of the same bits.
      byte_from_bits(bytes, at)
      byte_from_bits(message, at)  // The prover can do without this, but it shows the symmetry.
    }
  }
}

proof fn byte_from_bits(bytes: [u8], at: Int) {
  require 0 <= at < bytes.size

  claim bytes[at]
    == bit_of(bytes, 8 * at)
      + 2 * bit_of(bytes, 8 * at + 1)
      + 4 * bit_of(bytes, 8 * at + 2)
      + 8 * bit_of(bytes, 8 * at + 3)
      + 16 * bit_of(bytes, 8 * at + 4)
      + 32 * bit_of(bytes, 8 * at + 5)
      + 64 * bit_of(bytes, 8 * at + 6)
      + 128 * bit_of(bytes, 8 * at + 7)
}
