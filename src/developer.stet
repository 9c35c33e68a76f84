// Turns the timings of a chip's cells back into the greeting.
import ./ecc
import ./flash { Flash }
import ./frame
import ./layout { Layout }
import ./stopwatch { Timings }

pub data Developed { greeting: Text, layout: Layout, timings: Timings }

// The chip was never written, or its greeting has worn away. There's no telling which.
pub data Unreadable {}

// It takes no arguments and may use no other port, so the pins are all that it has to go on.
pub fn develop() -> Developed fails Unreadable uses Flash {
  // The greeting is one that a frame's checksum vouched for.
  claim if succeeds {
    any frame.unseal(_) returned some(checked) { checked == result.greeting }
  }

  timings = stopwatch.time_chip()

  // Nothing on the chip says how large its frame is. Only the right size passes the checksum.
  for guess in layout.layouts(timings.size) {
    var votes = List.filled(guess.bits, i32(0))
    add_votes(edit votes, guess, timings.leads, 0)
    decoded = ecc.decode(votes)
    if frame.unseal(decoded) is some(greeting) {
      return Developed { greeting, layout: guess, timings }
    }
  }

  fail Unreadable {}
}

// Adds each pair's lead to the vote on the bit that it holds.
fn add_votes(edit votes: [i32], chosen: Layout, leads: [i8], first_pair: Size) {
  require votes.size == chosen.bits

  for i, lead in leads {
    pair = first_pair + i
    votes[chosen.bit_at(pair)] += i32(lead) * (1 - 2 * i32(Int(layout.is_swapped(pair))))
  }
}
