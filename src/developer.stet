// Turns the timings of a chip's cells back into the message.
import ./ecc
import ./flash { Flash }
import ./frame { Message }
import ./layout { Layout }
import ./stopwatch { Timings }

pub type Developed { pub readonly message: Message, pub readonly layout: Layout, timings: Timings }
  where @message.bytes().size <= @layout.room()

// The chip was never written, or its message has worn away. There's no telling which.
pub data Unreadable {}

// It takes no arguments and may use no other operation, so the pins are all that it has to go on.
pub fn develop() -> Developed fails Unreadable uses Flash.program, Flash.erase, Flash.read {
  // The message is one that a frame's checksum vouched for.
  claim if succeeds {
    any frame.unseal(_) returned some(checked) { checked == result.message }
  }

  timings = stopwatch.time_chip()

  // Nothing on the chip says how large its frame is. Only the right size passes the checksum.
  for guess in layout.layouts(timings.size) {
    var votes = List.filled(guess.bits, i32(0))
    add_votes(edit votes, guess, timings.leads, 0)
    decoded = ecc.decode(votes)
    if frame.unseal(decoded) is some(message) {
      return Developed { message, layout: guess, timings }
    }
  }

  fail Unreadable {}
}

// How many of the coded bits were wrong or undecided, once this many cells had been timed.
pub data Stage { cells: Size, wrong_bits: Size }

// Looks back at how the votes settled. The stages run from one copy of the frame to the whole chip.
pub fn Developed.stages(self) -> List<Stage> {
  leads = @timings.leads
  coded = ecc.encode(frame.seal(@message, @layout.frame_size()))
  var stages = List<Stage>(), votes = List.filled(@layout.bits, i32(0)), counted: Size = 0
  while counted < leads.size {
    // Noise shrinks with the square root of the count, so even progress takes ever longer steps.
    end = min(max(counted + counted / 5, @layout.bits), leads.size)
    add_votes(edit votes, @layout, leads[counted..end], counted)
    counted = end

    var wrong_bits: Size = 0
    for at, bit in coded {
      wrong_bits += Int(if bit { votes[at] <= 0 } else { votes[at] >= 0 })
    }

    stages.push(Stage { cells: 2 * counted, wrong_bits })
  }

  stages
}

// Adds each pair's lead to the vote on the bit that it holds.
fn add_votes(edit votes: [i32], chosen: Layout, leads: [i8], first_pair: Size) {
  require votes.size == chosen.bits

  for i, lead in leads {
    pair = first_pair + i
    votes[chosen.bit_at(pair)] += i32(lead) * (1 - 2 * i32(Int(layout.is_swapped(pair))))
  }
}
