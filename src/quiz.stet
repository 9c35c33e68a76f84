// Asks for a riddle's answer at the terminal.
import io
import unix { Terminal }
import ./hints
import ./matching
import ./riddles
import ./trail { Gate, Stop }

pub fn can_ask() -> Bool {
  Terminal.is_terminal(:input) and Terminal.is_terminal(:output)
}

// Asks until an answer is right, and returns what's behind the riddle. Returns none if input ends.
pub fn ask(gate: Gate) -> Stop? {
  claim if succeeds and result is some(next) {
    any Gate.open(opened, _) returned some(behind) { opened == gate and behind == next }
  }

  // Only this riddle's hint is given, and only for a line that didn't open it or was too long to.
  claim before hints.line(hint) {
    hint == gate.hint
      and if last io.read_stdin_line returned line {
        last Gate.open(tried, answer) returned none and tried == gate and line == answer
      } else {
        io.read_stdin_line failed io.Error { reason: :too_large, .. }
      }
  }

  loop {
    say("Your answer: ")

    // No answer is longer than the file that it came from.
    line = io.read_stdin_line(riddles.max_file_bytes) catch io.Error { reason: :too_large, .. } {
      say_wrong(gate)
      continue
    }

    answer = line else {
      say("\n")
      return none
    }

    if answer.utf8() is some(text) and matching.is_empty(text) { continue }
    if gate.open(answer) is some(next) { return next }
    say_wrong(gate)
  }
}

fn say_wrong(gate: Gate) { say("Not that. Try again.\n{hints.line(gate.hint)}") }

fn say(words: Str) { io.write_stdout(words) }
