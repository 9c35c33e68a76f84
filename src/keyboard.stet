// Keeps what's typed during a reveal off the screen, and away from the next prompt.
//
// std/terminal's raw modes would turn Ctrl-C into a byte, which wouldn't end the script that ran
// us, and couldn't be read if standard input is a pipe. So this sets the terminal's flags itself.
import exec { Exec, TerminalModes }
import io
import net
import sockets { Signals }
import tasks
import unix { InputMode, Process, Terminal }

// The keys of the terminal that standard output is on, if it's on one. Each Keyboard holds a
// descriptor until the program ends, so make just one.
pub type Keyboard { terminal: net.ConnId? }

pub fn Keyboard.new() -> Keyboard {
  if Terminal.is_terminal(:output) and Exec.standard_stream(:output) is :ok(terminal) {
    return Keyboard { terminal }
  }

  Keyboard { terminal: none }
}

// A job in the background has no keys, and would be stopped if it changed the terminal's modes.
pub fn Keyboard.is_ours(self) -> Bool {
  if @terminal is some(terminal) and Exec.foreground(terminal) is :ok(group) {
    return group == Process.identity().process_group
  }

  Terminal.is_terminal(:output)
}

// Drawing stops at its next wait, so this is only used up if the terminal takes no more output.
const time_to_stop = 2s

// Runs the work with nothing echoed, drops what has been typed, and leaves the terminal as it was.
// A signal such as Ctrl-C's cancels the work, and then ends the program.
pub fn Keyboard.while_muted(self, work: fn() fails io.Error) {
  (_, received) = sockets.until_signal([:int, :quit, :term, :hup], time_to_stop, () => {
    _muted = mute(@terminal)
    tasks.cancel_when(work, drop_keys)
  })

  if received is some(signal) {
    Signals.exit_with_signal(signal)
    tasks.quit(signal.exit_code())
  }
}

// What the terminal has to be given back.
unique type Muted { found: (net.ConnId, TerminalModes)?, mode: InputMode? }
  cleanup unmute(found, mode)

fn mute(terminal: net.ConnId?) -> Muted {
  found = if terminal is some(open) and Exec.modes(open) is :ok(modes) {
    (open, modes)
  } else {
    none
  }

  // The runtime undoes this after a panic too, and leaving it discards all unread input.
  mode = if Terminal.set_input_mode(:no_echo) is :done(previous) { previous } else { none }
  if found is some((open, modes)) { _ = Exec.set_modes(open, muted(modes)) }
  Muted { found, mode }
}

// Only Ctrl-C and Ctrl-\ still do anything. After Ctrl-Z, the shell would write over the picture.
fn muted(take modes: TerminalModes) -> TerminalModes {
  modes.set([:echo, :echonl, :icanon, :iexten, :ixon], false)
  modes.set_character(:susp, 0)
  modes
}

// Echo is back before the input is discarded, so that no key is kept without being shown.
fn unmute(found: (net.ConnId, TerminalModes)?, mode: InputMode?) {
  if found is some((open, modes)) { _ = Exec.set_modes(open, modes) }
  if mode is some(previous) { _ = Terminal.set_input_mode(previous) }
}

// Unread, a long paste would back up ahead of Ctrl-C, and its end would reach the next prompt.
// This only returns when it's canceled.
fn drop_keys() {
  while Terminal.is_terminal(:input) {
    line = io.read_stdin_line(max_line_bytes: 0) catch e {
      if e.reason is :too_large { continue } else { break }
    }

    if line is none { break }
  }

  _ = tasks.sleep(forever)
}
