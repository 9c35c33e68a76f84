// Types at the built program while it reveals a card. Only a real terminal echoes what's typed.
import exec { Exec }
import net
import tasks
import extra/tui

// A shell on a terminal of 80 by 60, and what's on its screen.
type Session { shell: exec.Child, terminal: net.ConnId, pane: tui.Pane }

fn Session.new(script: Str) -> Session {
  options = exec.Start {
    input: :terminal,
    output: :terminal,
    error: :terminal,
    columns: 80,
    rows: 60,
    input_permit: exec.any_input(),
  }

  command = exec.any_shell("sh", "export TERM=xterm; {script}; echo \"exit $?\"")
  :started(shell) = exec.start(command, options) else panic("the shell didn't start")
  terminal = Exec.stream(shell, :input) else panic("the shell has no terminal")
  Session { shell, terminal, pane: tui.Pane.new(80, 60, 0) }
}

fn Session.screen(self) -> Text { @pane.frame(0).text().trim_end() }

fn Session.wait_until(edit self, is_reached: fn(Str) -> Bool) {
  while not is_reached(@screen()) {
    sent = tasks.limit_waits(60s, () => @terminal.next()) catch _ { none }
    _ = @pane.push(sent else panic("nothing more came after:\n{@screen()}"))
  }
}

fn Session.wait_for(edit self, text: Str) { @wait_until(screen => screen.contains(text)) }

fn Session.wait_for_prompt(edit self) { @wait_until(screen => screen.ends_with("Your answer:")) }

fn Session.press(self, keys: Str) { @terminal.add(keys) }

// Returns the screen that's left.
fn Session.finish(edit self) -> Text {
  @wait_until(screen => screen.lines().last() is some(line) and line.starts_with("exit "))
  @screen()
}

// Solves the card with riddles, and presses the keys while the second one rises out of the grain.
fn solve(keys: Str) -> Text {
  var session = Session("$PROGRAM develop hunt")
  session.wait_for_prompt()
  session.press("piano\r")
  session.wait_for("Riddle 2 of 2.")
  session.press(keys)
  session.wait_for_prompt()
  session.press("café\r")
  session.wait_until(screen => screen.contains("exit ") or screen.contains("Not that."))
  session.screen()
}

// Runs the script, and presses the keys while the greeting rises out of the grain.
fn watch(script: Str, keys: Str) -> Text {
  var session = Session(script)
  session.wait_for("astray")
  session.press(keys)
  session.finish()
}

fn check(screen: Str, expected: Str) {
  if screen != expected {
    Console.print("The screen should be:\n{expected}\nBut it's:\n{screen}")
    panic("the screen is wrong")
  }
}

fn main() {
  var sender = Session(
    `printf 'Keys?\nanswer: piano\nWhere?\nanswer: café\nhint: Coffee.\n' > riddles`
      + " && $PROGRAM write hunt Hooray --riddles riddles > out && $PROGRAM write card Hooray > out"
  )

  check(sender.finish(), "exit 0")

  solved = solve("")
  check(solve("\r\r\r"), solved)
  check(solve("park\r"), solved)

  greeted = watch("$PROGRAM develop card", "")
  check(watch("$PROGRAM develop card", "\r\r\r"), greeted)
}
