// Types at the built program while it reveals a card. Only a real terminal echoes what's typed.
import exec { Exec }
import net
import tasks
import extra/tui

// Runs its argument, and only reports the exit code if the terminal has been left as it was.
const harness = `export TERM=xterm; stty erase ^H; modes=$(stty -g); eval "$1"; code=$?; `
  + `[ "$(stty -g)" = "$modes" ] && echo "exit $code"`

// A shell on a terminal of 80 by 60, and what's on its screen.
type Session { shell: exec.Child, terminal: net.ConnId, pane: tui.Pane }

fn Session.new(script: Str) -> Session {
  options = exec.Start {
    input: :terminal,
    output: :terminal,
    error: :terminal,
    columns: 80,
    rows: 60,
    input_permit: exec.any_input(),
  }

  command = exec.any_command(["sh", "-c", harness, "sh", script])
  :started(shell) = exec.start(command, options) else panic("the shell didn't start")
  terminal = Exec.stream(shell, :input) else panic("the shell has no terminal")
  Session { shell, terminal, pane: tui.Pane.new(80, 60, 0) }
}

fn Session.screen(self) -> Text { @pane.frame(0).text().trim_end() }

fn Session.wait_until(edit self, is_reached: fn(Str) -> Bool) {
  while not is_reached(@screen()) {
    sent = tasks.limit_waits(60s, () => @terminal.next()) catch _ { none }
    bytes = sent else {
      Console.print(@screen())
      panic("nothing more came")
    }

    _ = @pane.push(bytes)
  }
}

fn Session.wait_for(edit self, text: Str) { @wait_until(screen => screen.contains(text)) }

fn Session.wait_for_prompt(edit self) { @wait_until(screen => screen.ends_with("Your answer:")) }

fn Session.press(self, keys: [u8]) { @terminal.add(keys) }

// Returns the screen that's left.
fn Session.finish(edit self) -> Text {
  @wait_until(screen => screen.lines().last() is some(line) and line.starts_with("exit "))
  @screen()
}

// Solves the card with riddles, and presses the keys while the second one rises out of the grain.
fn solve(keys: [u8]) -> Text {
  var session = Session("$PROGRAM develop hunt")
  session.wait_for_prompt()
  session.press("piano\r")
  session.wait_for("Riddle 2 of 2.")
  session.press(keys)
  session.wait_for_prompt()
  session.press("café\r")
  session.wait_for("Hooray")
  session.finish()
}

// Runs the script, and presses the keys while the greeting rises out of the grain.
fn watch(script: Str, keys: [u8]) -> Text {
  var session = Session(script)
  session.wait_for("astray")
  session.press(keys)
  session.finish()
}

fn check(screen: Str, expected: Str) {
  if screen != expected {
    Console.print("The screen should be:\n{expected}\nBut it's:\n{screen}")
    panic("the screen is wrong")
  }
}

const ctrl_c = "\u{3}"
const ctrl_backslash = "\u{1c}"

// More than the terminal holds, if nobody reads it.
const long_paste = "Happy birthday to you\r".repeat(1500)

fn check_that_keys_change_nothing() {
  every_key = List
    .filled_by(256, n => u8.wrap(n))
    .filter(key => not ctrl_c.has(key) and not ctrl_backslash.has(key))
  bursts: List<Text> = [
    "\r\r\r",
    "park\r",
    "café\r",
    "park",
    "\u{13}",
    "x".repeat(5000),
    long_paste,
  ]
  solved = solve("")
  if solved.lines().size != 3 * 13 + 3 or solved.contains("░") { panic("the cards aren't clean") }
  all_keys = bursts.map(keys => copy keys.bytes) + [every_key]
  for screen in tasks.map(all_keys, keys => solve(keys)) { check(screen, solved) }
}

fn check_every_way_to_start() {
  greeted = watch("$PROGRAM develop card", "")
  scripts: List<Text> = [
    "$PROGRAM develop card",
    "$PROGRAM develop card < /dev/null",
    "echo | $PROGRAM develop card",
    "NO_COLOR=1 $PROGRAM develop card",
    "set -m; $PROGRAM develop card",
  ]

  screens = tasks.map(scripts, script => watch(script, "park\r\r\r\u{1a}park"))
  for screen in screens { check(screen, greeted) }

  // The shell has the keys while a job is in the background, and the job mustn't be stopped.
  var background = Session("set -m; $PROGRAM develop card & wait $!")
  check(background.finish(), greeted)

  // What's typed while the chip is timed has been echoed by the time that the reveal begins.
  var early = Session("until [ -e go ]; do sleep 0.1; done; $PROGRAM develop card")
  early.press("x".repeat(70))
  early.wait_for("x".repeat(70))
  var starter = Session("touch go")
  check(starter.finish(), "exit 0")
  check(early.finish(), greeted)
}

// Where there's no room for the grain, or no way to redraw it, an early answer is dropped too.
fn check_without_grain() {
  for script in ["stty rows 10; $PROGRAM develop hunt", "TERM=dumb $PROGRAM develop hunt"] {
    var session = Session(script)
    session.wait_for_prompt()
    session.press("piano\rpark\r")
    session.wait_for("Riddle 2 of 2.")
    session.wait_for_prompt()
    session.press("\u{4}")
    ending = session.finish().lines().last_items(3).join("\n")
    check(ending, "  Riddle 2 of 2.\nYour answer:\nexit 3")
  }
}

// The key ends develop by its signal, and reaches the script that ran it too.
fn check_ending(script: Str, keys: Str, code: Int) {
  screen = watch("ulimit -c 0; trap 'echo trapped' INT QUIT; {script}", keys)
  ending = screen.lines().last_items(2).join("\n")
  check(ending, "trapped\nexit {code}")
  if screen.contains("mended") { panic("the reveal went on") }
}

fn check_every_way_to_end() {
  check_ending("$PROGRAM develop card", ctrl_c, 130)
  check_ending("$PROGRAM develop card", long_paste + "\u{16}" + ctrl_c, 130)
  check_ending("$PROGRAM develop card < /dev/null", ctrl_c, 130)
  check_ending("$PROGRAM develop card", ctrl_backslash, 131)

  for (name, code) in [("TERM", 143), ("HUP", 129)] {
    var session = Session("sh -c 'echo $$ > pid; exec $PROGRAM develop card'")
    session.wait_for("astray")
    var killer = Session("kill -{name} $(cat pid)")
    check(killer.finish(), "exit 0")
    check(session.finish().lines().last() else "", "exit {code}")
  }
}

fn main() {
  var sender = Session(
    `printf 'Keys?\nanswer: piano\nWhere?\nanswer: café\nhint: Coffee.\n' > riddles`
      + " && $PROGRAM write hunt Hooray --riddles riddles > out && $PROGRAM write card Hooray > out"
  )

  check(sender.finish(), "exit 0")
  check_that_keys_change_nothing()
  check_every_way_to_start()
  check_without_grain()
  check_every_way_to_end()
}
