// What the tests in end_to_end/ share. They run the real main on a simulated machine, mostly with
// the smallest chip.
import server/scenarios { CommandResult, read_file_bytes, run_command }
import ./frame { Message }

pub fn with_tool(scene: fn()) {
  scenarios.run(main, autostart: false, files: [("letter", "Dear Rosa")], scene)
}

// Starts with a file named card, whose chip has been through `prepare`.
pub fn with_card(prepare: fn(edit Socket), scene: fn()) {
  var socket = Socket(Chip(16, 1), 2)
  prepare(edit socket)
  with_tool(() => {
    scenarios.write_file("card", socket.chip.to_file())
    scene()
  })
}

pub fn with_written_card(message: Message = :greeting("Hooray!"), scene: fn()) {
  with_card((edit socket) => with Rig = edit socket { sender.write(message, 16) }, scene)
}

pub fn write_with(file: [u8], arguments: Str) -> CommandResult {
  scenarios.write_file("hunt.txt", file)
  run_command("write card {arguments} --riddles hunt.txt")
}

pub fn with_riddle_card(scene: fn()) {
  with_tool(() => {
    file = "Keys?\nanswer: piano\nTwo less seven?\nanswer: -5\nanswer: --five\n"
    expect write_with(file, "Hooray! --size 128").exit_code == 0
    scene()
  })
}

pub fn contents_of(path: Str) -> List<u8> {
  read_file_bytes(path) else panic("there's no such file")
}

pub fn refusal(message: Str) -> CommandResult {
  CommandResult { exit_code: 2, stderr: "wornflash: {message}\n" }
}

pub fn wrong_answer(number: Int, hint_line: Str = "") -> CommandResult {
  CommandResult {
    exit_code: 4,
    stderr: "wornflash: that isn't the answer to riddle {number}\n{hint_line}",
  }
}

pub const unreadable = CommandResult {
  exit_code: 1,
  stderr: "wornflash: the card is unreadable: it was never written, or has worn away. "
    + "A faded card may still develop on another try.\n",
}

pub const blank_dump = CommandResult {
  stdout: "000000  ff ff ff ff ff ff ff ff ff ff ff ff ff ff ff ff\n*\n004000\n",
}

// Returns all that's printed for a card with these rows below its cake.
pub fn picture_with(rows: List<Text>, caption: Str) -> Text {
  above: List<Text> = [
    "  ╭─┸┸──┸┸──┸┸──┸┸──┸┸──┸┸──┸┸──┸┸──┸┸──┸┸──┸┸──┸┸──┸┸─╮",
    "  │                                                    │",
    "  │                 (   )   (   )   (                  │",
    "  │                 ┃   ┃   ┃   ┃   ┃                  │",
    "  │             ╭───┸───┸───┸───┸───┸───╮              │",
    "  │             │~.~.~.~.~.~.~.~.~.~.~.~│              │",
    "  │             │   *   o   *   o   *   │              │",
    "  │          ═══╧═══════════════════════╧═══           │",
    "  │                                                    │",
  ]
  below: List<Text> = [
    "  │                                                    │",
    "  ╰─┰┰──┰┰──┰┰──┰┰──┰┰──┰┰──┰┰──┰┰──┰┰──┰┰──┰┰──┰┰──┰┰─╯",
  ]
  "{(above + rows + below).join("\n")}\n  {caption}\n"
}
