// These tests run the real main on a simulated machine, with the smallest chip.
import server/scenarios {
  CommandResult, HostProcess, becomes_true, read_file, read_file_bytes, run_command,
}
import sim
import ./frame { Message }

fn with_tool(scene: fn()) {
  scenarios.run(main, autostart: false, files: [("letter", "Dear Rosa")], scene)
}

fn refusal(message: Str) -> CommandResult {
  CommandResult { exit_code: 2, stderr: "wornflash: {message}\n" }
}

const unreadable = CommandResult {
  exit_code: 1,
  stderr: "wornflash: the card is unreadable: it was never written, or has worn away. "
    + "A faded card may still develop on another try.\n",
}

test "a card is written and developed, and developing leaves its file alone" with scenarios {
  with_tool(() => {
    expect run_command("write card Hooray! --size 16") == CommandResult {
      stdout: "Wore the greeting into 131,072 cells. The chip reads as blank.\n",
    }

    before = read_file_bytes("card")
    expect run_command("develop card --plain") == CommandResult { stdout: "Hooray!" }
    expect read_file_bytes("card") == before
    expect before is some(contents) and not contents.contains("Hooray")
  })
}

test "a greeting can come from standard input" with scenarios {
  with_tool(() => {
    expect run_command("write card --size 16", input: " 誕生日\r\n\t🎂\n").exit_code == 0
    expect run_command("develop card --plain") == CommandResult { stdout: " 誕生日\r\n\t🎂\n" }
  })
}

test "a greeting keeps its spaces, whether it's an argument or standard input" with scenarios {
  greeting = " a  b\t\u{a0}e\u{301} \n\n"
  with_tool(() => {
    expect run_command("write typed --size 16 '{greeting}'").exit_code == 0
    expect run_command("write piped --size 16", input: greeting).exit_code == 0
    expect run_command("develop typed --plain") == CommandResult { stdout: greeting }
    expect run_command("develop piped --plain") == CommandResult { stdout: greeting }
  })
}

test "an unwritten card is unreadable" with scenarios {
  with_tool(() => {
    expect run_command("blank card --size 16")
      == CommandResult { stdout: "Made an unwritten chip of 131,072 cells.\n" }
    expect run_command("develop card") == unreadable
    expect run_command("develop card --plain") == unreadable
  })
}

test "a greeting that won't do makes no card" with scenarios {
  with_tool(() => {
    expect run_command("write card --size 16") == refusal("the greeting is empty")
    expect run_command("write card --size 16", input: [0xe9]) == refusal("the greeting isn't UTF-8")
    expect run_command("write card --size 16", input: "x".repeat(60))
      == refusal("the greeting has 60 bytes, but this chip holds 21; try --size 64")
    expect run_command("write card --size 16", input: "x".repeat(40_000))
      == refusal("the greeting has 40000 bytes, but this chip holds 21; the largest holds 32757")
    expect run_command("write card hi --size 24")
      == refusal("--size: must be a power of two from 16 to 16384 (see --help)")
    expect read_file_bytes("card") is none
  })
}

test "a file that isn't a card is reported, and is never overwritten" with scenarios {
  with_tool(() => {
    expect run_command("write letter hi --size 16") == refusal(`"letter": it already exists`)
    expect run_command("blank letter --size 16") == refusal(`"letter": it already exists`)
    expect run_command("develop letter") == refusal("that isn't a card file, or it's damaged")
    expect run_command("develop card") == refusal(`"card": no such file or folder`)
    expect read_file("letter") == "Dear Rosa"
  })
}

test "whatever fails while writing, there's a whole card or none" with scenarios {
  set_time_limit(120s)
  with_tool(() => scenarios.check_all_or_nothing("write card hi --size 16", reads: [
    "develop card",
  ]))
}

test "of two senders who pick the same name, one is refused" with scenarios {
  set_time_limit(120s)
  with_tool(() => {
    scenarios.check_concurrent("write card one --size 16", "write card two --size 16", reads: [
      "develop card",
    ])
  })
}

const blank_dump = CommandResult {
  stdout: "000000  ff ff ff ff ff ff ff ff ff ff ff ff ff ff ff ff\n*\n004000\n",
}

test "a card's life: written, used, erased, developed, and at last worn out" with scenarios {
  with_tool(() => {
    expect run_command("write card Hooray! --size 16").exit_code == 0
    expect run_command("dump card") == blank_dump
    expect run_command("use card") == CommandResult { stdout: "Rewrote every page 1,000 times.\n" }
    expect run_command("dump card").stdout.lines().size == 1025
    expect run_command("develop card --plain") == CommandResult { stdout: "Hooray!" }
    expect run_command("erase card") == CommandResult { stdout: "Erased every page.\n" }
    expect run_command("dump card") == blank_dump
    expect run_command("develop card --plain") == CommandResult { stdout: "Hooray!" }
    expect run_command("use card --rewrites 4294967295").exit_code == 0
    expect run_command("develop card") == unreadable
  })
}

fn contents_of(path: Str) -> List<u8> { read_file_bytes(path) else panic("there's no such file") }

fn saved_chip(path: Str) -> Chip {
  Chip.from_file(contents_of(path)) catch _ { panic("that isn't a card") }
}

// Returns what a chip reads after a pulse that flips about half of its cells. The noise is fixed.
fn quick_cells(take chip: Chip) -> flash.Page {
  with Flash = Socket(chip, 1) {
    Flash.program(0, flash.zero_page, 100)
    Flash.read(0)
  }
}

test "each new card has cells of its own" with scenarios {
  (command, greeting) = each(("write", "Hooray!"), ("blank", ""))
  with_tool(() => {
    for card in ["one", "two"] {
      expect run_command("{command} {card} --size 16 {greeting}").exit_code == 0
    }

    expect quick_cells(saved_chip("one")) != quick_cells(saved_chip("two"))
  })
}

// Where in a card file the cells' wear and their charges begin.
data CellOffsets { wear: Size, charge: Size }

// A card file ends with two bytes of wear for each cell, four more bytes, the cells' charges, and a
// byte for the chip's size.
fn cell_offsets(contents: [u8]) -> CellOffsets {
  charge = contents.size - 1 - flash.cells(16)
  CellOffsets { wear: charge - 4 - 2 * flash.cells(16), charge }
}

fn mean_wear_by_page(path: Str) -> List<Int> {
  contents = contents_of(path)
  start = cell_offsets(contents).wear
  contents[start..start + 2 * flash.cells(16)].chunks(2 * flash.page_cells).map(page => {
    page.chunks(2).map(wear => Int(wear.load_le16(0))).sum() / flash.page_cells
  })
}

// Random data programs half of the cells, give or take 0.2% of the rewrites on a page's average.
test "use wears every page by the rewrites that were asked for, and erase by one" with scenarios {
  with_tool(() => {
    expect run_command("blank card --size 16").exit_code == 0
    expect run_command("use card --rewrites 10000").exit_code == 0
    used = mean_wear_by_page("card")
    expect used.size == 32 and used.all(wear => 4880 < wear < 5120)

    expect run_command("erase card").exit_code == 0
    for page, wear in mean_wear_by_page("card") { expect used[page] <= wear <= used[page] + 1 }
  })
}

test "each run has fresh noise and fresh data" with scenarios {
  var socket = Socket(Chip(16, 1), 2)
  with Flash = edit socket { Flash.program(0, flash.zero_page, 100) }
  with_tool(() => {
    for card in ["one", "two"] { scenarios.write_file(card, socket.chip.to_file()) }
    expect run_command("dump one").stdout != run_command("dump two").stdout

    for card in ["one", "two"] { expect run_command("use {card} --rewrites 1").exit_code == 0 }
    expect run_command("dump one").stdout != run_command("dump two").stdout
  })
}

test "use, erase and dump need a card" with scenarios {
  command = each("use", "erase", "dump")
  with_tool(() => {
    expect run_command("{command} letter") == refusal("that isn't a card file, or it's damaged")
    expect run_command("{command} card") == refusal(`"card": no such file or folder`)
    expect read_file("letter") == "Dear Rosa" and read_file("card") is none
  })
}

test "a count of rewrites that's out of range is told the range that's allowed" with scenarios {
  count = each("-1", "0", "4294967296")
  with_tool(() => {
    expect run_command("use card --rewrites {count}")
      == refusal("--rewrites must be 1 to 4294967295 (see --help)")
  })
}

// Starts with a file named card, whose chip has been through `prepare`.
fn with_card(prepare: fn(edit Socket), scene: fn()) {
  var socket = Socket(Chip(16, 1), 2)
  prepare(edit socket)
  with_tool(() => {
    scenarios.write_file("card", socket.chip.to_file())
    scene()
  })
}

fn with_used_card(scene: fn()) {
  with_card((edit socket) => with Flash, Rig = edit socket { everyday.use(32, 1, 3) }, scene)
}

test "whatever fails while erasing, the card is the old one or the new" with scenarios {
  set_time_limit(120s)
  with_used_card(() => scenarios.check_all_or_nothing("erase card"))
}

test "an erase and a dump at once act as if one ran after the other" with scenarios {
  set_time_limit(120s)
  with_used_card(() => scenarios.check_concurrent("erase card", each("erase card", "dump card")))
}

fn with_written_card(message: Message = :greeting("Hooray!"), scene: fn()) {
  with_card(
    (edit socket) => with Rig = edit socket { sender.write(message, 16) } catch _ {
      panic("it fits")
    },
    scene,
  )
}

test "whatever fails while using, the card is the old one or the new" with scenarios {
  set_time_limit(120s)
  with_written_card(() => scenarios.check_all_or_nothing("use card"))
}

// A million rewrites wear any greeting away, so it only comes back if they were lost.
test "wear isn't lost to a command that read the card before it was saved" with scenarios {
  set_time_limit(120s)
  other = each("erase card", "use card --rewrites 1")
  with_written_card(() => {
    scenarios.check_concurrent(other, "use card --rewrites 1000000", reads: [
      "develop card --plain",
    ])
  })
}

test "whatever fails while making a blank card, there's a whole card or none" with scenarios {
  set_time_limit(120s)
  with_tool(() => scenarios.check_all_or_nothing("blank card --size 16", reads: ["dump card"]))
}

// This overwrites the charge and the wear of the last page, or of all 32.
test "damage among a card's cells counts as wear" with scenarios {
  (pages, expected) = each((1, CommandResult { stdout: "Hooray!" }), (32, unreadable))
  with_written_card(() => {
    var contents = contents_of("card")
    offsets = cell_offsets(contents)
    for cell in (32 - pages) * flash.page_cells..flash.cells(16) {
      contents[offsets.charge + cell] = 0xff
      contents.store_le16(offsets.wear + 2 * cell, 0xffff)
    }

    scenarios.write_file("card", contents)
    expect run_command("develop card --plain") == expected
  })
}

test "a new card never replaces another card" with scenarios {
  with_written_card(() => {
    before = read_file_bytes("card")
    expect run_command("write card hi --size 16") == refusal(`"card": it already exists`)
    expect run_command("blank card --size 16") == refusal(`"card": it already exists`)
    expect read_file_bytes("card") == before
  })
}

test "the card is drawn without color in a pipe" with scenarios {
  with_tool(() => {
    expect run_command("write card Hooray! --size 16").exit_code == 0
    piped = run_command("develop card").stdout
    expect piped.contains(" Hooray! ") and piped.contains("╭") and not piped.contains("\u{1b}")
  })
}

// Returns all that's printed for a card with these rows below its cake.
fn picture_with(rows: List<Text>, caption: Str) -> Text {
  above: List<Text> = [
    "  ╭─┸┸──┸┸──┸┸──┸┸──┸┸──┸┸──┸┸──┸┸──┸┸──┸┸──┸┸──┸┸──┸┸─╮",
    "  │                                                    │",
    "  │                 (   )   (   )   (                  │",
    "  │                 ┃   ┃   ┃   ┃   ┃                  │",
    "  │             ╭───┸───┸───┸───┸───┸───╮              │",
    "  │             │~.~.~.~.~.~.~.~.~.~.~.~│              │",
    "  │             │   *   o   *   o   *   │              │",
    "  │          ═══╧═══════════════════════╧═══           │",
    "  │                                                    │",
  ]
  below: List<Text> = [
    "  │                                                    │",
    "  ╰─┰┰──┰┰──┰┰──┰┰──┰┰──┰┰──┰┰──┰┰──┰┰──┰┰──┰┰──┰┰──┰┰─╯",
  ]
  "{(above + rows + below).join("\n")}\n  {caption}\n"
}

// Writes the greeting on the usual chip. It's drawn as these rows, and the card holds all of it.
fn expect_drawn(greeting: Str, rows: List<Text>) {
  picture = picture_with(rows, "4,194,304 cells timed, 0 of 2,048 bits mended.")
  with_tool(() => {
    expect run_command("write card", input: greeting) == CommandResult {
      stdout: "Wore the greeting into 4,194,304 cells. The chip reads as blank.\n",
    }

    expect run_command("develop card") == CommandResult { stdout: picture }
    expect run_command("develop card --plain") == CommandResult { stdout: greeting }
  })
}

test "pasted text is drawn without its marks, which the card still holds" with scenarios {
  set_time_limit(120s)
  pasted = "Dear \u{2068}Rosa\u{2069}, call me on \u{202a}+1 555 0100\u{202c} after dinner\u{2028}"
    + "\u{200f}מזל טוב!\u{200f}\u{2029}Bye\u{1b}[2J"
  expect_drawn(pasted, [
    `  │   Dear Rosa, call me on +1 555 0100 after dinner   │`,
    `  │   מזל טוב!                                         │`,
    `  │   Bye�[2J                                          │`,
  ])
}

test "a drawing and a wrapped line are drawn as one block" with scenarios {
  set_time_limit(120s)
  cat = "   /\\_/\\\n  ( o.o )   hi\n   > ^ <\n\n"
  expect_drawn(cat + "Many happy returns of the day, from me and from the cat!\n", [
    `  │        /\_/\                                       │`,
    `  │       ( o.o )   hi                                 │`,
    `  │        > ^ <                                       │`,
    `  │                                                    │`,
    `  │     Many happy returns of the day, from me and     │`,
    `  │     from the cat!                                  │`,
  ])
}

test "signs such as the end of a verse are drawn inside the frame" with scenarios {
  set_time_limit(120s)
  numbers = "\u{600}1 \u{601}1 \u{602}1 \u{603}1 \u{604}1 \u{605}1 \u{6dd}1 \u{70f}1 \u{890}1 "
    + "\u{891}1 \u{8e2}1 \u{110bd}1 \u{110cd}1"
  expect_drawn("a\u{6dd}b\n{numbers}", [
    "  │       a\u{6dd}b                                          │",
    "  │       {numbers}       │",
  ])
}

test "on a terminal, the card rises out of the grain" with scenarios {
  with_tool(() => {
    expect run_command("write card Hooray! --size 16").exit_code == 0
    process = scenarios.start_command("develop card", has_terminal: true)
    expect process.wait_for_exit(10s) == 0
    frames = process.terminal_output().split_text("\u{1b}[13A").list()
    [first, .., last] = frames else panic("nothing was redrawn")
    expect frames.size > 10
    expect first.contains("░") and not first.contains("Hooray!")
    expect last.contains(" Hooray! ") and not last.contains("░")
    expect last.contains("131,072 cells timed, 0 of 512 bits mended.")
  })
}

const hunt_file = "What has keys,\n  but opens no locks?\nanswer: piano\nanswer: a piano\n\n"
  + "Where did we meet?\r\n\r\n  (It had a red door.)\r\n\r\n  Answer: Café Straße\r\n"

fn write_with(file: [u8], arguments: Str) -> CommandResult {
  scenarios.write_file("hunt.txt", file)
  run_command("write card {arguments} --riddles hunt.txt")
}

test "a card with riddles reads as blank" with scenarios {
  with_tool(() => {
    expect write_with("Why?\nanswer: x", "Hooray! --size 64") == CommandResult {
      stdout: "Wore the greeting and 1 riddle into 524,288 cells. The chip reads as blank.\n",
    }

    expect run_command("dump card").stdout == blank_dump.stdout.replace("004000", "010000")
  })
}

test "a riddles file that won't do makes no card" with scenarios {
  with_tool(() => {
    expect run_command("write card Hooray! --riddles missing")
      == refusal(`"missing": no such file or folder`)
    expect write_with("Why?\nanswer: ".bytes + [0xe9], "Hooray!")
      == refusal("the riddles file isn't UTF-8")
    expect write_with("\n", "Hooray!") == refusal("the riddles file has no riddle")
    expect write_with("What has keys?\nanswer: piano\n\nWhere did we meet?\n", "Hooray!")
      == refusal("the riddle on line 4 has no answer")
    expect write_with("\nanswer: piano\n", "Hooray!")
      == refusal("the answer on line 2 has no riddle")
    expect write_with("Why?\n\nanswer: \u{200f}\n", "Hooray!")
      == refusal("the answer on line 3 is empty")
    expect read_file_bytes("card") is none
  })
}

test "a riddles file may have 1 MiB, and no more" with scenarios {
  set_time_limit(120s)
  file = "Why?\nanswer: x".pad_end(1 << 20)
  with_tool(() => {
    expect write_with(file + " ", "Hooray! --size 64") == refusal(`"hunt.txt": it's too large`)
    expect write_with(file, "Hooray! --size 64").exit_code == 0
  })
}

test "the greeting, the riddles and 64 bytes an answer have to fit" with scenarios {
  tight = "What has many keys, but no locks?\nanswer: piano\n"
  need = "the greeting and its riddles need"
  with_tool(() => {
    expect write_with(tight, "'Happy birthday, Rosa!' --size 64")
      == refusal("{need} 118 bytes, but this chip holds 117; try --size 128")
    expect write_with("?\nanswer:x\n".repeat(2000), "Hi")
      == refusal("{need} 130002 bytes, but this chip holds 1013; the largest holds 32757")
    expect read_file_bytes("card") is none
    expect write_with(tight, "'Happy birthday, Rosa' --size 64").exit_code == 0
  })
}

fn wrong_answer(number: Int, hint_line: Str = "") -> CommandResult {
  CommandResult {
    exit_code: 4,
    stderr: "wornflash: that isn't the answer to riddle {number}\n{hint_line}",
  }
}

test "a trail of two riddles is followed from write to the greeting" with scenarios {
  set_time_limit(120s)
  first_riddle = picture_with(
    rows: [
      "  │               What has keys,                       │",
      "  │                 but opens no locks?                │",
    ],
    caption: "Riddle 1 of 2.",
  )
  with_tool(() => {
    expect write_with(hunt_file, "'Happy birthday, Rosa!'") == CommandResult {
      stdout: "Wore the greeting and 2 riddles into 4,194,304 cells. The chip reads as blank.\n",
    }

    expect run_command("develop card") == CommandResult { exit_code: 3, stdout: first_riddle }
    expect run_command("use card --rewrites 10000")
      == CommandResult { stdout: "Rewrote every page 10,000 times.\n" }
    expect run_command("develop card --plain --answer ' A  PIANO'")
      == CommandResult { exit_code: 3, stdout: "Where did we meet?\n\n  (It had a red door.)" }
    expect run_command("develop card --answer piano --answer 'Cafe Straße'") == wrong_answer(2)
    answers = "--answer Piano --answer '\u{200e}CAFE\u{301}STRASSE' --answer 'left over'"
    expect run_command("develop card --plain {answers}")
      == CommandResult { stdout: "Happy birthday, Rosa!" }
  })
}

fn with_riddle_card(scene: fn()) {
  with_tool(() => {
    file = "Keys?\nanswer: piano\nTwo less seven?\nanswer: -5\nanswer: --five\n"
    expect write_with(file, "Hooray! --size 128").exit_code == 0
    scene()
  })
}

test "a solved card is drawn as a greeting is, and remembers no progress" with scenarios {
  set_time_limit(120s)
  solved = picture_with(
    ["  │                      Hooray!                       │"],
    "1,048,576 cells timed, 0 of 4,096 bits mended.",
  )
  with_riddle_card(() => {
    expect run_command("erase card").exit_code == 0
    before = read_file_bytes("card")
    expect run_command("develop card --answer piano --answer {each("-5", "--five")}")
      == CommandResult { stdout: solved }
    expect read_file_bytes("card") == before
    expect run_command("develop card --plain") == CommandResult { exit_code: 3, stdout: "Keys?" }
  })
}

test "a wrong answer shows nothing, and a worn-out card is unreadable whatever the answers"
    with scenarios {
  set_time_limit(120s)
  with_riddle_card(() => {
    expect run_command("develop card --answer -5 --answer piano") == wrong_answer(1)
    expect run_command("develop card --answer ''") == wrong_answer(1)
    expect run_command("develop card --plain --answer piano --answer 5") == wrong_answer(2)
    expect run_command("use card --rewrites 1000000").exit_code == 0
    for answers in ["", "--answer organ", "--answer piano --answer -5"] {
      expect run_command("develop card {answers}") == unreadable
    }
  })
}

test "a card with no riddles ignores answers" with scenarios {
  with_written_card(() => {
    expect run_command("develop card --plain --answer a --answer ''")
      == CommandResult { stdout: "Hooray!" }
  })
}

test "a forged trail with a right checksum is unreadable" with scenarios {
  with_written_card(:trail([1, 0, 0xff]), () => {
    expect run_command("develop card") == unreadable
  })
}

test "a riddle can't command the terminal, though --plain gives it exactly" with scenarios {
  riddle = "\u{200f}Why\u{1b}[2J\u{2028}not?"
  with_tool(() => {
    expect write_with("{riddle}\nanswer: x", "Hooray! --size 64").exit_code == 0
    expect run_command("develop card").stdout.lines()[9..11] == [
      "  │                      Why�[2J                       │",
      "  │                      not?                          │",
    ]
    expect run_command("develop card --plain")
      == CommandResult { exit_code: 3, stdout: "\u{200f}Why\u{1b}[2J\nnot?" }
  })
}

test "a pasted line break in a riddle takes one byte of room" with scenarios {
  tight = "What has many keys,\r\u{2028}but no locks?\u{2029}answer: piano\n"
  with_tool(() => {
    expect write_with(tight, "'Happy birthday, Rosa!' --size 64").stderr.contains("need 118 bytes")
    expect write_with(tight, "'Happy birthday, Rosa' --size 64").exit_code == 0
  })
}

const prompt = "Your answer: "

// Waits for the prompt, and returns what the terminal was sent after the first `seen` bytes.
fn up_to_prompt(process: HostProcess, seen: Size = 0) -> Text {
  expect becomes_true(10s, () => process.terminal_output()[seen..].ends_with(prompt))
  process.terminal_output()[seen..].replace("\r\n", "\n")
}

// Types a line, and returns what's shown up to the next prompt.
fn reply_to(process: HostProcess, typed: [u8]) -> Text {
  seen = process.terminal_output().size
  process.type_bytes(typed + "\r".bytes)
  up_to_prompt(process, seen)
}

test "on a terminal, each riddle is asked until it's answered" with scenarios {
  set_time_limit(120s)
  with_riddle_card(() => {
    process = scenarios.start_command("develop card", has_terminal: true)
    first = up_to_prompt(process)
    expect first.contains("░") and first.contains(" Keys? ") and not first.contains("cells")
    expect first.ends_with("\n  Riddle 1 of 2.\n{prompt}")

    expect reply_to(process, "-5") == "Not that. Try again.\n{prompt}"
    expect reply_to(process, [0xe9]) == "Not that. Try again.\n{prompt}"
    expect reply_to(process, "") == prompt
    expect reply_to(process, " \u{200f}") == prompt

    second = reply_to(process, " PIANO")
    expect second.contains(" Two less seven? ") and second.ends_with("  Riddle 2 of 2.\n{prompt}")
    expect not process.terminal_output().contains("Hooray!")

    process.type_text("-5\r")
    expect process.wait_for_exit(10s) == 0
    expect process.terminal_output().contains(" Hooray! ")
    expect process.terminal_output().trim_end().ends_with("0 of 4,096 bits mended.")
  })
}

test "on a terminal, --answer skips a riddle, and the end of input exits with 3" with scenarios {
  set_time_limit(120s)
  sim.set_max_delay(0ms)  // The long line is read a byte at a time, which would take 2 ms each.
  with_riddle_card(() => {
    process = scenarios.start_command("develop card --answer piano", has_terminal: true)
    shown = up_to_prompt(process)
    expect shown.ends_with("  Riddle 2 of 2.\n{prompt}") and not shown.contains("Riddle 1")
    expect reply_to(process, "5".repeat(2 << 20)) == "Not that. Try again.\n{prompt}"
    process.close_input()
    expect process.wait_for_exit(10s) == 3
  })
}

test "a line that's typed during a reveal isn't judged, right or wrong" with scenarios {
  set_time_limit(120s)
  with_riddle_card(() => {
    process = scenarios.start_command("develop card", has_terminal: true)
    expect becomes_true(10s, () => process.terminal_output().contains("░"))
    process.type_text("organ\r\rpiano\r")
    expect up_to_prompt(process).ends_with("\n  Riddle 1 of 2.\n{prompt}")
    expect reply_to(process, "-5") == "Not that. Try again.\n{prompt}"
    expect process.terminal_output().count(prompt) == 2
  })
}

test "nothing is asked in a pipeline, with --plain, or after a wrong --answer" with scenarios {
  set_time_limit(120s)
  with_riddle_card(() => {
    for (process, code) in [
      (
        scenarios.start_command(
          "develop card",
          piped_input: "piano\n-5\n".bytes,
          has_terminal: true,
        ),
        3,
      ),
      (scenarios.start_command("develop card", has_piped_output: true, has_terminal: true), 3),
      (scenarios.start_command("develop card"), 3),
      (scenarios.start_command("develop card --plain", has_terminal: true), 3),
      (scenarios.start_command("develop card --answer organ", has_terminal: true), 4),
    ] {
      expect process.wait_for_exit(10s) == code
      expect not process.stdout().contains(prompt)
    }
  })
}

test "each hint comes after a wrong --answer to its own riddle" with scenarios {
  set_time_limit(120s)
  file = "What has keys, but opens no locks?\nanswer: piano\nhint: It has eighty-eight of them.\n"
    + "answer: a piano\n\nWhere did we meet?\r\n  HINT:  You spilled your coffee. \r\n"
    + "(It had a red door.)\r\nanswer: café\r\n"
  with_tool(() => {
    expect write_with(file, "'Happy birthday, Rosa!'") == CommandResult {
      stdout: "Wore the greeting and 2 riddles into 4,194,304 cells. The chip reads as blank.\n",
    }

    expect read_file_bytes("card") is some(contents) and not contents.contains("eighty-eight")
    expect run_command("develop card --plain")
      == CommandResult { exit_code: 3, stdout: "What has keys, but opens no locks?" }
    expect run_command("develop card --answer organ")
      == wrong_answer(1, "Hint: It has eighty-eight of them.\n")
    expect run_command("develop card --plain --answer 'a piano'")
      == CommandResult { exit_code: 3, stdout: "Where did we meet?\n(It had a red door.)" }
    expect run_command("develop card --plain --answer piano --answer 'the park'")
      == wrong_answer(2, "Hint: You spilled your coffee.\n")
    expect run_command("develop card --plain --answer piano --answer café")
      == CommandResult { stdout: "Happy birthday, Rosa!" }
  })
}

test "a hint that won't do makes no card" with scenarios {
  with_tool(() => {
    expect write_with("\nhint: a\nWhy?\nanswer: x", "Hooray!")
      == refusal("the hint on line 2 has no riddle")
    twice = "What has keys?\nhint: It's heavy.\nanswer: piano\n\nhint: It's loud.\n"
    expect write_with(twice, "Hooray!") == refusal("the hint on line 5 is its riddle's second")
    expect write_with("Why?\nanswer: x\nhint: \u{200f}", "Hooray!")
      == refusal("the hint on line 3 is empty")
    expect read_file_bytes("card") is none
  })
}

test "a hint has to fit, and one that just does survives use and an erase" with scenarios {
  set_time_limit(120s)
  snug = "What has keys?\nhint:  It's black & white. \nanswer: piano\n"
  need = "the greeting and its riddles need"
  with_tool(() => {
    expect write_with(snug, "'Happy birthday, Rosa!' --size 64")
      == refusal("{need} 118 bytes, but this chip holds 117; try --size 128")
    expect read_file_bytes("card") is none
    expect write_with(snug, "'Happy birthday, Rosa' --size 64").exit_code == 0
    expect run_command("use card --rewrites 10000").exit_code == 0
    expect run_command("erase card").exit_code == 0
    expect run_command("develop card --answer ''") == wrong_answer(1, "Hint: It's black & white.\n")
  })
}

test "a hint can't command the terminal, even with --plain" with scenarios {
  with_tool(() => {
    file = "Why?\nhint: \"a\\b\"\t\u{1b}[8m\r\u{202e}c\nanswer: x"
    expect write_with(file, "Hooray! --size 64").exit_code == 0
    expect run_command("develop card --answer y {each("", "--plain")}")
      == wrong_answer(1, "Hint: \"a\\b\"\t�[8m�c\n")
  })
}

test "on a terminal, each wrong answer brings its own riddle's hint" with scenarios {
  set_time_limit(120s)
  sim.set_max_delay(0ms)  // The long line is read a byte at a time, which would take 2 ms each.
  file = "A?\nhint: First\u{1b}[2J\nanswer: a\nB?\nanswer: b\nC?\nanswer: c\nhint: Third\n"
  wrong = "Not that. Try again.\n"
  with_tool(() => {
    expect write_with(file, "Hooray! --size 128").exit_code == 0
    process = scenarios.start_command("develop card", has_terminal: true)
    expect not up_to_prompt(process).contains("First")
    expect reply_to(process, "") == prompt

    first = "{wrong}Hint: First�[2J\n{prompt}"
    expect reply_to(process, "c") == first
    expect reply_to(process, [0xe9]) == first
    expect reply_to(process, "a".repeat((1 << 20) + 1)) == first
    expect reply_to(process, " \u{200f}") == prompt
    expect not reply_to(process, "a").contains("First")

    expect reply_to(process, "a") == "{wrong}{prompt}"
    expect reply_to(process, "b").ends_with("  Riddle 3 of 3.\n{prompt}")
    expect not process.terminal_output().contains("Third")
    expect reply_to(process, "Third") == "{wrong}Hint: Third\n{prompt}"

    process.type_text("c\r")
    expect process.wait_for_exit(10s) == 0
    expect process.terminal_output().count("Hint:") == 4
  })
}

test "an answer with an invisible character makes no card" with scenarios {
  with_tool(() => {
    expect write_with("What has keys?\nanswer: a piano\nanswer: piano\u{200b}\n", "Hooray!")
      == refusal("the answer on line 3 has the invisible character U+200B")
    expect read_file_bytes("card") is none
  })
}

test "a pasted riddles file gives away no answer or hint" with scenarios {
  set_time_limit(120s)
  file = "What has keys,\u{2028}but opens no locks?\u{2028}Hint\u{a0}: It is heavy.\n"
    + "answer: piano\r\u{2028}Answer : a piano\u{2029}\u{200b}\n"
    + "Where did we meet?\r\u{2029}answers: one word\n"
    + "\u{feff}\u{200b}answer\u{2060}: café\u{2028}hint: You spilled your coffee.\n"
  with_tool(() => {
    expect write_with(file, "'Happy birthday, Rosa!'") == CommandResult {
      stdout: "Wore the greeting and 2 riddles into 4,194,304 cells. The chip reads as blank.\n",
    }

    expect run_command("develop card --plain")
      == CommandResult { exit_code: 3, stdout: "What has keys,\nbut opens no locks?" }
    expect run_command("develop card --plain --answer 'a piano'")
      == CommandResult { exit_code: 3, stdout: "Where did we meet?\nanswers: one word" }
    expect run_command("develop card --plain --answer piano --answer 'the park'")
      == wrong_answer(2, "Hint: You spilled your coffee.\n")
    expect run_command("develop card --plain --answer piano --answer café")
      == CommandResult { stdout: "Happy birthday, Rosa!" }
  })
}
