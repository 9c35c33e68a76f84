test "the whole picture" {
  expect Picture("Happy birthday!\n\n🎂 誕生日").draw(false) == [
    "  ╭─┸┸──┸┸──┸┸──┸┸──┸┸──┸┸──┸┸──┸┸──┸┸──┸┸──┸┸──┸┸──┸┸─╮",
    "  │                                                    │",
    "  │                 (   )   (   )   (                  │",
    "  │                 ┃   ┃   ┃   ┃   ┃                  │",
    "  │             ╭───┸───┸───┸───┸───┸───╮              │",
    "  │             │~.~.~.~.~.~.~.~.~.~.~.~│              │",
    "  │             │   *   o   *   o   *   │              │",
    "  │          ═══╧═══════════════════════╧═══           │",
    "  │                                                    │",
    "  │                  Happy birthday!                   │",
    "  │                                                    │",
    "  │                     🎂 誕生日                      │",
    "  │                                                    │",
    "  ╰─┰┰──┰┰──┰┰──┰┰──┰┰──┰┰──┰┰──┰┰──┰┰──┰┰──┰┰──┰┰──┰┰─╯",
  ]
}

test "any greeting stays inside the frame, and can't command the terminal" (text: Text, times: u8) {
  for line in Picture(text.repeat(times % 20)).draw(false) {
    expect unicode.display_width(line) == columns
    expect not line.chars.any(c => c.is_unsafe_to_print())
  }
}

test "long lines and long words are wrapped, and nothing is lost" {
  expect wrapped("hip ".repeat(12) + "hooray") == ["hip ".repeat(11).trim(), "hip hooray"]
  expect wrapped("a".repeat(50)) == ["a".repeat(46), "aaaa"]
  expect wrapped("one\r\ntwo\tthree\n") == ["one", "two three"]
  expect wrapped("\u{1b}[2J") == ["\u{fffd}[2J"]
  expect wrapped("👨‍👩‍👧") == ["👨‍👩‍👧"]
}
