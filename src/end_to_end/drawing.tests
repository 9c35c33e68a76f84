// How a greeting or a riddle is drawn.
import server/scenarios { CommandResult, run_command }
import ../main { picture_with, with_tool, write_with }

test "the card is drawn without color in a pipe" with scenarios {
  with_tool(() => {
    expect run_command("write card Hooray! --size 16").exit_code == 0
    piped = run_command("develop card").stdout
    expect piped.contains(" Hooray! ") and piped.contains("╭") and not piped.contains("\u{1b}")
  })
}

test "on a terminal, the card rises out of the grain" with scenarios {
  with_tool(() => {
    expect run_command("write card Hooray! --size 16").exit_code == 0
    process = scenarios.start_command("develop card", has_terminal: true)
    expect process.wait_for_exit(10s) == 0
    frames = process.terminal_output().split_text("\u{1b}[13A").list()
    [first, .., last] = frames else panic("nothing was redrawn")
    expect frames.size > 10
    expect first.contains("░") and not first.contains("Hooray!")
    expect last.contains(" Hooray! ") and not last.contains("░")
    expect last.contains("131,072 cells timed, 0 of 512 bits mended.")
  })
}

// Writes the greeting on the usual chip. It's drawn as these rows, and the card holds all of it.
fn expect_drawn(greeting: Str, rows: List<Text>) {
  picture = picture_with(rows, "4,194,304 cells timed, 0 of 2,048 bits mended.")
  with_tool(() => {
    expect run_command("write card", input: greeting) == CommandResult {
      stdout: "Wore the greeting into 4,194,304 cells. The chip reads as blank.\n",
    }

    expect run_command("develop card") == CommandResult { stdout: picture }
    expect run_command("develop card --plain") == CommandResult { stdout: greeting }
  })
}

test "pasted text is drawn without its marks, which the card still holds" with scenarios {
  set_time_limit(120s)
  pasted = "Dear \u{2068}Rosa\u{2069}, call me on \u{202a}+1 555 0100\u{202c} after dinner\u{2028}"
    + "\u{200f}מזל טוב!\u{200f}\u{2029}Bye\u{1b}[2J"
  expect_drawn(pasted, [
    `  │   Dear Rosa, call me on +1 555 0100 after dinner   │`,
    `  │   מזל טוב!                                         │`,
    `  │   Bye�[2J                                          │`,
  ])
}

test "a drawing and a wrapped line are drawn as one block" with scenarios {
  set_time_limit(120s)
  cat = "   /\\_/\\\n  ( o.o )   hi\n   > ^ <\n\n"
  expect_drawn(cat + "Many happy returns of the day, from me and from the cat!\n", [
    `  │        /\_/\                                       │`,
    `  │       ( o.o )   hi                                 │`,
    `  │        > ^ <                                       │`,
    `  │                                                    │`,
    `  │     Many happy returns of the day, from me and     │`,
    `  │     from the cat!                                  │`,
  ])
}

test "signs such as the end of a verse are drawn inside the frame" with scenarios {
  set_time_limit(120s)
  numbers = "\u{600}1 \u{601}1 \u{602}1 \u{603}1 \u{604}1 \u{605}1 \u{6dd}1 \u{70f}1 \u{890}1 "
    + "\u{891}1 \u{8e2}1 \u{110bd}1 \u{110cd}1"
  expect_drawn("a\u{6dd}b\n{numbers}", [
    "  │       a\u{6dd}b                                          │",
    "  │       {numbers}       │",
  ])
}

test "a riddle can't command the terminal, though --plain gives it exactly" with scenarios {
  riddle = "\u{200f}Why\u{1b}[2J\u{2028}not?"
  with_tool(() => {
    expect write_with("{riddle}\nanswer: x", "Hooray! --size 64").exit_code == 0
    expect run_command("develop card").stdout.lines()[9..11] == [
      "  │                      Why�[2J                       │",
      "  │                      not?                          │",
    ]
    expect run_command("develop card --plain")
      == CommandResult { exit_code: 3, stdout: "\u{200f}Why\u{1b}[2J\nnot?" }
  })
}
