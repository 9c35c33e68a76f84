// Answering riddles at a terminal.
import sim
import server/scenarios { HostProcess, becomes_true }
import ../main { with_riddle_card, with_tool, write_with }

const prompt = "Your answer: "

// Waits for the prompt, and returns what the terminal was sent after the first `seen` bytes.
fn up_to_prompt(process: HostProcess, seen: Size = 0) -> Text {
  expect becomes_true(10s, () => process.terminal_output()[seen..].ends_with(prompt))
  process.terminal_output()[seen..].replace("\r\n", "\n")
}

// Types a line, and returns what's shown up to the next prompt.
fn reply_to(process: HostProcess, typed: [u8]) -> Text {
  seen = process.terminal_output().size
  process.type_bytes(typed + "\r".bytes)
  up_to_prompt(process, seen)
}

test "on a terminal, each riddle is asked until it's answered" with scenarios {
  set_time_limit(120s)
  with_riddle_card(() => {
    process = scenarios.start_command("develop card", has_terminal: true)
    first = up_to_prompt(process)
    expect first.contains("░") and first.contains(" Keys? ") and not first.contains("cells")
    expect first.ends_with("\n  Riddle 1 of 2.\n{prompt}")

    expect reply_to(process, "-5") == "Not that. Try again.\n{prompt}"
    expect reply_to(process, [0xe9]) == "Not that. Try again.\n{prompt}"
    expect reply_to(process, "") == prompt
    expect reply_to(process, " \u{200f}") == prompt

    second = reply_to(process, " PIANO")
    expect second.contains(" Two less seven? ") and second.ends_with("  Riddle 2 of 2.\n{prompt}")
    expect not process.terminal_output().contains("Hooray!")

    process.type_text("-5\r")
    expect process.wait_for_exit(10s) == 0
    expect process.terminal_output().contains(" Hooray! ")
    expect process.terminal_output().trim_end().ends_with("0 of 4,096 bits mended.")
  })
}

test "on a terminal, --answer skips a riddle, and the end of input exits with 3" with scenarios {
  set_time_limit(120s)
  sim.set_max_delay(0ms)  // The long line is read a byte at a time, which would take 2 ms each.
  with_riddle_card(() => {
    process = scenarios.start_command("develop card --answer piano", has_terminal: true)
    shown = up_to_prompt(process)
    expect shown.ends_with("  Riddle 2 of 2.\n{prompt}") and not shown.contains("Riddle 1")
    expect reply_to(process, "5".repeat(2 << 20)) == "Not that. Try again.\n{prompt}"
    process.close_input()
    expect process.wait_for_exit(10s) == 3
  })
}

test "on a terminal, each wrong answer brings its own riddle's hint" with scenarios {
  set_time_limit(120s)
  sim.set_max_delay(0ms)  // The long line is read a byte at a time, which would take 2 ms each.
  file = "A?\nhint: First\u{1b}[2J\nanswer: a\nB?\nanswer: b\nC?\nanswer: c\nhint: Third\n"
  wrong = "Not that. Try again.\n"
  with_tool(() => {
    expect write_with(file, "Hooray! --size 128").exit_code == 0
    process = scenarios.start_command("develop card", has_terminal: true)
    expect not up_to_prompt(process).contains("First")
    expect reply_to(process, "") == prompt

    first = "{wrong}Hint: First�[2J\n{prompt}"
    expect reply_to(process, "c") == first
    expect reply_to(process, [0xe9]) == first
    expect reply_to(process, "a".repeat((1 << 20) + 1)) == first
    expect reply_to(process, " \u{200f}") == prompt
    expect not reply_to(process, "a").contains("First")

    expect reply_to(process, "a") == "{wrong}{prompt}"
    expect reply_to(process, "b").ends_with("  Riddle 3 of 3.\n{prompt}")
    expect not process.terminal_output().contains("Third")
    expect reply_to(process, "Third") == "{wrong}Hint: Third\n{prompt}"

    process.type_text("c\r")
    expect process.wait_for_exit(10s) == 0
    expect process.terminal_output().count("Hint:") == 4
  })
}

test "a line that's typed during a reveal isn't judged, right or wrong" with scenarios {
  set_time_limit(120s)
  with_riddle_card(() => {
    process = scenarios.start_command("develop card", has_terminal: true)
    expect becomes_true(10s, () => process.terminal_output().contains("░"))
    process.type_text("organ\r\rpiano\r")
    expect up_to_prompt(process).ends_with("\n  Riddle 1 of 2.\n{prompt}")
    expect reply_to(process, "-5") == "Not that. Try again.\n{prompt}"
    expect process.terminal_output().count(prompt) == 2
  })
}

test "nothing is asked in a pipeline, with --plain, or after a wrong --answer" with scenarios {
  set_time_limit(120s)
  with_riddle_card(() => {
    for (process, code) in [
      (
        scenarios.start_command(
          "develop card",
          piped_input: "piano\n-5\n".bytes,
          has_terminal: true,
        ),
        3,
      ),
      (scenarios.start_command("develop card", has_piped_output: true, has_terminal: true), 3),
      (scenarios.start_command("develop card"), 3),
      (scenarios.start_command("develop card --plain", has_terminal: true), 3),
      (scenarios.start_command("develop card --answer organ", has_terminal: true), 4),
    ] {
      expect process.wait_for_exit(10s) == code
      expect not process.stdout().contains(prompt)
    }
  })
}
