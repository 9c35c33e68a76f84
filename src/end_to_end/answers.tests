// Following a trail with --answer, and the hints that wrong answers bring.
import server/scenarios { CommandResult, read_file_bytes, run_command }
import ../main {
  picture_with, unreadable, with_riddle_card, with_tool, with_written_card, write_with,
  wrong_answer,
}

const hunt_file = "What has keys,\n  but opens no locks?\nanswer: piano\nanswer: a piano\n\n"
  + "Where did we meet?\r\n\r\n  (It had a red door.)\r\n\r\n  Answer: Café Straße\r\n"

test "a trail of two riddles is followed from write to the greeting" with scenarios {
  set_time_limit(120s)
  first_riddle = picture_with(
    rows: [
      "  │               What has keys,                       │",
      "  │                 but opens no locks?                │",
    ],
    caption: "Riddle 1 of 2.",
  )
  with_tool(() => {
    expect write_with(hunt_file, "'Happy birthday, Rosa!'") == CommandResult {
      stdout: "Wore the greeting and 2 riddles into 4,194,304 cells. The chip reads as blank.\n",
    }

    expect run_command("develop card") == CommandResult { exit_code: 3, stdout: first_riddle }
    expect run_command("use card --rewrites 10000")
      == CommandResult { stdout: "Rewrote every page 10,000 times.\n" }
    expect run_command("develop card --plain --answer ' A  PIANO'")
      == CommandResult { exit_code: 3, stdout: "Where did we meet?\n\n  (It had a red door.)" }
    expect run_command("develop card --answer piano --answer 'Cafe Straße'") == wrong_answer(2)
    answers = "--answer Piano --answer '\u{200e}CAFE\u{301}STRASSE' --answer 'left over'"
    expect run_command("develop card --plain {answers}")
      == CommandResult { stdout: "Happy birthday, Rosa!" }
  })
}

test "a solved card is drawn as a greeting is, and remembers no progress" with scenarios {
  set_time_limit(120s)
  solved = picture_with(
    ["  │                      Hooray!                       │"],
    "1,048,576 cells timed, 0 of 4,096 bits mended.",
  )
  with_riddle_card(() => {
    expect run_command("erase card").exit_code == 0
    before = read_file_bytes("card")
    expect run_command("develop card --answer piano --answer {each("-5", "--five")}")
      == CommandResult { stdout: solved }
    expect read_file_bytes("card") == before
    expect run_command("develop card --plain") == CommandResult { exit_code: 3, stdout: "Keys?" }
  })
}

test "a wrong answer shows nothing, and a worn-out card is unreadable whatever the answers"
    with scenarios {
  set_time_limit(120s)
  with_riddle_card(() => {
    expect run_command("develop card --answer -5 --answer piano") == wrong_answer(1)
    expect run_command("develop card --answer ''") == wrong_answer(1)
    expect run_command("develop card --plain --answer piano --answer 5") == wrong_answer(2)
    expect run_command("use card --rewrites 1000000").exit_code == 0
    for answers in ["", "--answer organ", "--answer piano --answer -5"] {
      expect run_command("develop card {answers}") == unreadable
    }
  })
}

test "a card with no riddles ignores answers" with scenarios {
  with_written_card(() => {
    expect run_command("develop card --plain --answer a --answer ''")
      == CommandResult { stdout: "Hooray!" }
  })
}

test "a forged trail with a right checksum is unreadable" with scenarios {
  with_written_card(:trail([1, 0, 0xff]), () => {
    expect run_command("develop card") == unreadable
  })
}

test "each hint comes after a wrong --answer to its own riddle" with scenarios {
  set_time_limit(120s)
  file = "What has keys, but opens no locks?\nanswer: piano\nhint: It has eighty-eight of them.\n"
    + "answer: a piano\n\nWhere did we meet?\r\n  HINT:  You spilled your coffee. \r\n"
    + "(It had a red door.)\r\nanswer: café\r\n"
  with_tool(() => {
    expect write_with(file, "'Happy birthday, Rosa!'") == CommandResult {
      stdout: "Wore the greeting and 2 riddles into 4,194,304 cells. The chip reads as blank.\n",
    }

    expect read_file_bytes("card") is some(contents) and not contents.contains("eighty-eight")
    expect run_command("develop card --plain")
      == CommandResult { exit_code: 3, stdout: "What has keys, but opens no locks?" }
    expect run_command("develop card --answer organ")
      == wrong_answer(1, "Hint: It has eighty-eight of them.\n")
    expect run_command("develop card --plain --answer 'a piano'")
      == CommandResult { exit_code: 3, stdout: "Where did we meet?\n(It had a red door.)" }
    expect run_command("develop card --plain --answer piano --answer 'the park'")
      == wrong_answer(2, "Hint: You spilled your coffee.\n")
    expect run_command("develop card --plain --answer piano --answer café")
      == CommandResult { stdout: "Happy birthday, Rosa!" }
  })
}

test "a hint can't command the terminal, even with --plain" with scenarios {
  with_tool(() => {
    file = "Why?\nhint: \"a\\b\"\t\u{1b}[8m\r\u{202e}c\nanswer: x"
    expect write_with(file, "Hooray! --size 64").exit_code == 0
    expect run_command("develop card --answer y {each("", "--plain")}")
      == wrong_answer(1, "Hint: \"a\\b\"\t�[8m�c\n")
  })
}
