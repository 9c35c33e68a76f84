// Which riddles files `write` takes, and how much room they need.
import server/scenarios { CommandResult, read_file_bytes, run_command }
import ../main { blank_dump, refusal, with_tool, write_with, wrong_answer }

test "a card with riddles reads as blank" with scenarios {
  with_tool(() => {
    expect write_with("Why?\nanswer: x", "Hooray! --size 64") == CommandResult {
      stdout: "Wore the greeting and 1 riddle into 524,288 cells. The chip reads as blank.\n",
    }

    expect run_command("dump card").stdout == blank_dump.stdout.replace("004000", "010000")
  })
}

test "a pasted riddles file gives away no answer or hint" with scenarios {
  set_time_limit(120s)
  file = "What has keys,\u{2028}but opens no locks?\u{2028}Hint\u{a0}: It is heavy.\n"
    + "answer: piano\r\u{2028}Answer : a piano\u{2029}\u{200b}\n"
    + "Where did we meet?\r\u{2029}answers: one word\n"
    + "\u{feff}\u{200b}answer\u{2060}: café\u{2028}hint: You spilled your coffee.\n"
  with_tool(() => {
    expect write_with(file, "'Happy birthday, Rosa!'") == CommandResult {
      stdout: "Wore the greeting and 2 riddles into 4,194,304 cells. The chip reads as blank.\n",
    }

    expect run_command("develop card --plain")
      == CommandResult { exit_code: 3, stdout: "What has keys,\nbut opens no locks?" }
    expect run_command("develop card --plain --answer 'a piano'")
      == CommandResult { exit_code: 3, stdout: "Where did we meet?\nanswers: one word" }
    expect run_command("develop card --plain --answer piano --answer 'the park'")
      == wrong_answer(2, "Hint: You spilled your coffee.\n")
    expect run_command("develop card --plain --answer piano --answer café")
      == CommandResult { stdout: "Happy birthday, Rosa!" }
  })
}

test "a riddles file that won't do makes no card" with scenarios {
  with_tool(() => {
    expect run_command("write card Hooray! --riddles missing")
      == refusal(`"missing": no such file or folder`)
    expect write_with("Why?\nanswer: ".bytes + [0xe9], "Hooray!")
      == refusal("the riddles file isn't UTF-8")
    expect write_with("\n", "Hooray!") == refusal("the riddles file has no riddle")
    expect write_with("What has keys?\nanswer: piano\n\nWhere did we meet?\n", "Hooray!")
      == refusal("the riddle on line 4 has no answer")
    expect write_with("\nanswer: piano\n", "Hooray!")
      == refusal("the answer on line 2 has no riddle")
    expect write_with("Why?\n\nanswer: \u{200f}\n", "Hooray!")
      == refusal("the answer on line 3 is empty")
    expect read_file_bytes("card") is none
  })
}

test "a hint that won't do makes no card" with scenarios {
  with_tool(() => {
    expect write_with("\nhint: a\nWhy?\nanswer: x", "Hooray!")
      == refusal("the hint on line 2 has no riddle")
    twice = "What has keys?\nhint: It's heavy.\nanswer: piano\n\nhint: It's loud.\n"
    expect write_with(twice, "Hooray!") == refusal("the hint on line 5 is its riddle's second")
    expect write_with("Why?\nanswer: x\nhint: \u{200f}", "Hooray!")
      == refusal("the hint on line 3 is empty")
    expect read_file_bytes("card") is none
  })
}

test "a mistake's line number counts blank lines and pasted line breaks" with scenarios {
  file = "Why?\nanswer: x\n\nhint: a\nHow?\u{2028}hint: b\r\u{2029}answer: y\nhint: c\n"
  with_tool(() => {
    expect write_with(file, "Hooray!") == refusal("the hint on line 8 is its riddle's second")
  })
}

test "an answer with an invisible character makes no card" with scenarios {
  with_tool(() => {
    expect write_with("What has keys?\nanswer: a piano\nanswer: piano\u{200b}\n", "Hooray!")
      == refusal("the answer on line 3 has the invisible character U+200B")
    expect read_file_bytes("card") is none
  })
}

test "a riddles file may have 1 MiB, and no more" with scenarios {
  set_time_limit(120s)
  file = "Why?\nanswer: x".pad_end(1 << 20)
  with_tool(() => {
    expect write_with(file + " ", "Hooray! --size 64") == refusal(`"hunt.txt": it's too large`)
    expect write_with(file, "Hooray! --size 64").exit_code == 0
  })
}

test "the greeting, the riddles and 64 bytes an answer have to fit" with scenarios {
  tight = "What has many keys, but no locks?\nanswer: piano\n"
  need = "the greeting and its riddles need"
  with_tool(() => {
    expect write_with(tight, "'Happy birthday, Rosa!' --size 64")
      == refusal("{need} 118 bytes, but this chip holds 117; try --size 128")
    expect write_with("?\nanswer:x\n".repeat(2000), "Hi")
      == refusal("{need} 130002 bytes, but this chip holds 1013; the largest holds 32757")
    expect read_file_bytes("card") is none
    expect write_with(tight, "'Happy birthday, Rosa' --size 64").exit_code == 0
  })
}

test "a pasted line break in a riddle takes one byte of room" with scenarios {
  tight = "What has many keys,\r\u{2028}but no locks?\u{2029}answer: piano\n"
  with_tool(() => {
    expect write_with(tight, "'Happy birthday, Rosa!' --size 64").stderr.contains("need 118 bytes")
    expect write_with(tight, "'Happy birthday, Rosa' --size 64").exit_code == 0
  })
}

test "a hint has to fit, and one that just does survives use and an erase" with scenarios {
  set_time_limit(120s)
  snug = "What has keys?\nhint:  It's black & white. \nanswer: piano\n"
  need = "the greeting and its riddles need"
  with_tool(() => {
    expect write_with(snug, "'Happy birthday, Rosa!' --size 64")
      == refusal("{need} 118 bytes, but this chip holds 117; try --size 128")
    expect read_file_bytes("card") is none
    expect write_with(snug, "'Happy birthday, Rosa' --size 64").exit_code == 0
    expect run_command("use card --rewrites 10000").exit_code == 0
    expect run_command("erase card").exit_code == 0
    expect run_command("develop card --answer ''") == wrong_answer(1, "Hint: It's black & white.\n")
  })
}
