// Writing a greeting, and getting it back.
import server/scenarios { CommandResult, read_file_bytes, run_command }
import ../main { blank_dump, refusal, unreadable, with_tool }

test "a card is written and developed, and developing leaves its file alone" with scenarios {
  with_tool(() => {
    expect run_command("write card Hooray! --size 16") == CommandResult {
      stdout: "Wore the greeting into 131,072 cells. The chip reads as blank.\n",
    }

    before = read_file_bytes("card")
    expect run_command("develop card --plain") == CommandResult { stdout: "Hooray!" }
    expect read_file_bytes("card") == before
    expect before is some(contents) and not contents.contains("Hooray")
  })
}

test "a greeting can come from standard input" with scenarios {
  with_tool(() => {
    expect run_command("write card --size 16", input: " 誕生日\r\n\t🎂\n").exit_code == 0
    expect run_command("develop card --plain") == CommandResult { stdout: " 誕生日\r\n\t🎂\n" }
  })
}

test "a greeting keeps its spaces, whether it's an argument or standard input" with scenarios {
  greeting = " a  b\t\u{a0}e\u{301} \n\n"
  with_tool(() => {
    expect run_command("write typed --size 16 '{greeting}'").exit_code == 0
    expect run_command("write piped --size 16", input: greeting).exit_code == 0
    expect run_command("develop typed --plain") == CommandResult { stdout: greeting }
    expect run_command("develop piped --plain") == CommandResult { stdout: greeting }
  })
}

test "a greeting that just fits outlasts every other command" with scenarios {
  with_tool(() => {
    expect run_command("write card 'Happy birthday, Rosa!' --size 16") == CommandResult {
      stdout: "Wore the greeting into 131,072 cells. The chip reads as blank.\n",
    }

    expect run_command("write card Hi") == refusal(`"card": it already exists`)
    expect run_command("use card") == CommandResult { stdout: "Rewrote every page 1,000 times.\n" }
    expect run_command("erase card") == CommandResult { stdout: "Erased every page.\n" }
    expect run_command("dump card") == blank_dump
    expect run_command("develop card --plain --answer 'left over'")
      == CommandResult { stdout: "Happy birthday, Rosa!" }
  })
}

test "a greeting that's a byte too long is refused" with scenarios {
  with_tool(() => {
    expect run_command("write card 'Happy birthday, Rosie!' --size 16")
      == refusal("the greeting has 22 bytes, but this chip holds 21; try --size 32")
    expect read_file_bytes("card") is none
  })
}

test "a greeting that won't do makes no card" with scenarios {
  with_tool(() => {
    expect run_command("write card --size 16") == refusal("the greeting is empty")
    expect run_command("write card --size 16", input: [0xe9]) == refusal("the greeting isn't UTF-8")
    expect run_command("write card --size 16", input: "x".repeat(60))
      == refusal("the greeting has 60 bytes, but this chip holds 21; try --size 64")
    expect run_command("write card --size 16", input: "x".repeat(40_000))
      == refusal("the greeting has 40000 bytes, but this chip holds 21; the largest holds 32757")
    expect run_command("write card hi --size 24")
      == refusal("--size: must be a power of two from 16 to 16384 (see --help)")
    expect read_file_bytes("card") is none
  })
}

test "an unwritten card is unreadable" with scenarios {
  with_tool(() => {
    expect run_command("blank card --size 16")
      == CommandResult { stdout: "Made an unwritten chip of 131,072 cells.\n" }
    expect run_command("develop card") == unreadable
    expect run_command("develop card --plain") == unreadable
  })
}
