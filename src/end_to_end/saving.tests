// No file is overwritten or half saved, whatever fails and whatever else is running.
import server/scenarios { read_file, read_file_bytes, run_command }
import ../everyday
import ../flash { Flash, Rig }
import ../main { refusal, with_card, with_tool, with_written_card }

test "a file that isn't a card is reported, and is never overwritten" with scenarios {
  with_tool(() => {
    expect run_command("write letter hi --size 16") == refusal(`"letter": it already exists`)
    expect run_command("blank letter --size 16") == refusal(`"letter": it already exists`)
    expect run_command("develop letter") == refusal("that isn't a card file, or it's damaged")
    expect run_command("develop card") == refusal(`"card": no such file or folder`)
    expect read_file("letter") == "Dear Rosa"
  })
}

test "use, erase and dump need a card" with scenarios {
  command = each("use", "erase", "dump")
  with_tool(() => {
    expect run_command("{command} letter") == refusal("that isn't a card file, or it's damaged")
    expect run_command("{command} card") == refusal(`"card": no such file or folder`)
    expect read_file("letter") == "Dear Rosa" and read_file("card") is none
  })
}

test "a new card never replaces another card" with scenarios {
  with_written_card(() => {
    before = read_file_bytes("card")
    expect run_command("write card hi --size 16") == refusal(`"card": it already exists`)
    expect run_command("blank card --size 16") == refusal(`"card": it already exists`)
    expect read_file_bytes("card") == before
  })
}

fn with_used_card(scene: fn()) {
  with_card((edit socket) => with Flash, Rig = edit socket { everyday.use(32, 1, 3) }, scene)
}

test "whatever fails while writing, there's a whole card or none" with scenarios {
  set_time_limit(120s)
  with_tool(() => scenarios.check_all_or_nothing("write card hi --size 16", reads: [
    "develop card",
  ]))
}

test "whatever fails while making a blank card, there's a whole card or none" with scenarios {
  set_time_limit(120s)
  with_tool(() => scenarios.check_all_or_nothing("blank card --size 16", reads: ["dump card"]))
}

test "whatever fails while using, the card is the old one or the new" with scenarios {
  set_time_limit(120s)
  with_written_card(() => scenarios.check_all_or_nothing("use card"))
}

test "whatever fails while erasing, the card is the old one or the new" with scenarios {
  set_time_limit(120s)
  with_used_card(() => scenarios.check_all_or_nothing("erase card"))
}

test "of two senders who pick the same name, one is refused" with scenarios {
  set_time_limit(120s)
  with_tool(() => {
    scenarios.check_concurrent("write card one --size 16", "write card two --size 16", reads: [
      "develop card",
    ])
  })
}

test "an erase and a dump at once act as if one ran after the other" with scenarios {
  set_time_limit(120s)
  with_used_card(() => scenarios.check_concurrent("erase card", each("erase card", "dump card")))
}

// A million rewrites wear any greeting away, so it only comes back if they were lost.
test "wear isn't lost to a command that read the card before it was saved" with scenarios {
  set_time_limit(120s)
  other = each("erase card", "use card --rewrites 1")
  with_written_card(() => {
    scenarios.check_concurrent(other, "use card --rewrites 1000000", reads: [
      "develop card --plain",
    ])
  })
}
