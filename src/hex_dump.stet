// Shows bytes as hexdump does: a row for each 16, a star for rows that repeat, and then the size.

const row_bytes = 16

pub fn format(contents: [u8]) -> Text {
  require contents.size % row_bytes == 0

  var dump = "", is_repeating = false
  for at in 0..contents.size by row_bytes {
    row = contents[at..at + row_bytes]
    if at > 0 and row == contents[at - row_bytes..at] {
      if not is_repeating { dump.add("*\n") }
      is_repeating = true
    } else {
      dump.add("{at.hex(6)}  {row.map(byte => byte.hex(2)).join(" ")}\n")
      is_repeating = false
    }
  }

  dump.add("{contents.size.hex(6)}\n")
  dump
}

test "rows that repeat are starred, and the next that differs is shown" {
  var contents = List.filled(80, u8(0xff))
  contents[49] = 0x0a
  expect format(contents).lines() == [
    "000000  ff ff ff ff ff ff ff ff ff ff ff ff ff ff ff ff",
    "*",
    "000030  ff 0a ff ff ff ff ff ff ff ff ff ff ff ff ff ff",
    "000040  ff ff ff ff ff ff ff ff ff ff ff ff ff ff ff ff",
    "000050",
  ]
}

test "one programmed cell is enough to keep a chip from looking blank" {
  blank = List.filled(48, u8(0xff))
  var contents = copy blank
  contents[each(0..48)] ^= u8(1) << each(0, 7)
  expect format(contents) != format(blank)
}
