test "a hint is one line, however long, and no hint is none" {
  hint = `"It's"  C:\keys, `.repeat(500)
  expect line(hint) == "Hint: {hint}\n"
  expect line(none) == ""
}

test "every code point is shown as itself, unless it could command the terminal" {
  for code in 0..=0x10_ffff {
    c = Char.of(u32(code)) else continue
    expected: Text = match code {
      0x61c | 0x200e | 0x200f | 0x202a..=0x202e | 0x2066..=0x2069 => ""
      0x2028 | 0x2029 => " "
      9 => "\t"
      0..=0x1f | 0x7f..=0x9f => "\u{fffd}"
      _ if c.is_unsafe_to_print() => "\u{fffd}"
      else => "{c}"
    }

    expect line("a{c}b") == "Hint: a{expected}b\n"
  }
}
