import ./odd_text { Joiner, Piece, as_typed, direction_marks, greeting_of, line_of, screen_width }

test "long lines and long words are wrapped, and nothing is lost" {
  expect wrapped("hip ".repeat(12) + "hooray") == ["hip ".repeat(11).trim(), "hip hooray"]
  expect wrapped("a".repeat(50)) == ["a".repeat(46), "aaaa"]
  expect wrapped("a" + "誕".repeat(24)) == ["a" + "誕".repeat(22), "誕誕"]
  expect wrapped("one\r\ntwo\tthree\n") == ["one", "two three"]
  expect wrapped("\u{feff}one\rtwo") == ["one\u{fffd}two"]
  expect wrapped("\u{1b}[2J") == ["\u{fffd}[2J"]
  expect wrapped("👨‍👩‍👧") == ["👨‍👩‍👧"]
}

// Any run of Hangul's leading consonants counts as one character.
test "a character that's wider than a row is wrapped" {
  expect wrapped("ᄀ".repeat(40)) == ["ᄀ".repeat(23), "ᄀ".repeat(17)]
}

test "a hundred end-of-verse signs are wrapped" {
  sign = "\u{6dd}"
  expect wrapped(sign.repeat(100)) == [sign.repeat(46), sign.repeat(46), sign.repeat(8)]
}

test "every row fits, however its characters join" (pieces: List<Piece>) {
  for row in wrapped(greeting_of(pieces)) { expect screen_width(row) <= 46 }
}

test "a line that's wrapped only loses the spaces where it's broken" (pieces: List<Piece>) {
  line = line_of(pieces)
  var rest = line[..]
  for row in wrapped(line) {
    expect rest.first_bytes(row.size) == row
    rest = rest[row.size..].trim_start()
  }

  expect rest == ""
}

test "the longest greeting is wrapped, even if it's all one character" {
  greeting = each(Joiner.all).text.repeat(20_000).first_bytes(32_757)
  expect wrapped(greeting).join("") == greeting
}

test "the spaces in a line are kept" {
  expect wrapped("H A P P Y   B D A Y") == ["H A P P Y   B D A Y"]
  expect wrapped("  ^ ^  \n( o.o )") == ["  ^ ^  ", "( o.o )"]
}

test "direction marks are left out" {
  expect wrapped("\u{200f}מזל טוב!\u{200f}") == ["מזל טוב!"]
  expect wrapped("Dear \u{2068}Rosa\u{2069}, call \u{202a}+1 555 0100\u{202c}")
    == ["Dear Rosa, call +1 555 0100"]
}

test "a line separator or a paragraph separator ends a line" {
  expect wrapped("one\u{2028}two\u{2029}three") == ["one", "two", "three"]
}

test "every code point is drawn as itself, unless there's a rule for it" {
  for code in 0..=0x10_ffff {
    c = Char.of(u32(code)) else continue
    expected: List<Text> = match c {
      _ if direction_marks.has(c) => ["ab"]
      '\n' | '\u{2028}' | '\u{2029}' => ["a", "b"]
      '\t' => ["a b"]
      _ if c.is_unsafe_to_print() => ["a\u{fffd}b"]
      else => ["a{c}b"]
    }

    expect wrapped("a{c}b") == expected
  }
}

// Marks can part a CR from its LF, hide a byte order mark or stand alone on the last line.
test "every short run of spaces, breaks and marks is drawn like the typed one" {
  parts = ["", "a", " ", "\r", "\n", "\u{2028}", "\u{2029}", "\u{feff}", "\u{200f}"]
  greeting = "{each(parts)}{each(parts)}{each(parts)}"
  expect wrapped(greeting) == wrapped(as_typed(greeting))
}
