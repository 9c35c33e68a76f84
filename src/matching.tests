fn are_same(a: Str, b: Str) -> Bool { normal_form(a) == normal_form(b) }

test "case, white space, direction marks and the encoding of accents don't count" {
  expect are_same("STRASSE", "Straße") and are_same("STRAẞE", "strasse")
  expect are_same("ΟΔΟΣ", "οδος") and are_same("ΟΔΟΣ Α", "οδοσα")
  expect are_same(" A  PIANO\r", "apiano") and are_same("a\u{a0}\u{3000}\tpiano", "a piano")
  expect are_same("\u{200f}שלום\u{200f}", "שלום")
  expect are_same("\u{200e}CAFE\u{301}STRASSE", "Café Straße")
  expect are_same("\u{1112}\u{1161}\u{11ab}", "한")
}

test "accents may come in either order, even with a mark between them" {
  expect are_same("ệ", "E\u{302}{each("", "\u{200e}", " ")}\u{323}")

  // The iota below folds to a letter, so it has to be put in order before it's folded.
  expect are_same("ᾴ", "α\u{345}\u{301}")
}

test "accents, punctuation and look-alikes count" {
  (a, b) = each(
    ("cafe", "café"),
    ("cafè", "café"),
    ("-5", "5"),
    ("piano.", "piano"),
    ("it’s", "it's"),
    ("2²", "22"),
    ("a\u{200b}b", "ab"),
    ("ı", "I"),
  )
  expect not are_same(a, b)
}

test "of all code points, only white space and direction marks are ignored" {
  var ignored = List<Int>()
  for code in 0..=0x10_ffff {
    c = Char.of(u32(code)) else continue
    expect is_empty("{c}") == normal_form("{c}").is_empty()
    if is_empty("{c}") { ignored.push(code) }
  }

  expect ignored == [
    0x9, 0xa, 0xb, 0xc, 0xd, 0x20, 0x85, 0xa0, 0x61c, 0x1680, 0x2000, 0x2001, 0x2002, 0x2003,
    0x2004, 0x2005, 0x2006, 0x2007, 0x2008, 0x2009, 0x200a, 0x200e, 0x200f, 0x2028, 0x2029, 0x202a,
    0x202b, 0x202c, 0x202d, 0x202e, 0x202f, 0x205f, 0x2066, 0x2067, 0x2068, 0x2069, 0x3000,
  ]
}

test "every code point matches its other cases and encodings, except Turkish's dotless i" {
  set_time_limit(120s)
  for code in 0..=0x10_ffff {
    c = Char.of(u32(code)) else continue
    text = "{c}"
    for other in [unicode.lower(text), unicode.upper(text), unicode.nfc(text), unicode.nfd(text)] {
      if other != text { expect are_same(text, other) == (c != 'ı') }
    }
  }
}

test "any answer matches itself with white space or a mark put in" (before: Text, after: Text) {
  for extra in [" ", "\n", "\u{2003}", "\u{200f}", "\u{2066}"] {
    expect are_same("{before}{extra}{after}", before + after)
  }
}
