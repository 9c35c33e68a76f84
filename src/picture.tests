import printf
import unicode

test "the whole picture" {
  expect Picture("Happy birthday!\n\n🎂 誕生日").draw(0, false) == [
    "  ╭─┸┸──┸┸──┸┸──┸┸──┸┸──┸┸──┸┸──┸┸──┸┸──┸┸──┸┸──┸┸──┸┸─╮",
    "  │                                                    │",
    "  │                 (   )   (   )   (                  │",
    "  │                 ┃   ┃   ┃   ┃   ┃                  │",
    "  │             ╭───┸───┸───┸───┸───┸───╮              │",
    "  │             │~.~.~.~.~.~.~.~.~.~.~.~│              │",
    "  │             │   *   o   *   o   *   │              │",
    "  │          ═══╧═══════════════════════╧═══           │",
    "  │                                                    │",
    "  │                  Happy birthday!                   │",
    "  │                                                    │",
    "  │                  🎂 誕生日                         │",
    "  │                                                    │",
    "  ╰─┰┰──┰┰──┰┰──┰┰──┰┰──┰┰──┰┰──┰┰──┰┰──┰┰──┰┰──┰┰──┰┰─╯",
  ]
}

// A terminal gives each of these a column, though the library gives them none.
const signs: List<Char> = [
  '\u{600}', '\u{601}', '\u{602}', '\u{603}', '\u{604}', '\u{605}', '\u{6dd}', '\u{70f}', '\u{890}',
  '\u{891}', '\u{8e2}', '\u{110bd}', '\u{110cd}',
]

// Returns the text with a letter of one column in place of each sign.
fn signs_as_letters(text: Str) -> Text {
  var lettered = copy text
  for sign in signs { lettered = lettered.replace("{sign}", "x") }
  lettered
}

fn screen_width(text: Str) -> Int { unicode.display_width(signs_as_letters(text)) }

fn expect_safe(greeting: Str, grain: Grain) {
  for line in Picture(greeting).draw(grain, false) {
    expect screen_width(line) == columns
    expect not line.chars.any(c => c.is_unsafe_to_print())
  }
}

test "any greeting stays inside the frame, and can't command the terminal" (
  text: Text,
  times: u8,
  grain: Grain,
) {
  expect_safe(text.repeat(times % 20), grain)
}

test "no mix of marks, controls and joined characters breaks the frame or reaches the terminal" (
  pieces: List<Piece>,
  grain: Grain,
) {
  expect_safe(greeting_of(pieces), grain)
}

test "no three neighbors break the frame, whichever of them has come through the grain" {
  parts = ["a", " ", "❤", "👍", "\u{fe0f}", "\u{200b}", "\u{200f}", "\u{1b}"]
    + Joiner.all.map(joiner => joiner.text)
  greeting = "{each(parts)}{each(parts)}{each(parts)}".repeat(9)
  for grain in [0, 60, 130, 200, 400] { expect_safe(greeting, grain) }
}

test "long lines and long words are wrapped, and nothing is lost" {
  expect wrapped("hip ".repeat(12) + "hooray") == ["hip ".repeat(11).trim(), "hip hooray"]
  expect wrapped("a".repeat(50)) == ["a".repeat(46), "aaaa"]
  expect wrapped("a" + "誕".repeat(24)) == ["a" + "誕".repeat(22), "誕誕"]
  expect wrapped("one\r\ntwo\tthree\n") == ["one", "two three"]
  expect wrapped("\u{feff}one\rtwo") == ["one\u{fffd}two"]
  expect wrapped("\u{1b}[2J") == ["\u{fffd}[2J"]
  expect wrapped("👨‍👩‍👧") == ["👨‍👩‍👧"]
}

// Any run of Hangul's leading consonants counts as one character.
test "a character that's wider than a row is wrapped" {
  expect wrapped("ᄀ".repeat(40)) == ["ᄀ".repeat(23), "ᄀ".repeat(17)]
}

test "a hundred end-of-verse signs are wrapped" {
  sign = "\u{6dd}"
  expect wrapped(sign.repeat(100)) == [sign.repeat(46), sign.repeat(46), sign.repeat(8)]
}

test "the spaces in a line are kept" {
  expect wrapped("H A P P Y   B D A Y") == ["H A P P Y   B D A Y"]
  expect wrapped("  ^ ^  \n( o.o )") == ["  ^ ^  ", "( o.o )"]
}

test "direction marks are left out" {
  expect wrapped("\u{200f}מזל טוב!\u{200f}") == ["מזל טוב!"]
  expect wrapped("Dear \u{2068}Rosa\u{2069}, call \u{202a}+1 555 0100\u{202c}")
    == ["Dear Rosa, call +1 555 0100"]
}

test "a line separator or a paragraph separator ends a line" {
  expect wrapped("one\u{2028}two\u{2029}three") == ["one", "two", "three"]
}

const direction_marks: List<Char> = [
  '\u{61c}', '\u{200e}', '\u{200f}', '\u{202a}', '\u{202b}', '\u{202c}', '\u{202d}', '\u{202e}',
  '\u{2066}', '\u{2067}', '\u{2068}', '\u{2069}',
]

test "every code point is drawn as itself, unless there's a rule for it" {
  for code in 0..=0x10_ffff {
    c = Char.of(u32(code)) else continue
    expected: List<Text> = match c {
      _ if direction_marks.has(c) => ["ab"]
      '\n' | '\u{2028}' | '\u{2029}' => ["a", "b"]
      '\t' => ["a b"]
      _ if c.is_unsafe_to_print() => ["a\u{fffd}b"]
      else => ["a{c}b"]
    }

    expect wrapped("a{c}b") == expected
  }
}

// Returns the greeting as it would have been typed, with no direction marks and only line feeds.
fn as_typed(greeting: Str) -> Text {
  var typed = greeting.replace("\u{2028}", "\n").replace("\u{2029}", "\n")
  for mark in direction_marks { typed = typed.replace("{mark}", "") }
  typed
}

// Returns what a reader would take from the text, which leaves out its spaces and line breaks.
fn marks(text: Str) -> List<Char> {
  text.replace("\r\n", "\n").char_list().filter(c => c is not ' ' | '\t' | '\n')
}

// Returns what's on the lid, below the cake.
fn lettering(greeting: Str) -> Text {
  lines = Picture(greeting).draw(0, false)
  lines[8..lines.size - 1].map(line => copy line.trim_prefix("  │").trim_suffix("│")).join("\n")
}

test "a drawing keeps its shape" {
  cat = [`   /\_/\`, `  ( o.o )   hi`, `   > ^ <`]
  expect lettering(cat.join("\n")).lines() == [
    `                                                    `,
    `                      /\_/\                         `,
    `                     ( o.o )   hi                   `,
    `                      > ^ <                         `,
    `                                                    `,
  ]
}

type Piece =
  | text(Text)
  | word(u8)
  | wide_word(u8)
  | run(Joiner, u8)
  | spaces(u8)
  | space
  | line_break
  | direction_mark(u8)
  | sign(u8)
  | control(Control)

table Control         | text: Str {
  line_separator      | "\u{2028}"
  paragraph_separator | "\u{2029}"
  carriage_return     | "\r"
  byte_order_mark     | "\u{feff}"
  tab                 | "\t"
  escape              | "\u{1b}"
}

// Each of these joins its neighbors, so that a run of it can be one character of any length.
table Joiner   | text: Str {
  consonant    | "\u{1100}"
  conjunct     | "\u{915}\u{94d}"
  vowel_sign   | "\u{e33}"
  accent       | "\u{301}"
  number_sign  | "\u{600}"
  skin_tone    | "\u{1f3fd}"
  joined_emoji | "\u{2764}\u{fe0f}\u{200d}"
}

// No chip holds more than 32,757 bytes, so the picture is never given more.
fn greeting_of(pieces: [Piece]) -> Text {
  pieces
    .map(piece => match piece {
      :text(text) => copy text
      :word(length) => "abcdefg".repeat(20).first_bytes(length % 100) + "."
      :wide_word(length) => "誕🎂".repeat(length % 30)
      :run(joiner, count) => joiner.text.repeat(count)
      :spaces(count) => " ".repeat(count % 60)
      :space => " "
      :line_break => "\n"
      :direction_mark(which) => "{direction_marks[which % direction_marks.size]}"
      :sign(which) => "{signs[which % signs.size]}"
      :control(control) => copy control.text
    })
    .join("")
    .first_bytes(32_757)
}

test "the picture shows all of any greeting, in order" (pieces: List<Piece>) {
  greeting = greeting_of(pieces)
  expected = marks(as_typed(greeting).trim_prefix("\u{feff}"))
    .map(c => if c.is_unsafe_to_print() { '\u{fffd}' } else { c })
  expect marks(lettering(greeting)) == expected
}

test "a pasted greeting looks just like a typed one" (pieces: List<Piece>, grain: Grain) {
  greeting = greeting_of(pieces)
  expect Picture(greeting).draw(grain, false) == Picture(as_typed(greeting)).draw(grain, false)
}

test "a sign is wrapped and centered just as a letter is" (pieces: List<Piece>) {
  greeting = greeting_of(pieces)
  expect signs_as_letters(lettering(greeting)) == lettering(signs_as_letters(greeting))
}

test "each sign fits at the end of a row, and comes through the grain, just as a letter does" {
  around = "{each(signs)}{each("", " ", "1", "❤\u{fe0f}")}"
  for length in 44..=46 {
    greeting = "{"a".repeat(length)}{around} b {around}"
    for grain in [0, 130, 400] {
      expect Picture(greeting).draw(grain, false).map(line => signs_as_letters(line))
        == Picture(signs_as_letters(greeting)).draw(grain, false)
    }
  }
}

// Marks can part a CR from its LF, hide a byte order mark or stand alone on the last line.
test "every short run of spaces, breaks and marks is drawn like the typed one" {
  parts = ["", "a", " ", "\r", "\n", "\u{2028}", "\u{2029}", "\u{feff}", "\u{200f}"]
  greeting = "{each(parts)}{each(parts)}{each(parts)}"
  expect wrapped(greeting) == wrapped(as_typed(greeting))
}

test "every row fits, however its characters join" (pieces: List<Piece>) {
  for row in wrapped(greeting_of(pieces)) { expect screen_width(row) <= 46 }
}

// Returns a line that has nothing in it which the picture would replace.
fn line_of(pieces: [Piece]) -> Text {
  printf.replace_control_chars(greeting_of(pieces).replace("\n", " ").replace("\u{feff}", ""))
}

// Returns what should be below the cake. The rows begin in one column, and the widest is centered.
fn lid_with(rows: [Text]) -> Text {
  widest = rows.map(row => screen_width(row)).max() else 0
  left = (52 - widest) / 2
  var lid = " ".repeat(52)
  for row in rows {
    lid.add("\n{" ".repeat(left)}{row}{" ".repeat(52 - left - screen_width(row))}")
  }

  "{lid}\n{" ".repeat(52)}"
}

test "lines that fit are drawn exactly as they were written" (drawn: List<List<Piece>>) {
  var lines = drawn.map(pieces => line_of(pieces)).filter(line => screen_width(line) <= 46)
  lines.push("Love, Sam")
  expect lettering(lines.join("\n")) == lid_with(lines)
}

test "any greeting's rows are centered as one block" (pieces: List<Piece>) {
  greeting = greeting_of(pieces)
  expect lettering(greeting) == lid_with(wrapped(greeting))
}

// Returns the row and the column of each character that isn't a space, counted from the first one.
fn shape_of(text: Str) -> List<(Int, Int, Char)> {
  var found = List<(Int, Int, Char)>()
  for row, line in text.lines() {
    var column = 0
    for c in line.chars {
      if c != ' ' { found.push((row, column, c)) }
      column += unicode.char_width(c)
    }
  }

  (top, left, _) = found.first() else return []
  found.map(((row, column, c)) => (row - top, column - left, c))
}

table Stroke | text: Str {
  gap        | " "
  long_gap   | "       "
  slash      | "/"
  box        | "─"
  wide       | "🎂"
  accented   | "e\u{301}"
}

test "no part of a drawing moves against another" (strokes: List<List<Stroke>>) {
  drawing = strokes
    .map(line => unicode.truncate(line.map(stroke => stroke.text).join(""), 46, ""))
    .join("\n")
  expect shape_of(lettering(drawing)) == shape_of(drawing)
}

test "a line that's wrapped only loses the spaces where it's broken" (pieces: List<Piece>) {
  line = line_of(pieces)
  var rest = line[..]
  for row in wrapped(line) {
    expect rest.first_bytes(row.size) == row
    rest = rest[row.size..].trim_start()
  }

  expect rest == ""
}

test "the picture shows all of the longest greeting" {
  greeting = List.filled_by(10_000, n => "{n}").join(" ").first_bytes(32_757)
  expect marks(lettering(greeting)) == marks(greeting)
}

test "the longest greeting is wrapped, even if it's all one character" {
  greeting = each(Joiner.all).text.repeat(20_000).first_bytes(32_757)
  expect wrapped(greeting).join("") == greeting
}

test "as the grain falls, letters come through and stay, and none is ever wrong" {
  greeting = "HappyBirthdayToYou"
  var clear = 0
  for step in reverse 0..=50 {
    var rng = random.new(0)
    shown = grainy(greeting, 10 * step, edit rng).char_list()
    for at, c in shown { expect c == Char(greeting[at]) or c is '░' | '▒' | '▓' }
    now_clear = shown.count(c => c is 'A'..='z')
    expect now_clear >= clear and (step < 30 or now_clear == 0)
    clear = now_clear
  }

  expect clear == greeting.size
}

test "an invisible character keeps its neighbors apart while the picture is grainy" {
  greeting = each("❤\u{200b}\u{fe0f}", "👍\u{feff}\u{1f3fd}").repeat(9)
  for grain in 0..=300 {
    for line in Picture(greeting).draw(grain, false) { expect screen_width(line) == 56 }
  }
}
