import unicode
import ./odd_text {
  Joiner, Piece, as_typed, greeting_of, line_of, screen_width, signs, signs_as_letters,
}

test "the whole picture" {
  expect Picture("Happy birthday!\n\n🎂 誕生日").draw(0, false) == [
    "  ╭─┸┸──┸┸──┸┸──┸┸──┸┸──┸┸──┸┸──┸┸──┸┸──┸┸──┸┸──┸┸──┸┸─╮",
    "  │                                                    │",
    "  │                 (   )   (   )   (                  │",
    "  │                 ┃   ┃   ┃   ┃   ┃                  │",
    "  │             ╭───┸───┸───┸───┸───┸───╮              │",
    "  │             │~.~.~.~.~.~.~.~.~.~.~.~│              │",
    "  │             │   *   o   *   o   *   │              │",
    "  │          ═══╧═══════════════════════╧═══           │",
    "  │                                                    │",
    "  │                  Happy birthday!                   │",
    "  │                                                    │",
    "  │                  🎂 誕生日                         │",
    "  │                                                    │",
    "  ╰─┰┰──┰┰──┰┰──┰┰──┰┰──┰┰──┰┰──┰┰──┰┰──┰┰──┰┰──┰┰──┰┰─╯",
  ]
}

fn expect_safe(greeting: Str, grain: Grain) {
  for line in Picture(greeting).draw(grain, false) {
    expect screen_width(line) == columns
    expect not line.chars.any(c => c.is_unsafe_to_print())
  }
}

test "any greeting stays inside the frame, and can't command the terminal" (
  text: Text,
  times: u8,
  grain: Grain,
) {
  expect_safe(text.repeat(times % 20), grain)
}

test "no mix of marks, controls and joined characters breaks the frame or reaches the terminal" (
  pieces: List<Piece>,
  grain: Grain,
) {
  expect_safe(greeting_of(pieces), grain)
}

test "no three neighbors break the frame, whichever of them has come through the grain" {
  parts = ["a", " ", "❤", "👍", "\u{fe0f}", "\u{200b}", "\u{200f}", "\u{1b}"]
    + Joiner.all.map(joiner => joiner.text)
  greeting = "{each(parts)}{each(parts)}{each(parts)}".repeat(9)
  for grain in [0, 60, 130, 200, 400] { expect_safe(greeting, grain) }
}

// Returns what a reader would take from the text, which leaves out its spaces and line breaks.
fn marks(text: Str) -> List<Char> {
  text.replace("\r\n", "\n").char_list().filter(c => c is not ' ' | '\t' | '\n')
}

// Returns what's on the lid, below the cake.
fn lettering(greeting: Str) -> Text {
  lines = Picture(greeting).draw(0, false)
  lines[8..lines.size - 1].map(line => copy line.trim_prefix("  │").trim_suffix("│")).join("\n")
}

test "a drawing keeps its shape" {
  cat = [`   /\_/\`, `  ( o.o )   hi`, `   > ^ <`]
  expect lettering(cat.join("\n")).lines() == [
    `                                                    `,
    `                      /\_/\                         `,
    `                     ( o.o )   hi                   `,
    `                      > ^ <                         `,
    `                                                    `,
  ]
}

test "the picture shows all of any greeting, in order" (pieces: List<Piece>) {
  greeting = greeting_of(pieces)
  expected = marks(as_typed(greeting).trim_prefix("\u{feff}"))
    .map(c => if c.is_unsafe_to_print() { '\u{fffd}' } else { c })
  expect marks(lettering(greeting)) == expected
}

test "a pasted greeting looks just like a typed one" (pieces: List<Piece>, grain: Grain) {
  greeting = greeting_of(pieces)
  expect Picture(greeting).draw(grain, false) == Picture(as_typed(greeting)).draw(grain, false)
}

test "a sign is wrapped and centered just as a letter is" (pieces: List<Piece>) {
  greeting = greeting_of(pieces)
  expect signs_as_letters(lettering(greeting)) == lettering(signs_as_letters(greeting))
}

test "each sign fits at the end of a row, and comes through the grain, just as a letter does" {
  around = "{each(signs)}{each("", " ", "1", "❤\u{fe0f}")}"
  for length in 44..=46 {
    greeting = "{"a".repeat(length)}{around} b {around}"
    for grain in [0, 130, 400] {
      expect Picture(greeting).draw(grain, false).map(line => signs_as_letters(line))
        == Picture(signs_as_letters(greeting)).draw(grain, false)
    }
  }
}

// Returns what should be below the cake. The rows begin in one column, and the widest is centered.
fn lid_with(rows: [Text]) -> Text {
  widest = rows.map(row => screen_width(row)).max() else 0
  left = (52 - widest) / 2
  var lid = " ".repeat(52)
  for row in rows {
    lid.add("\n{" ".repeat(left)}{row}{" ".repeat(52 - left - screen_width(row))}")
  }

  "{lid}\n{" ".repeat(52)}"
}

test "lines that fit are drawn exactly as they were written" (drawn: List<List<Piece>>) {
  var lines = drawn.map(pieces => line_of(pieces)).filter(line => screen_width(line) <= 46)
  lines.push("Love, Sam")
  expect lettering(lines.join("\n")) == lid_with(lines)
}

test "any greeting's rows are centered as one block" (pieces: List<Piece>) {
  greeting = greeting_of(pieces)
  expect lettering(greeting) == lid_with(wrapped(greeting))
}

// Returns the row and the column of each character that isn't a space, counted from the first one.
fn shape_of(text: Str) -> List<(Int, Int, Char)> {
  var found = List<(Int, Int, Char)>()
  for row, line in text.lines() {
    var column = 0
    for c in line.chars {
      if c != ' ' { found.push((row, column, c)) }
      column += unicode.char_width(c)
    }
  }

  (top, left, _) = found.first() else return []
  found.map(((row, column, c)) => (row - top, column - left, c))
}

table Stroke | text: Str {
  gap        | " "
  long_gap   | "       "
  slash      | "/"
  box        | "─"
  wide       | "🎂"
  accented   | "e\u{301}"
}

test "no part of a drawing moves against another" (strokes: List<List<Stroke>>) {
  drawing = strokes
    .map(line => unicode.truncate(line.map(stroke => stroke.text).join(""), 46, ""))
    .join("\n")
  expect shape_of(lettering(drawing)) == shape_of(drawing)
}

test "the picture shows all of the longest greeting" {
  greeting = List.filled_by(10_000, n => "{n}").join(" ").first_bytes(32_757)
  expect marks(lettering(greeting)) == marks(greeting)
}

test "as the grain falls, letters come through and stay, and none is ever wrong" {
  greeting = "HappyBirthdayToYou"
  var clear = 0
  for step in reverse 0..=50 {
    var rng = random.new(0)
    shown = grainy(greeting, 10 * step, edit rng).char_list()
    for at, c in shown { expect c == Char(greeting[at]) or c is '░' | '▒' | '▓' }
    now_clear = shown.count(c => c is 'A'..='z')
    expect now_clear >= clear and (step < 30 or now_clear == 0)
    clear = now_clear
  }

  expect clear == greeting.size
}

test "an invisible character keeps its neighbors apart while the picture is grainy" {
  greeting = each("❤\u{200b}\u{fe0f}", "👍\u{feff}\u{1f3fd}").repeat(9)
  for grain in 0..=300 {
    for line in Picture(greeting).draw(grain, false) { expect screen_width(line) == 56 }
  }
}
