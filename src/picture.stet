// Draws the card: a chip with a cake and the greeting on its lid.
import random
import unicode
import ./characters

const text_columns = 46
const lid_columns = 52

// The width of the whole picture, with its margin.
pub const columns = lid_columns + 4

// Each has its ANSI style.
table Ink   | style: Str {
  casing    | "2"
  flame     | "1;33"
  candle    | "36"
  icing     | "1;35"
  sponge    | "33"
  lettering | "1"
}

// One row of the lid, as wide as the lid is.
data Row { text: Text, ink: Ink }

pub type Picture { rows: List<Row> }

const cake: List<(Text, Ink)> = [
  (`(   )   (   )   (`, :flame),
  (`┃   ┃   ┃   ┃   ┃`, :candle),
  (`╭───┸───┸───┸───┸───┸───╮`, :icing),
  (`│~.~.~.~.~.~.~.~.~.~.~.~│`, :icing),
  (`│   *   o   *   o   *   │`, :sponge),
  (`═══╧═══════════════════════╧═══`, :candle),
]

// Terminals give these signs a column each, but the library gives them none, and joins them to what
// follows. So text is measured with a letter in each one's place. That has as many bytes as the
// sign, so a position in the result is the same position in the text.
fn as_measured(text: Str) -> Text {
  var measured = ""
  for c in text.chars {
    measured.push_char(match c {
      '\u{600}'..='\u{605}' | '\u{6dd}' | '\u{70f}' => 'å'
      '\u{890}' | '\u{891}' | '\u{8e2}' => 'ḁ'
      '\u{110bd}' | '\u{110cd}' => '𝐚'
      else => c
    })
  }

  measured
}

fn width(text: Str) -> Int { unicode.display_width(as_measured(text)) }

fn centered(text: Str, ink: Ink) -> Row {
  spare = lid_columns - width(text)
  Row { text: "{" ".repeat(spare / 2)}{text}{" ".repeat(spare - spare / 2)}", ink }
}

pub fn Picture.new(greeting: Str) -> Picture {
  var rows: List<Row> = [centered("", :casing)]
  for (text, ink) in cake { rows.push(centered(text, ink)) }
  rows.push(centered("", :casing))
  for text in as_block(wrapped(greeting)) { rows.push(centered(text, :lettering)) }
  rows.push(centered("", :casing))
  Picture { rows }
}

// Pads the rows to one width, so that they begin in the same column when they're centered.
fn as_block(rows: [Text]) -> List<Text> {
  widest = rows.map(row => width(row)).max() else return []
  rows.map(row => "{row}{" ".repeat(widest - width(row))}")
}

fn wrapped(greeting: Str) -> List<Text> {
  characters.safe_lines(greeting).flat_map(line => rows_of(line.replace("\t", " ")))
}

// Cuts a line into rows that fit. Only the spaces at a cut are left out.
fn rows_of(line: Str) -> List<Text> {
  measured = as_measured(line)
  var rows = List<Text>(), rest = line
  loop {
    row = rest[..first_row(measured.last_bytes(rest.size)).size]
    rows.push(row)
    rest = rest[row.size..].trim_start()
    if rest.is_empty() { return rows }
  }
}

// A row ends after a word, unless it has no spaces to wrap at, as in a long address or in Chinese.
fn first_row(text: Str) -> Str {
  size = fitting_size(text)
  if size == text.size { return text }
  words = text[..text.bytes[..size + 1].find_last(' ') else 0].trim_end()
  if words.is_empty() { text[..size] } else { words }
}

// Returns how many of the text's bytes fit in a row.
fn fitting_size(text: Str) -> Size {
  var size: Size = 0, used = 0
  for character in unicode.graphemes(text) {
    used += unicode.display_width(character)
    if used > text_columns {
      return if size > 0 { size } else { fitting_part(character) }
    }

    size += character.size
  }

  size
}

// A character that's wider than a row is cut between its code points, of at most two columns each.
fn fitting_part(character: Str) -> Size {
  character.char_list().first_items(text_columns / 2).sum(c => c.utf8_size())
}

// How unclear the picture is: the share of its bits that are wrong, in thousandths. Noise has 500.
pub type Grain = Int where 0 <= it <= 1000

pub fn Picture.draw(self, grain: Grain, has_color: Bool) -> List<Text> {
  // The seed is fixed, so that what has come through stays clear as the grain falls.
  var rng = random.new(0)
  side = inked("│", :casing, has_color)
  var lines: List<Text> = [inked("  ╭{"─┸┸─".repeat(lid_columns / 4)}╮", :casing, has_color)]
  for row in @rows {
    lines.push("  {side}{inked(grainy(row.text, grain, edit rng), row.ink, has_color)}{side}")
  }

  lines.push(inked("  ╰{"─┰┰─".repeat(lid_columns / 4)}╯", :casing, has_color))
  lines
}

// Each character comes through at a grain of its own. Until then it's a shade, and never a wrong
// letter.
fn grainy(text: Str, grain: Grain, edit rng: random.Rng) -> Text {
  var shown = "", rest = text
  for character in unicode.graphemes(as_measured(text)) {
    is_space = character == " "
    haze = grain - if is_space { rng.between(100, 700) } else { rng.between(10, 250) }

    // A character with no width has no shade. If it were dropped, its neighbors could join.
    if haze <= 0 or unicode.display_width(character) == 0 {
      shown.add(rest[..character.size])
    } else {
      shown.add(shade(is_space, haze).repeat(unicode.display_width(character)))
    }

    rest = rest[character.size..]
  }

  shown
}

table shade(is_space: Bool, haze: Int) -> Str {
  true  | 0..=120  => "·"
  true  | _        => "░"
  false | 0..=50   => "▓"
  false | 51..=120 => "▒"
  false | _        => "░"
}

fn inked(text: Str, ink: Ink, has_color: Bool) -> Text {
  if has_color { "\u{1b}[{ink.style}m{text}\u{1b}[0m" } else { text }
}
