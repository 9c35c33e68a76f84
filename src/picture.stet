// Draws the card: a chip with a cake and the greeting on its lid.
import printf
import unicode
import extra/ucd/breaks

const text_columns = 46
const lid_columns = 52

// The width of the whole picture, with its margin.
pub const columns = lid_columns + 4

// Each has its ANSI style.
table Ink   | style: Str {
  casing    | "2"
  flame     | "1;33"
  candle    | "36"
  icing     | "1;35"
  sponge    | "33"
  lettering | "1"
}

// One row of the lid, as wide as the lid is.
data Row { text: Text, ink: Ink }

pub type Picture { rows: List<Row> }

const cake: List<(Text, Ink)> = [
  (`(   )   (   )   (`, :flame),
  (`┃   ┃   ┃   ┃   ┃`, :candle),
  (`╭───┸───┸───┸───┸───┸───╮`, :icing),
  (`│~.~.~.~.~.~.~.~.~.~.~.~│`, :icing),
  (`│   *   o   *   o   *   │`, :sponge),
  (`═══╧═══════════════════════╧═══`, :candle),
]

fn centered(text: Str, ink: Ink) -> Row { Row { text: unicode.center(text, lid_columns), ink } }

pub fn Picture.new(greeting: Str) -> Picture {
  var rows: List<Row> = [centered("", :casing)]
  for (text, ink) in cake { rows.push(centered(text, ink)) }
  rows.push(centered("", :casing))
  for line in wrapped(greeting) { rows.push(centered(line, :lettering)) }
  rows.push(centered("", :casing))
  Picture { rows }
}

// A card comes from someone else, so its greeting mustn't be able to command the terminal.
fn wrapped(greeting: Str) -> List<Text> {
  safe =
    greeting.lines().map(line => printf.replace_control_chars(line.replace("\t", " "))).join("\n")
  breaks
    .wrap_with_measure(safe, F64(text_columns), text => F64(unicode.display_width(text)))
    .map(row => row.to_text())
}

pub fn Picture.draw(self, has_color: Bool) -> List<Text> {
  side = inked("│", :casing, has_color)
  var lines: List<Text> = [inked("  ╭{"─┸┸─".repeat(lid_columns / 4)}╮", :casing, has_color)]
  for row in @rows {
    lines.push("  {side}{inked(row.text, row.ink, has_color)}{side}")
  }

  lines.push(inked("  ╰{"─┰┰─".repeat(lid_columns / 4)}╯", :casing, has_color))
  lines
}

fn inked(text: Str, ink: Ink, has_color: Bool) -> Text {
  if has_color { "\u{1b}[{ink.style}m{text}\u{1b}[0m" } else { text }
}
