// Draws the card: a chip with a cake and the greeting on its lid.
import printf
import random
import unicode
import unicode/wrapping

const text_columns = 46
const lid_columns = 52

// The width of the whole picture, with its margin.
pub const columns = lid_columns + 4

// Each has its ANSI style.
table Ink   | style: Str {
  casing    | "2"
  flame     | "1;33"
  candle    | "36"
  icing     | "1;35"
  sponge    | "33"
  lettering | "1"
}

// One row of the lid, as wide as the lid is.
data Row { text: Text, ink: Ink }

pub type Picture { rows: List<Row> }

const cake: List<(Text, Ink)> = [
  (`(   )   (   )   (`, :flame),
  (`┃   ┃   ┃   ┃   ┃`, :candle),
  (`╭───┸───┸───┸───┸───┸───╮`, :icing),
  (`│~.~.~.~.~.~.~.~.~.~.~.~│`, :icing),
  (`│   *   o   *   o   *   │`, :sponge),
  (`═══╧═══════════════════════╧═══`, :candle),
]

fn centered(text: Str, ink: Ink) -> Row { Row { text: unicode.center(text, lid_columns), ink } }

pub fn Picture.new(greeting: Str) -> Picture {
  var rows: List<Row> = [centered("", :casing)]
  for (text, ink) in cake { rows.push(centered(text, ink)) }
  rows.push(centered("", :casing))
  for line in wrapped(greeting) { rows.push(centered(line, :lettering)) }
  rows.push(centered("", :casing))
  Picture { rows }
}

// A card comes from someone else, so its greeting mustn't be able to command the terminal.
fn wrapped(greeting: Str) -> List<Text> {
  safe =
    greeting.lines().map(line => printf.replace_control_chars(line.replace("\t", " "))).join("\n")
  wrapping
    .at_spaces(safe, F64(text_columns), text => F64(unicode.display_width(text)))
    .flat_map(row => split_to_fit(row))
}

// Breaks a row that has no spaces to wrap at, as in a long address or in Chinese.
fn split_to_fit(row: Str) -> List<Text> {
  var rows = List<Text>(), current = "", used = 0
  for character in unicode.graphemes(row) {
    width = unicode.display_width(character)
    if used + width > text_columns {
      rows.push(replace(edit current, ""))
      used = 0
    }

    current.add(character)
    used += width
  }

  rows.push(current)
  rows
}

// How unclear the picture is: the share of its bits that are wrong, in thousandths. Noise has 500.
pub type Grain = Int where 0 <= it <= 1000

pub fn Picture.draw(self, grain: Grain, has_color: Bool) -> List<Text> {
  // The seed is fixed, so that what has come through stays clear as the grain falls.
  var rng = random.new(0)
  side = inked("│", :casing, has_color)
  var lines: List<Text> = [inked("  ╭{"─┸┸─".repeat(lid_columns / 4)}╮", :casing, has_color)]
  for row in @rows {
    lines.push("  {side}{inked(grainy(row.text, grain, edit rng), row.ink, has_color)}{side}")
  }

  lines.push(inked("  ╰{"─┰┰─".repeat(lid_columns / 4)}╯", :casing, has_color))
  lines
}

// Each character comes through at a grain of its own. Until then it's a shade, and never a wrong
// letter.
fn grainy(text: Str, grain: Grain, edit rng: random.Rng) -> Text {
  var shown = ""
  for character in unicode.graphemes(text) {
    is_space = character == " "
    haze = grain - if is_space { rng.between(100, 700) } else { rng.between(10, 250) }
    if haze <= 0 {
      shown.add(character)
    } else {
      shown.add(shade(is_space, haze).repeat(unicode.display_width(character)))
    }
  }

  shown
}

table shade(is_space: Bool, haze: Int) -> Str {
  true  | 0..=120  => "·"
  true  | _        => "░"
  false | 0..=50   => "▓"
  false | 51..=120 => "▒"
  false | _        => "░"
}

fn inked(text: Str, ink: Ink, has_color: Bool) -> Text {
  if has_color { "\u{1b}[{ink.style}m{text}\u{1b}[0m" } else { text }
}
