// Draws the card: a chip with a cake on its lid, and a greeting or a riddle below the cake.
import random
import ./measure { Measured, width }
import ./wrapping { wrapped }

const lid_columns = 52

// The width of the whole picture, with its margin.
pub const columns = lid_columns + 4

// Each has its ANSI style.
table Ink   | style: Str {
  casing    | "2"
  flame     | "1;33"
  candle    | "36"
  icing     | "1;35"
  sponge    | "33"
  lettering | "1"
}

// One row of the lid, as wide as the lid is.
data Row { text: Text, ink: Ink }

pub type Picture { rows: List<Row> }

const cake: List<(Text, Ink)> = [
  (`(   )   (   )   (`, :flame),
  (`┃   ┃   ┃   ┃   ┃`, :candle),
  (`╭───┸───┸───┸───┸───┸───╮`, :icing),
  (`│~.~.~.~.~.~.~.~.~.~.~.~│`, :icing),
  (`│   *   o   *   o   *   │`, :sponge),
  (`═══╧═══════════════════════╧═══`, :candle),
]

fn centered(text: Str, ink: Ink) -> Row {
  spare = lid_columns - width(text)
  Row { text: "{" ".repeat(spare / 2)}{text}{" ".repeat(spare - spare / 2)}", ink }
}

pub fn Picture.new(text: Str) -> Picture {
  var rows: List<Row> = [centered("", :casing)]
  for (layer, ink) in cake { rows.push(centered(layer, ink)) }
  rows.push(centered("", :casing))
  for row in as_block(wrapped(text)) { rows.push(centered(row, :lettering)) }
  rows.push(centered("", :casing))
  Picture { rows }
}

// Pads the rows to one width, so that they begin in the same column when they're centered.
fn as_block(rows: [Text]) -> List<Text> {
  widest = rows.map(row => width(row)).max() else return []
  rows.map(row => "{row}{" ".repeat(widest - width(row))}")
}

// How unclear the picture is: the share of its bits that are wrong, in thousandths. Noise has 500.
pub type Grain = Int where 0 <= it <= 1000

pub fn Picture.draw(self, grain: Grain, has_color: Bool) -> List<Text> {
  // The seed is fixed, so that what has come through stays clear as the grain falls.
  var rng = random.new(0)
  side = inked("│", :casing, has_color)
  var lines: List<Text> = [inked("  ╭{"─┸┸─".repeat(lid_columns / 4)}╮", :casing, has_color)]
  for row in @rows {
    lines.push("  {side}{inked(grainy(row.text, grain, edit rng), row.ink, has_color)}{side}")
  }

  lines.push(inked("  ╰{"─┰┰─".repeat(lid_columns / 4)}╯", :casing, has_color))
  lines
}

// Each glyph comes through at a grain of its own. Until then it's a shade, and never a wrong
// letter.
fn grainy(text: Str, grain: Grain, edit rng: random.Rng) -> Text {
  measured = Measured(text)
  var shown = ""
  for glyph in measured.glyphs() {
    is_space = glyph.text == " "
    haze = grain - if is_space { rng.between(100, 700) } else { rng.between(10, 250) }

    // A glyph with no width has no shade. If it were dropped, its neighbors could join.
    if haze <= 0 or glyph.width == 0 {
      shown.add(glyph.text)
    } else {
      shown.add(shade(is_space, haze).repeat(glyph.width))
    }
  }

  shown
}

table shade(is_space: Bool, haze: Int) -> Str {
  true  | 0..=120  => "·"
  true  | _        => "░"
  false | 0..=50   => "▓"
  false | 51..=120 => "▒"
  false | _        => "░"
}

fn inked(text: Str, ink: Ink, has_color: Bool) -> Text {
  if has_color { "\u{1b}[{ink.style}m{text}\u{1b}[0m" } else { text }
}
