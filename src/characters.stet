// The characters that need rules of their own, and how text that has them is made safe to show.
//
// A card comes from someone else, so nothing on it may be able to command the terminal.

// Answers are matched without these, so a change to this list would shut cards that were sent.
pub fn is_direction_mark(c: Char) -> Bool {
  c is '\u{61c}' | '\u{200e}' | '\u{200f}' | '\u{202a}'..='\u{202e}' | '\u{2066}'..='\u{2069}'
}

// These take no room on the screen, but unlike direction marks they count in an answer.
pub fn is_invisible(c: Char) -> Bool { c is '\u{ad}' | '\u{200b}' | '\u{2060}' | '\u{feff}' }

// Some editors paste these for a line break.
pub fn replace_line_separators(text: Str, replacement: Str) -> Text {
  text.replace("\u{2028}", replacement).replace("\u{2029}", replacement)
}

// Returns the text's lines, each safe to show.
pub fn safe_lines(text: Str) -> List<Text> {
  // The marks go first, since one could part a CR from its LF, or hide a byte order mark.
  replace_line_separators(without_direction_marks(text), "\n")
    .lines()
    .map(line => replace_controls(line))
}

// Returns the text as one line that's safe to show.
pub fn safe_line(text: Str) -> Text {
  replace_controls(replace_line_separators(without_direction_marks(text), " "))
}

fn without_direction_marks(text: Str) -> Text {
  var kept = ""
  for c in text.chars {
    if not is_direction_mark(c) { kept.push_char(c) }
  }

  kept
}

// A tab does no harm, so it's kept.
fn replace_controls(line: Str) -> Text {
  var safe = ""
  for c in line.chars {
    safe.push_char(if c.is_unsafe_to_print() and c != '\t' { '\u{fffd}' } else { c })
  }

  safe
}
