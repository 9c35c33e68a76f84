// Words the line that follows a wrong answer.
import ./matching

// Returns the line with its ending, or nothing for a riddle that has no hint. A card comes from
// someone else, so its hint mustn't be able to command the terminal.
pub fn line(hint: Text?) -> Text {
  written = hint else return ""
  var shown = "Hint: "
  for c in written.chars {
    match c {
      _ if matching.is_direction_mark(c) => {}
      '\u{2028}' | '\u{2029}' => shown.push(' ')
      _ if c.is_unsafe_to_print() and c != '\t' => shown.push_char('\u{fffd}')
      else => shown.push_char(c)
    }
  }

  shown + "\n"
}
