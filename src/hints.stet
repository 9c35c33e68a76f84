// Words the line that follows a wrong answer.
import ./characters

// Returns the line with its ending, or nothing for a riddle that has no hint.
pub fn line(hint: Text?) -> Text {
  written = hint else return ""
  "Hint: {characters.safe_line(written)}\n"
}
