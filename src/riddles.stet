// Reads a riddles file, in which each riddle's lines are followed by its `answer:` lines. Its
// `hint:` line may come anywhere after its first.
import unicode
import ./characters
import ./matching

pub const max_file_bytes = 1 << 20

pub data Riddle { text: Text, answers: List<Text>, hint: Text? = none }

// Each number is that of a line.
pub type Mistake =
  | no_riddle
  | unanswered(Size)
  | stray_answer(Size)
  | empty_answer(Size)
  | invisible_in_answer(Size, Char)
  | stray_hint(Size)
  | second_hint(Size)
  | empty_hint(Size)

pub fn Mistake.message(self) -> Text {
  match self {
    :no_riddle => "the riddles file has no riddle"
    :unanswered(line) => "the riddle on line {line} has no answer"
    :stray_answer(line) => "the answer on line {line} has no riddle"
    :empty_answer(line) => "the answer on line {line} is empty"
    :invisible_in_answer(line, c) =>
      "the answer on line {line} has the invisible character U+{Int(c).hex(4).upper_ascii()}"
    :stray_hint(line) => "the hint on line {line} has no riddle"
    :second_hint(line) => "the hint on line {line} is its riddle's second"
    :empty_hint(line) => "the hint on line {line} is empty"
  }
}

pub fn parse(file: Str) -> List<Riddle> fails Mistake {
  // No file gives a card without a riddle, or a riddle that can't be passed.
  claim if succeeds {
    result.size > 0 and every riddle in result { riddle.answers.size > 0 }
  }

  // No answer has an invisible character, which nobody would know to type.
  claim if succeeds {
    every riddle in result {
      every answer in riddle.answers { is_all_visible(answer) }
    }
  }

  text = characters.replace_line_separators(file, "\n")
  var riddles = List<Riddle>()

  // The lines of a riddle that has had no answer yet, the number of the first, and its hint.
  var lines = List<Str>(), start: Size = 0, hint: Text? = none
  for at, line in text.lines() {
    invariant every riddle in riddles {
      every answer in riddle.answers { is_all_visible(answer) }
    }

    if after_label("hint", line) is some(written) {
      if not lines.is_empty() {
        set_hint(edit hint, written, at + 1)
      } else {
        if riddles.is_empty() { fail Mistake.stray_hint(at + 1) }
        set_hint(edit riddles[riddles.size - 1].hint, written, at + 1)
      }
    } else if after_label("answer", line) is some(answer) {
      if matching.is_empty(answer) { fail Mistake.empty_answer(at + 1) }
      if first_invisible(answer) is some(c) { fail Mistake.invisible_in_answer(at + 1, c) }
      if lines.find_last_where(each => not is_blank(each)) is some(last) {
        riddles.push(Riddle {
          text: lines[..last + 1].join("\n"),
          answers: [answer],
          hint: hint.take(),
        })

        lines.clear()
      } else {
        if riddles.is_empty() { fail Mistake.stray_answer(at + 1) }
        riddles[riddles.size - 1].answers.push(answer)
      }
    } else if not lines.is_empty() {
      lines.push(line)
    } else if not is_blank(line) {
      lines.push(line)
      start = at + 1
    }
  }

  if not lines.is_empty() { fail Mistake.unanswered(start) }
  if riddles.is_empty() { fail Mistake.no_riddle }
  riddles
}

spec fn is_all_visible(answer: Str) -> Bool {
  every c in answer.char_list() { c is not '\u{ad}' | '\u{200b}' | '\u{2060}' | '\u{feff}' }
}

fn first_invisible(answer: Str) -> Char? {
  claim (result is none) == is_all_visible(answer)

  answer.char_list().first_where(c => characters.is_invisible(c))
}

fn set_hint(edit hint: Text?, written: Str, line: Size) fails Mistake {
  if hint is not none { fail Mistake.second_hint(line) }
  if matching.is_empty(written) { fail Mistake.empty_hint(line) }
  hint = unicode.trim(written)
}

// These may pad a label or fill a blank line, or a pasted answer or hint would be shown as a
// riddle.
fn is_padding(c: Char) -> Bool {
  c.is_space() or characters.is_direction_mark(c) or characters.is_invisible(c)
}

fn skip_padding(text: Str) -> Str { unicode.split_prefix_where(text, c => is_padding(c)).1 }

fn is_blank(line: Str) -> Bool { skip_padding(line).is_empty() }

// Returns what follows the colon, if the line is labeled with this word.
fn after_label(word: Str, line: Str) -> Str? {
  rest = skip_padding(line)
  start = rest.first_bytes(word.size)
  if not start.equals_no_case_ascii(word) { return none }
  skip_padding(rest[start.size..]).strip_prefix(":")
}
