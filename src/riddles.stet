// Reads a riddles file, in which each riddle's lines are followed by its `answer:` lines. Its
// `hint:` line may come anywhere after its first.
import unicode
import ./characters
import ./matching

pub const max_file_bytes = 1 << 20

pub data Riddle { text: Text, answers: List<Text>, hint: Text? = none }

// Each number is that of a line.
pub type Mistake =
  | no_riddle
  | unanswered(Size)
  | stray_answer(Size)
  | empty_answer(Size)
  | invisible_in_answer(Size, Char)
  | stray_hint(Size)
  | second_hint(Size)
  | empty_hint(Size)

pub fn Mistake.message(self) -> Text {
  match self {
    :no_riddle => "the riddles file has no riddle"
    :unanswered(line) => "the riddle on line {line} has no answer"
    :stray_answer(line) => "the answer on line {line} has no riddle"
    :empty_answer(line) => "the answer on line {line} is empty"
    :invisible_in_answer(line, c) =>
      "the answer on line {line} has the invisible character U+{Int(c).hex(4).upper_ascii()}"
    :stray_hint(line) => "the hint on line {line} has no riddle"
    :second_hint(line) => "the hint on line {line} is its riddle's second"
    :empty_hint(line) => "the hint on line {line} is empty"
  }
}

pub fn parse(file: Str) -> List<Riddle> fails Mistake {
  // No file gives a card without a riddle, or a riddle that can't be passed.
  claim if succeeds {
    result.size > 0 and every riddle in result { riddle.answers.size > 0 }
  }

  // No answer has an invisible character, which nobody would know to type.
  claim if succeeds {
    every riddle in result {
      every answer in riddle.answers { is_all_visible(answer) }
    }
  }

  text = characters.replace_line_separators(file, "\n")
  var reader = Reader {}
  for at, line in text.lines() { reader.add_line(line, at + 1) }
  reader.end_riddle()
  if reader.riddles.is_empty() { fail Mistake.no_riddle }
  reader.riddles
}

// A riddle is the current entry from its first line until the next riddle's, and never changes
// after.
type Reader { riddles: List<Riddle> = [], current: Entry? = none }
  claim every riddle in @riddles {
    riddle.answers.size > 0 and every answer in riddle.answers { is_all_visible(answer) }
  }

// Every line belongs to the current riddle, but text after an answer begins a new one.
fn Reader.add_line(edit self, line: Str, number: Size) fails Mistake {
  match kind_of(line) {
    :answer(answer) => {
      check_answer(answer, number)
      edit entry = @current else fail Mistake.stray_answer(number)
      entry.answers.push(answer)
    }
    :hint(hint) => {
      edit entry = @current else fail Mistake.stray_hint(number)
      entry.set_hint(hint, number)
    }
    :text if edit @current is some(entry) and entry.answers.is_empty() => entry.add_text(line)
    :text => {
      @end_riddle()
      @current = Entry { first_line: number, text: line, text_end: line.size }
    }
    :blank => if edit @current is some(entry) { entry.add_blank(line) }
  }
}

fn Reader.end_riddle(edit self) fails Mistake {
  if @current.take() is some(entry) { @riddles.push(entry.finish()) }
}

// As much of a riddle as has been read.
type Entry {
  first_line: Size,
  text: Text,
  text_end: Size,  // Only blank lines follow this, and they're dropped unless more text comes.
  answers: List<Text> = [],
  hint: Text? = none,
}
  claim every answer in @answers { is_all_visible(answer) }

fn Entry.add_text(edit self, line: Str) {
  @text.add("\n{line}")
  @text_end = @text.size
}

fn Entry.add_blank(edit self, line: Str) { @text.add("\n{line}") }

fn Entry.set_hint(edit self, written: Str, line: Size) fails Mistake {
  if @hint is not none { fail Mistake.second_hint(line) }
  if matching.is_empty(written) { fail Mistake.empty_hint(line) }
  @hint = unicode.trim(written)
}

fn Entry.finish(take self) -> Riddle fails Mistake {
  if @answers.is_empty() { fail Mistake.unanswered(@first_line) }
  @text.truncate(@text_end)
  Riddle { text: @text, answers: @answers, hint: @hint }
}

fn check_answer(answer: Str, line: Size) fails Mistake {
  claim if succeeds { is_all_visible(answer) }

  if matching.is_empty(answer) { fail Mistake.empty_answer(line) }
  if first_invisible(answer) is some(c) { fail Mistake.invisible_in_answer(line, c) }
}

spec fn is_all_visible(answer: Str) -> Bool {
  every c in answer.char_list() { c is not '\u{ad}' | '\u{200b}' | '\u{2060}' | '\u{feff}' }
}

fn first_invisible(answer: Str) -> Char? {
  claim (result is none) == is_all_visible(answer)

  answer.char_list().first_where(c => characters.is_invisible(c))
}

// An answer or a hint is all that follows its label's colon.
type LineKind = answer(Str) | hint(Str) | text | blank

fn kind_of(line: Str) -> LineKind {
  rest = skip_padding(line)
  if rest.is_empty() { return :blank }
  if after_label("answer", rest) is some(answer) { return :answer(answer) }
  if after_label("hint", rest) is some(hint) { return :hint(hint) }
  :text
}

// Returns what follows the colon, if the text begins with this word as a label.
fn after_label(word: Str, text: Str) -> Str? {
  start = text.first_bytes(word.size)
  if not start.equals_no_case_ascii(word) { return none }
  skip_padding(text[start.size..]).strip_prefix(":")
}

// These may pad a label or fill a blank line, or a pasted answer or hint would be shown as a
// riddle.
fn is_padding(c: Char) -> Bool {
  c.is_space() or characters.is_direction_mark(c) or characters.is_invisible(c)
}

fn skip_padding(text: Str) -> Str { unicode.split_prefix_where(text, c => is_padding(c)).1 }
