// Reads a riddles file, in which each riddle's lines are followed by its `answer:` lines.
import unicode
import ./matching

pub const max_file_bytes = 1 << 20

pub data Riddle { text: Text, answers: List<Text> }

// Each number is that of a line.
pub type Mistake = no_riddle | unanswered(Size) | stray_answer(Size) | empty_answer(Size)

pub fn Mistake.message(self) -> Text {
  match self {
    :no_riddle => "the riddles file has no riddle"
    :unanswered(line) => "the riddle on line {line} has no answer"
    :stray_answer(line) => "the answer on line {line} has no riddle"
    :empty_answer(line) => "the answer on line {line} is empty"
  }
}

pub fn parse(file: Str) -> List<Riddle> fails Mistake {
  // No file gives a card without a riddle, or a riddle that can't be passed.
  claim if succeeds {
    result.size > 0 and every riddle in result { riddle.answers.size > 0 }
  }

  lines = file.lines()
  var riddles = List<Riddle>()

  // Where the text is of a riddle that has had no answer yet.
  var start: Size? = none, end: Size = 0
  for at, line in lines {
    if answer_in(line) is some(answer) {
      if matching.is_empty(answer) { fail Mistake.empty_answer(at + 1) }
      if start.take() is some(first) {
        riddles.push(Riddle { text: lines[first..end].join("\n"), answers: [answer] })
      } else {
        if riddles.is_empty() { fail Mistake.stray_answer(at + 1) }
        riddles[riddles.size - 1].answers.push(answer)
      }
    } else if not matching.is_empty(line) {
      start = start else at
      end = at + 1
    }
  }

  if start is some(first) { fail Mistake.unanswered(first + 1) }
  if riddles.is_empty() { fail Mistake.no_riddle }
  riddles
}

const label = "answer:"

// An indent may have direction marks, or an answer that was pasted would be shown as a riddle.
fn answer_in(line: Str) -> Str? {
  (_, rest) = unicode.split_prefix_where(line, c => matching.is_ignored(c))
  start = rest.first_bytes(label.size)
  if start.equals_no_case_ascii(label) { rest[start.size..] } else { none }
}
