test "riddles may have several lines and several answers, with either line ending" {
  file = "What has keys,\n  but opens no locks?\nanswer: piano\nanswer: a piano\n\n"
    + "Where did we meet?\r\n\r\n  (It had a red door.)\r\n\r\n  Answer: Café Straße\r\n"
  expect parse(file) == [
    Riddle { text: "What has keys,\n  but opens no locks?", answers: [" piano", " a piano"] },
    Riddle { text: "Where did we meet?\n\n  (It had a red door.)", answers: [" Café Straße"] },
  ]
}

test "an answer's label may be in any case, after any indent" {
  line = each("", "  ", "\t", "\u{a0}\u{3000}", "\u{200f}") + each("answer:", "ANSWER:", "aNsWeR:")
  expect parse("Why?\n{line}a: b") == [Riddle { text: "Why?", answers: ["a: b"] }]
}

test "a line that only looks like an answer is part of the riddle" {
  line = each("answer", "answer is: x", "answers: x", "The answer: x", "答えは何", "a\ranswer: x")
  expect parse("{line}\nanswer:y") == [Riddle { text: line, answers: ["y"] }]
}

test "a byte order mark and blank lines around a riddle are dropped, but its spaces are kept" {
  expect parse("\u{feff} \n\t\n  Why? \n \n so\t\n\u{200e}\u{a0}\nanswer:x\n\n \n")
    == [Riddle { text: "  Why? \n \n so\t", answers: ["x"] }]
}

test "blank lines between answers aren't a riddle" {
  expect parse("Why?\nanswer:x\n\n \nanswer:y") == [Riddle { text: "Why?", answers: ["x", "y"] }]
}

test "a mistake is reported with its line" {
  expect parse(each("", "\n \r\n", "\u{feff}")) fails :no_riddle
  expect parse("What has keys?\nanswer: piano\n\nWhere did we meet?\n") fails :unanswered(4)
  expect parse("\r\nWhat\r\nhas keys?") fails :unanswered(2)
  expect parse("\n\nanswer: piano\nWhy?\nanswer:") fails :stray_answer(3)
  expect parse("Why?\nanswer: x\nanswer:{each("", " \u{200f}\u{a0}")}\nHow?") fails :empty_answer(3)
}

// The parts of one riddle in a file. Each line gets a word of ours, so that it's what it seems.
data Draft { lines: (Text, List<Text>), answers: (Text, List<Text>), gap: u8, indent: u8 }

fn one_line(text: Str) -> Text {
  text.replace("\n", "").replace("\r", "").replace("\u{2028}", "").replace("\u{2029}", "")
}

fn visible(text: Str) -> Text {
  var kept = copy text
  for each in Invisible.all { kept = kept.replace(each.text, "") }
  kept
}

test "any riddles are read back as they were written" (
  first: Draft,
  more: List<Draft>,
  has_cr: Bool,
) {
  var file = List<Text>(), expected = List<Riddle>()
  for draft in [first] + more {
    lines = ([draft.lines.0] + draft.lines.1).map(text => "Why {one_line(text)}")
    answers = ([draft.answers.0] + draft.answers.1).map(text => "{visible(one_line(text))} so")
    gap = List.filled(draft.gap % 3, " ".repeat(draft.indent % 2))
    file += gap + lines + gap
    for answer in answers {
      file += ["{" ".repeat(draft.indent % 5)}answer:{answer}"] + gap
    }

    expected.push(Riddle { text: lines.join("\n"), answers })
  }

  expect parse(file.join(if has_cr { "\r\n" } else { "\n" })) == expected
}

test "a hint's label may be in any case, after any indent, and its ends are trimmed" {
  line = each("", "  ", "\t", "\u{a0}\u{3000}", "\u{200f}") + each("hint:", "HINT:", "hInT:")
  expect parse("Why?\r\n{line} \u{a0}It's:  so\t\u{3000}\r\nanswer:x")
    == [Riddle { text: "Why?", answers: ["x"], hint: "It's:  so" }]
}

test "a line that only looks like a hint is part of the riddle" {
  line = each("hint", "hint 1: x", "hints: x", "A hint: x")
  expect parse("Why?\n{line}\nanswer:y") == [Riddle { text: "Why?\n{line}", answers: ["y"] }]
}

test "only a line's first label counts" {
  expect parse("Why?\nhint:answer:x\nanswer:hint:y")
    == [Riddle { text: "Why?", answers: ["hint:y"], hint: "answer:x" }]
}

test "a mistake in a hint is reported with its line" {
  expect parse("\u{feff}hint: a\nWhy?\nanswer: x") fails :stray_hint(1)
  expect parse("\n \nhint: a") fails :stray_hint(3)
  expect parse("Why?\nhint: a\nhint: a\nanswer: x") fails :second_hint(3)
  expect parse("Why?\nhint: a\nanswer: x\n\nhint: b\nHow?\nanswer: y") fails :second_hint(5)
  expect parse("Why?\nanswer: x\nhint: a\nhint: b") fails :second_hint(4)

  empty = "hint:" + each("", " \u{200f}\u{a0}")
  expect parse("Why?\n{empty}") fails :empty_hint(2)
  expect parse("Why?\nanswer: x\n{empty}") fails :empty_hint(3)
}

test "a hint is no answer, and its line is counted" {
  expect parse("Why?\nhint: a\nanswer: x\nHow?\nhint: b") fails :unanswered(4)
}

type Line = text | blank | answer

test "a hint on any line goes to the riddle above it, and changes nothing else" (
  kinds: List<Line>,
) {
  // Each line, and the position of the last riddle that has begun by then.
  var lines: List<Text> = ["Why?"], owners: List<Int> = [0], owner = 0, is_answered = false
  for at, kind in kinds.first_items(30) + [Line.answer, Line.blank] {
    if kind is :text and is_answered { owner += 1 }
    if kind is not :blank { is_answered = kind is :answer }
    owners.push(owner)
    lines.push(match kind {
      :text => " Why {at}?"
      :blank => " "
      :answer => "answer: {at}"
    })
  }

  for at, above in owners {
    var expected = parse(lines.join("\n"))
    expected[above].hint = "Think."
    var hinted = copy lines
    hinted.insert(at + 1, "hint: Think.")
    expect parse(hinted.join("\n")) == expected
  }
}

table Invisible    | text: Str  | code: Str {
  soft_hyphen      | "\u{ad}"   | "U+00AD"
  zero_width_space | "\u{200b}" | "U+200B"
  word_joiner      | "\u{2060}" | "U+2060"
  byte_order_mark  | "\u{feff}" | "U+FEFF"
}

type Pasted = letter | space | direction_mark | invisible(Invisible)

test "a pasted answer matches what its sender sees, or its first invisible character is named" (
  pieces: List<Pasted>,
) {
  var pasted = "", seen = "", codes = List<Text>()
  for piece in pieces {
    match piece {
      :letter => {
        pasted.add("é")
        seen.add("é")
      }
      :space => pasted.add("\u{a0}")
      :direction_mark => pasted.add("\u{200f}")
      :invisible(which) => {
        pasted.add(which.text)
        codes.push(which.code)
      }
    }
  }

  for above in ["Why?\n", "Why?\nanswer:x\n", "Why?\nanswer:x\n\nHow?\nhint:y\n"] {
    line = above.count("\n") + 1
    outcome = {
      matching.normal_form(parse("{above}answer:{pasted}").last()?.answers.last() else "")
    } catch mistake {
      mistake.message()
    }

    if codes.first() is some(code) {
      expect outcome == "the answer on line {line} has the invisible character {code}"
    } else if seen.is_empty() {
      expect outcome == "the answer on line {line} is empty"
    } else {
      expect outcome == matching.normal_form(seen)
    }
  }
}

test "a riddle and a hint may have invisible characters" {
  unseen = each(Invisible.all).text
  hint = each("", "So") + unseen
  expect parse("Wh{unseen}y?\nhint:{hint}\nanswer:x")
    == [Riddle { text: "Wh{unseen}y?", answers: ["x"], hint }]
}

test "a pasted line break ends an answer, or a riddle's line" {
  expect parse("Q\nanswer: piano\u{2028}hint: It is heavy.")
    == [Riddle { text: "Q", answers: [" piano"], hint: "It is heavy." }]
  expect parse("Q\u{2028}hint: h\nanswer:x") == [Riddle { text: "Q", answers: ["x"], hint: "h" }]
}

table Ending          | text: Str {
  line_feed           | "\n"
  line_separator      | "\u{2028}"
  paragraph_separator | "\u{2029}"
}

table Sample   | text: Str {
  riddle       | " Why? "
  answer       | "answer: x"
  hint         | "hint: y"
  empty        | ""
  blank        | " "
  empty_answer | "answer:"
}

type Reading = riddles(List<Riddle>) | mistake(Mistake)

fn reading_of(file: Str) -> Reading {
  Reading.riddles(parse(file)) catch mistake { :mistake(mistake) }
}

test "however its lines end, a file has the same riddles, or the same mistake on the same line" (
  lines: List<(Sample, Bool, Ending)>,
) {
  var pasted = "", typed = ""
  for (line, has_cr, ending) in lines.first_items(30) {
    pasted.add("{line.text}{if has_cr { "\r" } else { "" }}{ending.text}")
    typed.add("{line.text}\n")
    expect reading_of(pasted) == reading_of(typed)
    expect reading_of("Why?\n{pasted}answer: z") == reading_of("Why?\n{typed}answer: z")
  }
}

test "a label with a space before its colon, or something unseen before it, is still a label" {
  expect parse("Q\nHint : h\nanswer: a\nAnswer : b\n\u{200b}answer: c\nR\nanswer: d") == [
    Riddle { text: "Q", answers: [" a", " b", " c"], hint: "h" },
    Riddle { text: "R", answers: [" d"] },
  ]
}

// All the white space that doesn't end a line, the direction marks, and the invisible characters.
const unseen_chars = "\t\u{b}\u{c}\r \u{85}\u{a0}\u{1680}\u{202f}\u{205f}\u{3000}"
  + "\u{2000}\u{2001}\u{2002}\u{2003}\u{2004}\u{2005}\u{2006}\u{2007}\u{2008}\u{2009}\u{200a}"
  + "\u{61c}\u{200e}\u{200f}\u{202a}\u{202b}\u{202c}\u{202d}\u{202e}"
  + "\u{2066}\u{2067}\u{2068}\u{2069}\u{ad}\u{200b}\u{2060}\u{feff}"

fn padding(picks: [u8]) -> Text {
  chars = unseen_chars.char_list()
  picks.map(pick => "{chars[pick % chars.size]}").join("")
}

test "whatever is unseen around its labels or on its blank lines, a file is read as it looks" (
  lines: List<(Sample, List<u8>, List<u8>)>,
) {
  var pasted = "", typed = ""
  var is_in_riddle = true
  for (line, before, after) in lines.first_items(30) {
    // A riddle keeps its own lines as they're written, even the blank ones.
    if line is :riddle | :answer { is_in_riddle = line is :riddle }
    indent = if is_in_riddle and not line.text.contains(":") { "" } else { padding(before) }
    pasted.add("{indent}{line.text.replace(":", "{padding(after)}:")}\n")
    typed.add("{line.text}\n")
    expect reading_of(pasted) == reading_of(typed)
    expect reading_of("Why?\n{pasted}answer: z") == reading_of("Why?\n{typed}answer: z")
  }
}

test "any other character in or around a label makes its line a riddle's text" (c: Char) {
  if c is '\n' | '\u{2028}' | '\u{2029}' | ':' { return }
  var lines: List<Text> = ["ans{c}wer: x", "hi{c}nt: x"]
  if not unseen_chars.char_list().has(c) {
    lines += ["{c}answer: x", "answer{c}: x", "{c}hint: x", "hint{c}: x", "{c}"]
  }

  for line in lines {
    expect parse("{line}\nanswer:y") == [Riddle { text: line, answers: ["y"] }]
  }
}
