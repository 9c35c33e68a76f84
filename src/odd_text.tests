// Makes awkward text for the tests of the picture and its rows. These lists of characters are the
// tests' own, so that a slip in the program's can't change them too.
import printf
import unicode

// A terminal gives each of these a column, though the library gives them none.
pub const signs: List<Char> = [
  '\u{600}', '\u{601}', '\u{602}', '\u{603}', '\u{604}', '\u{605}', '\u{6dd}', '\u{70f}', '\u{890}',
  '\u{891}', '\u{8e2}', '\u{110bd}', '\u{110cd}',
]

// Returns the text with a letter of one column in place of each sign.
pub fn signs_as_letters(text: Str) -> Text {
  var lettered = copy text
  for sign in signs { lettered = lettered.replace("{sign}", "x") }
  lettered
}

pub fn screen_width(text: Str) -> Int { unicode.display_width(signs_as_letters(text)) }

pub const direction_marks: List<Char> = [
  '\u{61c}', '\u{200e}', '\u{200f}', '\u{202a}', '\u{202b}', '\u{202c}', '\u{202d}', '\u{202e}',
  '\u{2066}', '\u{2067}', '\u{2068}', '\u{2069}',
]

// Returns the greeting as it would have been typed, with no direction marks and only line feeds.
pub fn as_typed(greeting: Str) -> Text {
  var typed = greeting.replace("\u{2028}", "\n").replace("\u{2029}", "\n")
  for mark in direction_marks { typed = typed.replace("{mark}", "") }
  typed
}

pub type Piece =
  | text(Text)
  | word(u8)
  | wide_word(u8)
  | run(Joiner, u8)
  | spaces(u8)
  | space
  | line_break
  | direction_mark(u8)
  | sign(u8)
  | control(Control)

pub table Control     | text: Str {
  line_separator      | "\u{2028}"
  paragraph_separator | "\u{2029}"
  carriage_return     | "\r"
  byte_order_mark     | "\u{feff}"
  tab                 | "\t"
  escape              | "\u{1b}"
}

// Each of these joins its neighbors, so that a run of it can be one character of any length.
pub table Joiner | text: Str {
  consonant      | "\u{1100}"
  conjunct       | "\u{915}\u{94d}"
  vowel_sign     | "\u{e33}"
  accent         | "\u{301}"
  number_sign    | "\u{600}"
  skin_tone      | "\u{1f3fd}"
  joined_emoji   | "\u{2764}\u{fe0f}\u{200d}"
}

// No chip holds more than 32,757 bytes, so the picture is never given more.
pub fn greeting_of(pieces: [Piece]) -> Text {
  pieces
    .map(piece => match piece {
      :text(text) => copy text
      :word(length) => "abcdefg".repeat(20).first_bytes(length % 100) + "."
      :wide_word(length) => "誕🎂".repeat(length % 30)
      :run(joiner, count) => joiner.text.repeat(count)
      :spaces(count) => " ".repeat(count % 60)
      :space => " "
      :line_break => "\n"
      :direction_mark(which) => "{direction_marks[which % direction_marks.size]}"
      :sign(which) => "{signs[which % signs.size]}"
      :control(control) => copy control.text
    })
    .join("")
    .first_bytes(32_757)
}

// Returns a line that has nothing in it which the picture would replace.
pub fn line_of(pieces: [Piece]) -> Text {
  printf.replace_control_chars(greeting_of(pieces).replace("\n", " ").replace("\u{feff}", ""))
}
