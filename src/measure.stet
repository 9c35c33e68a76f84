// Measures text as a terminal does.
import unicode

// What a person sees as one character, such as a letter with its accents, and the columns it takes.
pub data Glyph { text: Str, width: Int }

// Terminals give a few signs a column each, but the library gives them none, and joins them to what
// follows. So the library is only ever shown a stand-in, which has a letter in each one's place.
pub type Measured { pub readonly text: Str, stand_in: Text }

pub fn Measured.new(text: Str) -> Measured {
  if text.is_ascii() { return Measured { text, stand_in: text } }
  var stand_in = ""
  stand_in.reserve(text.size)
  for c in text.chars { stand_in.push_char(stand_in_for(c)) }
  Measured { text, stand_in }
}

// Each letter has as many bytes as its sign, so a position in the stand-in is the same in the text.
fn stand_in_for(c: Char) -> Char {
  match c {
    '\u{600}'..='\u{605}' | '\u{6dd}' | '\u{70f}' => 'å'
    '\u{890}' | '\u{891}' | '\u{8e2}' => 'ḁ'
    '\u{110bd}' | '\u{110cd}' => '𝐚'
    else => c
  }
}

pub fn width(text: Str) -> Int { unicode.display_width(Measured(text).stand_in) }

// Goes through the text from this byte on, as if it began there.
pub fn Measured.glyphs(self, start: Size = 0) -> Glyphs {
  Glyphs { rest: @text[start..], stand_ins: unicode.graphemes(@stand_in[start..]) }
}

pub type Glyphs { rest: Str, stand_ins: unicode.Graphemes }

pub Glyphs is Iterator {
  inline fn next(edit self) -> Glyph? {
    stand_in = try @stand_ins.next()
    text = @rest[..stand_in.size]
    @rest = @rest[stand_in.size..]
    Glyph { text, width: unicode.display_width(stand_in) }
  }
}
