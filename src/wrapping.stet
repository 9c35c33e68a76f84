// Wraps a greeting or a riddle into rows that fit on the card, and are safe to show.
import ./characters
import ./measure { Measured }

const max_columns = 46

pub fn wrapped(text: Str) -> List<Text> {
  characters.safe_lines(text).flat_map(line => rows_of(Measured(line.replace("\t", " "))))
}

// Cuts a line into rows that fit. Only the spaces at a cut are left out.
fn rows_of(line: Measured) -> List<Text> {
  var rows = List<Text>(), start: Size = 0
  loop {
    row = row_at(line, start)
    rows.push(row)
    rest = line.text[start + row.size..].trim_start()
    if rest.is_empty() { return rows }
    start = line.text.size - rest.size
  }
}

// A row ends after a word, unless it has no spaces to wrap at, as in a long address or in Chinese.
fn row_at(line: Measured, start: Size) -> Str {
  rest = line.text[start..]
  size = fitting_size(line, start)
  if size == rest.size { return rest }
  words = rest[..rest.bytes[..size + 1].find_last(' ') else 0].trim_end()
  if words.is_empty() { rest[..size] } else { words }
}

// Returns how many bytes fit in a row that begins at `start`.
fn fitting_size(line: Measured, start: Size) -> Size {
  var size: Size = 0, used = 0
  for glyph in line.glyphs(start) {
    used += glyph.width
    if used > max_columns {
      return if size > 0 { size } else { fitting_part(glyph.text) }
    }

    size += glyph.text.size
  }

  size
}

// A glyph that's wider than a row is cut between its code points, of at most two columns each.
fn fitting_part(glyph: Str) -> Size {
  glyph.char_list().first_items(max_columns / 2).sum(c => c.utf8_size())
}
