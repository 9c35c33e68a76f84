// Decides when two answers are the same.
//
// A card's locks are made from the normal form, so a change to it would shut cards that were sent.
import unicode

// These come along unseen in pasted text.
pub fn is_direction_mark(c: Char) -> Bool {
  c is '\u{61c}' | '\u{200e}' | '\u{200f}' | '\u{202a}'..='\u{202e}' | '\u{2066}'..='\u{2069}'
}

pub fn is_ignored(c: Char) -> Bool { c.is_space() or is_direction_mark(c) }

pub fn is_empty(answer: Str) -> Bool { answer.chars.all(c => is_ignored(c)) }

// Two answers match if their normal forms are equal.
pub fn normal_form(answer: Str) -> Text {
  // What's ignored goes first, since it could keep two accents from being put in order.
  var kept = ""
  for c in answer.chars {
    if not is_ignored(c) { kept.push_char(c) }
  }

  // This is Unicode's canonical caseless match, which normalizes on both sides of the folding.
  unicode.nfd(unicode.fold_full(unicode.nfd(kept)))
}
