// Decides when two answers are the same.
//
// A card's locks are made from the normal form, so a change to it would shut cards that were sent.
import unicode
import ./characters

fn counts_in_answer(c: Char) -> Bool { not (c.is_space() or characters.is_direction_mark(c)) }

pub fn is_empty(answer: Str) -> Bool { not answer.chars.any(c => counts_in_answer(c)) }

// Two answers match if their normal forms are equal.
pub fn normal_form(answer: Str) -> Text {
  // What doesn't count goes first, since it could keep two accents from being put in order.
  var kept = ""
  for c in answer.chars {
    if counts_in_answer(c) { kept.push_char(c) }
  }

  // This is Unicode's canonical caseless match, which normalizes on both sides of the folding.
  unicode.nfd(unicode.fold_full(unicode.nfd(kept)))
}
