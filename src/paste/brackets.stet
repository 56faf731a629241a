// Finds an address that is in angle brackets.
import unicode
import ./candidates { Candidate }
import ./signs {
  after_mark, is_angle, is_closing_angle, is_comma, is_opening_angle, is_punctuation, is_semicolon,
  is_separator,
}

// Returns what's between a pair of angle brackets, and the text from the closing one on.
pub fn in_angle_brackets(text: Str) -> (Str, Str)? {
  inside = try after_mark(text, char => is_opening_angle(char))
  (nearest, rest) = unicode.split_prefix_where(inside, char => not is_angle(char))
  later = try after_mark(rest, char => is_angle(char))
  after = unicode.split_prefix_where(later, char => not is_angle(char)).1
  wider = inside[..inside.size - after.size]
  if starts_with_closing_angle(after) and has_mistyped_angle(wider) { return (wider, after) }
  if starts_with_closing_angle(rest) { (nearest, rest) } else { none }
}

fn starts_with_closing_angle(text: Str) -> Bool {
  text.chars.first() is some(first) and is_closing_angle(first)
}

// In `<ann>lee@example.com>`, the middle bracket is a slip for the dot on the same key.
fn has_mistyped_angle(inside: Str) -> Bool {
  address = unwrap(inside).typed
  address.count("@") == 1
    and address.chars.any(char => is_angle(char))
    and not address.chars.any(char => char.is_space() or is_comma(char) or is_semicolon(char))
}

// Drops the spaces, signs and `mailto:` around a bracketed address. If there's any other word, the
// candidate is all that's in the brackets, so that no part is taken for the whole.
pub fn unwrap(inside: Str) -> Candidate {
  words = unicode.split_where(inside, char => is_separator(char))
  if words.find_where(word => not is_wrapping(word)) is some(at)
      and words[at + 1..].all(word => is_wrapping(word)) {
    return Candidate { typed: words[at] }
  }

  Candidate { typed: unicode.trim(inside), has_several_words: true }
}

fn is_wrapping(word: Str) -> Bool {
  bare = unicode.trim_where(word, char => is_punctuation(char))
  bare.is_empty() or bare.equals_no_case_ascii("mailto")
}
