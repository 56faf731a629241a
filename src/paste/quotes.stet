// Finds a name that is in quotes.
import unicode
import ./signs { after_mark, is_quote, is_single_quote, skip_spaces }

// In `"Lee, Ann" <ann@example.com>`, what's quoted is a name even if it has a comma or an @.
// Returns it, and the text that follows.
pub fn display_name(text: Str) -> (Str, Str)? {
  (name, rest) = try (in_double_quotes(text) else in_single_quotes(text))
  after = skip_spaces(rest)
  if after.starts_with("<") and not spans_people(name) { (name, after) } else { none }
}

// A quote just before a letter opens a pair, even if a stray one came before it.
pub fn opens_quotes(text: Str) -> Bool {
  after_mark(text, char => is_quote(char))?.chars.first() is some(next) and unicode.is_letter(next)
}

// In `Bo" <bo@example.com>, Cy" <cy@example.com>`, the quotes aren't a pair.
fn spans_people(name: Str) -> Bool { name.trim_suffix(">").cut('@').1?.has('>') else false }

fn in_double_quotes(text: Str) -> (Str, Str)? {
  inside = try after_mark(text, char => is_quote(char))
  (name, rest) = unicode.split_prefix_where(inside, char => not is_quote(char))
  (name, try after_mark(rest, char => is_quote(char)))
}

// One that's between letters is an apostrophe, as in `'Pat O'Neil'`.
fn in_single_quotes(text: Str) -> (Str, Str)? {
  inside = try after_mark(text, char => is_single_quote(char))
  var follows_letter = false
  for (at, char) in unicode.char_indices(inside) {
    rest = inside[at + char.utf8_size()..]
    precedes_letter = rest.chars.first() is some(next) and unicode.is_letter(next)
    if is_single_quote(char) and not (follows_letter and precedes_letter) {
      return (inside[..at], rest)
    }

    follows_letter = unicode.is_letter(char)
  }

  none
}
