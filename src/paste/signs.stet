// The kinds of character that matter in a pasted line, in any script.
import unicode

pub fn is_quote(char: Char) -> Bool { char is '"' | '“' | '”' | '„' | '«' | '»' }

pub fn is_single_quote(char: Char) -> Bool { char is '\'' | '‘' | '’' }

pub fn is_comma(char: Char) -> Bool { char is ',' | '，' | '、' | '\u{60c}' }

pub fn is_semicolon(char: Char) -> Bool { char is ';' | '；' | '\u{61b}' }

pub fn is_opening_angle(char: Char) -> Bool { char is '<' | '＜' }

pub fn is_closing_angle(char: Char) -> Bool { char is '>' | '＞' }

pub fn is_angle(char: Char) -> Bool { is_opening_angle(char) or is_closing_angle(char) }

pub fn ends_link(char: Char) -> Bool {
  char.is_space()
    or is_quote(char)
    or is_comma(char)
    or is_semicolon(char)
    or is_angle(char)
    or char is '|' | '｜'
}

pub fn is_separator(char: Char) -> Bool {
  ends_link(char)
    or char is ':' | '：'
    or unicode.category(char) is :open_punctuation | :close_punctuation
}

// Whatever isn't a visible letter, accent or digit, or the @.
pub fn is_punctuation(char: Char) -> Bool {
  is_spelling = unicode.is_letter(char)
    or unicode.category(char) is :nonspacing_mark | :spacing_mark | :decimal_number | :letter_number
  char != '@' and (not is_spelling or unicode.is_default_ignorable(char))
}

pub fn after_mark(text: Str, is_mark: fn(Char) -> Bool) -> Str? {
  first = try text.chars.first()
  if is_mark(first) { text[first.utf8_size()..] } else { none }
}

pub fn skip_spaces(text: Str) -> Str {
  unicode.split_prefix_where(text, char => char.is_space() or unicode.is_default_ignorable(char)).1
}
