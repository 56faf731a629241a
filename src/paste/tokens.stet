// Turns a pasted line into tokens. It neither divides people nor judges addresses.
import unicode
import ./brackets { in_angle_brackets, unwrap }
import ./candidates { Candidate }
import ./links { begins_link, is_link }
import ./quotes { display_name, opens_quotes }
import ./signs {
  ends_link, is_closing_angle, is_comma, is_opening_angle, is_quote, is_semicolon, is_separator,
  skip_spaces,
}

pub type Token =
  | word(Str)
  | quoted_name(Str)  // comes just before a `<`
  | candidate(Candidate)
  | missing_address(NameStyle)  // ends `Name <…>` if the brackets have no @
  | in_brackets  // comes just before an address that's in angle brackets, even a missing one
  | opening_parenthesis
  | closing_parenthesis
  | comma
  | semicolon
  | end_of_person  // between a `>` and the comma or semicolon that follows it

pub type NameStyle = after_plain_name | after_quoted_name

pub fn Token.has_text(self) -> Bool { self is :word(_) | :quoted_name(_) | :candidate(_) }

pub fn tokenize(line: Str) -> List<Token> {
  var scanner = Scanner { line, rest: line }
  while scanner.rest.chars.first() is some(first) {
    // Quotes and brackets are separators too, so they get the first try as pairs.
    if scanner.read_quoted_name() or scanner.read_brackets() { continue }
    if is_separator(first) { scanner.read_separator(first) } else { scanner.read_word() }
  }

  take scanner.tokens
}

// Each `read_` method moves something from the front of `rest` to `tokens`. One that returns false
// has found nothing of its kind there.
type Scanner {
  line: Str,
  rest: Str,
  tokens: List<Token> = [],
  is_in_quotes: Bool = false,
  link_end: Int = 0,  // how much of the line has been searched for a link's @
}

fn Scanner.position(self) -> Int { @line.size - @rest.size }

fn Scanner.read_quoted_name(edit self) -> Bool {
  if @is_in_quotes and not opens_quotes(@rest) { return false }
  (name, after) = display_name(@rest) else return false
  if not name.is_blank() { @tokens.push(:quoted_name(unicode.trim(name))) }
  @rest = after
  true
}

// Brackets with several @ signs hold a list, which is read like the rest of the line.
fn Scanner.read_brackets(edit self) -> Bool {
  (inside, after) = in_angle_brackets(@rest) else return false
  match inside.count("@") {
    0 => @add_brackets_without_address(inside)
    1 => @tokens.append([:in_brackets, :candidate(unwrap(inside))])
    else => return false
  }

  @rest = after
  true
}

// After a name, as in `Bo <bo.example.com>`, the brackets were meant to hold an address.
fn Scanner.add_brackets_without_address(edit self, inside: Str) {
  from inside

  style: NameStyle? = match @tokens.last() {
    some(:word(_)) => :after_plain_name
    some(:quoted_name(_)) => :after_quoted_name
    else => none
  }

  for word in unicode.split_where(inside, char => is_separator(char)) { @add_word(word) }
  if style is some(known) { @tokens.append([:in_brackets, :missing_address(known)]) }
}

fn Scanner.read_separator(edit self, separator: Char) {
  if is_quote(separator) { @is_in_quotes = not @is_in_quotes }
  if to_mark(separator) is some(mark) { @tokens.push(mark) }
  @rest = @rest[separator.utf8_size()..]
  if is_closing_angle(separator) and starts_with_divider(@rest) { @tokens.push(:end_of_person) }
}

fn Scanner.read_word(edit self) {
  pieces = first_pieces(@rest)
  word = @rest[..pieces.sum(piece => piece.size) + pieces.size - 1]
  size = @link_size(word) else word.size
  if @rest[..size].has('@') {
    // A reference that comes just before belongs to this address, even if it ended another.
    at = @position()
    reference = last_reference(@line[..at])
    @tokens.push(:candidate(Candidate {
      typed: @line[at - reference.size..at + size],
      follows_reference: pieces.size > 1 or not reference.is_empty(),
    }))
  } else {
    for index, piece in pieces {
      if index > 0 { @tokens.push(:semicolon) }
      @add_word(piece)
    }
  }

  @rest = @rest[size..]
}

// A link with an @ is read whole, past its colons and parentheses. Returns its size, if `word`
// begins one.
fn Scanner.link_size(edit self, word: Str) -> Int? {
  // A link is searched just once, however many words it has.
  if @position() < @link_end or not begins_link(word) { return none }
  tail = unicode.split_prefix_where(@rest[word.size..], char => not ends_link(char)).0
  link = @rest[..word.size + tail.size]
  @link_end = @position() + link.size
  if link.has('@') and is_link(link) { link.size } else { none }
}

fn Scanner.add_word(edit self, word: Str) {
  from word

  if not is_decoration(word) { @tokens.push(:word(word)) }
}

// Returns the pieces of the first word, which has several only if the semicolons of references join
// them, as in `o&#39;neil@example.com`. A piece with an @ is the last.
fn first_pieces(text: Str) -> List<Str> {
  var pieces = List<Str>(), rest = text
  loop {
    (piece, after) = unicode.split_prefix_where(rest, char => not is_separator(char))
    pieces.push(piece)
    if piece.has('@') or not after.starts_with(";") { return pieces }
    if last_reference(rest[..piece.size + 1]).is_empty() { return pieces }
    rest = after[1..]
  }
}

fn to_mark(separator: Char) -> Token? {
  match separator {
    '(' | '（' => :opening_parenthesis
    ')' | '）' => :closing_parenthesis
    _ if is_opening_angle(separator) => :in_brackets
    _ if is_comma(separator) => :comma
    _ if is_semicolon(separator) => :semicolon
    else => none
  }
}

fn starts_with_divider(text: Str) -> Bool {
  skip_spaces(text).chars.first() is some(first) and (is_comma(first) or is_semicolon(first))
}

// Such as a bullet or an item's number.
fn is_decoration(word: Str) -> Bool {
  word.equals_no_case_ascii("mailto") or not word.chars.any(char => unicode.is_letter(char))
}

// Returns the numeric character reference that ends `text`, such as `&#39;` or `&#x27;`, or "".
fn last_reference(text: Str) -> Str {
  body = text.strip_suffix(";") else return ""
  (start, digits) = unicode.split_suffix_where(body, char => char.to_digit(16) is not none)
  decimal = if digits.bytes.all(byte => byte.is_digit()) { start.strip_suffix("&#") } else { none }
  before = decimal else start.strip_suffix("&#x") else start.strip_suffix("&#X") else return ""
  if digits.is_empty() { "" } else { text[before.size..] }
}
