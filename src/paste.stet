// Reads a pasted list of names and addresses, as it comes from a mail program, a spreadsheet or a
// chat. Whatever isn't understood becomes an entry too, so that the lead hears about it.
import json { Json }
import unicode
import ./address { Address }
import ./names { Name }
import ./paste/candidates { Verdict }
import ./paste/tokens { Token, tokenize }

pub data Contact { address: Address, name: Text }  // The name is "" if the list has none.

pub type Problem = no_address | bad_address | name_too_long
pub Problem is Json

pub type Reading = contact(Contact) | unreadable(Problem)

// `line` counts from 1, and `text` is the entry's words, without their brackets and quotes.
pub data Entry { line: Int, text: Text, reading: Reading }

pub fn Entry.address(self) -> Address? {
  if @reading is :contact(contact) { contact.address } else { none }
}

pub fn read_list(list: Str) -> List<Entry> {
  var entries = List<Entry>()
  lines = list.lines().flat_map(part => unicode.split_where(part, char => is_line_break(char)))
  for index, line in lines {
    for tokens in split_people(tokenize(line)) {
      if tokens.any(token => token.has_text()) { entries.push(read_entry(index + 1, tokens)) }
    }
  }

  entries
}

// `lines` knows only LF and CR LF. Spreadsheets and word processors write these too.
fn is_line_break(char: Char) -> Bool {
  char is '\r' | '\u{b}' | '\u{c}' | '\u{85}' | '\u{2028}' | '\u{2029}'
}

fn count_candidates(tokens: [Token]) -> Int { tokens.count(token => token is :candidate(_)) }

// Splits a line into parts with at most one address each. It splits no further than it has to,
// since a comma may also stand inside a name, or between a name and its address.
fn split_people(line: [Token]) -> List<List<Token>> {
  split_if_several(line, :semicolon)
    .flat_map(part => split_if_several(part, :comma))
    .flat_map(part => split_at(part, :end_of_person))
    .flat_map(part => split_off_missing_addresses(part))
    .flat_map(part => split_at_addresses(part))
}

fn split_if_several(tokens: [Token], separator: Token) -> List<List<Token>> {
  if count_candidates(tokens) <= 1 { [copy tokens] } else { split_at(tokens, separator) }
}

fn split_at(tokens: [Token], separator: Token) -> List<List<Token>> {
  tokens.split_where(token => token == separator).map(part => copy part)
}

// `ann@example.com, Bo <bo.example.com>` is two people, but `Ann <Sales> ann@example.com` is one.
fn split_off_missing_addresses(tokens: [Token]) -> List<List<Token>> {
  split_between(
    tokens,
    token => token is :candidate(_) | :missing_address(_),
    between => between.find(:semicolon) else between.find(:comma),
  )
}

// An address in angle brackets comes after its name. Other names follow their addresses if an
// address comes first, and otherwise precede them. Words in parentheses stay with the address
// before them.
fn split_at_addresses(tokens: [Token]) -> List<List<Token>> {
  names_follow = tokens.first_where(token => token.has_text()) is some(:candidate(_))
  split_between(
    tokens,
    token => token is :candidate(_) | :missing_address(:after_quoted_name),
    between => {
      is_bracketed = between.last() is some(:in_brackets)
      if names_follow and not is_bracketed { between.size } else { count_in_parentheses(between) }
    },
  )
}

// Counts the tokens at the front that are in closed parentheses.
fn count_in_parentheses(tokens: [Token]) -> Int {
  var count = 0, depth = 0
  for at, token in tokens {
    match token {
      :opening_parenthesis => depth += 1
      :closing_parenthesis => if depth > 0 { depth -= 1 }  // It may close `(ann@example.com)`.
      else => if depth == 0 { break }
    }

    if depth == 0 { count = at + 1 }
  }

  count
}

// `find_end` gets the tokens between two addresses, and says how many of them go with the first. It
// returns none if the two aren't to be split.
fn split_between(
  tokens: [Token],
  is_address: fn(Token) -> Bool,
  find_end: fn([Token]) -> Int?,
) -> List<List<Token>> {
  var parts = List<List<Token>>(), start = 0, after_previous: Int? = none
  for at, token in tokens {
    if not is_address(token) { continue }
    if after_previous is some(from) and find_end(tokens[from..at]) is some(count) {
      parts.push(copy tokens[start..from + count])
      start = from + count
    }

    after_previous = at + 1
  }

  parts.push(copy tokens[start..])
  parts
}

fn read_entry(line: Int, tokens: [Token]) -> Entry {
  var words = List<Text>(), name_words = List<Text>(), verdict: Verdict? = none
  for token in tokens {
    match token {
      :word(word) | :quoted_name(word) => {
        words.push(word)
        name_words.push(word)
      }
      :candidate(candidate) => {
        (text, judged) = candidate.judge()
        words.push(text)
        verdict = judged
      }
      else => {}
    }
  }

  Entry { line, text: words.join(" "), reading: to_reading(verdict, name_words) }
}

fn to_reading(verdict: Verdict?, name_words: [Text]) -> Reading {
  match verdict {
    none => :unreadable(:no_address)
    some(:flawed(_)) => :unreadable(:bad_address)
    some(:sound(address)) => {
      name = Name.of(to_name(name_words)) else return :unreadable(:name_too_long)
      :contact(Contact { address, name })
    }
  }
}

// Drops control characters. A quoted name may have a tab, which divides words as it does elsewhere.
fn to_name(words: [Text]) -> Text {
  var parts = List<Text>()
  for part in words.join("\t").split('\t') {
    printed = unicode.split_where(part, char => unicode.category(char) is :control).join("")
    if not unicode.trim(printed).is_empty() { parts.push(unicode.trim(printed)) }
  }

  parts.join(" ")
}
