// Divides the tokens of a line among the people on it.
import ./tokens { Token }

// Returns parts with at most one address each. It splits no further than it has to, since a comma
// may also stand inside a name, or between a name and its address. That sets the passes' order:
//
// 1. Semicolons come first, so that the commas in `Lee, Ann <a@x.com>; Kim, Bo <b@x.com>` are left
//    inside parts that have one address.
// 2. Commas divide the parts that still have several.
// 3. A divider after `>` ends a person, however few addresses there are. Done earlier, this would
//    leave `Ida, Bo <b@x.com>` of `Ann <a@x.com>, Ida, Bo <b@x.com>` whole, and Ida would be lost.
// 4. Missing addresses, which the first two passes don't count, are split off at a divider. There
//    may be several to choose from, so this waits until the surer cuts have been made.
// 5. What's left has addresses with no divider between them, so this last pass has to guess.
pub fn split_people(line: [Token]) -> List<[Token]> {
  split_if_several(line, :semicolon)
    .flat_map(part => split_if_several(part, :comma))
    .flat_map(part => split_at(part, :end_of_person))
    .flat_map(part => split_off_missing_addresses(part))
    .flat_map(part => split_at_addresses(part))
}

fn split_if_several(tokens: [Token], separator: Token) -> List<[Token]> {
  count = tokens.count(token => token is :candidate(_))
  if count <= 1 { [tokens] } else { split_at(tokens, separator) }
}

fn split_at(tokens: [Token], separator: Token) -> List<[Token]> {
  tokens.split_where(token => token == separator)
}

// `ann@example.com, Bo <bo.example.com>` is two people, but `Ann <Sales> ann@example.com` is one.
fn split_off_missing_addresses(tokens: [Token]) -> List<[Token]> {
  split_between(
    tokens,
    token => token is :candidate(_) | :missing_address(_),
    between => between.find(:semicolon) else between.find(:comma),
  )
}

// An address in angle brackets comes after its name. Other names follow their addresses if an
// address comes first, and otherwise precede them. Words in parentheses stay with the address
// before them. A quoted name with a missing address is a person even where nothing divides them.
fn split_at_addresses(tokens: [Token]) -> List<[Token]> {
  names_follow = tokens.first_where(token => token.has_text()) is some(:candidate(_))
  split_between(
    tokens,
    token => token is :candidate(_) | :missing_address(:after_quoted_name),
    between => {
      is_bracketed = between.last() is some(:in_brackets)
      if names_follow and not is_bracketed { between.size } else { count_in_parentheses(between) }
    },
  )
}

// Counts the tokens at the front that are in closed parentheses.
fn count_in_parentheses(tokens: [Token]) -> Int {
  var count = 0, depth = 0
  for at, token in tokens {
    match token {
      :opening_parenthesis => depth += 1
      :closing_parenthesis => if depth > 0 { depth -= 1 }  // It may close `(ann@example.com)`.
      else => if depth == 0 { break }
    }

    if depth == 0 { count = at + 1 }
  }

  count
}

// `find_end` gets the tokens between two addresses, and says how many of them go with the first. It
// returns none if the two aren't to be split.
fn split_between(
  tokens: [Token],
  is_address: fn(Token) -> Bool,
  find_end: fn([Token]) -> Int?,
) -> List<[Token]> {
  var parts = List<[Token]>(), start = 0, after_previous: Int? = none
  for at, token in tokens {
    if not is_address(token) { continue }
    if after_previous is some(from) and find_end(tokens[from..at]) is some(count) {
      parts.push(tokens[start..from + count])
      start = from + count
    }

    after_previous = at + 1
  }

  parts.push(tokens[start..])
  parts
}
