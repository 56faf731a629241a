// Reads a pasted list of names and addresses, as it comes from a mail program, a spreadsheet or a
// chat. Whatever isn't understood becomes an entry too, so that the lead hears about it.
//
// Each line goes through three steps in the folder paste/: tokens.stet makes tokens of it,
// people.stet divides those among people, and candidates.stet judges each person's address.
import json { Json }
import unicode
import ./address { Address }
import ./names { Name }
import ./paste/candidates { Verdict }
import ./paste/people { split_people }
import ./paste/tokens { Token, tokenize }

pub data Contact { address: Address, name: Text }  // The name is "" if the list has none.

pub type Problem = no_address | bad_address | name_too_long
pub Problem is Json

pub type Reading = contact(Contact) | unreadable(Problem)

// `line` counts from 1, and `text` is the entry's words, without their brackets and quotes.
pub data Entry { line: Int, text: Text, reading: Reading }

pub fn Entry.address(self) -> Address? {
  if @reading is :contact(contact) { contact.address } else { none }
}

pub fn read_list(list: Str) -> List<Entry> {
  var entries = List<Entry>()
  lines = list.lines().flat_map(part => unicode.split_where(part, char => is_line_break(char)))
  for index, line in lines {
    for tokens in split_people(tokenize(line)) {
      if tokens.any(token => token.has_text()) { entries.push(read_entry(index + 1, tokens)) }
    }
  }

  entries
}

// `lines` knows only LF and CR LF. Spreadsheets and word processors write these too.
fn is_line_break(char: Char) -> Bool {
  char is '\r' | '\u{b}' | '\u{c}' | '\u{85}' | '\u{2028}' | '\u{2029}'
}

fn read_entry(line: Int, tokens: [Token]) -> Entry {
  var words = List<Str>(), name_words = List<Str>(), verdict: Verdict? = none
  for token in tokens {
    match token {
      :word(word) | :quoted_name(word) => {
        words.push(word)
        name_words.push(word)
      }
      :candidate(candidate) => {
        (text, judged) = candidate.judge()
        words.push(text)
        verdict = judged
      }
      else => {}
    }
  }

  Entry { line, text: words.join(" "), reading: to_reading(verdict, name_words) }
}

fn to_reading(verdict: Verdict?, name_words: [Str]) -> Reading {
  match verdict {
    none => :unreadable(:no_address)
    some(:flawed(_)) => :unreadable(:bad_address)
    some(:sound(address)) => {
      name = Name.of(to_name(name_words)) else return :unreadable(:name_too_long)
      :contact(Contact { address, name })
    }
  }
}

// Drops control characters. A quoted name may have a tab, which divides words as it does elsewhere.
fn to_name(words: [Str]) -> Text {
  var parts = List<Text>()
  for part in words.join("\t").split('\t') {
    printed = unicode.split_where(part, char => unicode.category(char) is :control).join("")
    if not unicode.trim(printed).is_empty() { parts.push(unicode.trim(printed)) }
  }

  parts.join(" ")
}
