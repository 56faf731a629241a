fn spelling(text: Str) -> Text? { Address.read(text).map(address => Text(address)) }

test "an address has one spelling" {
  expect spelling(
    each(
      "zoë@example.com",
      " ZOË@Example.COM\u{a0}",
      "zoe\u{308}@example.com",
      "\u{feff}zoë@\u{200b}example.com",
      "\u{feff} zoë@example.com \u{200e}",
    )
  ) == "zoë@example.com"
}

test "dots and tags tell people apart" {
  text = each("ann.lee@example.com", "ann+work@example.com", "o'neil@example.com")
  expect spelling(text) == text
}

test "other text isn't an address" {
  expect spelling(each("", "ann", "ann@", "@x.com", "ann@x", "a@b@x.com", "a b@x.com")) is none
}

test "an address that was shown reads back as itself" (local_part: Text) {
  if spelling("{local_part}@example.com") is some(shown) { expect spelling(shown) == shown }
}

fn char_at(code: Int) -> Char {
  Char.of(u32(code)) else panic("Unicode's tables list characters")
}

// Every character that has a Unicode property, such as "White_Space".
pub fn chars_with(property: Str) -> List<Char> {
  ranges = unicode.property_ranges(property) else panic("Unicode has no such property")
  ranges.chunks(2)
    .list()
    .flat_map(range => List.filled_by(range[1] - range[0] + 1, at => char_at(range[0] + at)))
}

fn expect_one_person(first: Str, second: Str) {
  shown = spelling(first) else panic("{first} isn't read as an address")
  expect spelling(second) == shown and spelling(shown) == shown
}

test "every letter is the same as its capital" {
  for pair in unicode.case_pairs().chunks(2) {
    (one, other) = (char_at(pair[0]), char_at(pair[1]))
    expect_one_person("a{one}@b{one}.com", "a{other}@b{other}.com")
  }
}

test "every letter is the same whole or in parts" {
  for letter in chars_with("Letter") {
    whole = "{letter}@{letter}.com"
    if unicode.nfd(whole) != whole { expect_one_person(whole, unicode.nfd(whole)) }
  }
}

test "no invisible character counts, wherever it is, and no space around an address" {
  for hidden in chars_with("Default_Ignorable_Code_Point") {
    expect_one_person("zoë@x.com", "{hidden} zoe{hidden}\u{308}@x{hidden}.com {hidden}")
  }

  for space in chars_with("White_Space") {
    expect_one_person("zoë@x.com", "{space}zoë@x.com{space}")
  }
}

// Each row has the ways to type one letter, starting with the one that's shown. They're written by
// hand, so that they don't depend on the tables that the code uses.
const letters: List<List<Text>> = [
  ["e", "E"],
  ["é", "É", "e\u{301}", "E\u{301}", "e\u{341}"],
  ["ệ", "Ệ", "e\u{323}\u{302}", "E\u{302}\u{323}", "ê\u{323}", "Ẹ\u{200d}\u{302}"],
  ["å", "Å", "\u{212b}", "A\u{30a}"],
  ["ǰ", "J\u{30c}", "j\u{30c}"],
  ["k", "K", "\u{212a}"],
  ["σ", "Σ", "ς"],
  ["\u{435}", "\u{415}"],  // the Cyrillic letter that looks like e
  ["й", "Й", "И\u{306}"],
  ["한", "\u{1112}\u{1161}\u{11ab}", "하\u{11ab}"],
  ["が", "か\u{3099}"],
]

data Keystroke { letter: u8, way: u8, hides_a_hyphen: Bool }
type Typing = List<Keystroke> where 1 <= it.size <= 20

test "any mix of spellings is shown as just the letters that were meant" (typing: Typing) {
  var typed = "", meant = ""
  for key in typing {
    ways = letters[Int(key.letter) % letters.size]
    meant.add(ways[0])
    typed.add(ways[Int(key.way) % ways.size])
    if key.hides_a_hyphen { typed.add("\u{ad}") }
  }

  expect spelling("{typed}@{typed}.com") == "{meant}@{meant}.com"
}

// Spellings are the keys of stored rows and accounts, so merging these would take a migration.
test "spellings that may be different mailboxes stay apart" {
  text = each("straße@x.com", "strasse@x.com", "ırmak@x.com", "İpek@x.com", "a@xn--bcher-kva.com")
  expect spelling(text) == text
}
