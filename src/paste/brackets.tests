import ../address { chars_with }
import ../paste { Gap, addresses, results }

test "untidy brackets and columns don't spoil a whole address" {
  found = addresses(
    each(
      "Gil < gil@x.com >",
      "Gil <mailto:gil@x.com>",
      "Gil <gil@x.com",
      "Gil <gil@x.com<mailto:gil@x.com>>",
      "R&D;gil@x.com",
      "Gil,https://x.com/gil,gil@x.com",
      "Gil <3 <gil@x.com>",
      "<b>gil@x.com</b>",
      "<gil@x.com> -> lead",
    )
  )
  expect Set.of(found).keys() == ["gil@x.com"]

  expect addresses("<gil@x.com, hal@x.com>") == ["gil@x.com", "hal@x.com"]
  expect results("Roy, Gil <gil@x.com>; Ito, Hal <hal@x.com>")
    == ["Roy Gil=gil@x.com", "Ito Hal=hal@x.com"]
}

test "a mistyped address isn't cut down to someone else's" {
  expect results(
    each(
      "Gil Roy <gil. roy@x.com>",
      "Gil Roy <gil,roy@x.com>",
      "Gil Roy <gil roy@x.com>",
      "Gil <gil@x.co m>",
      "pat.o&#39;neil@x.com",
      "\u{fffd}mile@x.com",
    )
  ) == ["bad_address"]

  expect results("Gil Roy <gil,roy@x.com>, Hal <hal@x.com>") == ["bad_address", "Hal=hal@x.com"]
}

test "a sign that divides words, but that an address can have, doesn't split a bracketed one" {
  typed = each("gil|roy@x.com", "gil\{r}oy@x.com")
  expect results("Gil <{typed}>") == ["Gil={typed}"]
}

test "whatever gets into an address in angle brackets, it's invited whole or not at all" {
  (opening, closing) = each(("<", ">"), ("＜", "＞"), ("< mailto:", ". >"))
  signs = chars_with("Punctuation") + chars_with("Math_Symbol") + " \t\u{a0}`$^\u{0}".char_list()
  for sign in signs {
    if sign == '@' { continue }
    for typed in ["gil{sign}roy@x.com", "1{sign}2@x.com", "gil@x.co{sign}m"] {
      found = results("Gil {opening}{typed}{closing}")
      expect found == ["bad_address"] or found == ["Gil={typed}"]
    }
  }
}

table Slip      | typed: Str {
  space         | " "
  dot_and_space | ". "
  comma         | ","
  semicolon     | ";"
  colon         | ":"
  quote         | "\""
  parenthesis   | "("
  tab           | "\t"
  reference     | "&#39;"
  lost_letter   | "\u{fffd}"
}

test "each mistyped address is one entry, and spoils no other" (people: List<(List<Slip>, Gap)>) {
  var list = "", expected = List<Text>()
  for number, (slips, gap) in people {
    address = "p{slips.map<Text>(slip => "{slip.typed}q").join("")}{number}@x.com"
    list.add("Kim{number} <{address}>{gap.typed}")
    expected.push(if slips.is_empty() { "Kim{number}={address}" } else { "bad_address" })
  }

  expect results(list) == expected
}
