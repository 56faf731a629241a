// The tests of links, quotes, brackets, addresses and dividing people are in the folder paste/.
import ./address { chars_with }

// Each entry as "name=address", or as its problem, which `with_text` follows with its words.
pub fn results(list: Str, with_text: Bool = false) -> List<Text> {
  read_list(list).map<Text>(entry => match entry.reading {
    :contact(contact) => "{contact.name}={contact.address}"
    :unreadable(problem) => if with_text { "{problem.name}: {entry.text}" } else { problem.name }
  })
}

pub fn addresses(list: Str) -> List<Text> {
  read_list(list).filter_map(entry => entry.address().map(address => Text(address)))
}

pub table Gap    | typed: Str {
  newline        | "\n"
  comma          | ","
  semicolon      | "; "
  space          | " "
  wide_comma     | "、"
  wide_semicolon | "；"
  no_break_space | "\u{a0}"
}

// ---- Whole lists

test "one person can be written in many ways" {
  expect results(
    each(
      "Ann Lee <ann@x.com>",
      `"Ann Lee"<ANN@X.COM>,`,
      "ann@x.com (Ann Lee)",
      "Ann\tLee\tann@x.com\r\n",
      `"Ann Lee","ann@x.com"`,
      "Ann Lee; ann@x.com",
      "  12. Ann\u{a0}Lee - ann@x.com.",
      "• Ann Lee: 'ann@x.com'",
      "| Ann Lee | ann@x.com |",
      "[Ann Lee](mailto:ann@x.com)",
      "\u{feff}\n\n---\nAnn Lee <\u{200e}ann@x.com>",
    )
  ) == ["Ann Lee=ann@x.com"]
}

type Style = bare | angled | quoted | commented | columns | curly | french | japanese | bulleted

table Spelling | typed: Str          | shown: Str {
  ascii        | "p"                 | "p"
  capitals     | "ZOË"               | "zoë"
  in_parts     | "zoe\u{308}"        | "zoë"
  invisible    | "\u{feff}zo\u{ad}ë" | "zoë"
  cyrillic     | "Юля"               | "юля"
}

test "every address is found once, in any mix of styles" (people: List<(Spelling, Style, Gap)>) {
  var list = "", expected = List<Text>()
  for number, (spelling, style, gap) in people {
    address = "{spelling.typed}{number}@x.com"
    expected.push("{spelling.shown}{number}@x.com")
    list.add(match style {
      :bare => address
      :angled => "Ann Lee <{address}>"
      :quoted => "\"Lee; Ann\" <{address}>"
      :commented => "{address} (Ann)"
      :columns => "\"Ann\",\"{address}\""
      :curly => "“Lée, Zoë” <{address}>"
      :french => "Zoë «{address}»…"
      :japanese => "山田「{address}」。"
      :bulleted => "→‘{address}’"
    })

    list.add(gap.typed)
  }

  expect addresses(list) == expected
}

test "an @ outside quotes is never passed over" (list: Text) {
  unquoted = list.replace("\"", "")
  expect read_list(unquoted).sum(entry => entry.text.count("@")) == unquoted.count("@")
  expect read_list(list).all(entry => not entry.text.is_empty())
}

test "what can't be read is reported, with its line" {
  list = "Name, Email\n\nann@x.com, Cy Young, bo@x\ndee@@x.com"
  expect results(list, with_text: true) == [
    "no_address: Name Email",
    "=ann@x.com",
    "no_address: Cy Young",
    "bad_address: bo@x",
    "bad_address: dee@@x.com",
  ]

  expect read_list(list).map(entry => entry.line) == [1, 3, 3, 3, 4]
}

test "a refused entry shows its words, with the mistake in them" {
  list = "Gil Roy <gil. roy@x.com>\npat.o&#39;neil@x.com\nIda Wu <ida.x.com>"
  expect results(list, with_text: true) == [
    "bad_address: Gil Roy gil. roy@x.com",
    "bad_address: pat.o&#39;neil@x.com",
    "no_address: Ida Wu ida.x.com",
  ]
}

// ---- Lines

test "a spreadsheet's rows may end with a bare carriage return" {
  expect results("Ann,ann@x.com\rBo,bo@x.com\rCy", with_text: true)
    == ["Ann=ann@x.com", "Bo=bo@x.com", "no_address: Cy"]
}

// All the line breaks in Unicode's standard, where they're the classes BK, CR, LF and NL.
table Ending          | typed: Str {
  line_feed           | "\n"
  windows             | "\r\n"
  carriage_return     | "\r"
  vertical_tab        | "\u{b}"
  form_feed           | "\u{c}"
  next_line           | "\u{85}"
  line_separator      | "\u{2028}"
  paragraph_separator | "\u{2029}"
}

type Row = name_first | address_first | name_only | address_only

test "each line keeps its own name and number, however lines end" (rows: List<(Row, Ending)>) {
  var list = "", expected = List<Text>()
  for number, (row, ending) in rows {
    (name, address) = ("Kim{number}", "p{number}@x.com")
    (typed, shown) = match row {
      :name_first => ("{name}, {address}", "{name}={address}")
      :address_first => ("{address}\t{name}", "{name}={address}")
      :name_only => (name, "no_address: {name}")
      :address_only => (address, "={address}")
    }

    list.add("{typed}{ending.typed}")
    expected.push(shown)
  }

  expect results(list, with_text: true) == expected
  for at, entry in read_list(list) { expect entry.line == at + 1 }
}

// ---- Names

test "a name has at most 200 characters" {
  expect read_list("{"é".repeat(200)} a@x.com")[0].reading is :contact(_)
  expect read_list("{"é".repeat(201)} a@x.com")[0].reading == :unreadable(:name_too_long)
}

test "a NUL is dropped from a name" {
  expect results(each("G\u{0}il <gil@x.com>", "\"G\u{0}il\" <gil@x.com>")) == ["Gil=gil@x.com"]
}

test "every control character is dropped from a name, and a tab divides its words" {
  (opening, closing) = each(("", ""), ("\"", "\""), ("'", "'"), ("(", ")"))
  for control in chars_with("Control") {
    if Ending.all.any(ending => ending.typed == "{control}") { continue }
    expected = if control == '\t' { "G il Roy" } else { "Gil Roy" }
    expect results("{opening}{control} G{control}il Roy{control}{closing} <gil@x.com>")
      == ["{expected}=gil@x.com"]
    expect results("{opening}{control}{closing} <gil@x.com>") == ["=gil@x.com"]
    longest = "é".repeat(200)
    expect results("{opening}{longest}{control}{closing} <gil@x.com>") == ["{longest}=gil@x.com"]
  }
}

test "no pasted name has a control character" (before: Text, after: Text) {
  controls = chars_with("Control")
  for entry in read_list("{before} \"{after}\" <gil@x.com> {after}") {
    if entry.reading is :contact(contact) {
      expect not contact.name.chars.any(char => controls.has(char))
    }
  }
}
