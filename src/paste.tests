import ./address { chars_with }

// Each entry as "name=address", or as its problem, which `with_text` follows with its words.
pub fn results(list: Str, with_text: Bool = false) -> List<Text> {
  read_list(list).map<Text>(entry => match entry.reading {
    :contact(contact) => "{contact.name}={contact.address}"
    :unreadable(problem) => if with_text { "{problem.name}: {entry.text}" } else { problem.name }
  })
}

pub fn addresses(list: Str) -> List<Text> {
  read_list(list).filter_map(entry => entry.address().map(address => Text(address)))
}

test "one person can be written in many ways" {
  expect results(
    each(
      "Ann Lee <ann@x.com>",
      `"Ann Lee"<ANN@X.COM>,`,
      "ann@x.com (Ann Lee)",
      "Ann\tLee\tann@x.com\r\n",
      `"Ann Lee","ann@x.com"`,
      "Ann Lee; ann@x.com",
      "  12. Ann\u{a0}Lee - ann@x.com.",
      "• Ann Lee: 'ann@x.com'",
      "| Ann Lee | ann@x.com |",
      "[Ann Lee](mailto:ann@x.com)",
      "\u{feff}\n\n---\nAnn Lee <\u{200e}ann@x.com>",
    )
  ) == ["Ann Lee=ann@x.com"]
}

test "other languages' punctuation stays out of an address" {
  expect results(
    each(
      "«ann@x.com»",
      "„ann@x.com“",
      "（ann@x.com）。",
      "–ann@x.com…",
      "✉\u{fe0f}ann@x.com²",
      "\u{f0b7}ann@x.com",  // Word's bullet
      "\u{200e}'ann@x.com'\u{200e}",
      "*_ann@x.com_*.",
    )
  ) == ["=ann@x.com"]

  expect results("李：li@x.com，王＜wang@x.com＞、a@x.com")
    == ["李=li@x.com", "王=wang@x.com", "=a@x.com"]
}

test "no sign around an address gets into it, but for those that can begin one" {
  for sign in chars_with("Punctuation") + chars_with("Symbol") {
    if sign is '@' | '\u{fffd}' { continue }  // U+FFFD stands for a letter that was lost.
    expect results("{sign}zoë@x.com{sign}") == ["=zoë@x.com"]
    expect results("zoë@x.com{sign}") == ["=zoë@x.com"]
    kept = if "#$%&+/=^_~".contains("{sign}") { "{sign}" } else { "" }
    expect results("{sign}zoë@x.com") == ["={kept}zoë@x.com"]
  }
}

test "a name that's joined to an address by a sign beyond ASCII never makes a second person" {
  for sign in chars_with("Punctuation") + chars_with("Symbol") {
    if Int(sign) < 128 { continue }
    expect addresses("Zoë{sign}zoë@x.com\nzoë@x.com{sign}Zoë").all(found => found == "zoë@x.com")
  }

  text = each("Ann—ann@x.com", "ann@x.com’s", "o’neil@x.com", "mary\u{2011}jane@x.com")
  expect results(text, with_text: true) == ["bad_address: {text}"]
}

test "an address with a ligature or with full-width letters isn't a second person" {
  text = each("\u{fb01}ona@x.com", "fiona@ｘ.com")
  expect results("fiona@x.com\n{text}", with_text: true) == ["=fiona@x.com", "bad_address: {text}"]
}

test "no other form of a plain letter or digit makes a second person, wherever it is" {
  for styled in chars_with("Letter") + chars_with("Number") {
    plain = unicode.nfkc("{styled}")
    if not plain.bytes.all(byte => byte.is_letter() or byte.is_digit()) { continue }
    for pattern in ["a?b@x.com", "ab@x?y.com", "a?\u{301}@x.com"] {
      meant = addresses(pattern.replace("?", plain))
      expect meant.size == 1
      expect addresses(pattern.replace("?", "{styled}")).all(found => found == meant[0])
    }
  }
}

test "an address keeps its own signs, accents and digits" {
  text = each(
    "_a.b-c+d=e/f@x-1.com",
    "+15550100@x.com",
    "संपर्क@डाटामेल.भारत",
    "a@x.இந்தியா",
    "用户@例子.中国",
    "น้ำ@x.com",  // Its last letter has a compatibility form, but this is how Thai is written.
  )
  expect addresses("'{text}'.") == [text]
}

test "a line can have several people" {
  expect results(
    each(
      "Ann Lee <ann@x.com>, Bo <bo@x.com>",
      "Ann, Lee <ann@x.com>; Bo <bo@x.com>;",
      "Ann Lee <ann@x.com> Bo <bo@x.com>",
      "ann@x.com (Ann Lee) bo@x.com (Bo)",
    )
  ) == ["Ann Lee=ann@x.com", "Bo=bo@x.com"]

  expect results("a@x.com,b@x.com c@x.com") == ["=a@x.com", "=b@x.com", "=c@x.com"]
}

test "what can't be read is reported, with its line" {
  list = "Name, Email\n\nann@x.com, Cy Young, bo@x\ndee@@x.com"
  expect results(list, with_text: true) == [
    "no_address: Name Email",
    "=ann@x.com",
    "no_address: Cy Young",
    "bad_address: bo@x",
    "bad_address: dee@@x.com",
  ]

  expect read_list(list).map(entry => entry.line) == [1, 3, 3, 3, 4]
}

test "a spreadsheet's rows may end with a bare carriage return" {
  expect results("Ann,ann@x.com\rBo,bo@x.com\rCy", with_text: true)
    == ["Ann=ann@x.com", "Bo=bo@x.com", "no_address: Cy"]
}

// All the line breaks in Unicode's standard, where they're the classes BK, CR, LF and NL.
table Ending          | typed: Str {
  line_feed           | "\n"
  windows             | "\r\n"
  carriage_return     | "\r"
  vertical_tab        | "\u{b}"
  form_feed           | "\u{c}"
  next_line           | "\u{85}"
  line_separator      | "\u{2028}"
  paragraph_separator | "\u{2029}"
}

type Row = name_first | address_first | name_only | address_only

test "each line keeps its own name and number, however lines end" (rows: List<(Row, Ending)>) {
  var list = "", expected = List<Text>()
  for number, (row, ending) in rows {
    (name, address) = ("Kim{number}", "p{number}@x.com")
    (typed, shown) = match row {
      :name_first => ("{name}, {address}", "{name}={address}")
      :address_first => ("{address}\t{name}", "{name}={address}")
      :name_only => (name, "no_address: {name}")
      :address_only => (address, "={address}")
    }

    list.add("{typed}{ending.typed}")
    expected.push(shown)
  }

  expect results(list, with_text: true) == expected
  for at, entry in read_list(list) { expect entry.line == at + 1 }
}

test "a name has at most 200 characters" {
  expect read_list("{"é".repeat(200)} a@x.com")[0].reading is :contact(_)
  expect read_list("{"é".repeat(201)} a@x.com")[0].reading == :unreadable(:name_too_long)
}

type Style = bare | angled | quoted | commented | columns | curly | french | japanese | bulleted

pub table Gap    | typed: Str {
  newline        | "\n"
  comma          | ","
  semicolon      | "; "
  space          | " "
  wide_comma     | "、"
  wide_semicolon | "；"
  no_break_space | "\u{a0}"
}

table Spelling | typed: Str          | shown: Str {
  ascii        | "p"                 | "p"
  capitals     | "ZOË"               | "zoë"
  in_parts     | "zoe\u{308}"        | "zoë"
  invisible    | "\u{feff}zo\u{ad}ë" | "zoë"
  cyrillic     | "Юля"               | "юля"
}

test "every address is found once, in any mix of styles" (people: List<(Spelling, Style, Gap)>) {
  var list = "", expected = List<Text>()
  for number, (spelling, style, gap) in people {
    address = "{spelling.typed}{number}@x.com"
    expected.push("{spelling.shown}{number}@x.com")
    list.add(match style {
      :bare => address
      :angled => "Ann Lee <{address}>"
      :quoted => "\"Lee; Ann\" <{address}>"
      :commented => "{address} (Ann)"
      :columns => "\"Ann\",\"{address}\""
      :curly => "“Lée, Zoë” <{address}>"
      :french => "Zoë «{address}»…"
      :japanese => "山田「{address}」。"
      :bulleted => "→‘{address}’"
    })

    list.add(gap.typed)
  }

  expect addresses(list) == expected
}

test "an @ outside quotes is never passed over" (list: Text) {
  unquoted = list.replace("\"", "")
  expect read_list(unquoted).sum(entry => entry.text.count("@")) == unquoted.count("@")
  expect read_list(list).all(entry => not entry.text.is_empty())
}

test "a refused entry shows its words, with the mistake in them" {
  list = "Gil Roy <gil. roy@x.com>\npat.o&#39;neil@x.com\nIda Wu <ida.x.com>"
  expect results(list, with_text: true) == [
    "bad_address: Gil Roy gil. roy@x.com",
    "bad_address: pat.o&#39;neil@x.com",
    "no_address: Ida Wu ida.x.com",
  ]
}

test "an address that a wrong encoding has damaged is one entry, with or without brackets" {
  mark = each("\u{fffd}", "&#39;", "&#x27;", "&#X2F;", "&#233;&#233;")
  pattern = each("?mile@x.com", "?.mile@x.com", "a?b?c@x.com", "a?@x.com", "'?mile@x.com'")
  (opening, closing) = each(("", ""), ("Emile <", ">"), ("(mailto:", ")"))
  damaged = "{opening}{pattern.replace("?", mark)}{closing}"
  expect results(damaged) == ["bad_address"]
  expect results("a@x.com, {damaged}, b@x.com") == ["=a@x.com", "bad_address", "=b@x.com"]
  expect results("gil@x.co{mark}") == ["bad_address"]

  // A damaged name doesn't count against its address.
  expect addresses("Ren{mark} a@x.com, Ren{mark}<b@x.com>") == ["a@x.com", "b@x.com"]
}

test "only a whole numeric reference counts against the address after it" {
  expect addresses("R{each("&amp;", "&#;", "&#x;", "&#3f;", "#39;")}gil@x.com") == ["gil@x.com"]
  expect results("a@x.com&#44;b@x.com&#44;c@x.com") == ["bad_address", "bad_address", "bad_address"]
}

test "someone whose address has no @ isn't lost in a neighbor's name" {
  expect results("Gil Roy <gil@x.com>; Hal Ito <hal@x.com>, Ida Wu <ida.x.com>")
    == ["Gil Roy=gil@x.com", "Hal Ito=hal@x.com", "no_address"]
  expect results(each("Gil Roy <gil@x.com>; Hal Ito <hal.x.com>", "Gil Roy <gil@x.com>, Hal"))
    == ["Gil Roy=gil@x.com", "no_address"]
  expect results("Ida Wu <ida.x.com> , Gil Roy <gil@x.com>;") == ["no_address", "Gil Roy=gil@x.com"]
}

table Divider    | typed: Str {
  comma          | ", "
  semicolon      | ";"
  spaced_comma   | " \t\u{a0}\u{200e},"
  wide_comma     | "，"
  wide_semicolon | "；"
}

type Inside = whole | no_at | comma_for_at | nothing | split
type Setting = plain | quoted | in_a_cell | with_a_remark | after_a_bare_address

test "everyone who is pasted as Name <…> gets their own entry" (
  people: List<(Inside, Setting, Divider)>,
) {
  var list = "", expected = List<Text>()
  for number, (inside, setting, divider) in people {
    address = match inside {
      :whole => "p{number}@x.com"
      :no_at => "p{number}.x.com"
      :comma_for_at => "p{number},x.com"
      :nothing => ""
      :split => "p, q{number}@x.com"
    }

    (typed, name) = match setting {
      :plain => ("Kim{number} <{address}>", "Kim{number}")
      :quoted => ("\"Kim{number}, Bo; Jr\" <{address}>", "Kim{number}, Bo; Jr")
      :in_a_cell => ("\"Kim{number} <{address}>\"", "Kim{number}")
      :with_a_remark => ("Kim{number} <{address}> (new)", "Kim{number} new")
      :after_a_bare_address =>
        ("b{number}@x.com{divider.typed}Kim{number} <{address}>", "Kim{number}")
    }

    list.add("{typed}{divider.typed}")
    if setting == :after_a_bare_address { expected.push("=b{number}@x.com") }
    expected.push(match inside {
      :whole => "{name}={address}"
      :split => "bad_address"
      :no_at | :comma_for_at | :nothing => "no_address"
    })
  }

  expect results(list) == expected
}

test "a comma or semicolon after a bracket ends a person, but for one in a quoted name" {
  divider = each(Divider.all).typed
  expect results("Roy, Gil {each("<gil@x.com>", "＜gil@x.com＞")}{divider}Ito, Hal")
    == ["Roy Gil=gil@x.com", "no_address"]
  expect results("Gil <gil@x.com>{divider}Ida{divider}Hal <hal@x.com>")
    == ["Gil=gil@x.com", "no_address", "Hal=hal@x.com"]
  expect results(`"Gil <boss>, Roy" <gil@x.com>`) == ["Gil <boss>, Roy=gil@x.com"]
  expect results("Roy, Gil <Sales> gil@x.com") == ["Roy Gil Sales=gil@x.com"]
  expect results("Gil, gil@x.com, <none>") == ["Gil none=gil@x.com"]
}

test "people keep their own names on a line with no commas" {
  expect results(
    each(
      `gil@x.com "Hal Ito" <hal@x.com> "Ida Wu" <ida@x.com>`,
      "gil@x.com Hal Ito <hal@x.com> Ida Wu <ida@x.com>",
    )
  ) == ["=gil@x.com", "Hal Ito=hal@x.com", "Ida Wu=ida@x.com"]

  expect results("New hires: gil@x.com (Gil Roy) hal@x.com (Hal Ito) ida@x.com (Ida Wu)")
    == ["New hires Gil Roy=gil@x.com", "Hal Ito=hal@x.com", "Ida Wu=ida@x.com"]

  expect results(
    each(
      "gil@x.com (Gil Roy) Hal Ito <hal@x.com>",
      "Gil Roy gil@x.com Hal Ito hal@x.com",
      "gil@x.com Gil Roy hal@x.com Hal Ito",
      "Gil Roy (gil@x.com) Hal Ito (hal@x.com)",
    )
  ) == ["Gil Roy=gil@x.com", "Hal Ito=hal@x.com"]
}

// The ways to write a person that leave no doubt whose name it is.
type Naming =
  | nameless
  | angled
  | quoted
  | quoted_with_signs
  | quoted_no_at
  | outlook
  | commented
  | wide_commented
  | nested_comments
  | angled_and_commented
  | enclosed_and_commented

test "a name stays with its address, in any mix of styles" (people: List<(Naming, Gap)>) {
  var list = "", expected = List<Text>()
  for number, (naming, gap) in people {
    (kim, address) = ("Kim{number}", "p{number}@x.com")
    (typed, name) = match naming {
      :nameless => (address, "")
      :angled => ("{kim} Lee <{address}>", "{kim} Lee")
      :quoted => ("\"{kim}\" <mailto:{address}>", kim)
      :quoted_with_signs => ("\"({kim}), Lee\" <{address}>", "({kim}), Lee")
      :quoted_no_at => ("\"{kim}\" <p{number}.x.com>", kim)
      :outlook => ("'{kim}' <{address}<mailto:{address}>>", kim)
      :commented => ("{address} ({kim} Lee)", "{kim} Lee")
      :wide_commented => ("{address}（{kim}）", kim)
      :nested_comments => ("{address} ({kim} (Bo) Lee) (new)", "{kim} Bo Lee new")
      :angled_and_commented => ("{kim} <{address}> (new)", "{kim} new")
      :enclosed_and_commented => ("[{address}] ({kim})", kim)
    }

    list.add("{typed}{gap.typed}")
    expected.push(if naming == :quoted_no_at { "no_address" } else { "{name}={address}" })
    if naming == :outlook { expected.push("={address}") }  // a duplicate
  }

  expect results(list) == expected
}

test "parentheses that hold the next address, or come later, aren't the first one's" {
  expect results(each(`gil@x.com ("Hal" <hal@x.com>)`, "gil@x.com (Hal <hal@x.com>)"))
    == ["=gil@x.com", "Hal=hal@x.com"]
  expect results("gil@x.com Hal (Sales) <hal@x.com>") == ["=gil@x.com", "Hal Sales=hal@x.com"]
  expect results("(gil@x.com) (Gil) Roy (hal@x.com) Hal") == ["Gil Roy=gil@x.com", "Hal=hal@x.com"]
  expect results("<gil@x.com> Gil hal@x.com Hal") == ["Gil=gil@x.com", "Hal=hal@x.com"]
}

test "junk that has an address's shape isn't invited" {
  expect results(each("gil..roy@x.com", "gil.@x.com", "Gil Roy.....gil@x.com", "react@18.2.0"))
    == ["bad_address"]
  expect results("g.i.l@163.com") == ["=g.i.l@163.com"]
}

test "a NUL is dropped from a name" {
  expect results(each("G\u{0}il <gil@x.com>", "\"G\u{0}il\" <gil@x.com>")) == ["Gil=gil@x.com"]
}

// An address is made of these, with a dot between each two.
table Label | typed: Str       | is_blank: Bool | is_number: Bool {
  letters   | "gil"            | false          | false
  mixed     | "1x2"            | false          | false
  digits    | "163"            | false          | true
  arabic    | "\u{661}\u{662}" | false          | true
  hidden    | "1\u{200b}2"     | false          | true
  nothing   | ""               | true           | false
  invisible | "\u{200b}"       | true           | false
}

test "an address is invited just if each dot has something on both sides, and its end isn't a number" {
  (second, third) = (each(Label.all), each(Label.all))
  (domain, ending) = (each(Label.all), each(Label.all.filter(label => not label.is_blank)))
  typed = "a.{second.typed}.{third.typed}@b.{domain.typed}.{ending.typed}"
  is_junk = [second, third, domain].any(label => label.is_blank) or ending.is_number
  expected = if is_junk { "bad_address" } else { "={typed.replace("\u{200b}", "")}" }
  for list in [typed, "<{typed}>", "{typed}."] { expect results(list) == [expected] }
}

test "every control character is dropped from a name, and a tab divides its words" {
  (opening, closing) = each(("", ""), ("\"", "\""), ("'", "'"), ("(", ")"))
  for control in chars_with("Control") {
    if Ending.all.any(ending => ending.typed == "{control}") { continue }
    expected = if control == '\t' { "G il Roy" } else { "Gil Roy" }
    expect results("{opening}{control} G{control}il Roy{control}{closing} <gil@x.com>")
      == ["{expected}=gil@x.com"]
    expect results("{opening}{control}{closing} <gil@x.com>") == ["=gil@x.com"]
    longest = "é".repeat(200)
    expect results("{opening}{longest}{control}{closing} <gil@x.com>") == ["{longest}=gil@x.com"]
  }
}

test "no pasted name has a control character" (before: Text, after: Text) {
  controls = chars_with("Control")
  for entry in read_list("{before} \"{after}\" <gil@x.com> {after}") {
    if entry.reading is :contact(contact) {
      expect not contact.name.chars.any(char => controls.has(char))
    }
  }
}
