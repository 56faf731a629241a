fn summary(list: Str) -> List<Text> {
  read_list(list).map(entry => match entry.reading {
    :guest(guest) => "{guest.name}={guest.address}"
    :unreadable(problem) => "{problem.name}: {entry.text}"
  })
}

test "one person can be written in many ways" {
  expect summary(
    each(
      "Ann Lee <ann@x.com>",
      `"Ann Lee"<ANN@X.COM>,`,
      "ann@x.com (Ann Lee)",
      "Ann\tLee\tann@x.com\r\n",
      `"Ann Lee","ann@x.com"`,
      "Ann Lee; ann@x.com",
      "  12. Ann\u{a0}Lee - ann@x.com.",
      "• Ann Lee: 'ann@x.com'",
      "| Ann Lee | ann@x.com |",
      "[Ann Lee](mailto:ann@x.com)",
      "\u{feff}\n\n---\nAnn Lee <\u{200e}ann@x.com>",
    )
  ) == ["Ann Lee=ann@x.com"]
}

test "a line can have several people" {
  expect summary(
    each(
      "Ann Lee <ann@x.com>, Bo <bo@x.com>",
      "Ann, Lee <ann@x.com>; Bo <bo@x.com>;",
      "Ann Lee <ann@x.com> Bo <bo@x.com>",
      "ann@x.com (Ann Lee) bo@x.com (Bo)",
    )
  ) == ["Ann Lee=ann@x.com", "Bo=bo@x.com"]

  expect summary("a@x.com,b@x.com c@x.com") == ["=a@x.com", "=b@x.com", "=c@x.com"]
}

test "a quoted name is neither split nor invited" {
  expect summary(`"Lee, Ann" <ann@x.com>, "bo@old.com" <bo@x.com>`)
    == ["Lee, Ann=ann@x.com", "bo@old.com=bo@x.com"]
  expect summary(`"a@x.com", b@x.com, "<c@x.com>"`) == ["=a@x.com", "=b@x.com", "=c@x.com"]
}

test "an apostrophe inside an address stays" {
  expect summary("Pat O'Neil <o'neil@x.com>") == ["Pat O'Neil=o'neil@x.com"]
}

test "what can't be read is reported, with its line" {
  list = "Name, Email\n\nann@x.com, Cy Young, bo@x\ndee@@x.com"
  expect summary(list) == [
    "no_address: Name Email",
    "=ann@x.com",
    "no_address: Cy Young",
    "bad_address: bo@x",
    "bad_address: dee@@x.com",
  ]

  expect read_list(list).map(entry => entry.line) == [1, 3, 3, 3, 4]
}

test "a name has at most 200 characters" {
  expect read_list("{"é".repeat(200)} a@x.com")[0].reading is :guest(_)
  expect read_list("{"é".repeat(201)} a@x.com")[0].reading == :unreadable(:name_too_long)
}

type Style = bare | angled | quoted | commented | columns
type Gap = newline | comma | semicolon | space

test "every address is found once, in any mix of styles" (people: List<(Style, Gap)>) {
  var list = "", expected = List<Text>()
  for number, (style, gap) in people {
    address = "p{number}@x.com"
    expected.push(address)
    list.add(match style {
      :bare => address
      :angled => "Ann Lee <{address}>"
      :quoted => "\"Lee; Ann\" <{address}>"
      :commented => "{address} (Ann)"
      :columns => "\"Ann\",\"{address}\""
    })

    list.add(match gap {
      :newline => "\n"
      :comma => ","
      :semicolon => "; "
      :space => " "
    })
  }

  found = read_list(list)
    .filter_map(entry => if entry.reading is :guest(guest) { Text(guest.address) } else { none })
  expect found == expected
}

test "an @ outside quotes is never passed over" (list: Text) {
  unquoted = list.replace("\"", "")
  expect read_list(unquoted).sum(entry => entry.text.count("@")) == unquoted.count("@")
  expect read_list(list).all(entry => not entry.text.is_empty())
}
