import ../paste { Gap, addresses, results }

test "a quoted name is neither split nor invited" {
  expect results(`"Lee, Ann" <ann@x.com>, "bo@old.com" <bo@x.com>`)
    == ["Lee, Ann=ann@x.com", "bo@old.com=bo@x.com"]
  expect results(`"a@x.com", b@x.com, "<c@x.com>"`) == ["=a@x.com", "=b@x.com", "=c@x.com"]
  expect results(each("“bo@old.com” <bo@x.com>", "\"bo@old.com\"\u{a0}\u{200e}<bo@x.com>"))
    == ["bo@old.com=bo@x.com"]
}

test "a name in single quotes, as Outlook writes it, isn't invited" {
  expect results("'bo@old.com' <bo@x.com>; 'Ann Lee' <ann@x.com>")
    == ["bo@old.com=bo@x.com", "Ann Lee=ann@x.com"]
}

test "any name in any quotes stays a name, and takes in no neighbor" {
  (opening, closing) =
    each(("\"", "\""), ("“", "”"), ("„", "“"), ("«", "»"), ("'", "'"), ("‘", "’"), ("’", "’"))
  name = each("Bo", "Kim, Bo; Sales", "bo@old.com", "o'neil@old.com", "Bo O’Neil (bo@old.com)")
  gap = each("", " ", "\u{a0}\u{200e}")
  bo = "{opening}{name}{closing}{gap}<bo@x.com>"
  expect results(bo) == ["{name}=bo@x.com"]

  for neighbor in ["'a@x.com'", "'t Hooft <a@x.com>", "James' <a@x.com>", "'Ann' <a@x.com>"] {
    expect addresses("{neighbor}, {bo}") == ["a@x.com", "bo@x.com"]
    expect addresses("{bo}, {neighbor}") == ["bo@x.com", "a@x.com"]
  }
}

test "stray quotes don't hide a person inside a name" {
  quote = each("\"", "”", "'", "’")
  list = each(
    "Bo{quote} <b@x.com>, Cy{quote} <c@x.com>",
    "{quote}t Hooft <b@x.com>, James{quote} <c@x.com>",
  )
  expect addresses(list) == ["b@x.com", "c@x.com"]
}

test "two stray quotes can pass for a quoted name, and hide someone whose address has no @" {
  expect results("'t Hooft <hooft.x.com>, James' <james@x.com>")
    == ["t Hooft <hooft.x.com>, James=james@x.com"]
}

test "a stray quote earlier on the line doesn't give a quoted name away" {
  gil = each(`Gil" <gil@x.com>`, `"Gil gil@x.com`, `gil@x.com (Gil")`)
  expect results("{gil}{each(Gap.all).typed}\"Ito, Hal; Jr\" <hal@x.com>")
    == ["Gil=gil@x.com", "Ito, Hal; Jr=hal@x.com"]
}

test "an apostrophe inside an address stays" {
  expect results("Pat O'Neil <o'neil@x.com>") == ["Pat O'Neil=o'neil@x.com"]
}
