import ../address { chars_with }
import ../paste { addresses, results }

fn flaw(candidate: Candidate) -> Flaw? {
  if candidate.judge().1 is :flawed(found) { found } else { none }
}

test "each kind of bad address is refused for its own reason" {
  (typed, expected) = each(
    ("//x.com/gil@x.com", Flaw.link),
    ("\u{fffd}mile@x.com", :lost_letter),
    ("Gil—gil@x.com", :stray_sign),
    ("gil@x", :not_an_address),
    ("gil@ｘ.com", :styled_letter),
    ("gil..roy@x.com", :junk),
    ("a/./b@x.com", :unfit_for_path),
  )
  expect flaw(Candidate { typed }) == expected
  expect flaw(Candidate { typed: "gil. roy@x.com", has_several_words: true }) == :split
  expect flaw(Candidate { typed: "neil@x.com", follows_reference: true }) == :after_reference
  expect flaw(Candidate { typed: "neil@x.com" }) is none
}

test "other languages' punctuation stays out of an address" {
  expect results(
    each(
      "«ann@x.com»",
      "„ann@x.com“",
      "（ann@x.com）。",
      "–ann@x.com…",
      "✉\u{fe0f}ann@x.com²",
      "\u{f0b7}ann@x.com",  // Word's bullet
      "\u{200e}'ann@x.com'\u{200e}",
      "*_ann@x.com_*.",
    )
  ) == ["=ann@x.com"]

  expect results("李：li@x.com，王＜wang@x.com＞、a@x.com")
    == ["李=li@x.com", "王=wang@x.com", "=a@x.com"]
}

test "no sign around an address gets into it, but for those that can begin one" {
  for sign in chars_with("Punctuation") + chars_with("Symbol") {
    if sign is '@' | '\u{fffd}' { continue }  // U+FFFD stands for a letter that was lost.
    expect results("{sign}zoë@x.com{sign}") == ["=zoë@x.com"]
    expect results("zoë@x.com{sign}") == ["=zoë@x.com"]
    kept = if "#$%&+/=^_~".contains("{sign}") { "{sign}" } else { "" }
    expect results("{sign}zoë@x.com") == ["={kept}zoë@x.com"]
  }
}

test "an address keeps its own signs, accents and digits" {
  text = each(
    "_a.b-c+d=e/f@x-1.com",
    "+15550100@x.com",
    "संपर्क@डाटामेल.भारत",
    "a@x.இந்தியா",
    "用户@例子.中国",
    "น้ำ@x.com",  // Its last letter has a compatibility form, but this is how Thai is written.
  )
  expect addresses("'{text}'.") == [text]
}

test "a name that's joined to an address by a sign beyond ASCII never makes a second person" {
  for sign in chars_with("Punctuation") + chars_with("Symbol") {
    if Int(sign) < 128 { continue }
    expect addresses("Zoë{sign}zoë@x.com\nzoë@x.com{sign}Zoë").all(found => found == "zoë@x.com")
  }

  text = each("Ann—ann@x.com", "ann@x.com’s", "o’neil@x.com", "mary\u{2011}jane@x.com")
  expect results(text, with_text: true) == ["bad_address: {text}"]
}

test "an address with a ligature or with full-width letters isn't a second person" {
  text = each("\u{fb01}ona@x.com", "fiona@ｘ.com")
  expect results("fiona@x.com\n{text}", with_text: true) == ["=fiona@x.com", "bad_address: {text}"]
}

test "no other form of a plain letter or digit makes a second person, wherever it is" {
  for styled in chars_with("Letter") + chars_with("Number") {
    plain = unicode.nfkc("{styled}")
    if not plain.bytes.all(byte => byte.is_letter() or byte.is_digit()) { continue }
    for pattern in ["a?b@x.com", "ab@x?y.com", "a?\u{301}@x.com"] {
      meant = addresses(pattern.replace("?", plain))
      expect meant.size == 1
      expect addresses(pattern.replace("?", "{styled}")).all(found => found == meant[0])
    }
  }
}

test "an address that a wrong encoding has damaged is one entry, with or without brackets" {
  mark = each("\u{fffd}", "&#39;", "&#x27;", "&#X2F;", "&#233;&#233;")
  pattern = each("?mile@x.com", "?.mile@x.com", "a?b?c@x.com", "a?@x.com", "'?mile@x.com'")
  (opening, closing) = each(("", ""), ("Emile <", ">"), ("(mailto:", ")"))
  damaged = "{opening}{pattern.replace("?", mark)}{closing}"
  expect results(damaged) == ["bad_address"]
  expect results("a@x.com, {damaged}, b@x.com") == ["=a@x.com", "bad_address", "=b@x.com"]
  expect results("gil@x.co{mark}") == ["bad_address"]

  // A damaged name doesn't count against its address.
  expect addresses("Ren{mark} a@x.com, Ren{mark}<b@x.com>") == ["a@x.com", "b@x.com"]
}

test "only a whole numeric reference counts against the address after it" {
  expect addresses("R{each("&amp;", "&#;", "&#x;", "&#3f;", "#39;")}gil@x.com") == ["gil@x.com"]
  expect results("a@x.com&#44;b@x.com&#44;c@x.com") == ["bad_address", "bad_address", "bad_address"]
}

test "junk that has an address's shape isn't invited" {
  expect results(each("gil..roy@x.com", "gil.@x.com", "Gil Roy.....gil@x.com", "react@18.2.0"))
    == ["bad_address"]
  expect results("g.i.l@163.com") == ["=g.i.l@163.com"]
}

// An address is made of these, with a dot between each two.
table Label | typed: Str       | is_blank: Bool | is_number: Bool {
  letters   | "gil"            | false          | false
  mixed     | "1x2"            | false          | false
  digits    | "163"            | false          | true
  arabic    | "\u{661}\u{662}" | false          | true
  hidden    | "1\u{200b}2"     | false          | true
  nothing   | ""               | true           | false
  invisible | "\u{200b}"       | true           | false
}

test "an address is invited just if each dot has something on both sides, and its end isn't a number" {
  (second, third) = (each(Label.all), each(Label.all))
  (domain, ending) = (each(Label.all), each(Label.all.filter(label => not label.is_blank)))
  typed = "a.{second.typed}.{third.typed}@b.{domain.typed}.{ending.typed}"
  is_junk = [second, third, domain].any(label => label.is_blank) or ending.is_number
  expected = if is_junk { "bad_address" } else { "={typed.replace("\u{200b}", "")}" }
  for list in [typed, "<{typed}>", "{typed}."] { expect results(list) == [expected] }
}
