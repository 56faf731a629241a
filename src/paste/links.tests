import ../paste { addresses, results }

test "a link to someone's profile isn't a second person" {
  expect results("Ann Lee, ann@x.com, https://medium.com/@ann.lee", with_text: true)
    == ["no_address: Ann Lee", "=ann@x.com", "bad_address: https //medium.com/@ann.lee"]
}

test "no part of a link takes a place, however it's set off" {
  link = each(
    "https://medium.com/@ann.lee",
    "www.tiktok.com/@ann.lee",
    "https://x.com/people/ann@old.com",
    "https://x.com/find?email=ann@old.com",
    "ssh://git@x.com",
  )
  (opening, closing) =
    each(("", ""), ("", "/"), ("", "/."), ("<", ">"), ("[Ann](", ")"), ("_", "_"))
  expect addresses("ann@x.com {opening}{link}{closing}") == ["ann@x.com"]
}

test "a link with an @ is one bad address, as far as its column goes" {
  expect results(
    each(
      "https://docs.example.com/:x:/g/abc?email=gil@x.com",
      "https://teams.example.com/l/channel/19:abc123@thread.tacv2",
      "ftp://deploy:word@files.example.com",
      "https://x.com/a_(b)?email=gil@x.com",
      "www.x.com/people?email=gil@x.com",
      "a/\u{200b}/.b@x.com",
    )
  ) == ["bad_address"]

  expect results("https://x.com/chat?users=gil@x.com,hal@x.com") == ["bad_address", "=hal@x.com"]
}

table LinkStart | typed: Str {
  secure        | "https://x.com"
  no_scheme     | "//x.com"
  no_colon      | "https//x.com"
  hidden_space  | "https:/\u{200b}/x.com"
  no_dot        | "ftp://files"
  web           | "www.x.com"
  shouted       | "WWW.X.COM"
  quoted        | "'//x.com"
  markdown      | "[Gil](https://x.com"
}

table LinkPiece | typed: Str {
  port_number   | ":8443"
  path          | "/a"
  query         | "?b="
  parentheses   | "(c)"
  brackets      | "[d]"
  braces        | "\{e}"
  apostrophe    | "'"
  address       | "hal@x.com"
  wide_colon    | "："
}

test "whatever is in a link, no part of it is invited" (start: LinkStart, pieces: List<LinkPiece>) {
  middle = pieces.map<Text>(piece => piece.typed).join("")
  link = "{start.typed}{middle}/f{middle}gil@x.com"
  expect results(link) == ["bad_address"]
  expect results("Gil <{link}>") == ["bad_address"]
  for end in [" ", "\t", ",", ";", "|", "\"", "<", ">"] {
    expect results("{link}{end}ida@x.com") == ["bad_address", "=ida@x.com"]
  }
}

test "an address that only looks like a link, or is beside one, is invited" {
  text = each("www.gil@x.com", "gil@www.x.com", "a//b@x.com", "wwwx/y@x.com")
  expect addresses(text) == [text]
  list = each("https://x.com:8443/gil gil@x.com", "www.x.com/gil|gil@x.com", "www.x.com:gil@x.com")
  expect addresses(list) == ["gil@x.com"]
}
