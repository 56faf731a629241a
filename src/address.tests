fn spelling(text: Str) -> Text? { Address.read(text).map(address => Text(address)) }

test "an address has one spelling" {
  expect spelling(
    each(
      "zoë@example.com",
      " ZOË@Example.COM\u{a0}",
      "zoe\u{308}@example.com",
      "\u{feff}zoë@\u{200b}example.com",
    )
  ) == "zoë@example.com"
}

test "dots and tags tell people apart" {
  text = each("ann.lee@example.com", "ann+work@example.com", "o'neil@example.com")
  expect spelling(text) == text
}

test "other text isn't an address" {
  expect spelling(each("", "ann", "ann@", "@x.com", "ann@x", "a@b@x.com", "a b@x.com")) is none
}

test "an address that was shown reads back as itself" (local_part: Text) {
  if spelling("{local_part}@example.com") is some(shown) { expect spelling(shown) == shown }
}
