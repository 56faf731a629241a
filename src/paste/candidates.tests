fn flaw(candidate: Candidate) -> Flaw? {
  if candidate.judge().1 is :flawed(found) { found } else { none }
}

test "each kind of bad address is refused for its own reason" {
  (typed, expected) = each(
    ("//x.com/gil@x.com", Flaw.link),
    ("\u{fffd}mile@x.com", :lost_letter),
    ("Gil—gil@x.com", :stray_sign),
    ("gil@x", :not_an_address),
    ("gil@ｘ.com", :styled_letter),
    ("gil..roy@x.com", :junk),
    ("a/./b@x.com", :unfit_for_path),
  )
  expect flaw(Candidate { typed }) == expected
  expect flaw(Candidate { typed: "gil. roy@x.com", has_several_words: true }) == :split
  expect flaw(Candidate { typed: "neil@x.com", follows_reference: true }) == :after_reference
  expect flaw(Candidate { typed: "neil@x.com" }) is none
}
