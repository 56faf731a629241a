import ../paste { Gap, results }

test "a line can have several people" {
  expect results(
    each(
      "Ann Lee <ann@x.com>, Bo <bo@x.com>",
      "Ann, Lee <ann@x.com>; Bo <bo@x.com>;",
      "Ann Lee <ann@x.com> Bo <bo@x.com>",
      "ann@x.com (Ann Lee) bo@x.com (Bo)",
    )
  ) == ["Ann Lee=ann@x.com", "Bo=bo@x.com"]

  expect results("a@x.com,b@x.com c@x.com") == ["=a@x.com", "=b@x.com", "=c@x.com"]
}

test "someone whose address has no @ isn't lost in a neighbor's name" {
  expect results("Gil Roy <gil@x.com>; Hal Ito <hal@x.com>, Ida Wu <ida.x.com>")
    == ["Gil Roy=gil@x.com", "Hal Ito=hal@x.com", "no_address"]
  expect results(each("Gil Roy <gil@x.com>; Hal Ito <hal.x.com>", "Gil Roy <gil@x.com>, Hal"))
    == ["Gil Roy=gil@x.com", "no_address"]
  expect results("Ida Wu <ida.x.com> , Gil Roy <gil@x.com>;") == ["no_address", "Gil Roy=gil@x.com"]
}

table Divider    | typed: Str {
  comma          | ", "
  semicolon      | ";"
  spaced_comma   | " \t\u{a0}\u{200e},"
  wide_comma     | "，"
  wide_semicolon | "；"
}

type Inside = whole | no_at | comma_for_at | nothing | split
type Setting = plain | quoted | in_a_cell | with_a_remark | after_a_bare_address

test "everyone who is pasted as Name <…> gets their own entry" (
  people: List<(Inside, Setting, Divider)>,
) {
  var list = "", expected = List<Text>()
  for number, (inside, setting, divider) in people {
    address = match inside {
      :whole => "p{number}@x.com"
      :no_at => "p{number}.x.com"
      :comma_for_at => "p{number},x.com"
      :nothing => ""
      :split => "p, q{number}@x.com"
    }

    (typed, name) = match setting {
      :plain => ("Kim{number} <{address}>", "Kim{number}")
      :quoted => ("\"Kim{number}, Bo; Jr\" <{address}>", "Kim{number}, Bo; Jr")
      :in_a_cell => ("\"Kim{number} <{address}>\"", "Kim{number}")
      :with_a_remark => ("Kim{number} <{address}> (new)", "Kim{number} new")
      :after_a_bare_address =>
        ("b{number}@x.com{divider.typed}Kim{number} <{address}>", "Kim{number}")
    }

    list.add("{typed}{divider.typed}")
    if setting == :after_a_bare_address { expected.push("=b{number}@x.com") }
    expected.push(match inside {
      :whole => "{name}={address}"
      :split => "bad_address"
      :no_at | :comma_for_at | :nothing => "no_address"
    })
  }

  expect results(list) == expected
}

test "a comma or semicolon after a bracket ends a person, but for one in a quoted name" {
  divider = each(Divider.all).typed
  expect results("Roy, Gil {each("<gil@x.com>", "＜gil@x.com＞")}{divider}Ito, Hal")
    == ["Roy Gil=gil@x.com", "no_address"]
  expect results("Gil <gil@x.com>{divider}Ida{divider}Hal <hal@x.com>")
    == ["Gil=gil@x.com", "no_address", "Hal=hal@x.com"]
  expect results(`"Gil <boss>, Roy" <gil@x.com>`) == ["Gil <boss>, Roy=gil@x.com"]
  expect results("Roy, Gil <Sales> gil@x.com") == ["Roy Gil Sales=gil@x.com"]
  expect results("Gil, gil@x.com, <none>") == ["Gil none=gil@x.com"]
}

test "people keep their own names on a line with no commas" {
  expect results(
    each(
      `gil@x.com "Hal Ito" <hal@x.com> "Ida Wu" <ida@x.com>`,
      "gil@x.com Hal Ito <hal@x.com> Ida Wu <ida@x.com>",
    )
  ) == ["=gil@x.com", "Hal Ito=hal@x.com", "Ida Wu=ida@x.com"]

  expect results("New hires: gil@x.com (Gil Roy) hal@x.com (Hal Ito) ida@x.com (Ida Wu)")
    == ["New hires Gil Roy=gil@x.com", "Hal Ito=hal@x.com", "Ida Wu=ida@x.com"]

  expect results(
    each(
      "gil@x.com (Gil Roy) Hal Ito <hal@x.com>",
      "Gil Roy gil@x.com Hal Ito hal@x.com",
      "gil@x.com Gil Roy hal@x.com Hal Ito",
      "Gil Roy (gil@x.com) Hal Ito (hal@x.com)",
    )
  ) == ["Gil Roy=gil@x.com", "Hal Ito=hal@x.com"]
}

// The ways to write a person that leave no doubt whose name it is.
type Naming =
  | nameless
  | angled
  | quoted
  | quoted_with_signs
  | quoted_no_at
  | outlook
  | commented
  | wide_commented
  | nested_comments
  | angled_and_commented
  | enclosed_and_commented

test "a name stays with its address, in any mix of styles" (people: List<(Naming, Gap)>) {
  var list = "", expected = List<Text>()
  for number, (naming, gap) in people {
    (kim, address) = ("Kim{number}", "p{number}@x.com")
    (typed, name) = match naming {
      :nameless => (address, "")
      :angled => ("{kim} Lee <{address}>", "{kim} Lee")
      :quoted => ("\"{kim}\" <mailto:{address}>", kim)
      :quoted_with_signs => ("\"({kim}), Lee\" <{address}>", "({kim}), Lee")
      :quoted_no_at => ("\"{kim}\" <p{number}.x.com>", kim)
      :outlook => ("'{kim}' <{address}<mailto:{address}>>", kim)
      :commented => ("{address} ({kim} Lee)", "{kim} Lee")
      :wide_commented => ("{address}（{kim}）", kim)
      :nested_comments => ("{address} ({kim} (Bo) Lee) (new)", "{kim} Bo Lee new")
      :angled_and_commented => ("{kim} <{address}> (new)", "{kim} new")
      :enclosed_and_commented => ("[{address}] ({kim})", kim)
    }

    list.add("{typed}{gap.typed}")
    expected.push(if naming == :quoted_no_at { "no_address" } else { "{name}={address}" })
    if naming == :outlook { expected.push("={address}") }  // a duplicate
  }

  expect results(list) == expected
}

test "parentheses that hold the next address, or come later, aren't the first one's" {
  expect results(each(`gil@x.com ("Hal" <hal@x.com>)`, "gil@x.com (Hal <hal@x.com>)"))
    == ["=gil@x.com", "Hal=hal@x.com"]
  expect results("gil@x.com Hal (Sales) <hal@x.com>") == ["=gil@x.com", "Hal Sales=hal@x.com"]
  expect results("(gil@x.com) (Gil) Roy (hal@x.com) Hal") == ["Gil Roy=gil@x.com", "Hal=hal@x.com"]
  expect results("<gil@x.com> Gil hal@x.com Hal") == ["Gil=gil@x.com", "Hal=hal@x.com"]
}
