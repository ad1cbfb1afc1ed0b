fn people(signatures: [Str]) -> List<Text> {
  distinct(signatures.filter_map(text => Reporter.parse(text))).map(person => person.signature())
}

test "a signature is read in its usual forms" {
  text = each(
    "Ana Ruiz <ana@x.org>",
    ` "Ana  Ruiz"<ana@x.org>`,
    "ana@x.org, Ana Ruiz",
    "Ana Ruiz (ana@x.org)",
  )
  expect Reporter.parse(text) == Reporter { name: "Ana Ruiz", email: "ana@x.org" }
  expect Reporter.parse("@ana") == Reporter { name: "ana" }
  expect Reporter.parse(" - ") is none
}

test "case and spacing don't make another person" {
  expect people(["Zoë  Ash", "ZOË ASH", "bo@x.org", "Bo@X.org"]) == ["Zoë Ash", "bo@x.org"]
}

test "a name and an address are one person once a report gives both" {
  expect people(["Ana", "ana@x.org"]).size == 2
  expect people(["Ana", "ana@x.org", "ana <ana@x.org>", "A. Ruiz <ana@x.org>", "A. Ruiz"])
    == ["Ana"]
}

test "namesakes who have their own addresses are two people" {
  expect people(["Sam <sam@x.org>", "Sam <sam@y.org>", "Sam"]).size == 2
}
