fn people(signatures: [Str]) -> List<Text> {
  distinct(signatures.filter_map(text => Reporter.parse(text))).map(person => person.signature())
}

test "a signature is read in its usual forms" {
  text = each(
    "Ana Ruiz <ana@x.org>",
    ` "Ana  Ruiz"<ana@x.org>`,
    "ana@x.org, Ana Ruiz",
    "Ana Ruiz (ana@x.org)",
  )
  expect Reporter.parse(text) == Reporter { name: "Ana Ruiz", email: "ana@x.org" }
  expect Reporter.parse("@ana") == Reporter { name: "ana" }
  expect Reporter.parse(" - ") is none
}

test "case and spacing don't make another person" {
  expect people(["Zoë  Ash", "ZOË ASH", "bo@x.org", "Bo@X.org"]) == ["Zoë Ash", "bo@x.org"]
}

test "a name and an address are one person once a report gives both" {
  expect people(["Ana", "ana@x.org"]).size == 2
  expect people(["Ana", "ana@x.org", "ana <ana@x.org>", "A. Ruiz <ana@x.org>", "A. Ruiz"])
    == ["Ana"]
}

test "namesakes who have their own addresses are two people" {
  expect people(["Sam <sam@x.org>", "Sam <sam@y.org>", "Sam"]).size == 2
}

table Person | called: Str  | address: Str {
  ana        | "Ana Ruiz"   | "ana@x.org"
  other_ana  | "Ana Ruiz"   | "ana@y.org"
  ana_rey    | "Ana Rey"    | "ana.rey@x.org"
  zoe        | "Zoë O'Neil" | "zoe+bugs@x.org"
}

type Form = angled | quoted | bracketed | address_first | address_alone | shouted

fn signature_of(person: Person, form: Form) -> Text {
  match form {
    :angled => "{person.called} <{person.address}>"
    :quoted => " \"{person.called}\"<{person.address}>"
    :bracketed => "{person.called} [mailto:{person.address}]"
    :address_first => "{person.address}, {person.called}"
    :address_alone => "{person.address}."
    :shouted => unicode.upper("{person.called}  ({person.address})")
  }
}

test "people who give their addresses are counted exactly, however they sign" (
  signed: List<(Person, Form)>,
) {
  texts = signed.map(((person, form)) => signature_of(person, form))
  expect distinct(texts.filter_map(text => Reporter.parse(text))).size
    == Set.of(signed.map(((person, _)) => person)).size
}

test "different names are different people, even beside an address" {
  expect people(["Ana", "Ana Ruiz", "Anna", "Bo <ana@x.org>"]).size == 4
}

test "someone who signs in Markdown isn't counted again" {
  expect people(["ana@x.org", "[ana@x.org](mailto:ana@x.org)", "**ana@x.org**"]) == ["ana@x.org"]
  expect people(["Ana <ana@x.org>", "Ana(ana@x.org)", "**Ana**"]) == ["Ana <ana@x.org>"]
}

test "a signature gives the same name and address, whatever marks are around them" {
  person = each(Person.all)
  name = each("_", "\"_\"", "“_”", "**_**", "[_]").replace("_", person.called)
  marks = each("<_>", "(_)", "`_`", "**_**", "(MAILTO:_)", "[_](mailto:_)", "<_<mailto:_>>")
  address = marks.replace("_", person.address)
  expect Reporter.parse(address) == Reporter { email: person.address }

  expected = Reporter { name: person.called, email: person.address }
  for gap in ["", " ", ",", " - "] {
    expect Reporter.parse("{name}{gap}{address}") == expected
    expect Reporter.parse("{address}{gap}{name}") == expected
  }
}

test "a name keeps its own marks" {
  name = each("Ruiz, Ana", "Ana (Acme)", "Ana@Acme", "Ana Jr.", "builder[bot]", "Jo-Ann O'Neil")
  expect Reporter.parse("{name} <o'neil@x.org>") == Reporter { name, email: "o'neil@x.org" }
}

fn read(signature: Str) -> Text {
  signed = Reporter.parse(signature) else return "nobody"
  "{signed.name} / {signed.email}"
}

test read {
  "Ana <old@x.org> <ana@x.org>"       => "Ana <old@x.org> / ana@x.org"
  "old@x.org <ana@localhost>"         => "old@x.org / ana@localhost"
  "Ana <ana@x.org>, Bo <bo@x.org>"    => "Ana Bo <bo@x.org> / ana@x.org"
  "ana@x.org <https://x.org/@ana.r>"  => "<https://x.org/@ana.r> / ana@x.org"
  "ana+b@x.org<mailto:ana%2Bb@x.org>" => " / ana+b@x.org"
  "_ana@x.org (Ana Ruiz)_"            => "Ana Ruiz / ana@x.org"
  "_ana@x.org _Ana Ruiz_"             => "Ana Ruiz / _ana@x.org"
  "Ana _<ana@x.org>_"                 => "Ana / ana@x.org"
  "アナ（ana@x.org）"                 => "アナ / ana@x.org"
  "a*b@x.org"                         => " / a*b@x.org"
  "o’neil@x.org"                      => " / o’neil@x.org"
  "ana@x.org (\"Ana (Acme)\")."       => "Ana (Acme) / ana@x.org"
  "ana@x.org (Ana) at (Acme)"         => "(Ana) at (Acme) / ana@x.org"
  "Ana <ana@x.org> (Acme)"            => "Ana (Acme) / ana@x.org"
  "@ana@mastodon.social"              => "ana@mastodon.social / "
}
