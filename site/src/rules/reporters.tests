import ../reading/signatures { read_signature }

fn people(signatures: [Str]) -> List<Text> {
  distinct(signatures.filter_map(text => read_signature(text))).map(person => person.signature())
}

test "case and spacing don't make another person" {
  expect people(["Zoë  Ash", "ZOË ASH", "bo@x.org", "Bo@X.org"]) == ["Zoë Ash", "bo@x.org"]
}

test "a name and an address are one person once a report gives both" {
  expect people(["Ana", "ana@x.org"]).size == 2
  expect people(["Ana", "ana@x.org", "ana <ana@x.org>", "A. Ruiz <ana@x.org>", "A. Ruiz"])
    == ["Ana"]
}

test "namesakes who have their own addresses are two people" {
  expect people(["Sam <sam@x.org>", "Sam <sam@y.org>", "Sam"]).size == 2
}

table Person | called: Str  | address: Str {
  ana        | "Ana Ruiz"   | "ana@x.org"
  other_ana  | "Ana Ruiz"   | "ana@y.org"
  ana_rey    | "Ana Rey"    | "ana.rey@x.org"
  zoe        | "Zoë O'Neil" | "zoe+bugs@x.org"
}

type Form = angled | quoted | bracketed | address_first | address_alone | shouted

fn signature_of(person: Person, form: Form) -> Text {
  match form {
    :angled => "{person.called} <{person.address}>"
    :quoted => " \"{person.called}\"<{person.address}>"
    :bracketed => "{person.called} [mailto:{person.address}]"
    :address_first => "{person.address}, {person.called}"
    :address_alone => "{person.address}."
    :shouted => unicode.upper("{person.called}  ({person.address})")
  }
}

test "people who give their addresses are counted exactly, however they sign" (
  signed: List<(Person, Form)>,
) {
  texts = signed.map(((person, form)) => signature_of(person, form))
  expect distinct(texts.filter_map(text => read_signature(text))).size
    == Set.of(signed.map(((person, _)) => person)).size
}

test "different names are different people, even beside an address" {
  expect people(["Ana", "Ana Ruiz", "Anna", "Bo <ana@x.org>"]).size == 4
}

test "someone who signs in Markdown isn't counted again" {
  expect people(["ana@x.org", "[ana@x.org](mailto:ana@x.org)", "**ana@x.org**"]) == ["ana@x.org"]
  expect people(["Ana <ana@x.org>", "Ana(ana@x.org)", "**Ana**"]) == ["Ana <ana@x.org>"]
}
