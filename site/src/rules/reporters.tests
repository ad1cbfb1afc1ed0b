import ../reading/signatures { read_signature }
import ./card { Card, Report, Status }
import ./people { count_on, first_signatures }

fn card_signed_by(signatures: [Str]) -> Card {
  reports = List.filled_by(signatures.size, at => Report {
    id: at + 1,
    text: "",
    reporter: read_signature(signatures[at]),
  })

  Card { id: 1, title: "", status: Status {}, reports }
}

fn counted(signatures: [Str]) -> List<Text> {
  first_signatures(card_signed_by(signatures)).map(signed => signed.signature())
}

test "case and spacing don't make another person" {
  expect counted(["Zoë  Ash", "ZOË ASH", "bo@x.org", "Bo@X.org"]) == ["Zoë Ash", "bo@x.org"]
}

test "a name and an address are one person once a report gives both" {
  expect counted(["Ana", "ana@x.org"]).size == 2
  expect counted(["Ana", "ana@x.org", "ana <ana@x.org>", "A. Ruiz <ana@x.org>", "A. Ruiz"])
    == ["Ana"]
}

test "namesakes who have their own addresses are two people" {
  expect counted(["Sam <sam@x.org>", "Sam <sam@y.org>", "Sam"]).size == 2
}

table Signer | called: Str  | address: Str {
  ana        | "Ana Ruiz"   | "ana@x.org"
  other_ana  | "Ana Ruiz"   | "ana@y.org"
  ana_rey    | "Ana Rey"    | "ana.rey@x.org"
  zoe        | "Zoë O'Neil" | "zoe+bugs@x.org"
}

type Form = angled | quoted | bracketed | address_first | address_alone | shouted

fn signature_of(person: Signer, form: Form) -> Text {
  match form {
    :angled => "{person.called} <{person.address}>"
    :quoted => " \"{person.called}\"<{person.address}>"
    :bracketed => "{person.called} [mailto:{person.address}]"
    :address_first => "{person.address}, {person.called}"
    :address_alone => "{person.address}."
    :shouted => unicode.upper("{person.called}  ({person.address})")
  }
}

test "people who give their addresses are counted exactly, however they sign" (
  signed: List<(Signer, Form)>,
) {
  texts = signed.map(((person, form)) => signature_of(person, form))
  expect count_on(card_signed_by(texts.map(text => text[..])))
    == Set.of(signed.map(((person, _)) => person)).size
}

test "different names are different people, even beside an address" {
  expect counted(["Ana", "Ana Ruiz", "Anna", "Bo <ana@x.org>"]).size == 4
}

test "someone who signs in Markdown isn't counted again" {
  expect counted(["ana@x.org", "[ana@x.org](mailto:ana@x.org)", "**ana@x.org**"]) == ["ana@x.org"]
  expect counted(["Ana <ana@x.org>", "Ana(ana@x.org)", "**Ana**"]) == ["Ana <ana@x.org>"]
}
