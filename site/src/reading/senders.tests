import ./pasted { read_report }
import ./signatures { read_signature }

// The characters of an address, before its "@". Some of them also serve as marks.
table Glyph  | text: Str {
  letter     | "k"
  accented   | "ë"
  digit      | "7"
  underscore | "_"
  dash       | "-"
  plus       | "+"
  hash       | "#"
  apostrophe | "'"
  tilde      | "~"
}

type Glyphs = List<Glyph> where it.size <= 3

// What may wrap an address, A.
table Wrap  | shape: Str {
  nothing   | "A"
  italic    | "_A_"
  bold      | "__A__"
  starred   | "**_A_**"
  quoted    | "'A'"
  curly     | "‘A’"
  struck    | "~~A~~"
  sentence  | "A."
  linked    | "[A](mailto:A?subject=Hi)"
  slack     | "<mailto:A|A>"
  direction | "\u{202a}A\u{202c}"
}

// The ways to sign, with W for a wrapped address and A for a plain one.
table Signed  | shape: Str                               | name: Str {
  alone       | "W"                                      | ""
  named       | "Kim Lee <W>"                            | "Kim Lee"
  name_after  | "W (Kim Lee)"                            | "Kim Lee"
  name_italic | "_Kim Lee_ W"                            | "Kim Lee"
  all_italic  | "_Kim Lee <A>_"                          | "Kim Lee"
  name_linked | "<mailto:A|Kim Lee>"                     | "Kim Lee"
  moved       | "\"Kim (kim@old.example)\" <W>"          | "Kim (kim@old.example)"
  longer      | "old.A <A>"                              | "old.A"
  both_angled | "\"Kim <kim@old.example> via Desk\" <A>" | "Kim <kim@old.example> via Desk"
}

// The ways to give a signature, X.
table SenderLine | shape: Str {
  plain          | "From: X"
  tight          | "From:X\r"
  bold           | "- **Reported by:** X"
  underscored    | "__From:__X"
  italic_label   | "_From_: X"
  italic_line    | "_From: X_"
  forwarded      | "From: Desk <desk@x.org>\nSubject: Fwd: It hangs\n> From: X"
}

test "a signature gives its sender's own address and name, on any line and when it's typed" (
  first: Glyphs,
  last: Glyphs,
  wrap: Wrap,
  signed: Signed,
  line: SenderLine,
) {
  email = "{first.map(it => it.text).join("")}im{last.map(it => it.text).join("")}@example.com"
  signature = signed.shape.replace("W", wrap.shape).replace("A", email)
  expected = Reporter { name: signed.name.replace("A", email), email }
  expect read_report(line.shape.replace("X", signature)).reporter == expected
  expect read_signature(signature) == expected

  // A correction's field starts with this.
  expect read_signature(expected.signature()) == expected
}

test "a forwarded mail whose second sender is blank is still its first's" {
  expect read_report("From: Bo\nSubject: Fwd: It hangs\nFrom:\nFrom: Ana").reporter?.name == "Bo"
}

table Subject | line: Str                       | is_forward: Bool {
  fwd         | "Subject: Fwd: It hangs"        | true
  upper       | "SUBJECT: FW:It hangs"          | true
  bold        | "**Subject:** fw: Re: It hangs" | true
  reply       | "Subject: Re: Fwd: It hangs"    | false
  firmware    | "Subject: FW update hangs"      | false
  summary     | "Summary: Fwd: is added twice"  | false
}

type Part = from(is_quoted: Bool) | subject(Subject) | reported_by | sentence
type Mail = List<Part> where it.size <= 6

test "a mail is from its second sender just when its first subject says that it's forwarded" (
  mail: Mail,
) {
  var text = "From: Desk\n", senders = List<Text>(), subjects = List<Subject>()
  for at, line in mail {
    match line {
      :from(is_quoted) => {
        text.add("{if is_quoted { "> " } else { "" }}From: Sender{at}\r\n")
        senders.push("Sender{at}")
      }
      :subject(subject) => {
        text.add("{subject.line}\n")
        if subject != :summary { subjects.push(subject) }
      }
      :reported_by => text.add("Reported by: Someone\n")
      :sentence => text.add("Fwd: it came from: Bo\n")
    }
  }

  expected = if subjects.first()?.is_forward == true { senders.first() else "Desk" } else { "Desk" }
  expect read_report(text).reporter?.name == expected
}
