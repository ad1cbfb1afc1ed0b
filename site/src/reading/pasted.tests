import ../rules/card { Card, Status }
import ../rules/reporters { Reporter }
import ../rules/version { Version }
import ../wording
import ./helpers { Lines, Question, text_of, version_read }
import ./stock
import ./titles { title_of }

test "the fields of an email or a form are read, and the text is kept" {
  text = "From: Ana <ana@x.org>\r\n**Version:** 2.9\r\nOS version: 14.1\r\nSubject: No sound\r\n\r\n  It worked in 2.8.\t\n"
  expect read_report(text) == Report {
    id: 0,
    text,
    reporter: Reporter { name: "Ana", email: "ana@x.org" },
    stated: Version.parse("2.9"),
  }

  expect title_of(text) == "No sound"
}

test "dashes part reports, and empty parts are dropped" {
  expect split("---\n a\n\n-----\r\n\n---\nb -- c\n--\n") == [" a\n\n", "b -- c\n--\n"]
}

test "a paste loses nothing but its lines of dashes" (bodies: List<Text>) {
  reports = bodies.map(body => "{body.replace("---", "- -")} and so on  \r\n\n")
  expect split(reports.join(each("---\n", " ----- \r\n"))) == reports
}

test "any text can be read, and is kept as it is" (text: Text) {
  expect read_report(text).text == text and not title_of(text).is_empty()
  if not text.contains("---") and not text.is_blank() { expect split(text) == [text] }
}

test "a no-break space, as in a mail or a web page, is read as any other space" {
  text = each(
    "App version: 2.9.1\nVersion: 121.0",
    " - Browser: Firefox\n- Version: 121.0",
    "**Version:** 2.10 beta",
    "Reported by: Ana Ruiz <ana@x.org>\nI'm on 2.9",
    "It fails with IOError: disk full",
    "It says \"Disk full\"",
    "Hi team,\nSent from my iPhone\n### Your plan\n### What broke\nIt hangs",
    "Subject: ** It hangs",
    "One\n --- \nTwo",
  )
  spaced = text.replace(" ", each("\u{a0}", "\u{202f}"))
  expect all_read(spaced) == all_read(text) and stock.description(spaced) == stock.description(text)
  expect split(spaced).size == split(text).size
}

// All that the page reads from a report's text.
fn all_read(text: Str) -> (Report, Text, Text?) {
  report = read_report(text)
  bug = Card { id: 0, title: "", status: Status {}, reports: [report] }
  (Report { ..report, text: "" }, title_of(text), wording.first_error(bug))
}

type Hint = example_after | comment_before | comment_after | comment_above | comment_below
type Form = List<(Question, Bool, Hint)> where it.size <= 5

test "a form's hints make no difference to anything that's read from it" (form: Form) {
  var bare = "It's stuck\n", hinted = "It's stuck\n"
  for (question, is_answered, hint) in form {
    (label, example) = (question.label, question.example)
    answer = if is_answered { question.answer } else { "" }
    bare.add("{label} {answer}\n")
    hinted.add(match hint {
      :example_after => "{label} {answer} [e.g. {example}]\n"
      :comment_before => "{label} <!-- {example} --> {answer}\n"
      :comment_after => "{label} {answer} <!-- {example} -->\r\n"
      :comment_above => "<!--\n{label} {example}\n-->\n{label} {answer}\n"
      :comment_below => "{label} {answer}\r\n  <!-- {example} --> \r\n"
    })
  }

  expect all_read(hinted) == all_read(bare)
}

table Quoting | opening: Str                             | margin: Str {
  angled      | "On Thu at 10:12, Us wrote:"             | "> "
  flush       | "On Thu at 10:12, Us wrote:"             | ""
  wrapped     | "On Thu at 10:12, Us\n<us@x.org> wrote:" | "> "
  original    | "-----Original Message-----"             | ""
}

fn as_quoted(text: Str, style: Quoting) -> Text {
  "\n{style.opening}\n{text.lines().map(line => "{style.margin}{line}\n").join("")}"
}

test "quoted mail gives no reporter, title or version, whatever it says" (
  own: Lines,
  theirs: Lines,
  style: Quoting,
  is_signed: Bool,
) {
  written = "{if is_signed { "From: Ana" } else { "Hi team," }}\n{text_of(own)}"
  ours = "From: Us\nSubject: Fwd: Your report\nFrom: Bo\nFixed. I'm on 3.1.\n{text_of(theirs)}"
  mail = written + as_quoted(ours, style)
  expect read_report(mail) == Report { ..read_report(written), text: mail }
  expect title_of(mail) == title_of(written)
}

test "what's written below or between quoted lines is read where it stands" {
  (above, below, expected) = each(
    ("Hi", "Version: 2.9.1", "stated 2.9.1"),
    ("Hi", "I'm on 2.9.1\n> It's in version 3.0", "guessed 2.9.1"),
    ("OS: iOS", "Version: 2.9.1", "stated 2.9.1"),
    ("Hi", "OS: iOS\nVersion: 17.2", "guessed 17.2"),
    ("### Version", "> 3.0", "none"),
  )
  expect version_read(above + as_quoted("It's in version 3.0", :angled) + below) == expected
}
