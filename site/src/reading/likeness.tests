import ./pasted
import ./titles

// The reports are numbered from 0.
fn index_of(texts: [Str]) -> Index { Index(List.filled_by(texts.size, at => (at, "{texts[at]}"))) }

fn like_the_first(texts: [Str]) -> List<Int> { index_of(texts).neighbors(0).map(found => found.id) }

test "two rare words count for more than two that many reports have" {
  texts: List<Str> = [
    "window freezes: kerning ligature",
    "window freezes: toolbar resize",
    "kerning ligature: wrong glyph",
    "window freezes: printer tray",
    "window freezes: network folder",
  ]
  expect like_the_first(texts).first() == 2
}

test "the same error is enough, though its path and every other word differ" {
  texts: List<Str> = [
    "Saving dies today\nIOError: /home/a/x.db",
    "Backup halts overnight\nIOError: /var/y.db",
    "Login hangs\nAuthError: expired",
  ]
  expect like_the_first(texts) == [1]
  expect index_of(texts).evidence(0, 1).error == "IOError: /home/a/x.db"
}

test "a reporter, a version, filler or a single word isn't enough" {
  header = "From: Ana Maria Ruiz\nVersion: 2.9\nSubject: Please help, the app does not work\n"
  (first, second) = ("{header}slow search", "{header}slow login")
  expect like_the_first([first, second]).is_empty()
  expect like_the_first(["", "?!"]).is_empty()
}

test "shared words are given as the report wrote them, with the rarest first" {
  index = index_of(["Exported tables clipped", "table export clipped", "export table", "export"])
  expect index.evidence(0, 1) == Evidence { error: none, words: ["clipped", "tables", "Exported"] }
}

test "an error counts among stock wording, unless it's a form's example" {
  (line, alike) = each(
    ("Regards,\nAna\nIOError: disk full", true),
    ("Browser: Firefox, with NS_ERROR_FAILURE", true),
    ("Error message: [e.g. TypeError: x is undefined]", false),
  )
  expect like_the_first(["Saving dies\n{line}", "Backup halts\n{line}"]).has(1) == alike
}

// Some of these are one bug, and some use the words of a mail or a form to describe theirs.
table Bug       | description: Str {
  sidebar       | "Sidebar forgets its width"
  hang          | "Evernote import hangs halfway"
  same_hang     | "Importing from Evernote hangs"
  pictures      | "Can't add screenshots to the context menu"
  same_pictures | "Screenshots lack a context menu"
  phone         | "Notes sent from my iPhone on Monday arrive empty"
  saving        | "Saving dies\nIOError: disk 2 is full"
  same_error    | "Backup halts\nIOError: disk 7 is full"
}

table Opening | text: Str {
  bare        | ""
  outlook     | "Sent: Monday, January 4, 2027\r\nTo: support@example.com\r\n\r\nHi team,\r\n"
  letter      | "Date: Tue, 5 Jan 2027 09:12 GMT\nCc: ops@example.com\n\nDear Fieldnote support team,\n\n"
  same_line   | "Good morning folks, "
  forwarded   | "---------- Forwarded message ---------\nOn Monday, January 4, Bo Berg wrote:\n"
  template    | "<!-- Fill in each part below. -->\n**Describe the bug**\n"
  rendered    | "Describe the bug\nA clear and concise description of what the bug is.\n"
  custom      | "### Before you post\n- [x] I searched the tracker\n### Operating system\n\nWindows Pro\n### Tell us what broke\n\n"
  inline      | "Name: Bo Berg\nEmail: bo@example.com\nDescription: "
}

table Closing | text: Str {
  bare        | ""
  phone       | "\nKind regards,\nSent from my iPhone"
  outlook     | "\n\nGet Outlook for Android"
  office      | "\n\nThanks,\nBo Berg\nAcme Widgets Ltd\n\nIntended solely for the named recipient."
  dashes      | "\n-- \nBo Berg, Acme Widgets"
  template    | "\n**To Reproduce**\n1. Go to '...'\n2. Click on '....'\n3. Scroll down to '....'\n**Screenshots**\nIf applicable, add screenshots to help explain your problem.\n - Browser [e.g. chrome, safari]"
  rendered    | "\nExpected behavior\nAdditional context\nAdd any other context about the problem here."
  custom      | "\nThanks!\n### Known workarounds\n\n_No response_\n### Your subscription plan\n\n_No response_"
  inline      | "\n- OS: macOS Sonoma\n- Browser: Firefox\nSteps to reproduce:"
}

type Sent = List<(Opening, Bug, Closing)> where 2 <= it.size <= 8

test "reports are as alike, for the same reasons, whatever mail or form they came in" (sent: Sent) {
  texts = sent.map(((opening, bug, closing)) => "{opening.text}{bug.description}{closing.text}")
  wrapped = index_of(texts.map(text => text[..]))
  bare = index_of(sent.map(((_, bug, _)) => bug.description))
  for id, (_, bug, _) in sent {
    expect wrapped.neighbors(id) == bare.neighbors(id)
    expect titles.title_of(texts[id]) == bug.description.cut('\n').0
    expect pasted.read_report(texts[id]).text == texts[id]
    for other in 0..id {
      expect wrapped.evidence(id, other) == bare.evidence(id, other)
      if sent[other].1 == bug { expect wrapped.neighbors(id).any(found => found.id == other) }
    }
  }
}

table Link  | text: Str {
  address   | "https://imgur.com/gallery/x1yz"
  shouted   | "HTTP://Example.com/one,two:three?four[]=five|six"
  wiki      | "(https://ja.wikipedia.org/wiki/Notes_(software)_東京都)"
  angled    | "<https://github.com/fieldnote/issues>"
  picture   | "![Screen shot: main window. Dark [large] copy](shots/main_(1).png \"Taken today\")"
  referred  | "![Screen shot][first upload]"
  linked    | "[![build status](https://github.com/badge.svg)](https://github.com/fieldnote)"
  tag       | `<img width="1200" height="800" alt="Image" src="https://github.com/assets/1f0c" />`
  odd_tag   | "<IMG alt='Menu > Export dialog' src=shots/menu.png loading=lazy>"
  split_tag | "<img width=1200\r\n  height=800 alt=Image\r\n  src=shots/menu.png>"
}

type Place = line_above | line_below | before_each_line | after_each_line | between_words

fn with_link(report: (Opening, Bug, Closing), link: Link, place: Place) -> Text {
  (opening, bug, closing) = report
  (first_line, error) = bug.description.cut('\n')
  said = match place {
    :line_below => "{first_line}\n{link.text}"
    :between_words => first_line.replace(" ", " {link.text} ")
    else => "{first_line}"
  }

  var text = if place == :line_above { "{link.text}\n" } else { "" }
  for line in "{opening.text}{said}\n{error else ""}{closing.text}".lines() {
    // A link can be part of an error, as can any quoted words that come after "message".
    is_spared = line.is_blank() or line == error or line.contains("Forwarded message")
    text.add(match place {
      :before_each_line if not is_spared => "{link.text} {line}\n"
      :after_each_line if not is_spared => "{line} {link.text}\n"
      else => "{line}\n"
    })
  }

  text
}

test "an error is matched with the pictures and web addresses that are in it" {
  (line, shared) = each(
    ("IOError: no reply from https://x.org/sync", "IOError: no reply from https://x.org/sync"),
    (`The dialog: <img alt="Disk full" src="a.png">`, "Disk full"),
  )
  expect index_of(["Saving dies\n{line}", "Backup halts\n{line}"]).evidence(0, 1).error == shared
}

test "reports are as alike, for the same reasons, wherever they have pictures or web addresses" (
  sent: Sent,
  link: Link,
  place: Place,
) {
  texts = sent.map(report => with_link(report, link, place))
  linked = index_of(texts.map(text => text[..]))
  bare = index_of(sent.map(((_, bug, _)) => bug.description))
  for id, (_, bug, _) in sent {
    expect linked.neighbors(id) == bare.neighbors(id)
    for other in 0..id {
      expect linked.evidence(id, other) == bare.evidence(id, other)
    }

    if place is :line_above | :line_below {
      expect titles.title_of(texts[id]) == bug.description.cut('\n').0
    }
  }
}

test "a picture or a web address is never a title by itself, and stays in one that has words" {
  link = each(Link.all.filter(it => it != :split_tag)).text
  shape = each("X", "Subject: X", "- **X**", "Description: X", "Hi team, X", "## X\n## Steps")
  expect titles.title_of("{shape.replace("X", link)}\nIt hangs") == "It hangs"
  for written in ["Tags hang {link}", "{link} hangs tags", "See {link} hang"] {
    expect titles.title_of(shape.replace("X", written)) == titles.title_of("Title: {written}")
  }
}

test "errors that have digits in them are neither missed nor mixed up" {
  (first, second, alike) = each(
    ("ERR_HTTP2_PROTOCOL_ERROR", "ERR_HTTP2_PROTOCOL_ERROR", true),
    ("Win32Exception: denied", "S3Error: denied", false),
    (`It says "12/03/2026 10:00"`, `It says "0x80070005 0x2"`, false),
  )
  expect like_the_first(["Saving dies\n{first}", "Backup halts\n{second}"]).has(1) == alike
}

const error_names: List<Text> = [
  "IOError", "S3Error", "Utf8Error", "Win32Exception", "sqlite3.OperationalError", "ERR_NO_SPACE",
  "ERR_HTTP2_PROTOCOL_ERROR", "ERR_1001", "ERR_1002",
]

test "two reports share an error just when it has the same name, whatever its particulars" {
  (name, other_name) = (each(error_names), each(error_names))
  for form in ["NAME", "NAME: DETAIL", "Uncaught NAME: no DETAIL", `It says "Got NAME at DETAIL"`] {
    for (detail, other_detail) in [("0x7ffe", "0x1"), ("/a/IOError", "/b"), ("IMG_1", "IMG_2")] {
      first = form.replace("NAME", name).replace("DETAIL", detail)
      second = form.replace("NAME", other_name).replace("DETAIL", other_detail)
      expect (index_of([first, second]).evidence(0, 1).error is not none) == (name == other_name)
    }
  }
}
