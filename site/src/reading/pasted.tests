import ../rules/board { Board }
import ../rules/version { Version }

test "the fields of an email or a form are read, and the text is kept" {
  text = "From: Ana <ana@x.org>\r\n**Version:** 2.9\r\nOS version: 14.1\r\nSubject: No sound\r\n\r\n  It worked in 2.8.\t\n"
  expect read_report(text) == Report {
    id: 0,
    text,
    reporter: Reporter { name: "Ana", email: "ana@x.org" },
    version: Version.parse("2.9"),
  }

  expect title(text) == "No sound"
}

test "a bare report is titled by its first line" {
  expect title("From: Bo\n\n## It crashes\nOften.") == "It crashes"
  expect title("Version: 2") == "Untitled report"
  expect title("é ".repeat(60)) == "{"é ".repeat(44)}é…"
}

test "dashes part reports, and empty parts are dropped" {
  expect split("---\n a\n\n-----\r\n\n---\nb -- c\n--\n") == [" a\n\n", "b -- c\n--\n"]
}

test "any text can be read, and is kept as it is" (text: Text) {
  expect read_report(text).text == text and not title(text).is_empty()
  if not text.contains("---") and not text.is_blank() { expect split(text) == [text] }
}

type Number = older | newer | unreadable

type Line =
  | app(Number)
  | plain(Number)
  | release(Number)
  | sentence(Number)
  | browser
  | os
  | device
  | blank

type Lines = List<Line> where it.size <= 6

// The fix that these are judged against is in 2.10.
table written(number: Number) -> Str {
  :older      => "2.9.1"
  :newer      => "17.2"
  :unreadable => "latest"
}

fn text_of(lines: [Line]) -> Text {
  lines
    .map(line => match line {
      :app(number) => "App version: {written(number)}"
      :plain(number) => "- Version: {written(number)}"
      :release(number) => "**Release:** {written(number)}"
      :sentence(number) => "I'm on {written(number)}."
      :browser => "Browser: Firefox"
      :os => "- OS:"
      :device => "**device**: Pixel"
      :blank => ""
    })
    .join("\r\n")
}

// The rule for a stated version, worked out from the kinds of the lines and not from their text.
fn states_newer(lines: [Line]) -> Bool {
  var of_app = List<Number>(), others = List<Number>(), above = Line.blank
  for line in lines {
    match line {
      :app(number) if number != :unreadable => of_app.push(number)
      :plain(number) | :release(number) if number != :unreadable => {
        if above is not (:browser | :os | :device) { others.push(number) }
      }
      else => {}
    }

    above = line
  }

  deciding = if of_app.is_empty() { others } else { of_app }
  deciding.has(:newer) and not deciding.has(:older)
}

test "a report reopens a bug, or gets a fix refused, just when it states a newer version" (
  lines: Lines,
) {
  fix = Version.parse("2.10")
  var bugs = Board()
  (known, fresh) = (bugs.add(read_report("A bug"), ""), bugs.add(read_report(text_of(lines)), ""))
  bugs.move(known, :fixed, fix: fix)

  var merged = copy bugs
  merged.merge(fresh, known)
  if states_newer(lines) {
    expect merged.card(known)?.stage() == :confirmed
    expect bugs.move(fresh, :fixed, fix: fix) fails board.Refusal.seen_since(_)
  } else {
    expect merged.card(known)?.stage() == :fixed
    expect bugs.move(fresh, :fixed, fix: fix) succeeds
  }
}
