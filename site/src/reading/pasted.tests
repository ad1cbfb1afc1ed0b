import ../rules/version { Version }

test "the fields of an email or a form are read, and the text is kept" {
  text = "From: Ana <ana@x.org>\r\n**Version:** 2.9\r\nOS version: 14.1\r\nSubject: No sound\r\n\r\n  It worked in 2.8.\t\n"
  expect read_report(text) == Report {
    id: 0,
    text,
    reporter: Reporter { name: "Ana", email: "ana@x.org" },
    version: Version.parse("2.9"),
  }

  expect title(text) == "No sound"
}

test "a bare report is titled by its first line" {
  expect title("From: Bo\n\n## It crashes\nOften.") == "It crashes"
  expect title("Version: 2") == "Untitled report"
  expect title("é ".repeat(60)) == "{"é ".repeat(44)}é…"
}

test "dashes part reports, and empty parts are dropped" {
  expect split("---\n a\n\n-----\r\n\n---\nb -- c\n--\n") == [" a\n\n", "b -- c\n--\n"]
}

test "any text can be read, and is kept as it is" (text: Text) {
  expect read_report(text).text == text and not title(text).is_empty()
  if not text.contains("---") and not text.is_blank() { expect split(text) == [text] }
}
