// The reports are numbered from 0.
fn index_of(texts: [Str]) -> Index { Index(List.filled_by(texts.size, at => (at, "{texts[at]}"))) }

fn like_the_first(texts: [Str]) -> List<Int> { index_of(texts).neighbors(0).map(found => found.id) }

test "two rare words count for more than two that many reports have" {
  texts: List<Str> = [
    "window freezes: kerning ligature",
    "window freezes: toolbar resize",
    "kerning ligature: wrong glyph",
    "window freezes: printer tray",
    "window freezes: network folder",
  ]
  expect like_the_first(texts).first() == 2
}

test "the same error is enough, though its path and every other word differ" {
  texts: List<Str> = [
    "Saving dies today\nIOError: /home/a/x.db",
    "Backup halts overnight\nIOError: /var/y.db",
    "Login hangs\nAuthError: expired",
  ]
  expect like_the_first(texts) == [1]
  expect index_of(texts).evidence(0, 1).error == "IOError: /home/a/x.db"
}

test "a reporter, a version, filler or a single word isn't enough" {
  header = "From: Ana Maria Ruiz\nVersion: 2.9\nSubject: Please help, the app does not work\n"
  (first, second) = ("{header}slow search", "{header}slow login")
  expect like_the_first([first, second]).is_empty()
  expect like_the_first(["", "?!"]).is_empty()
}

test "shared words are given as the report wrote them, with the rarest first" {
  index = index_of(["Exported tables clipped", "table export clipped", "export table", "export"])
  expect index.evidence(0, 1) == Evidence { error: none, words: ["clipped", "tables", "Exported"] }
}
