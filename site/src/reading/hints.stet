// A form's hints are its comments and its "[e.g. …]" examples. A version, a name or an error in
// one of them isn't the reporter's.
//
// A form puts its example at the end of a line. One with text after it may be the reporter's own,
// as in "Export fails [e.g. to PDF] at once", so most readers skip only a closing example.

const example_opening = "[e.g."
const gaps = ascii_set(" \t\r")

// The text as it would be if the form had no hints. Whether a version is stated depends on the line
// above it, so a hint neither takes its label away nor leaves an empty line.
pub fn removed_from(text: Str) -> Text {
  var written = "", began_line = false
  for at, piece in outside_comments(text) {
    below = piece.trim_start_chars(gaps).strip_prefix("\n")
    written.add(if began_line { below else piece } else { piece })

    // Whether only spaces and other comments come before the next comment on its line.
    trimmed = piece.trim_end_chars(gaps)
    began_line = if trimmed.is_empty() { began_line or at == 0 } else { trimmed.ends_with("\n") }
  }

  written.lines().map(line => "{before_closing_example(line) else line}").join("\n")
}

pub fn outside_comments(text: Str) -> List<Str> {
  var pieces = List<Str>(), rest = text
  while rest.cut_text("<!--") is (before, some(comment))
      and comment.cut_text("-->").1 is some(after) {
    pieces.push(before)
    rest = after
  }

  pieces.push(rest)
  pieces
}

// The start of a line that ends in an example, or none for any other line.
pub fn before_closing_example(line: Str) -> Str? {
  (before, example) = line.cut_text(example_opening)
  if (try example).trim().ends_with("]") { before } else { none }
}

// The line less all that could be an example, closing or not. It's for a reader that digs so deep
// that it would otherwise find a version in "_[e.g. 3.0]_".
pub fn without_any_example(line: Str) -> Text {
  pieces = line.split_text(example_opening)
  "{pieces[0]} {pieces[1..].map(piece => "{piece.cut(']').1 else piece}").join(" ")}"
}
