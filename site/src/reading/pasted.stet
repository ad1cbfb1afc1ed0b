// Turns pasted text into reports. It only reads: each report's text is kept as it came.
import unicode
import ../rules/card { Report }
import ./fields { legible }
import ./forms
import ./quoted
import ./senders
import ./titles
import ./versions { answers_with_just }

// A line of three or more dashes parts one report from the next.
pub fn split(text: Str) -> List<Text> {
  var pieces = List<Text>(), piece = ""
  for line in text.split_inclusive('\n') {
    bare = unicode.trim(line)
    is_divider = bare.size >= 3 and bare.bytes.all(c => c == '-')
    if is_divider { pieces.push(replace(edit piece, "")) } else { piece.add(line) }
  }

  pieces.push(piece)
  pieces.filter(part => not part.is_blank())
}

// The report has no number until the board gives it one.
pub fn read_report(text: Str) -> Report {
  claim result.text == text
  claim if result.stated is some(stated) {
    any line in forms.joined_lines(legible(quoted.emptied_in(text))) {
      answers_with_just(line, stated)
    }
  }

  written = legible(quoted.emptied_in(text))
  report = Report { id: 0, text, reporter: senders.reporter_in(written) }
  found = versions.version_in(written) else return report
  if found.is_stated {
    Report { ..report, stated: found.number }
  } else {
    Report { ..report, guessed: found.number }
  }
}

// Whatever two reports quote, they're read alike if they're the same outside their quoted mail.
pub proof fn quoted_mail_has_no_say(text: Str, other: Str) {
  require quoted.emptied_in(text) == quoted.emptied_in(other)
  claim read_report(text).reporter == read_report(other).reporter
  claim read_report(text).stated == read_report(other).stated
  claim read_report(text).guessed == read_report(other).guessed
  claim titles.title_of(text) == titles.title_of(other)
}
