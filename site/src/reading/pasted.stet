// Turns pasted text into reports. It only reads: each report's text is kept as it came.
import unicode
import ../rules/card { Report }
import ../rules/version { Version }
import ./fields { app_version_fields, legible, platform_fields, prose, value_in, version_fields }
import ./forms
import ./mentions
import ./quoted
import ./senders
import ./titles

// A line of three or more dashes parts one report from the next.
pub fn split(text: Str) -> List<Text> {
  var pieces = List<Text>(), piece = ""
  for line in text.split_inclusive('\n') {
    bare = unicode.trim(line)
    is_divider = bare.size >= 3 and bare.bytes.all(c => c == '-')
    if is_divider { pieces.push(replace(edit piece, "")) } else { piece.add(line) }
  }

  pieces.push(piece)
  pieces.filter(part => not part.is_blank())
}

// The report has no number until the board gives it one.
pub fn read_report(text: Str) -> Report {
  claim result.text == text
  claim if result.stated is some(stated) {
    any line in forms.lines_of(legible(quoted.blanked_in(text))) { answers_with_just(line, stated) }
  }

  written = legible(quoted.blanked_in(text))
  (stated, guessed) = stated_or_guessed(written)
  Report { id: 0, text, reporter: senders.reporter_in(written), stated, guessed }
}

// The version that's the whole answer of a version's line.
spec fn whole_answer(line: forms.Line) -> Version? {
  mentions.lone_version(try value_in(line.text, version_fields))
}

spec fn answers_with_just(line: forms.Line, stated: Version) -> Bool {
  whole_answer(line) is some(whole) and whole.is_same_build(stated)
}

// Whatever two reports quote, they're read alike if they're the same outside their quoted mail.
pub proof fn quoted_mail_has_no_say(text: Str, other: Str) {
  require quoted.blanked_in(text) == quoted.blanked_in(other)
  claim read_report(text).reporter == read_report(other).reporter
  claim read_report(text).stated == read_report(other).stated
  claim read_report(text).guessed == read_report(other).guessed
  claim titles.title_of(text) == titles.title_of(other)
}

// How surely a version's line is about the app. One under "Browser:" may well be the browser's.
type Standing = of_app | plain | under_platform
data VersionLine { standing: Standing, answer: mentions.Answer? }

// Returns the version that the text states, or else the one to guess.
fn stated_or_guessed(text: Str) -> (Version?, Version?) {
  claim if result.0 is some(stated) {
    any line in forms.lines_of(text) { answers_with_just(line, stated) }
  }

  all_lines = forms.lines_of(text)
  lines = version_lines(all_lines)
  for standing in [Standing.of_app, :plain] {
    answers = lines.filter(line => line.standing == standing).filter_map(line => line.answer)
    first = answers.first()?.number else continue
    do_agree = answers.all(other => other.number.is_same_build(first))
    is_sure = do_agree and answers.any(answer => not answer.is_in_doubt)
    return if is_sure { (first, none) } else { (none, first) }
  }

  // After "Version: latest", a number in a sentence is likely to be some other release.
  has_own_line = lines.any(line => line.standing != :under_platform)
  joined = all_lines.map(line => line.text).join("\n")
  if not has_own_line and mentions.version_in(prose(joined)) is some(found) { return (none, found) }
  (none, lines.filter_map(line => line.answer?.number).first())
}

spec fn is_sure_only_if_whole(read: VersionLine, lines: [forms.Line]) -> Bool {
  if read.answer is some(answer) and not answer.is_in_doubt {
    any line in lines { whole_answer(line) == answer.number }
  } else {
    true
  }
}

fn version_lines(lines: [forms.Line]) -> List<VersionLine> {
  claim every read in result { is_sure_only_if_whole(read, lines) }

  var found = List<VersionLine>()
  for line in lines {
    value = value_in(line.text, version_fields) else continue
    if value.is_empty() { continue }
    standing = if value_in(line.text, app_version_fields) is not none {
      Standing.of_app
    } else if value_in(line.above, platform_fields) is not none {
      Standing.under_platform
    } else {
      Standing.plain
    }

    found.push(VersionLine { standing, answer: mentions.version_in_field(value) })
  }

  found
}
