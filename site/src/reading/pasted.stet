// Turns pasted text into reports. It only reads: each report's text is kept as it came.
import unicode
import ../rules/card { Report }
import ../rules/reporters { Reporter }
import ../rules/version { Version }
import ./errors
import ./fields {
  app_version_fields, decoration, field, is_forward, legible, marked_value_in, platform_fields,
  reporter_fields, title_fields, value_in, version_fields, with_plain_spaces,
}
import ./forms
import ./links
import ./mentions
import ./quoted
import ./stock { Wording }

const max_title_chars = 90
const quoting = ascii_set("> ")

// A line of three or more dashes parts one report from the next.
pub fn split(text: Str) -> List<Text> {
  var pieces = List<Text>(), piece = ""
  for line in text.split_inclusive('\n') {
    bare = unicode.trim(line)
    is_divider = bare.size >= 3 and bare.bytes.all(c => c == '-')
    if is_divider { pieces.push(replace(edit piece, "")) } else { piece.add(line) }
  }

  pieces.push(piece)
  pieces.filter(part => not part.is_blank())
}

// The lines that describe the bug, without stock wording.
pub fn description(text: Str) -> List<Wording> { stock.own_wording(with_plain_spaces(text)) }

// The report has no number until the board gives it one.
pub fn read_report(text: Str) -> Report {
  claim result.text == text
  claim if result.stated is some(stated) {
    any line in forms.lines_of(legible(quoted.blanked_in(text))) { answers_with_just(line, stated) }
  }

  written = legible(quoted.blanked_in(text))
  (stated, guessed) = stated_or_guessed(written)
  Report { id: 0, text, reporter: reporter_in(written), stated, guessed }
}

// The version that's the whole answer of a version's line.
spec fn whole_answer(line: forms.Line) -> Version? {
  mentions.lone_version(try value_in(line.text, version_fields))
}

spec fn answers_with_just(line: forms.Line, stated: Version) -> Bool {
  whole_answer(line) is some(whole) and whole.is_same_build(stated)
}

// Whatever two reports quote, they're read alike if they're the same outside their quoted mail.
pub proof fn quoted_mail_has_no_say(text: Str, other: Str) {
  require quoted.blanked_in(text) == quoted.blanked_in(other)
  claim read_report(text).reporter == read_report(other).reporter
  claim read_report(text).stated == read_report(other).stated
  claim read_report(text).guessed == read_report(other).guessed
  claim title(text) == title(other)
}

fn reporter_in(text: Str) -> Reporter? {
  if forwarded_sender(text) is some(sender) { return sender }
  line = try text.lines().first_where(it => field(it, reporter_fields) is not none)
  Reporter.parse(try marked_value_in(line, reporter_fields))
}

// A forwarded mail's first "From:" is whoever passed it on. Some mail apps quote the second with
// ">".
fn forwarded_sender(text: Str) -> Reporter? {
  if not is_forward(text) { return none }
  senders =
    text.lines().filter_map(line => marked_value_in(line.trim_start_chars(quoting), ["from"]))
  Reporter.parse(try senders.get(1))
}

// How surely a version's line is about the app. One under "Browser:" may well be the browser's.
type Standing = of_app | plain | under_platform
data VersionLine { standing: Standing, answer: mentions.Answer? }

// Returns the version that the text states, or else the one to guess.
fn stated_or_guessed(text: Str) -> (Version?, Version?) {
  claim if result.0 is some(stated) {
    any line in forms.lines_of(text) { answers_with_just(line, stated) }
  }

  all_lines = forms.lines_of(text)
  lines = version_lines(all_lines)
  for standing in [Standing.of_app, :plain] {
    answers = lines.filter(line => line.standing == standing).filter_map(line => line.answer)
    first = answers.first()?.number else continue
    do_agree = answers.all(other => other.number.is_same_build(first))
    is_sure = do_agree and answers.any(answer => not answer.is_in_doubt)
    return if is_sure { (first, none) } else { (none, first) }
  }

  // After "Version: latest", a number in a sentence is likely to be some other release.
  has_own_line = lines.any(line => line.standing != :under_platform)
  joined = all_lines.map(line => line.text).join("\n")
  if not has_own_line and mentions.version_in(prose(joined)) is some(found) { return (none, found) }
  (none, lines.filter_map(line => line.answer?.number).first())
}

spec fn is_sure_only_if_whole(read: VersionLine, lines: [forms.Line]) -> Bool {
  if read.answer is some(answer) and not answer.is_in_doubt {
    any line in lines { whole_answer(line) == answer.number }
  } else {
    true
  }
}

fn version_lines(lines: [forms.Line]) -> List<VersionLine> {
  claim every read in result { is_sure_only_if_whole(read, lines) }

  var found = List<VersionLine>()
  for line in lines {
    value = value_in(line.text, version_fields) else continue
    if value.is_empty() { continue }
    standing = if value_in(line.text, app_version_fields) is not none {
      Standing.of_app
    } else if value_in(line.above, platform_fields) is not none {
      Standing.under_platform
    } else {
      Standing.plain
    }

    found.push(VersionLine { standing, answer: mentions.version_in_field(value) })
  }

  found
}

pub fn title(text: Str) -> Text {
  own = quoted.blanked_in(text)
  lines = description(own).map(line => line.written.lines().join(" "))
  first_line = lines.first_where(line => not line.trim_chars(decoration).is_blank())
  written = legible(own)
  subject = written.lines()
    .filter_map(line => value_in(line, title_fields))
    .first_where(it => not it.is_empty() and not links.are_all_of(it, links.blanked_in(it)))

  whole = without_marks(subject else first_line else "Untitled report", written)
  if whole.char_count() <= max_title_chars { return whole }
  "{whole.first_chars(max_title_chars).cut_last(' ').0}…"
}

// Takes the Markdown off a title that was found in `text`. A single "#" at its end is its own, as
// in "C#", unless it closes a heading.
fn without_marks(marked: Str, text: Str) -> Text {
  opened = marked.trim_start_chars(decoration)
  is_heading = text.lines().any(line => line.trim().starts_with("#") and line.contains(opened))
  unclosed = if is_heading { opened.trim_end().trim_suffix(" #") } else { opened }
  bare = unclosed.trim_end_chars(decoration)
  marks = unclosed[bare.size..]
  own = ["#", " #"].first_where(it => marks.starts_with(it) and not marks.starts_with("{it}#"))
  "{bare}{own else ""}"
}

// An error counts even in a heading, or in a log that's pasted under a signature.
pub fn error_messages(text: Str) -> List<Text> {
  written = legible(text)
  errors.messages(prose(written))
}

// The lines to search for a version or an error: all but the reporter's and the version's own.
fn prose(text: Str) -> List<Str> {
  var lines = List<Str>()
  for line in text.lines() {
    if value_in(line, reporter_fields) is none and value_in(line, version_fields) is none {
      lines.push(value_in(line, title_fields) else line)
    }
  }

  lines
}
