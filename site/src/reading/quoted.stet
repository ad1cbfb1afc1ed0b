// Finds the earlier mail that an answer quotes.
import unicode
import ../rules/card { Card, Report }
import ./fields { is_forward, legible, with_plain_spaces }

const original_message = "-----Original Message-----"
const not_in_a_time = ascii_set_where(c => c is not ('0'..='9' | ':' | '.'))

// The text has its line break, so a report's lines together are all of it.
data Line { text: Str, is_quoted: Bool }

pub data Excerpt { text: Text, is_cut: Bool }

// What a card shows of one of its reports. The cut is worked out and never stored, since separating
// has to give back each report with its text unchanged.
pub fn excerpt(bug: Card, report: Report) -> Excerpt {
  if bug.reports.size > 1 and cut_from(report.text) is some(text) {
    return Excerpt { text, is_cut: true }
  }

  Excerpt { text: report.text, is_cut: false }
}

// The text less its quoted lines, or none if it has no quoted mail.
fn cut_from(text: Str) -> Text? { own_text(try lines_of(text)) }

// The text with an empty line for each quoted one, so that no two lines become neighbors. That
// matters to a "Version:" with an "OS:" somewhere above it.
pub fn blanked_in(text: Str) -> Text {
  lines = lines_of(text) else return text
  lines.map(line => if line.is_quoted { "\n" } else { "{line.text}" }).join("")
}

fn own_text(lines: [Line]) -> Text {
  lines.filter(line => not line.is_quoted).map(line => "{line.text}").join("")
}

// Returns none if the text has no quoted mail.
fn lines_of(text: Str) -> List<Line>? {
  // Most reports stop here, and each merged one is asked about whenever the board changes.
  if not text.contains("wrote:") and not text.contains("-----Original") { return none }

  written = text.split_inclusive('\n')
  marks = marks_of(written)
  if not marks.has(true) { return none }
  lines = List.filled_by(written.size, at => Line { text: written[at], is_quoted: marks[at] })
  own = own_text(lines)
  if unicode.trim(own).is_empty() or is_forward(legible(own)) { none } else { lines }
}

// Whether each line is quoted mail, going by the shapes alone.
fn marks_of(lines: [Str]) -> List<Bool> {
  last_angled = lines.find_last_where(line => line.starts_with(">")) else -1
  var marks = List<Bool>(), opening_end = 0, takes_all = false
  for at, line in lines {
    size = opening_size(lines, at)
    if size > 0 { opening_end = at + size }
    if is_original_message(line) or (size > 0 and last_angled < opening_end) { takes_all = true }
    marks.push(takes_all or at < opening_end or (opening_end > 0 and line.starts_with(">")))
  }

  marks
}

fn is_original_message(line: Str) -> Bool {
  line.contains("-----Original") and with_plain_spaces(line).trim() == original_message
}

// How many lines an "On … wrote:" takes up from `at` on, or 0 if none begins there.
fn opening_size(lines: [Str], at: Int) -> Int {
  if not lines[at].starts_with("On") { return 0 }
  first = with_plain_spaces(lines[at])
  if is_opening(first) { return 1 }
  second = with_plain_spaces(lines.get(at + 1) else return 0)
  if first.starts_with("On ") and can_continue(second) and is_opening("{first}{second}") {
    2
  } else {
    0
  }
}

fn is_opening(line: Str) -> Bool {
  line.starts_with("On ")
    and line.trim_end().ends_with("wrote:")
    and line.split_in(not_in_a_time).any(run => is_time(run))
}

// A reporter's "On my phone too" may be just above the quoted mail, and mustn't be joined to it.
// But Gmail can wrap a line before the ">" that closes an address.
fn can_continue(line: Str) -> Bool {
  line.trim_end() == "> wrote:"
    or not (line.is_blank() or line.starts_with("On ") or line.starts_with(">"))
}

// True of "9:05" and "10:12:30", and not of the digits in "export.js:214" or "10.0.0.1:22".
fn is_time(run: Str) -> Bool {
  [hour, minute, ..] = run.trim_chars(ascii_set(".")).split(':').list() else return false
  hour.size <= 2
    and hour.parse_digits(10) is some(0..=24)
    and minute.size == 2
    and minute.parse_digits(10) is some(0..=59)
}
