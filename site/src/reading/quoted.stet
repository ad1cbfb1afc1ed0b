// Finds the earlier mail that a report quotes.
import unicode
import ../rules/card { Card, Report }
import ./fields { is_forward, legible, with_plain_spaces }

const original_message = "-----Original Message-----"
const not_in_a_time = ascii_set_where(c => c is not ('0'..='9' | ':' | '.'))

// The text has its line break, so a report's lines together are all of it.
data MailLine { text: Str, is_quoted: Bool }

pub data Excerpt { text: Text, is_cut: Bool }

// What a card shows of one of its reports. The cut is worked out and never stored, since separating
// has to give back each report with its text unchanged.
pub fn excerpt(bug: Card, report: Report) -> Excerpt {
  claim result.is_cut == (bug.reports.size > 1 and marked_lines(report.text) is not none)
  claim result.text == if result.is_cut { cut_from(report.text) } else { report.text }

  if bug.reports.size > 1 and cut_from(report.text) is some(text) {
    return Excerpt { text, is_cut: true }
  }

  Excerpt { text: report.text, is_cut: false }
}

// The text less its quoted lines, or none if it has no quoted mail.
fn cut_from(text: Str) -> Text? { own_text(try marked_lines(text)) }

// The text with an empty line for each quoted one, so that no two lines become neighbors. That
// matters to a "Version:" with an "OS:" somewhere above it.
pub fn emptied_in(text: Str) -> Text {
  lines = marked_lines(text) else return text
  lines.map(line => if line.is_quoted { "\n" } else { "{line.text}" }).join("")
}

fn own_text(lines: [MailLine]) -> Text {
  lines.filter(line => not line.is_quoted).map(line => "{line.text}").join("")
}

// Returns none if the text has no quoted mail.
fn marked_lines(text: Str) -> List<MailLine>? {
  spec all = text.split_inclusive('\n')
  claim if result is some(found) {
    found.size == all.size and every at in 0..all.size {
      found[at].text == all[at] and found[at].is_quoted == is_quoted_mail(all, at)
    }
  }

  // No report is cut down to nothing.
  claim if result is some(found) { not unicode.trim(own_text(found)).is_empty() }

  // Most reports stop here, and each merged one is asked about whenever the board changes.
  if not text.contains("wrote:") and not text.contains("-----Original") { return none }

  written = text.split_inclusive('\n')
  marks = marks_of(written)
  if not marks.has(true) { return none }
  lines = List.filled_by(written.size, at => MailLine { text: written[at], is_quoted: marks[at] })
  own = own_text(lines)
  if unicode.trim(own).is_empty() or is_forward(legible(own)) { none } else { lines }
}

// The rule as README.md gives it, for a report that isn't a forward and has words of its own.
spec fn is_quoted_mail(lines: [Str], at: Int) -> Bool {
  any from in 0..=at { takes_rest(lines, from) or takes_line(lines, from, at) }
}

spec fn takes_rest(lines: [Str], from: Int) -> Bool {
  size = opening_size(lines, from)
  is_original_message(lines[from])
    or (size > 0 and every later in from + size..lines.size { not lines[later].starts_with(">") })
}

spec fn takes_line(lines: [Str], from: Int, at: Int) -> Bool {
  size = opening_size(lines, from)
  size > 0 and (at < from + size or lines[at].starts_with(">"))
}

// Whether each line is quoted mail, going by the shapes alone.
fn marks_of(lines: [Str]) -> List<Bool> {
  claim result.size == lines.size
  claim every at in 0..lines.size { result[at] == is_quoted_mail(lines, at) }

  last_angled = lines.find_last_where(line => line.starts_with(">")) else -1
  var marks = List<Bool>(), opening_end = 0, takes_all = false
  for at, line in lines {
    invariant marks.size == at
      and every done in 0..at { marks[done] == is_quoted_mail(lines, done) }
    invariant takes_all == any from in 0..at { takes_rest(lines, from) }
    invariant (opening_end > 0) == any from in 0..at { opening_size(lines, from) > 0 }
    invariant opening_end <= at + 1
    invariant (opening_end > at) == (at > 0 and opening_size(lines, at - 1) == 2)

    size = opening_size(lines, at)
    if size > 0 { opening_end = at + size }
    if is_original_message(line) or (size > 0 and last_angled < opening_end) { takes_all = true }
    marks.push(takes_all or at < opening_end or (opening_end > 0 and line.starts_with(">")))
  }

  marks
}

// The harm would be to cut a reporter's words. They stay if they're above anything that could open
// quoted mail, or among its ">" lines.
pub proof fn own_words_stay(lines: [Str], at: Int) {
  require 0 <= at < lines.size
  require every above in 0..=at { not lines[above].contains("-----Original") }
  claim if every above in 0..=at { not lines[above].starts_with("On") } { not marks_of(lines)[at] }
  claim if not lines[at].starts_with(">")
      and not lines[at].starts_with("On")
      and (at == 0 or not lines[at - 1].starts_with("On"))
      and any below in at + 1..lines.size { lines[below].starts_with(">") } {
    not marks_of(lines)[at]
  }
}

fn is_original_message(line: Str) -> Bool {
  line.contains("-----Original") and with_plain_spaces(line).trim() == original_message
}

// How many lines an "On … wrote:" takes up from `at` on, or 0 if none begins there.
fn opening_size(lines: [Str], at: Int) -> Int {
  require 0 <= at < lines.size
  claim 0 <= result <= 2

  if not lines[at].starts_with("On") { return 0 }
  first = with_plain_spaces(lines[at])
  if is_opening(first) { return 1 }
  second = with_plain_spaces(lines.get(at + 1) else return 0)
  if first.starts_with("On ") and can_continue(second) and is_opening("{first}{second}") {
    2
  } else {
    0
  }
}

// The time tells a mail app's line from a reporter's "On Monday the log wrote:", whose log mustn't
// be cut.
fn is_opening(line: Str) -> Bool {
  line.starts_with("On ")
    and line.trim_end().ends_with("wrote:")
    and line.split_in(not_in_a_time).any(run => is_time(run))
}

// A reporter's "On my phone too" may be just above the quoted mail, and mustn't be joined to it.
// But Gmail can wrap a line before the ">" that closes an address.
fn can_continue(line: Str) -> Bool {
  line.trim_end() == "> wrote:"
    or not (line.is_blank() or line.starts_with("On ") or line.starts_with(">"))
}

// True of "9:05" and "10:12:30", and not of the digits in "export.js:214" or "10.0.0.1:22".
fn is_time(run: Str) -> Bool {
  [hour, minute, ..] = run.trim_chars(ascii_set(".")).split(':').list() else return false
  hour.size <= 2
    and hour.parse_digits(10) is some(0..=24)
    and minute.size == 2
    and minute.parse_digits(10) is some(0..=59)
}
