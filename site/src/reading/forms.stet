// An issue form has each label on a line of its own, as a heading or in bold, and its answer below.
import ./errors
import ./fields { decoration, reporter_fields, version_fields }
import ./stock
import ./stock_phrases
import ./versions

const name_ends = ascii_set(":*")

const known_labels: List<Text> =
  reporter_fields + version_fields + stock_phrases.particulars + stock_phrases.labels

// `above` is the line that this one counts as being directly under.
pub data FormLine { text: Text, above: Text }

// The text's lines, with each such label and its answer as one line, "Label: answer". That's under
// the label before it, however long that one's answer was.
pub fn joined_lines(text: Str) -> List<FormLine> {
  var lines = List<FormLine>(), last_label = "", awaits_answer = false
  for line in text.lines() {
    if awaits_answer and line.is_blank() { continue }
    if awaits_answer and is_answer(line) {
      lines[lines.size - 1].text.add(" {line}")
      awaits_answer = false
    } else if lone_label(line) is some(name) {
      lines.push(FormLine { text: "{name}:", above: last_label })
      last_label = "{name}:"
      awaits_answer = true
    } else {
      lines.push(FormLine { text: line, above: lines.last()?.text else "" })
      if is_label(line) { last_label = line }
      awaits_answer = false
    }
  }

  lines
}

// A heading that names an error is no label, or the line below it would count as that error's.
fn lone_label(line: Str) -> Str? {
  (head, rest) = line.cut(':')
  if not is_marked(line) or not (rest else "").trim_chars(decoration).is_blank() { return none }
  name = head.trim().trim_chars(decoration)
  if errors.message_in(name) is none { name } else { none }
}

// Whether it's a heading or a bold label. A version in bold is an answer.
fn is_marked(line: Str) -> Bool {
  has_style = stock.style_of(line.trim().trim_prefix("* ").replace("__", "**")) is not none
  has_style and versions.whole_answer(line.trim().trim_chars(decoration)) is none
}

fn is_label(line: Str) -> Bool {
  is_marked(line)
    or (line.trim_start_chars(decoration).split_in(name_ends) is [name, _, ..]
      and known_labels.has(stock.plain(name)))
}

// A label may have been left with the next label under it, or "_No response_", or an empty box.
fn is_answer(line: Str) -> Bool {
  not is_label(line)
    and not stock_phrases.whole_lines.has(stock.plain(line))
    and not line.trim().starts_with("- [ ]")
}
