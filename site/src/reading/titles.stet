// Gives a new report its title: its subject, or else the first line that describes the bug.
import ./fields { decoration, legible, title_fields, value_in }
import ./links
import ./quoted
import ./stock

const max_title_chars = 90

pub fn title_of(text: Str) -> Text {
  own = quoted.emptied_in(text)
  lines = stock.description(own).map(line => line.written.lines().join(" "))
  first_line = lines.first_where(line => not line.trim_chars(decoration).is_blank())
  written = legible(own)
  subject = written.lines()
    .filter_map(line => value_in(line, title_fields))
    .first_where(it => not it.is_empty() and not links.are_all_of(it, links.blanked_in(it)))

  whole = without_marks(subject else first_line else "Untitled report", written)
  if whole.char_count() <= max_title_chars { return whole }
  "{whole.first_chars(max_title_chars).cut_last(' ').0}…"
}

// Takes the Markdown off a title that was found in `text`. A single "#" at its end is its own, as
// in "C#", unless it closes a heading.
fn without_marks(marked: Str, text: Str) -> Text {
  opened = marked.trim_start_chars(decoration)
  is_heading = text.lines().any(line => line.trim().starts_with("#") and line.contains(opened))
  unclosed = if is_heading { opened.trim_end().trim_suffix(" #") } else { opened }
  bare = unclosed.trim_end_chars(decoration)
  marks = unclosed[bare.size..]
  own = ["#", " #"].first_where(it => marks.starts_with(it) and not marks.starts_with("{it}#"))
  "{bare}{own else ""}"
}
