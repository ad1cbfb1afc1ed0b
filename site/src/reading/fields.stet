// The lines of a report that read "Name: value", with or without Markdown around the name.
import unicode
import ./hints

pub const decoration = ascii_set("*_#- \t")
pub const reporter_fields: List<Text> = ["from", "reporter", "reported by"]
pub const app_version_fields: List<Text> = ["app version"]
pub const version_fields: List<Text> = app_version_fields + ["version", "release"]
pub const platform_fields: List<Text> = ["browser", "os", "device"]
pub const title_fields: List<Text> = ["subject", "title", "summary"]

// Mails and web pages have no-break spaces, and the code that reads lines knows only ASCII ones.
pub fn with_plain_spaces(text: Str) -> Text {
  unicode.split_where(text, c => c > '~' and c.is_space()).join(" ")
}

// The text to read fields and errors from.
pub fn legible(text: Str) -> Text { hints.removed_from(with_plain_spaces(text)) }

// A line that's cut at its first colon. Both parts still have their marks.
pub data Field { label: Str, rest: Str }

// Returns none unless the line has one of these names.
pub fn field_in(line: Str, names: [Text]) -> Field? {
  (label, some(rest)) = line.cut(':') else return none
  if names.has(label.trim_chars(decoration).lower_ascii()) { Field { label, rest } } else { none }
}

pub fn Field.value(self) -> Str { @rest.trim_start_chars(decoration).trim() }

// The value with the marks at its start, since "_" or "-" may be an address's own. It loses only
// those that close its name's, as in "__From:__ Ana" or "_From: Ana_".
pub fn Field.marked_value(self) -> Str {
  (before, after) = @label.cut_text(@label.trim_chars(decoration))
  if not (after else "").is_blank() { return @rest }
  closing = (before.cut_last(' ').1 else before).bytes.reversed().utf8_lossy()
  @rest.strip_prefix(closing) else @rest.trim().trim_suffix(closing)
}

pub fn value_in(line: Str, names: [Text]) -> Str? { (try field_in(line, names)).value() }

// The first line that has one of these names and a value.
pub fn first_filled(text: Str, names: [Text]) -> Field? {
  for line in text.lines() {
    if field_in(line, names) is some(found) and not found.value().is_empty() { return found }
  }

  none
}

pub fn is_forward(text: Str) -> Bool {
  subject = (first_filled(text, ["subject"])?.value() else "").lower_ascii()
  subject.starts_with("fwd:") or subject.starts_with("fw:")
}

// The lines to search for a version or an error: all but the reporter's and the version's own.
pub fn prose(text: Str) -> List<Str> {
  var lines = List<Str>()
  for line in text.lines() {
    if value_in(line, reporter_fields) is none and value_in(line, version_fields) is none {
      lines.push(value_in(line, title_fields) else line)
    }
  }

  lines
}
