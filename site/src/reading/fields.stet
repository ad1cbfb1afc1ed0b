// The lines of a report that read "Name: value", with or without Markdown around the name.
import unicode
import ./hints

pub const decoration = ascii_set("*_#- \t")
pub const reporter_fields: List<Text> = ["from", "reporter", "reported by"]
pub const app_version_fields: List<Text> = ["app version"]
pub const version_fields: List<Text> = app_version_fields + ["version", "release"]
pub const platform_fields: List<Text> = ["browser", "os", "device"]
pub const title_fields: List<Text> = ["subject", "title", "summary"]

// Mails and web pages have no-break spaces, and the code that reads lines knows only ASCII ones.
pub fn with_plain_spaces(text: Str) -> Text {
  unicode.split_where(text, c => c > '~' and c.is_space()).join(" ")
}

// The text to read fields and errors from.
pub fn legible(text: Str) -> Text { hints.removed_from(with_plain_spaces(text)) }

pub fn field(text: Str, names: [Text]) -> Str? {
  for line in text.lines() {
    if value_in(line, names) is some(value) and not value.is_empty() { return value }
  }

  none
}

pub fn value_in(line: Str, names: [Text]) -> Str? {
  (name, value) = line.cut(':')
  if not names.has(name.trim_chars(decoration).lower_ascii()) { return none }
  (try value).trim_start_chars(decoration).trim()
}

// A value with the marks at its start, since "_" or "-" may be an address's own. It loses only
// those that close its name's, as in "__From:__ Ana" or "_From: Ana_".
pub fn marked_value_in(line: Str, names: [Text]) -> Str? {
  if value_in(line, names) is none { return none }
  (name, some(value)) = line.cut(':') else return none
  (before, after) = name.cut_text(name.trim_chars(decoration))
  if not (after else "").is_blank() { return value }
  closing = (before.cut_last(' ').1 else before).bytes.reversed().utf8_lossy()
  value.strip_prefix(closing) else value.trim().trim_suffix(closing)
}

pub fn is_forward(text: Str) -> Bool {
  subject = (field(text, ["subject"]) else "").lower_ascii()
  subject.starts_with("fwd:") or subject.starts_with("fw:")
}
